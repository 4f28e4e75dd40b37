// What each key does to the bath. The paper's keys are in src/paper.tests, and those for files in
// src/desk.tests.
import system { FakeDisk }
import ./window { Window, middle_row, screen_after }

with Fs, Disk, FileInfo, FileControl = FakeDisk.new()

test "three presses of Space make rings" {
  expect middle_row(screen_after("   ")) == "██░░▓▓▓▓▓+▓▓▓▓▓░░██"
}

test "keys pick the ink and the size" { expect middle_row(screen_after("5-- ")) == "▒+▒" }

test "arrows move as h, j, k and l do, and Shift goes five times as far" {
  expect screen_after("\x1b[A\x1b[C ") == screen_after("kl ")
  expect screen_after("\x1b[1;2B\x1b[1;2D") == screen_after("jjjjjhhhhh")
  expect screen_after("JH") == screen_after("jjjjjhhhhh") and screen_after("J") != screen_after("")
}

test "u undoes, r redoes, and each says when it can't" {
  expect screen_after("   u") == screen_after("  ") and screen_after("  xdu") == screen_after("  ")
  expect screen_after("   uurr") == screen_after("   ")
  expect screen_after("u").contains("nothing to undo") and screen_after("r").contains("to redo")
}

test "n dips the needle, and Esc lifts it" {
  expect screen_after("n").contains("▼") and screen_after("n\x1b") == screen_after("")
  expect screen_after("   KnJJn") != screen_after("   KJJ")
  expect screen_after("   KnJJu") == screen_after("   KJJ")
}

test "c shows the comb's teeth on each edge, and back and forth doesn't cancel out" {
  screen = screen_after("c")
  expect screen.lines()[0].count("↓") == 5 and screen.lines()[21].count("↑") == 4
  expect screen.contains("→") and screen.contains("←") and screen.contains("comb ●●●●○")
  expect screen_after("   cjk") != screen_after("   c")
  expect screen_after("   cjkuu") == screen_after("   c")
}

test "p goes round the palettes, and can be undone" {
  expect screen_after("p").contains("iznik") and screen_after("ppppp").contains("istanbul")
  expect screen_after(" pu") == screen_after(" ") and screen_after(" pxd").contains("iznik")
}

test "a change of palette lifts the needle, so that no pull is split in two" {
  expect not screen_after("njp").contains("▼")
}

test "x in an empty bath leaves the needle in, and a clearing lifts it" {
  var window = Window {}
  before = window.press("n")
  expect window.press("x") == before and window.desk.app.tool is :needle(_)
  expect not window.press("jxd").contains("▼") and window.desk.app.tray.sheet.moves.is_empty()
}

test "? shows all of the help on an ordinary terminal, and no key marbles behind it" {
  screen = screen_after("?")
  for (_, text) in descriptions { expect screen.contains(text) }
  for (_, text) in recipes { expect screen.contains(text) }
  expect screen_after("? b?") == screen_after("")
}

test "pasted text and keys with Ctrl don't marble" {
  expect screen_after(" \x1b[200~ xu qd\x1b[201~\x18\x15\x1b[5~") == screen_after(" ")
}
