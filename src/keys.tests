// What each key does to the bath. The paper's keys are in src/paper.tests, and those for files in
// src/desk.tests.
import system { FakeDisk }
import ./window { Window, last_row, middle_row, screen_after, status_row, window_after }

with Fs, Disk, FileInfo, FileControl = FakeDisk.new()

test "three presses of Space make rings" {
  expect middle_row(screen_after("   ")) == "██░░▓▓▓▓▓+▓▓▓▓▓░░██"
}

test "keys pick the ink and the size" { expect middle_row(screen_after("5-- ")) == "▒+▒" }

test "= and _ work as + and - do, on the drop and on the paper" {
  var window = Window {}
  expect status_row(window.press("=")).contains("drop ●●●●○")
  expect status_row(window.press("__")).contains("drop ●●○○○")
  expect status_row(window.press(" P=")).contains("wide, size 5")
  expect status_row(window.press("__")).contains("wide, size 3")
}

test "arrows move as h, j, k and l do, and Shift goes five times as far" {
  expect screen_after("\x1b[A\x1b[C ") == screen_after("kl ")
  expect screen_after("\x1b[1;2B\x1b[1;2D") == screen_after("jjjjjhhhhh")
  expect screen_after("JH") == screen_after("jjjjjhhhhh") and screen_after("J") != screen_after("")
}

test "u undoes, r redoes, and each says when it can't" {
  expect screen_after("   u") == screen_after("  ") and screen_after("  xdu") == screen_after("  ")
  expect screen_after("   uurr") == screen_after("   ")
  expect screen_after("u").contains("nothing to undo") and screen_after("r").contains("to redo")
}

test "n dips the needle, and Esc lifts it" {
  expect screen_after("n").contains("▼") and screen_after("n\x1b") == screen_after("")
  expect screen_after("   KnJJn") != screen_after("   KJJ")
  expect screen_after("   KnJJu") == screen_after("   KJJ")
}

test "c shows the comb's teeth on each edge, and back and forth doesn't cancel out" {
  screen = screen_after("c")
  expect screen.lines()[0].count("↓") == 5 and screen.lines()[21].count("↑") == 4
  expect screen.contains("→") and screen.contains("←") and screen.contains("comb ●●●●○")
  expect screen_after("   cjk") != screen_after("   c")
  expect screen_after("   cjkuu") == screen_after("   c")
}

test "p goes round the palettes, and can be undone" {
  expect screen_after("p").contains("iznik") and screen_after("ppppp").contains("istanbul")
  expect screen_after(" pu") == screen_after(" ") and screen_after(" pxd").contains("iznik")
}

test "a change of palette lifts the needle, so that no pull is split in two" {
  expect not screen_after("njp").contains("▼")
}

test "x in an empty bath leaves the needle in, and a clearing lifts it" {
  var window = Window {}
  before = window.press("n")
  expect window.press("x") == before and window.desk.app.tool is :needle(_)
  expect not window.press("jxd").contains("▼") and window.desk.app.tray.sheet.moves.is_empty()
}

test "u and r with nothing to do lift the needle, but the comb stays through them, p and x" {
  var window = Window {}
  for (keys, notice) in [("nu", "There's nothing to undo."), ("nr", "There's nothing to redo.")] {
    screen = window.press(keys)
    expect last_row(screen) == notice and status_row(screen).contains("drop")
  }

  _ = window.press("c")
  for key in ["u", "r", "p", "x"] { expect status_row(window.press(key)).contains("comb") }
}

test "each key leaves the needle and the comb in hand, or puts them down" {
  // The keys, and then what's in hand after them if it was the needle, and if it was the comb.
  (keys, after_needle, after_comb) = each([
    (" ", "drop", "drop"),
    ("b", "drop", "drop"),
    ("\x1b", "drop", "drop"),
    ("o\r", "drop", "drop"),
    ("p", "drop", "comb"),
    ("u", "drop", "comb"),
    ("r", "drop", "comb"),
    ("x", "drop", "comb"),
    ("n", "drop", "needle"),
    ("c", "comb", "drop"),
    ("P", "wide", "wide"),
    ("j3+t\r", "needle", "comb"),
    ("sS\x1bo\x1b??", "needle", "comb"),
  ])

  (tool, expected) = each(("n", after_needle), ("c", after_comb))
  var window = window_after(" sa\r" + tool)
  expect status_row(window.press(keys)).contains(expected)
}

test "? shows all of the help on an ordinary terminal, and no key marbles behind it" {
  screen = screen_after("?")
  for (_, text) in descriptions { expect screen.contains(text) }
  for (_, text) in recipes { expect screen.contains(text) }
  expect screen_after("? b?") == screen_after("")
}

test "pasted text and keys with Ctrl don't marble" {
  expect screen_after(" \x1b[200~ xu qd\x1b[201~\x18\x15\x1b[5~") == screen_after(" ")
}
