// The paper's shapes and sizes, and then placing it through the keys.
import system { FakeDisk }
import extra/term_ui as ui
import ./window { Window, escape, last_row, screen_after, window_after }

with Fs, Disk, FileInfo, FileControl = FakeDisk.new()

test "turning goes from wide to tall to square to wide, around the same center" {
  wide = Paper { shape: :wide, size: 4, x: 1000, y: -500 }
  (tall, square) = (wide.turned(), wide.turned().turned())
  expect wide.corners() == (Spot { x: -6073, y: -5500 }, Spot { x: 8073, y: 4500 })
  expect tall.corners() == (Spot { x: -4000, y: -7573 }, Spot { x: 6000, y: 6573 })
  expect square.corners() == (Spot { x: -4000, y: -5500 }, Spot { x: 6000, y: 4500 })
  expect square.turned() == wide
}

test "sizing goes through each size, keeps the center, and stops at each end" {
  var paper = Paper { shape: :tall, size: 1, x: 125, y: 250 }
  for (by, expected) in [(1, [2, 3, 4, 5, 6, 8, 12, 16, 16]), (-1, [12, 8, 6, 5, 4, 3, 2, 1, 1])] {
    for size in expected {
      paper = paper.resized(by)
      expect paper == Paper { shape: :tall, size, x: 125, y: 250 }
    }
  }
}

test "a step is a twentieth of the short side, whatever the shape" {
  paper = Paper { shape: each(Shape.all), size: 3, x: 0, y: 0 }
  expect paper.step(:left) == Paper { ..paper, x: -375 }
  expect paper.step(:down) == Paper { ..paper, y: 375 }
}

test "the largest paper stops with all of it in the bath" {
  paper = Paper { shape: each(Shape.all), size: 16, x: max_offset, y: -max_offset }
  expect paper.step(:right) is none and paper.step(:up) is none and paper.step(:left) is not none
  expect paper.corners().1.x <= max_coordinate and paper.corners().0.y >= -max_coordinate
}

// Returns the left, top, right and bottom of the outline, which has to be whole.
fn outline(screen: Str) -> (Int, Int, Int, Int) {
  cells = screen.lines().map(line => line.char_list())
  top = cells.find_where(row => row.has('┌')) else panic("there's no top in {screen}")
  bottom = cells.find_where(row => row.has('└')) else panic("there's no bottom in {screen}")
  left = cells[top].find('┌') else panic("there's no left")
  right = cells[top].find('┐') else panic("there's no right")
  expect cells[bottom][left] == '└' and cells[bottom][right] == '┘'
  for row in top + 1..bottom { expect cells[row][left] == '│' and cells[row][right] == '│' }
  for at in left + 1..right { expect cells[top][at] == '─' and cells[bottom][at] == '─' }
  (left, top, right, bottom)
}

test "P in an empty bath only says that there's nothing to print" {
  tool = each("", "n", "c")
  screen = screen_after(tool + "P")
  expect last_row(screen) == "There's nothing to print."
  expect screen.lines()[..23] == screen_after(tool).lines()[..23]
}

test "P puts down the needle or the comb, and shows the paper's outline, shape, size and keys" {
  keys = " " + each("", "n", "c") + "P"
  screen = screen_after(keys)
  expect outline(screen) == (10, 1, 70, 21) and screen.contains("wide, size 4")
  expect last_row(screen) == "←↑↓→ move  t turn  +/- size  enter print  esc/P put it away  ? help"
  expect screen_after(keys + each("P", escape)) == screen_after(" ")
}

test "keys turn, size and move the paper, and leave the cursor and the sheet alone" {
  window = window_after(" Ptt-L\x1b[A\x1b[1;2Bh")
  expect window.desk.app.tool == :paper(Paper { shape: :square, size: 3, x: 1500, y: 1500 })
  expect window.desk.app.cursor == window_after("").desk.app.cursor
  expect window.desk.app.tray == window_after(" ").desk.app.tray and window.desk.app.drop_size == 2
}

test "the view holds the whole outline through a resize, and is as before afterward" {
  var window = Window {}
  before = window.press(" ")
  expect outline(window.press("PtLj")) == (33, 2, 61, 21)
  expect window.easel.picture?.viewport.pitch == 361

  window.session.resize((40, 30))
  expect outline(window.press("")) == (14, 7, 37, 22)
  _ = window.press(each("\r", "P"))
  _ = window.press(escape)
  window.session.resize((80, 24))
  expect window.press("").lines()[..22] == before.lines()[..22]
}

test "every other command puts the paper away first, and forgets the adjustments" {
  key = each(" ", "b", "n", "c", "p", "3", "u", "r", "x", "s", "S", "o", "q")
  var plain = window_after("  "), adjusted = window_after("  Pt+ll")
  expect adjusted.press(key) == plain.press(key)
  expect adjusted.desk.app.tray == plain.desk.app.tray
  expect adjusted.desk.app.tray.sheet.paper == starting_paper
}

test "s with the paper in hand saves it as it was last laid" {
  expect screen_after(" sa\rP+s") == screen_after(" Sa\ry")
}

test "the paper stays in hand through the help, and through a key that's no command" {
  var window = window_after(" P+?")
  expect window.press(escape) == screen_after(" P+") and window.press("z") == screen_after(" P+")
}

test "t and Enter aren't commands without the paper" {
  expect screen_after(" rt\r") == screen_after(" r")
}

test "the paper is part of the sheet, and laying it differently is one change" {
  var window = window_after("     sa\r")
  expect not window.press("P+{escape}").contains("unsaved")
  expect window.press("P").contains("size 4")
  expect window.press("+\r{escape}").contains("unsaved") and Fs.files.keys() == ["a.marble"]
  expect not window.press("u").contains("unsaved") and window.desk.app.tray.sheet.moves.size == 5
  expect window.press("P").contains("size 4")

  // Laying it as it was doesn't even discard what can be redone.
  _ = window.press("\r{escape}")
  expect window.press("rP").contains("size 5")
  expect window.press("xd P").contains("size 5")
}

test "a sheet reopens with its paper, which undo doesn't take off it" {
  var window = window_after(" PtL\r{escape}")
  _ = window.press("sa\r")
  expect window_after("o\ru P").desk.app.tool
    == :paper(Paper { shape: :tall, size: 4, x: 2500, y: 0 })
}

test "at 80 by 24, each tool's hints fit whole and name P" {
  row = last_row(screen_after(" " + each("", "n", "c", "P")))
  expect row.contains("P p") and (row.ends_with("? help") or row.ends_with("? help q quit"))
}

test "the paper can be in hand in a window of any size" {
  var window = Window { session: ui.Session.new((each(0, 1, 2, 9), each(0, 2, 3, 4))) }
  _ = window.press(" P" + each("---", "+++++L"))
  expect window.desk.app.tool is :paper(_)
}
