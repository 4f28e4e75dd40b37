// What the screen shows: the bath, its animation and the status row.
import sim
import system { FakeDisk }
import unicode
import ./file_names
import ./flow { Point }
import ./samples { Kind, any_moves }
import ./sheet { Palette, Sheet }
import ./sheet_file
import ./window { Window, middle_row, screen_after }

with Fs, Disk, FileInfo, FileControl = FakeDisk.new()

test "the bath starts empty, with the cursor in the middle" {
  screen = screen_after("")
  expect screen.lines()[11] == " ".repeat(40) + "+"
  expect screen.contains("[1██] 2░░") and screen.contains("drop ●●●○○") and screen.contains("quit")
}

test "resizing and back shows the same picture, even by way of a tiny window" {
  var window = Window {}
  before = window.press("  L2  Kh ")
  window.session.resize(each((0, 0), (1, 1), (3, 3), (30, 50), (150, 20)))
  _ = window.press("")
  window.session.resize((80, 24))
  expect window.press("") == before
}

test "a drop is seen to spread" {
  var window = Window {}
  window.session.send_keys(" ")
  widths = [0s, 20ms, 100ms, 400ms].map(delay => middle_row(window.screen_in(delay)).char_count())
  expect widths == [1, 3, 7, 11]
}

test "the comb is seen to cross the bath" {
  var window = Window {}
  window.session.send_keys("cj")
  rows = [0s, 20ms, 100ms, 200ms].map(delay => {
    window.screen_in(delay).lines().find_where(line => line.contains("↓"))
  })

  expect rows == [0, 1, 10, 20]
}

type Stroke = Int where 0 <= it < 27
type Side = Int where 0 <= it <= 14

test "whatever was typed, in any window, undo brings back the picture from before a drop" (
  strokes: List<(Stroke, Side, Side)>,
) {
  var window = Window {}
  for (stroke, columns, rows) in strokes.first_items(30) {
    if stroke == 26 {
      window.session.resize((columns, rows))
    } else {
      window.session.send_keys(" hjklHJKL3+-bnncurxp nsPPt"[stroke..stroke + 1].replace("x", "xd"))
    }

    _ = window.screen_in(10ms)
  }

  window.session.resize((30, 10))
  _ = window.press("\x1b")
  before = copy window.easel.picture
  _ = window.press(" ")
  _ = window.press("u")
  expect window.easel.picture == before
}

test "undo and redo bring back the sheet and the picture from each side of every step" (
  strokes: List<Stroke>,
) {
  var window = Window { session: ui.Session.new((24, 8)) }
  _ = window.press("")
  var seen: List<(Sheet, Picture?)> = [(Sheet.blank(), window.easel.picture)], at = 0
  var is_pulling = false
  for stroke in strokes.first_items(30) {
    // P lays the paper as it was, and t lays it turned.
    key = " hjklHJKL3+-bnnccuuurrxpPtt"[stroke..stroke + 1]
    _ = window.press(key.replace("x", "xd").replace("P", "P\r\x1b").replace("t", "Pt\r\x1b"))
    now = (window.desk.app.tray.sheet, window.easel.picture)
    if key == "u" {
      at = max(at - 1, 0)
    } else if key == "r" {
      at = min(at + 1, seen.size - 1)
    } else if now.0 != seen[at].0 {
      // All of one pull is one step.
      is_pull = "hjklHJKL".contains(key) and window.desk.app.tool is :needle(_)
      if not (is_pull and is_pulling) { at += 1 }
      is_pulling = is_pull
      seen.truncate(at)
      seen.push(now)
    }

    if window.desk.app.tool is not :needle(_) { is_pulling = false }
    expect now == seen[at]
  }

  for earlier in reverse seen[..at] {
    _ = window.press("u")
    expect (window.desk.app.tray.sheet, window.easel.picture) == earlier
  }

  expect window.press("u").contains("nothing to")
}

test "each half of each cell on the screen has the color of the ink at its place in the bath" (
  palette: Palette,
  kinds: List<Kind>,
) {
  moves = any_moves(kinds.first_items(8), 3000)
  sheet_file.save("a.marble", Sheet { palette, moves }, none)
  var window = Window {}
  _ = window.press("bo\rd")
  window.session.resize((30, 11))
  _ = window.press("")

  // The bath has 30 by 9 cells, each 600 wide. The cursor hides the middle one.
  flows = flow.flows_of(moves)
  paints = Paints { palette, support: :true_color }
  var expected = Frame.new((30, 9))
  for row in 0..9 {
    for column in 0..30 {
      (x, y) = (F64(600 * (column - 15)), F64(1200 * (row - 4)))
      upper = flow.ink_at(flows, Point { x, y: y - 300.0 })
      lower = flow.ink_at(flows, Point { x, y: y + 300.0 })
      (glyph, style) = paints.cell(upper, lower)
      expected.put(column, row, glyph, style)
    }
  }

  expected.put(15, 4, "+", tool_style)
  expect window.frame(:true_color).runs()[..9] == expected.runs()
}

test "a held undo isn't painted key by key, even if each undo changes the zoom" {
  var window = Window { session: ui.Session.new((200, 12)) }
  _ = window.press("LLL L L ")
  window.session.resize((40, 12))
  _ = window.press("")
  before = copy window.easel.picture

  _ = window.press_without_waiting("uu")
  expect window.easel.picture == before and before?.viewport != window.desk.app.viewport
}

test "no key waits for a painting, and the picture catches up once the keys stop" (kind: Kind) {
  // These moves are far enough apart for many of them to change the zoom.
  moves = any_moves([kind, :drop, kind, :pull], 30_000)
  sheet_file.save("a.marble", Sheet { palette: :tulip, moves }, none)
  var window = Window { session: ui.Session.new((30, 11)) }
  _ = window.press("o\r")
  before = copy window.easel.picture
  for _ in 0..30 {
    keys = sim.one_of([" ", "b", "H", "J", "n", "c", "p", "u", "uu", "r", "xd", "o\rd"])
    _ = window.press_without_waiting(keys)
    expect window.easel.picture == before
  }

  _ = window.press("")
  expect window.easel.is_finished(window.desk.app.tray.sheet.moves, window.desk.app.viewport)
}

fn Window.status_row(edit self, columns: Int) -> Text {
  @session.resize((columns, 4))
  @press("").lines()[2]
}

test "a long name gives way to the word unsaved, and then the tools do" {
  var window = Window {}
  _ = window.press(" stulips for my mother\r")
  expect window.status_row(80).ends_with("istanbul  tulips for my mother.marble")
  _ = window.press("b")
  expect window.status_row(80).ends_with("istanbul  tulips for my mot…  unsaved")

  _ = window.press("P")
  expect window.status_row(80).ends_with("wide, size 4  istanbul  tulips for my m…  unsaved")
  expect window.status_row(60).ends_with("wide, size 4  istanb  unsaved")
  expect window.status_row(40) == "[1██] 2░░  3▓▓  4··  5▒▒  6##    unsaved"
  expect window.status_row(20) == "[1██] 2░░    unsaved"
  expect window.status_row(5) == "unsav"

  window.session.resize((80, 24))
  _ = window.press("S{"花".repeat(20)}\rb")
  expect window.status_row(80).ends_with("istanbul  {"花".repeat(8)}…  unsaved")
  _ = window.press("s")
  expect window.status_row(80).ends_with("istanbul  {"花".repeat(13)}…")
  _ = window.press("b")
  expect window.status_row(each(60, 40, 20)).ends_with("  unsaved")
}

test "a shortened name ends in … even if it has a tab" {
  var window = Window {}
  window.desk.start_on("a	tulips for my mother.marble")
  _ = window.press(" sP")
  expect window.status_row(80).ends_with("…")
}

test "no name, tool or palette hides unsaved, and a row only loses what it has no room for" (
  is_unsaved: Bool,
  has_name: Bool,
) {
  var window = Window { session: ui.Session.new((30, 9)) }, name = "a"
  for _ in 0..Sim.below(12) {
    name.add(sim.one_of(["b", " tulips", "花", "e\u{301}", "\tc", "\x07", "👩\u{200d}🎨"]))
  }

  if has_name { window.desk.start_on(file_names.path_of("{name}.marble")) }
  _ = window.press("p".repeat(Sim.below(5)) + " ")
  if not is_unsaved {
    _ = window.press(if has_name { "s" } else { "u" })
  }

  _ = window.press(sim.one_of(["", "n", "c", "P", "Ptt+++++"]))

  whole = window.status_row(250)
  columns = 20 + Sim.below(100)
  row = window.status_row(columns)
  expect row.ends_with("  unsaved") == is_unsaved
  if tui.display_width(whole) <= columns {
    expect row == whole
    return
  }

  palette = window.desk.app.tray.sheet.palette.name
  tools = whole.cut_text(palette).0 + palette
  room = if is_unsaved { columns - "  unsaved".size } else { columns }
  rest = row.trim_suffix("  unsaved")
  if room >= tui.display_width("{tools}  …") {
    expect rest.starts_with("{tools}  ") and rest.ends_with("…")
    expect whole.starts_with(rest.trim_suffix("…"))
    expect name.contains("\t") or tui.display_width(rest) >= room - 1
  } else {
    expect rest.trim_end() == unicode.truncate(tools, room, "").trim_end()
  }
}
