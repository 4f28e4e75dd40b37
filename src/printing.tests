// These tests lift prints through the keys, and read the files. Placing the paper is in
// src/paper.tests, and signals are in src/main.tests.
import file_details
import system { FakeDisk, FakeStdout }
import extra/term_ui as ui
import ./png_reader { Image }
import ./print_command
import ./samples { old_sheet }
import ./window { Window, escape, last_row, replace_question }

with Fs, Disk, FileInfo, FileControl = FakeDisk.new(), Stdout, Console = FakeStdout.new()

const name_question = "Name the print"
const water = 0xdccba4
const inks = [0x1e3a6e, 0xfdf8ec, 0xb22c30, 0xe2a02a, 0x1c787c]

fn image_in(path: Path) -> Image { png_reader.decode(io.read(path)) }

// Types the keys, and lets the print that they start get partway.
fn Window.start_printing(edit self, keys: Str) -> Text {
  _ = @press_without_waiting(keys)
  @screen_in(1ms)
}

test "one drop prints as a disc in the middle, and the sheet stays unsaved" {
  var window = Window {}
  expect window.press("P").contains("nothing to print")
  expect last_row(window.press(" P\rone\r")) == "Printed ./one.png"
  image = image_in("one.png")
  expect image.columns == 3508 and image.lines == 2480
  image.expect_rings((1754, 1240), [(inks[0], 310)], water)
  expect Fs.files.keys() == ["one.png"] and window.press("q").contains("isn't saved")
}

test "five drops print as rings, on smaller square paper" {
  var window = Window {}
  _ = window.press("     Ptt-\rrings.png\r")
  image = image_in("rings.png")
  expect image.columns == 2480 and image.lines == 2480
  rings = [(inks[4], 413), (inks[3], 585), (inks[2], 716), (inks[1], 827), (inks[0], 924)]
  image.expect_rings((1240, 1240), rings, water)
}

test "tall paper that was moved has the disc off its center" {
  var window = Window {}
  before = window.press(" ")
  _ = window.press("PtLj")
  window.session.resize(each((40, 30), (1, 1)))
  _ = window.press("\roff\r")
  image = image_in("off.png")
  expect image.columns == 2480 and image.lines == 3508
  image.expect_rings((620, 1630), [(inks[0], 310)], water)

  window.session.resize((80, 24))
  expect window.press("").lines()[..22] == before.lines()[..22]
}

test "a reopened sheet gives the same print in another window, and is still saved" {
  set_time_limit(120s)
  var first = Window {}, second = Window { session: ui.Session.new((160, 48)) }
  _ = first.press("bbbcjkPl\rf\r")
  expect io.read("f.png").size < 2_000_000
  _ = first.press("sf\r")

  expect second.press("o\rP\r").contains("│ f ")
  expect second.press("\r").contains("y replace it  n use another name  escape go back")
  expect second.press("n").contains(name_question)
  expect second.press("g\r").contains("istanbul  f.marble") and io.read("g.png") == io.read("f.png")
  _ = second.press("q")
  expect second.session.has_quit()
}

test "a sheet from before there was paper prints under its own name, and its file is left alone" {
  io.make_folders("art")
  io.save("art/heart.marble", old_sheet)
  var window = Window {}
  window.desk.start_on("art/heart.marble")
  expect not window.press("P\r\r").contains("unsaved")
  image = image_in("heart.png")
  expect image.columns == 3508 and image.lines == 2480
  _ = window.press("q")
  expect window.session.has_quit() and io.read("art/heart.marble") == old_sheet
}

test "progress shows, other keys are ignored, and Esc leaves the old file and no other" {
  io.save("slow.png", "old")
  var window = Window {}
  expect window.press("bbbP\rslow\r").contains(replace_question)
  before = copy window.desk.app.tray
  expect window.start_printing("y").contains(" 0%")
  expect window.start_printing(" uxqdsyn?P\r").contains(" 1%")
  expect last_row(window.press(escape)) == "Not printed: it was called off."
  expect window.desk.dialog is none and window.desk.app.tray == before
  expect Fs.files.keys() == ["slow.png"] and io.read("slow.png") == "old"
}

test "only y replaces a file, even one that comes or changes while the print is being made" {
  was_there = each(true, false)
  if was_there { io.save("a.png", "old") }
  var window = Window {}
  _ = window.start_printing(" P\ra\r" + if was_there { "y" } else { "" })
  io.save("a.png", "newcomer")
  expect window.press("").contains(replace_question)
  expect window.press("\r sdq").contains(replace_question) and io.read("a.png") == "newcomer"

  answer = each("y", "nb\r", escape)
  row = last_row(window.press(answer))
  expect (io.read("a.png") == "newcomer") == (answer != "y")
  match answer {
    "y" => expect row == "Printed ./a.png" and image_in("a.png").columns == 3508
    "nb\r" => expect row == "Printed ./b.png" and image_in("b.png").columns == 3508
    else => expect row.starts_with("Not printed") and Fs.files.size == 1
  }
}

test "a name that won't do is refused, and backing out of it leaves the paper laid" {
  var window = Window {}
  screen = window.press(" P\r{each("a/b", "", " ", ".png")}\r")
  expect screen.contains(name_question) and last_row(screen).starts_with("Type a name")
  expect last_row(window.press(escape)).starts_with("←↑↓→") and Fs.files.is_empty()

  _ = window.press("Pll ")
  expect window.desk.app.tray.sheet.moves is [:drop(first), :drop(second)]
    and first.center == second.center
  _ = window.press("P")
  expect window.desk.app.tool is :paper(paper) and paper.x == 0 and paper.y == 0
}

test "with the disk full, printing says why it failed, and leaves no file and the same sheet" {
  var window = Window {}
  _ = window.press(" ")
  before = copy window.desk.app.tray
  Fs.free_bytes = each(0, 10_000)
  expect last_row(window.press("P\r{"long".repeat(30)}\r")) == "Not printed: the disk is full"
  expect last_row(window.press(escape)) == "Not printed: it was called off."
  expect Fs.files.is_empty() and window.desk.app.tray == before and window.desk.dialog is none
}

test "a print over a read-only file is refused before it's painted, and can take another name" {
  io.save("a.png", "old")
  file_details.chmod("a.png", 0o444)
  var window = Window {}
  _ = window.press(" P\ra\r")
  screen = window.start_printing("y")
  expect last_row(screen) == "Not printed: access is denied" and screen.contains(name_question)
  expect last_row(window.press("other\r")) == "Printed ./other.png"
  expect io.list_names(".") == ["a.png", "other.png"] and io.read("a.png") == "old"
}

test "a folder is asked about and then refused, and Esc has no print to call off" {
  io.make_folders("a.png")
  var window = Window {}
  expect window.press(" P\ra\r").contains(replace_question)
  screen = window.press("y")
  expect last_row(screen) == "Not printed: it's a folder" and screen.contains(name_question)
  expect last_row(window.press(escape)).starts_with("←↑↓→") and Fs.files.is_empty()
}

test "a print that's done isn't painted again after its write fails" {
  set_time_limit(120s)
  var window = Window {}
  _ = window.press("  sa\r")
  Fs.free_bytes = 0
  screen = window.press("P\r\r")
  expect last_row(screen) == "Not printed: the disk is full" and screen.contains(name_question)

  Fs.free_bytes = 10_000_000
  expect last_row(window.start_printing("again\r")) == "Printed ./again.png"
  expect print_command.run(["a"]) == 0 and io.read("again.png") == io.read("a.png")
  expect io.list_names(".") == ["a.marble", "a.png", "again.png"]
}

test "a print is refused at once just if its write would be, and finding out changes nothing" {
  match each(0..5) {
    0 => {}
    1 => {
      io.save("a.png", "old")
      file_details.chmod("a.png", each(0o644, 0o444, 0o200, 0))
    }
    2 => io.make_folders("a.png")
    3 => file_details.make_pipe("a.png", 0o644)
    else => file_details.make_symlink("gone", "a.png")
  }

  file_details.chmod("/here", each(0o755, 0o555))
  (listed, changes) = (io.list("."), Disk.changes_tried)
  var window = Window {}
  screen = window.start_printing(" P\ra\r" + if listed.is_empty() { "" } else { "y" })
  expect io.list(".") == listed and Disk.changes_tried == changes

  path = print_file.path_for_name("a") else panic("it's refused")
  io.save(path, "new") catch e {
    expect last_row(screen) == "Not printed: {e.reason}"
    expect window.desk.dialog is some(:name_print(print, "")) and print.painted == 0
    return
  }

  expect window.desk.dialog is some(:printing(_, _))
}
