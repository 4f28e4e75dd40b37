// These tests type into the view, and check which questions are asked and what each file holds.
import file_details
import sim
import system { FakeDisk }
import extra/term_ui as ui
import ./samples { moves_in }
import ./window { Window, escape, replace_question }

with Fs, Disk, FileInfo, FileControl = FakeDisk.new()

const unsaved_question = "This sheet isn't saved"
const name_question = "Save the sheet as"

fn moves_in_tray(window: Window) -> Int { window.desk.app.tray.sheet.moves.size }

test "x asks before it clears an unsaved sheet, and undo brings back one that was discarded" {
  var window = Window {}
  before = window.press("bbcjk")
  expect window.press("x").contains(unsaved_question)
  expect window.press(escape) == before and window.desk.app.tool is :comb
  expect window.press("xd").contains("The bath is clear") and moves_in_tray(window) == 0
  expect window.press("u") == before and moves_in_tray(window) == 4
  expect not window.press("r").contains(unsaved_question) and moves_in_tray(window) == 0
  expect window.press("uq").contains(unsaved_question)
}

test "a sheet that's saved on the way to a clearing has its file, and the clear bath has none" {
  var window = Window {}
  _ = window.press("   xsrings\r")
  expect moves_in("rings.marble") == 3 and moves_in_tray(window) == 0
  expect window.press("s").contains(name_question)
  _ = window.press(escape)
  expect window.press("u").contains("istanbul  rings.marble") and moves_in_tray(window) == 3
  expect window.press("x").contains("The bath is clear") and moves_in_tray(window) == 0
}

test "a clearing is called off for good if its save fails, or is backed out of" {
  var window = Window {}
  Fs.free_bytes = 0
  _ = window.press("   xs" + each("a\r", escape))
  expect moves_in_tray(window) == 3 and window.desk.dialog is none

  Fs.free_bytes = 1_000_000
  expect window.press("sa\r").contains("Saved") and moves_in_tray(window) == 3
}

test "a pull of the needle carries on after a clearing was called off" {
  var window = Window {}
  _ = window.press(" njx{escape}")
  expect window.press("j").contains("▼") and moves_in_tray(window) == 2
}

fn five_drops_saved_as_a() -> Window {
  var window = Window {}
  _ = window.press("     sa\r")
  window
}

test "a sheet that's undone to bare water has no file, and nor has new work on that water" {
  var window = five_drops_saved_as_a()
  _ = window.press(each("", "o\r"))
  expect window.press("uuuuus").contains(name_question)
  _ = window.press(escape)
  expect window.press("  s").contains(name_question)
  expect window.press("a\r").contains(replace_question) and moves_in("a.marble") == 5

  // This redoes the new work's first move, which only looks like the saved sheet's.
  _ = window.press(escape)
  expect window.press("uurs").contains(name_question)
}

test "redoing a sheet's own first move gives it its file back" {
  var window = five_drops_saved_as_a()
  expect not window.press("uuuuu").contains("a.marble")
  expect window.press("rr s").contains("Saved ./a.marble") and moves_in("a.marble") == 3
}

test "work in a cleared bath doesn't take the file from the sheet that was cleared" {
  var window = five_drops_saved_as_a()
  expect window.press("x uu s").contains("Saved ./a.marble") and moves_in("a.marble") == 6
}

test "a bath that was saved empty keeps its file for the work that follows" {
  var window = Window {}
  expect window.press("sa\r u s").contains("Saved ./a.marble") and moves_in("a.marble") == 1
}

test "q asks if the sheet's file has been removed, and s writes it again" {
  var window = five_drops_saved_as_a()
  io.remove("a.marble")
  screen = window.press("q")
  expect screen.contains(unsaved_question) and not screen.contains("Saved")
  _ = window.press("s")
  expect window.session.has_quit() and moves_in("a.marble") == 5
}

test "each way of leaving asks if the file has been replaced, and s asks before replacing that" {
  var window = five_drops_saved_as_a(), other = Window {}
  _ = other.press(" sa\ry")
  expect window.press(each("q", "x", "o\r")).contains(unsaved_question)
  expect window.press("s").contains(replace_question)
  expect moves_in("a.marble") == 1 and moves_in_tray(window) == 5
}

test "a sheet is unsaved if its file can't be read, or isn't a sheet any more" {
  var window = five_drops_saved_as_a()
  if each(true, false) { Fs.denied = ["a.marble"] } else { io.save("a.marble", "milk") }
  expect window.press("q").contains(unsaved_question)
}

test "q doesn't wait on a pipe that has taken the place of the sheet's file" {
  var window = five_drops_saved_as_a()
  io.remove("a.marble")
  file_details.make_pipe("a.marble", 0x180)
  expect window.press("q").contains(unsaved_question)
}

test "a sheet is saved if its file holds it, whoever wrote that" {
  var window = five_drops_saved_as_a(), other = Window {}
  _ = other.press("o\r s")
  _ = window.press(" q")
  expect window.session.has_quit()
}

test "S with the name of the sheet's own file saves without a question" {
  var window = five_drops_saved_as_a()
  _ = window.press("uuuuurr s")
  expect window.press(" Sa\r").contains("Saved ./a.marble") and moves_in("a.marble") == 4
}

test "a sheet whose own file is out of reach can be saved under another name" {
  var window = five_drops_saved_as_a()
  Fs.denied = ["a.marble"]
  expect window.press("Sb\r").contains("Saved ./b.marble") and moves_in("b.marble") == 5
}

test "x in an empty bath leaves the needle in, and a clearing lifts it" {
  var window = Window {}
  before = window.press("n")
  expect window.press("x") == before and window.desk.app.tool is :needle(_)
  expect not window.press("jxd").contains("▼") and moves_in_tray(window) == 0
}

// Makes links that all lead to a.marble, each in another way, and returns their names.
fn make_links_to_a() -> List<Text> {
  io.make_folders("art/deep")
  file_details.make_symlink("art/deep", "shelf")
  file_details.make_symlink("../a.marble", "art/up")
  file_details.make_symlink("a.marble", "beside.marble")
  file_details.make_symlink("./beside.marble", "chained.marble")
  file_details.make_symlink("/here/a.marble", "absolute.marble")
  file_details.make_symlink("../here/a.marble", "around.marble")
  file_details.make_symlink("shelf/../up", "winding.marble")
  ["beside", "chained", "absolute", "around", "winding"]
}

test "a save through any link asks and writes just as a save to a plain file does" (
  starts_on_file: Bool,
) {
  names = make_links_to_a() + ["a"]
  var linked = Window { session: ui.Session.new((24, 8)) }
  var plain = Window { session: ui.Session.new((24, 8)) }
  if starts_on_file {
    linked.desk.start_on(sheet_file.path_for_name(sim.one_of(names)))
    plain.desk.start_on(sheet_file.path_for_name("b"))
  }

  for _ in 0..12 {
    meddling = Sim.below(6)
    for file in ["a.marble", "b.marble"] {
      if meddling == 4 { io.remove("./{file}") }
      if meddling == 5 { io.save("./{file}", "milk") }
    }

    keys = sim.one_of([" S@\r", "S@\r", " xd S@\r", " s"])
    _ = plain.press_without_waiting(keys.replace("@", "b"))
    _ = linked.press_without_waiting(keys.replace("@", sim.one_of(names)))
    is_asked = plain.desk.dialog is not none
    expect (linked.desk.dialog is not none) == is_asked
    if is_asked {
      answer = sim.one_of(["y{escape}", escape])
      _ = plain.press_without_waiting(answer)
      _ = linked.press_without_waiting(answer)
      expect plain.desk.dialog is none and linked.desk.dialog is none
    }

    expect Fs.files.get("a.marble") == Fs.files.get("b.marble")
    expect linked.desk.has_unsaved_work() == plain.desk.has_unsaved_work()
    expect io.list(".").count(entry => entry.stat.kind is :link) == 6
  }
}
