// Saving, quitting, opening and clearing through the keys: which questions are asked, and what each
// file then holds. src/dialogs.tests tries random mixes of those against a model.
import file_details
import system { FakeDisk }
import ./samples { moves_in }
import ./window { Window, escape, last_row, replace_question, screen_after }

with Fs, Disk, FileInfo, FileControl = FakeDisk.new()

const unsaved_question = "This sheet isn't saved"
const name_question = "Save the sheet as"

fn moves_in_tray(window: Window) -> Int { window.desk.app.tray.sheet.moves.size }

test "a sheet is saved by name, reopened in another window and worked on" {
  var first = Window {}, second = Window {}
  expect first.press("p   KnJJncj").contains("unsaved")
  expect first.press("sheart\r").contains("Saved ./heart.marble")
  _ = first.press("Sa copy\r")

  expect second.press("o").contains("a copy")
  opened = second.press("\x1b[B\r")
  expect opened.contains("iznik  heart.marble") and not opened.contains("unsaved")
  expect second.desk.app.tray.sheet == first.desk.app.tray.sheet

  expect second.press("uubs").contains("Saved ./heart.marble")
  expect moves_in("heart.marble") == 4
}

test "another sheet is replaced only after a yes" {
  _ = screen_after(" sa\r")
  var window = Window {}
  expect window.press("  sa.marble\r").contains(replace_question)
  expect window.press("\r \x1b").contains("unsaved") and moves_in("a.marble") == 1
  expect window.press("sa\rn").contains(name_question)
  expect window.press("a\ry").contains("Saved") and moves_in("a.marble") == 2
}

test "the keys under the question about replacing fit on one line" {
  _ = screen_after(" sa\r")
  expect screen_after(" sa\r").contains("y replace it  n use another name  escape go back")
}

test "a file that another window has saved since is replaced only after a yes" {
  var window = Window {}
  _ = window.press(" sa\r")
  _ = screen_after("o\rbs")
  expect window.press(" s").contains(replace_question)
}

test "a new sheet in a cleared bath isn't saved over the last one" {
  expect screen_after(" sa\rxbs").contains(name_question)
  expect screen_after(" sb\rxubs").contains("Saved ./b.marble")
}

test "nor is one that's started after undoing the clearing that started the saved one" {
  expect screen_after(" xdbsa\ruuxd s").contains(name_question)
  expect sheet_file.load("a.marble").moves is [:spatter(_)]

  // Redo goes back to the saved sheet itself, which keeps its file.
  expect screen_after(" xdbsb\ruurr s").contains("Saved ./b.marble")
}

test "a name that won't do is refused, and so is a file that isn't a sheet" {
  expect screen_after("o").contains("no saved sheets")
  expect screen_after(" s{each("", " ", "../a")}\r").contains("Type a name") and Fs.files.is_empty()

  Fs.files["list.marble"] = copy "milk".bytes
  expect screen_after("o\r").contains("list.marble isn't a marbled sheet")
}

test "a typed name loses the spaces around it and gets its extension once, as a print's does" {
  var window = Window {}
  screen = window.press(" s.marble\r")
  expect screen.contains(name_question) and last_row(screen) == "Type a name that has no / in it."
  expect last_row(window.press("{escape}s a.marble \r")) == "Saved ./a.marble"
  expect last_row(window.press("Sa.png\r")) == "Saved ./a.png.marble"
  expect last_row(window.press("P\r\r")) == "Printed ./a.png"
}

test "opening says what's wrong with a file that isn't a sheet" {
  io.save("junk.marble", "milk")
  expect last_row(screen_after("o\r"))
    .starts_with("junk.marble isn't a marbled sheet: must be JSON")
}

test "a folder can't be opened or saved over" {
  io.make_folders("a.marble")
  expect last_row(screen_after("o\r")) == "Can't open ./a.marble: it's a folder"
  expect last_row(screen_after(" sa\r")) == "Not saved: ./a.marble: it's a folder"
  expect Fs.files.is_empty()
}

test "a save that fails says why, and the sheet stays unsaved" {
  Fs.free_bytes = 0
  screen = screen_after(" sa\r")
  expect screen.contains("Not saved") and screen.contains("unsaved")
}

fn quits_after(keys: Str) -> Bool {
  var window = Window {}
  _ = window.press_without_waiting(keys)
  window.session.has_quit()
}

test "q asks first if there's unsaved work" {
  expect quits_after("q") and quits_after(" uq") and quits_after(" sa\rq")
  expect not quits_after(" q") and not quits_after(" qq\r ") and not quits_after(" sb\rpq")
  expect quits_after(" qd") and quits_after(" qsc\r")
  expect sheet_file.names() == ["a.marble", "b.marble", "c.marble"]
}

test "a quit that was called off doesn't happen at the next save" {
  expect not quits_after(" q\x1bsa\r") and not quits_after(" qs\x1bsb\r")
}

test "a quit is called off if its save fails" {
  Fs.free_bytes = 0
  expect not quits_after(" qsa\r")
}

test "a file that can't be replaced keeps its sheet, and the quit is called off" {
  _ = screen_after(" sa\r")
  Fs.free_bytes = 0
  expect not quits_after("  qsa\ry") and moves_in("a.marble") == 1
}

test "opening a sheet asks first if there's unsaved work" {
  _ = screen_after(" sa\r")
  var window = Window {}
  expect window.press("   o\r").contains(unsaved_question)
  expect window.press("sb\r").contains("istanbul  a.marble")
  expect moves_in("b.marble") == 3 and window.desk.app.tray.sheet.moves.size == 1
}

test "a sheet that was given up for one that can't be opened stays in the tray, still unsaved" {
  _ = screen_after(" sa\r")
  var window = Window {}
  _ = window.press("  o\r")
  if each(true, false) { Fs.files["a.marble"] = copy "milk".bytes } else { io.remove("a.marble") }

  screen = window.press("d")
  expect screen.contains("Can't open") or screen.contains("isn't a marbled sheet")
  expect window.desk.app.tray.sheet.moves.size == 2 and window.press("q").contains(unsaved_question)
}

test "a reopened sheet that's undone to bare water keeps its palette, and has no more to undo" {
  _ = screen_after("pp sa\r")
  screen = screen_after("o\ruu")
  expect screen.contains("tulip") and screen.contains("nothing to undo")
}

test "an offer to bring the cleared sheet back doesn't outlast opening another" {
  _ = screen_after(" sa\r")
  expect screen_after("bxd").contains("Press u") and not screen_after("bxdo\r").contains("Press u")
}

test "x asks before it clears an unsaved sheet, and undo brings back one that was discarded" {
  var window = Window {}
  before = window.press("bbcjk")
  expect window.press("x").contains(unsaved_question)
  expect window.press(escape) == before and window.desk.app.tool is :comb
  expect window.press("xd").contains("The bath is clear") and moves_in_tray(window) == 0
  expect window.press("u") == before and moves_in_tray(window) == 4
  expect not window.press("r").contains(unsaved_question) and moves_in_tray(window) == 0
  expect window.press("uq").contains(unsaved_question)
}

test "a sheet that's saved on the way to a clearing has its file, and the clear bath has none" {
  var window = Window {}
  _ = window.press("   xsrings\r")
  expect moves_in("rings.marble") == 3 and moves_in_tray(window) == 0
  expect window.press("s").contains(name_question)
  _ = window.press(escape)
  expect window.press("u").contains("istanbul  rings.marble") and moves_in_tray(window) == 3
  expect window.press("x").contains("The bath is clear") and moves_in_tray(window) == 0
}

test "a clearing is called off for good if its save fails, or is backed out of" {
  var window = Window {}
  Fs.free_bytes = 0
  _ = window.press("   xs" + each("a\r", escape))
  expect moves_in_tray(window) == 3 and window.desk.dialog is none

  Fs.free_bytes = 1_000_000
  expect window.press("sa\r").contains("Saved") and moves_in_tray(window) == 3
}

test "a pull of the needle carries on after a clearing was called off" {
  var window = Window {}
  _ = window.press(" njx{escape}")
  expect window.press("j").contains("▼") and moves_in_tray(window) == 2
}

fn five_drops_saved_as_a() -> Window {
  var window = Window {}
  _ = window.press("     sa\r")
  window
}

test "a sheet that's undone to bare water has no file, and nor has new work on that water" {
  var window = five_drops_saved_as_a()
  _ = window.press(each("", "o\r"))
  expect window.press("uuuuus").contains(name_question)
  _ = window.press(escape)
  expect window.press("  s").contains(name_question)
  expect window.press("a\r").contains(replace_question) and moves_in("a.marble") == 5

  // This redoes the new work's first move, which only looks like the saved sheet's.
  _ = window.press(escape)
  expect window.press("uurs").contains(name_question)
}

test "redoing a sheet's own first move gives it its file back" {
  var window = five_drops_saved_as_a()
  expect not window.press("uuuuu").contains("a.marble")
  expect window.press("rr s").contains("Saved ./a.marble") and moves_in("a.marble") == 3
}

test "work in a cleared bath doesn't take the file from the sheet that was cleared" {
  var window = five_drops_saved_as_a()
  expect window.press("x uu s").contains("Saved ./a.marble") and moves_in("a.marble") == 6
}

test "a bath that was saved empty keeps its file for the work that follows" {
  var window = Window {}
  expect window.press("sa\r u s").contains("Saved ./a.marble") and moves_in("a.marble") == 1
}

test "q asks if the sheet's file has been removed, and s writes it again" {
  var window = five_drops_saved_as_a()
  io.remove("a.marble")
  screen = window.press("q")
  expect screen.contains(unsaved_question) and not screen.contains("Saved")
  _ = window.press("s")
  expect window.session.has_quit() and moves_in("a.marble") == 5
}

test "each way of leaving asks if the file has been replaced, and s asks before replacing that" {
  var window = five_drops_saved_as_a(), other = Window {}
  _ = other.press(" sa\ry")
  expect window.press(each("q", "x", "o\r")).contains(unsaved_question)
  expect window.press("s").contains(replace_question)
  expect moves_in("a.marble") == 1 and moves_in_tray(window) == 5
}

test "a sheet is unsaved if its file can't be read, or isn't a sheet any more" {
  var window = five_drops_saved_as_a()
  if each(true, false) { Fs.denied = ["a.marble"] } else { io.save("a.marble", "milk") }
  expect window.press("q").contains(unsaved_question)
}

test "q doesn't wait on a pipe that has taken the place of the sheet's file" {
  var window = five_drops_saved_as_a()
  io.remove("a.marble")
  file_details.make_pipe("a.marble", 0x180)
  expect window.press("q").contains(unsaved_question)
}

test "a sheet is saved if its file holds it, whoever wrote that" {
  var window = five_drops_saved_as_a(), other = Window {}
  _ = other.press("o\r s")
  _ = window.press(" q")
  expect window.session.has_quit()
}

test "S with the name of the sheet's own file saves without a question" {
  var window = five_drops_saved_as_a()
  _ = window.press("uuuuurr s")
  expect window.press(" Sa\r").contains("Saved ./a.marble") and moves_in("a.marble") == 4
}

test "a sheet whose own file is out of reach can be saved under another name" {
  var window = five_drops_saved_as_a()
  Fs.denied = ["a.marble"]
  expect window.press("Sb\r").contains("Saved ./b.marble") and moves_in("b.marble") == 5
}
