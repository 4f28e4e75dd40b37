// These tests make sheets through the tray's keys, and print them. The command line itself is
// in src/main.tests.
import file_details
import system { FakeDisk, FakeLog, FakeStdout }
import tasks
import ./png_reader
import ./samples { old_sheet }
import ./window { window_after }

with Fs, Disk, FileInfo, FileControl = FakeDisk.new(),
  Log = FakeLog.new(),
  Stdout, Console = FakeStdout.new()

test "one drop prints as a disc in the middle" {
  _ = window_after(" sone\r")
  expect run(["one"]) == 0 and Stdout.out == "Printed ./one.png\n" and Log.lines.is_empty()
  image = png_reader.decode(io.read("one.png"))
  expect image.columns == 3508 and image.lines == 2480
  image.expect_rings((1754, 1240), [(0x1e3a6e, 310)], 0xdccba4)
}

test "a print has the sheet's saved paper and palette" {
  _ = window_after(" pPtLj\r\x1bsoff\r")
  expect run(["off.marble"]) == 0
  image = png_reader.decode(io.read("off.png"))
  expect image.columns == 2480 and image.lines == 3508
  image.expect_rings((620, 1630), [(0x14307c, 310)], 0xf3f0e6)
}

test "feathers print just as they do from the tray" {
  set_time_limit(120s)
  var window = window_after("bbbcjkP\rtray\r")
  _ = window.press("sf\r")
  expect run(["f"]) == 0 and io.read("f.png") == io.read("tray.png")
}

test "sheets are printed in order, into the working folder, and are left as they were" {
  io.save("heart.marble", old_sheet)
  _ = window_after("  swaves\r")
  waves = io.read("waves.marble")
  io.make_folders("art")
  io.rename("waves.marble", "art/waves.marble")

  expect run(["art/waves.marble", "heart"]) == 0
  expect Stdout.out == "Printed ./waves.png\nPrinted ./heart.png\n"
  image = png_reader.decode(io.read("heart.png"))
  expect image.columns == 3508 and image.lines == 2480
  expect io.list_names("art") == ["waves.marble"]
  expect io.read("heart.marble") == old_sheet and io.read("art/waves.marble") == waves
}

test "each sheet that can't be printed is named, and the rest are still printed" {
  _ = window_after(" sone\r")
  _ = window_after("sbare\r")
  io.save("junk.marble", "junk")
  expect run(["gone", "junk", "one", "bare"]) == 1 and Stdout.out == "Printed ./one.png\n"
  expect Log.lines is [gone, junk, bare]
    and gone == `marble: can't print gone: "./gone.marble": no such file or folder`
    and junk.starts_with("marble: can't print junk: it isn't a marbled sheet: ")
    and bare == "marble: can't print bare: it has no moves"
  expect io.list_names(".") == ["bare.marble", "junk.marble", "one.marble", "one.png"]
}

test "a sheet gets no print if it's unreadable, if the name is refused, or if the disk is full" {
  for name in ["locked", "", "big"] { io.save("./{name}.marble", old_sheet) }
  (Fs.denied, Fs.free_bytes) = (["locked.marble"], 10_000)
  expect run(["locked", ".marble", "big"]) == 1 and Stdout.out.is_empty() and Fs.files.size == 3
  expect Log.lines is [locked, nameless, big]
    and locked.contains("denied")
    and nameless.ends_with("no name")
    and big.ends_with("the disk is full")
}

test "a folder that has a sheet's name gets no print" {
  io.make_folders("a.marble")
  io.make_folders("a.png")
  expect run(["a"]) == 1 and Fs.files.is_empty()
  expect Log.lines == [`marble: can't print a: "./a.marble": it's a folder`]
}

test "a bath that was only combed prints as bare water" {
  _ = window_after("cjscombed\r")
  expect run(["combed"]) == 0
  png_reader.decode(io.read("combed.png")).expect_rings((0, 0), [], 0xdccba4)
}

test "a file that has exactly the name is the one that's printed" {
  io.save("old", old_sheet)
  io.save("old.marble", "junk")
  expect run(["old"]) == 0 and Stdout.out == "Printed ./old.png\n"
}

test "nothing is replaced: not an old print, a link, or a sheet that has its print's name" {
  for name in ["a.marble", "b.marble", "c.png"] { io.save("./{name}", old_sheet) }
  io.save("a.png", "old")
  file_details.make_symlink("gone", "b.png")
  before = copy Fs.files
  expect run(["a", "b", "c.png"]) == 1 and Stdout.out.is_empty() and Fs.files == before
  expect Log.lines == [
    `marble: can't print a: "./a.png" is already there`,
    `marble: can't print b: "./b.png" is already there`,
    `marble: can't print c.png: "./c.png" is already there`,
  ]
}

test "of two sheets with one name, only one is printed, in one run or in two at once" {
  set_time_limit(120s)
  _ = window_after(" Ptt\r\x1bsa\r")
  io.make_folders("art")
  io.save("art/a.marble", old_sheet)
  runs: List<List<Path>> = if each(true, false) {
    [["a", "art/a.marble"]]
  } else {
    [["a"], ["art/a.marble"]]
  }

  expect tasks.map(runs, names => Int(run(names))).sum() == 1
  expect Stdout.out == "Printed ./a.png\n"
  expect Log.lines is [line]
    and line.ends_with(`"./a.png" is already there`)
    and png_reader.decode(io.read("a.png")).columns
      == if line.contains("art/") { 2480 } else { 3508 }
}

test "wherever a cancel finds the save, a print is whole and announced, or absent and called off" {
  set_time_limit(120s)
  run_as_written()
  for name in ["a", "b"] { io.save("./{name}.marble", old_sheet) }
  cancel_at = Disk.changes_tried + each(0..=5)  // A save makes five changes.
  code = tasks.cancel_when(
    () => run(["a", "b"]),
    () => {
      while Disk.changes_tried < cancel_at and tasks.sleep(0s) is :woke {}
    },
  )

  expect code == 1 and Log.lines.last() == "marble: can't print b: it was called off"
  if Stdout.out.is_empty() {
    expect Log.lines is ["marble: can't print a: it was called off", _]
    expect io.list_names(".") == ["a.marble", "b.marble"]
  } else {
    expect Stdout.out == "Printed ./a.png\n" and Log.lines.size == 1
    expect io.list_names(".") == ["a.marble", "a.png", "b.marble"]
    expect png_reader.decode(io.read("a.png")).columns == 3508
  }
}

test "a name with a line break still takes one line" {
  io.save("a\nb.marble", old_sheet)
  expect run(["a\nb", "c\nd"]) == 1 and io.exists("a\nb.png")
  expect Stdout.out == "Printed ./a\u{fffd}b.png\n"
  expect Log.lines is [line] and not line.contains("\n")
}

test "a print counts even if its line can't be written" {
  io.save("a.marble", old_sheet)
  Stdout.write_unbuffered.answer_next(:failed(:closed))
  expect run(["a"]) == 0 and io.exists("a.png")
  expect Log.lines is [line] and line.contains("printed ./a.png, but can't say so")
}
