// Saves through links that stay in the working folder, and then each way of using a file on each
// kind of link that leads out. Anything in the log would be left on the marbler's terminal.
import sim
import sockets { FakeSignals }
import system { FakeDisk, FakeEnv, FakeLog, FakeStdin, FakeStdout }
import unix { FakeTerminal }
import extra/term_ui as ui
import ./main { play }
import ./print_command
import ./samples { moves_in }
import ./sheet_file
import ./window { Window, escape, last_row, replace_question, screen_after }

with Env = FakeEnv.new(),
  Fs, Disk, FileInfo, FileControl = FakeDisk.new(),
  Log = FakeLog.new(),
  Signals = FakeSignals.new(),
  Stdin = FakeStdin { input: [], stays_open: true },
  Stdout, Console = FakeStdout.new(),
  Terminal = FakeTerminal.new()

fn expect_link_to_tulips() {
  expect file_details.link_target("latest.marble") == "tulips.marble"
}

test "a sheet that's opened through a link is saved to the file that it leads to" {
  run_as_written()
  play([], " stulips\rq")
  file_details.make_symlink("tulips.marble", "latest.marble")
  (line, opening) = each(("latest", ""), ("latest.marble", ""), ("", "o\r"))
  play(line.words().map(word => "{word}"), "{opening} s Stulips\r Slatest\r qs")
  expect moves_in("tulips.marble") == 5 and Signals.exit_signal is none
  expect_link_to_tulips()
}

test "other work that's saved under a link's name replaces its target, but only after a yes" {
  run_as_written()
  play([], " stulips\rq")
  file_details.make_symlink("tulips.marble", "latest.marble")
  before = io.read("tulips.marble")
  play([], "bslatest\r\x1bqd")
  expect io.read("tulips.marble") == before

  play([], "bslatest\ryq")
  expect sheet_file.load("tulips.marble").moves is [:spatter(_)]
  expect_link_to_tulips()
}

test "a save through a link to a missing file makes that file, with no question" {
  run_as_written()
  file_details.make_symlink("next.marble", "latest.marble")
  play(["latest"], " sq")
  expect moves_in("next.marble") == 1
  expect file_details.link_target("latest.marble") == "next.marble"

  io.remove("next.marble")
  var window = Window {}
  window.desk.start_on("./latest.marble")
  expect last_row(window.press(" s")) == "Saved ./latest.marble"
}

// Makes links that all lead to a.marble, each in another way, and returns their names.
fn make_links_to_a() -> List<Text> {
  io.make_folders("art/deep")
  file_details.make_symlink("art/deep", "shelf")
  file_details.make_symlink("../a.marble", "art/up")
  file_details.make_symlink("a.marble", "beside.marble")
  file_details.make_symlink("./beside.marble", "chained.marble")
  file_details.make_symlink("/here/a.marble", "absolute.marble")
  file_details.make_symlink("../here/a.marble", "around.marble")
  file_details.make_symlink("shelf/../up", "winding.marble")
  ["beside", "chained", "absolute", "around", "winding"]
}

test "a save through any link asks and writes just as a save to a plain file does" (
  starts_on_file: Bool,
) {
  names = make_links_to_a() + ["a"]
  var linked = Window { session: ui.Session.new((24, 8)) }
  var plain = Window { session: ui.Session.new((24, 8)) }
  if starts_on_file {
    linked.desk.start_on(file_names.path_of("{sim.one_of(names)}.marble"))
    plain.desk.start_on(file_names.path_of("b.marble"))
  }

  for _ in 0..12 {
    meddling = Sim.below(6)
    for file in ["a.marble", "b.marble"] {
      if meddling == 4 { io.remove("./{file}") }
      if meddling == 5 { io.save("./{file}", "milk") }
    }

    keys = sim.one_of([" S@\r", "S@\r", " xd S@\r", " s"])
    _ = plain.press_without_waiting(keys.replace("@", "b"))
    _ = linked.press_without_waiting(keys.replace("@", sim.one_of(names)))
    is_asked = plain.desk.dialog is not none
    expect (linked.desk.dialog is not none) == is_asked
    if is_asked {
      answer = sim.one_of(["y{escape}", escape])
      _ = plain.press_without_waiting(answer)
      _ = linked.press_without_waiting(answer)
      expect plain.desk.dialog is none and linked.desk.dialog is none
    }

    expect Fs.files.get("a.marble") == Fs.files.get("b.marble")
    expect linked.desk.has_unsaved_work() == plain.desk.has_unsaved_work()
    expect io.list(".").count(entry => entry.stat.kind is :link) == 6
  }
}

const reason = "a link leads out of the working folder"

const outside_sheet =
  `{"palette":"iznik","moves":[{"drop":{"center":{"x":0,"y":0},"radius":450,"ink":3}}]}`

// The working folder is /here, whose name starts as this one's does.
fn make_link_out(at: Path) {
  io.make_folders("/hereafter")
  io.save("/hereafter/one.marble", outside_sheet)
  io.make_folders("art")
  file_details.make_symlink("../../hereafter", "art/ext")
  file_details.make_symlink("ext/one.marble", "art/hop")
  targets: List<Path> = [
    "../hereafter/one.marble",
    "/hereafter/one.marble",
    "/here/art/../../hereafter/one.marble",
    "art/ext/one.marble",
    "art/hop",
    "../hereafter/gone.marble",
    "..",
  ]

  file_details.make_symlink(targets[each(0..targets.size)], at)
}

fn expect_nothing_changed_outside() {
  expect io.list_names("/hereafter") == ["one.marble"]
  expect io.read("/hereafter/one.marble") == outside_sheet
}

test "the tray refuses to open or save through a link out, and says why in the last row alone" {
  make_link_out("out.marble")
  var window = Window {}
  expect last_row(window.press("o\r")) == "Can't open ./out.marble: {reason}"
  expect last_row(window.press(" sout\r")) == "Not saved: ./out.marble: {reason}"
  expect last_row(window.press("sa\rSout\r")) == "Not saved: ./out.marble: {reason}"
  expect Log.lines.is_empty()
  expect_nothing_changed_outside()
}

test "a link out is refused even if it takes a file's place while the tray is using that" {
  var owner = Window {}, other = Window {}
  _ = owner.press(" sa\r")
  expect other.press("bsa\r").contains(replace_question)
  io.remove("a.marble")
  make_link_out("a.marble")

  expect last_row(other.press("y")) == "Not saved: ./a.marble: {reason}"
  expect last_row(owner.press("qs")) == "Not saved: ./a.marble: {reason}"
  expect last_row(owner.press("Sb\r")) == "Saved ./b.marble" and Log.lines.is_empty()
  expect_nothing_changed_outside()
}

test "--print gives one line for a link out, however it's named" {
  make_link_out("out.marble")
  file_details.make_symlink("out.marble", "bare")
  file_details.make_symlink("here", "/alias")
  names: List<Path> = [
    "out",
    "out.marble",
    "bare",
    "/here/out.marble",
    "/alias/out.marble",
    "art/../out.marble",
    "art/ext/one.marble",
  ]

  expect print_command.run(names) == 1 and Stdout.out.is_empty()
  expect Log.lines.map(line => line.replace(`"`, ""))
    == names.map(name => "marble: can't print {name.display()}: {reason}")
}

test "a link that comes back by way of another link outside leads out, but such a path doesn't" {
  io.save("a.marble", outside_sheet)
  file_details.make_symlink("here", "/alias")
  file_details.make_symlink("../alias/a.marble", "far.marble")
  file_details.make_symlink("../here/a.marble", "near.marble")
  expect print_command.run(["far", "near", "../alias/a.marble"]) == 1
  expect Stdout.out == "Printed ./near.png\nPrinted ./a.png\n"
  expect Log.lines == ["marble: can't print far: {reason}"]
}

test "a print isn't written through a link out, and the rescue passes one by" {
  make_link_out("rescued-1.marble")
  file_details.make_symlink("rescued-1.marble", "out.png")
  var window = Window {}
  expect last_row(window.press(" P\rout\ry")) == "Not printed: {reason}"
  expect sheet_file.rescue(window.desk.app.tray.sheet) == "rescued-2.marble"
    and Log.lines.is_empty()
  expect_nothing_changed_outside()
}

test "a sheet outside is still opened and saved by a path that no link takes out" {
  make_link_out("out.marble")
  file_details.make_symlink("art", "shelf")
  file_details.make_symlink("one.marble", "/hereafter/out.marble")
  paths: List<Path> = [
    "../hereafter/one.marble",
    "shelf/../../hereafter/one.marble",
    "/hereafter/out.marble",
  ]

  for done, path in paths {
    var window = Window {}
    window.desk.start_on(path)
    _ = window.press(" s")
    expect sheet_file.load("/hereafter/one.marble").moves.size == done + 2
  }
}

test "links that go round in a loop, or through what isn't a folder, lead to no sheet" {
  io.save("a.marble", outside_sheet)
  file_details.make_symlink("loop", "loop")
  file_details.make_symlink("gone/../a.marble", "lost")
  file_details.make_symlink("a.marble/", "slashed")
  expect sheet_file.load("loop") fails io.Error { reason: :invalid, .. }
  expect sheet_file.load("lost") fails io.Error { reason: :missing, .. }
  expect sheet_file.load("slashed") fails io.Error { reason: :not_folder, .. }
}

test "a print over a link that's broken on the way says how, and over any other is denied" {
  io.save("a.marble", outside_sheet)
  (target, why): (Path, Text) = each([
    ("gone/a.png", "no such file or folder"),
    ("a.marble/a.png", "it isn't a folder"),
    ("a.marble", "access is denied"),
  ])

  file_details.make_symlink(target, "a.png")
  expect last_row(screen_after(" P\ra\ry")) == "Not printed: {why}"
}
