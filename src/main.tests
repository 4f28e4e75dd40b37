// These tests run the real main on a fake terminal. Time is simulated, so waiting takes no time.
import file_details
import sim
import sockets { FakeSignals }
import system { FakeDisk, FakeEnv, FakeLog, FakeStdin, FakeStdout }
import tasks
import unix { FakeTerminal, SignalKind }
import ./samples { moves_in }
import ./sheet_file

with Env = FakeEnv.new(),
  Fs, Disk, FileInfo, FileControl = FakeDisk.new(),
  Log = FakeLog.new(),
  Signals = FakeSignals.new(),
  Stdin = FakeStdin { input: [], stays_open: true },
  Stdout, Console = FakeStdout.new(),
  Terminal = FakeTerminal.new()

test "q quits, and the terminal is put back" {
  // If the q were lost, the program would rightly keep running.
  run_as_written()
  Stdin.after(1s, "+")
  Stdin.after(2s, "q")
  expect main() == 0 and Terminal.mode is :normal
  expect Stdout.out.contains("●●●●○")
}

test "Ctrl-C isn't a success" {
  run_as_written()
  Stdin.after(1s, "\x03")
  expect main() == 130
}

test "the terminal is put back after SIGTERM" {
  run_as_written()  // If the signal were lost, the program would rightly keep running.
  Signals.after(1s, :term)
  _ = main()
  expect Terminal.mode is :normal and Signals.exit_signal == :term
}

test "it says so if there's no terminal" {
  Terminal.attached = false
  expect main() == 1 and Log.lines.any(line => line.contains("can't use the terminal"))
}

test "the file on the command line is made by the first save, and opened the next time" {
  run_as_written()
  Env.arguments = ["rings.marble"]
  for drops in 1..=2 {
    Stdin.after(1s, " sq")
    expect main() == 0 and moves_in("rings.marble") == drops
  }
}

// Runs the tray with keys that should end in a quit. If they don't, a signal ends it.
pub fn play(arguments: [Text], keys: Str) {
  Env.arguments = arguments
  Stdin.after(1s, keys)
  Signals.after(1h, :term)
  expect main() == 0
}

test "a sheet reopens by the name that it was saved under" {
  run_as_written()
  play([], "     sheart\rq")
  play(["heart"], " sq")
  expect Fs.files.keys() == ["heart.marble"] and moves_in("heart.marble") == 6
}

test "a new name on the command line gets .marble, and keeps it through an undo to bare water" {
  run_as_written()
  play(["tulip"], " u sq")
  expect Fs.files.keys() == ["tulip.marble"] and moves_in("tulip.marble") == 1
}

test "a file that has exactly the name on the command line is the one that's opened" {
  run_as_written()
  play(["./old"], " sq")
  play(["old.marble"], "     sq")
  play(["old"], " sq")
  expect moves_in("old") == 2 and moves_in("old.marble") == 5
}

test "any name means the same listed sheet, whether it's typed or on the command line" (
  is_typed_first: Bool,
  has_folder_of_that_name: Bool,
) {
  run_as_written()
  var name: Text = sim.one_of(["a", "Lâle", ".b", "7"])
  for _ in 0..Sim.below(4) {
    name.add(sim.one_of(["c", " d", ".", ".v2", ".marble", "marble"]))
  }

  if has_folder_of_that_name and not name.ends_with(".marble") { io.make_folders("./{name}") }

  if is_typed_first { play([], " s{name}\rq") } else { play([name], " sq") }
  play([name], " sq")
  expect Fs.files.size == 1 and sheet_file.names() is [listed] and moves_in("./{listed}") == 2
}

test "S knows the sheet's own file, however the command line spelled it" {
  run_as_written()
  io.make_folders("art")
  file_details.make_symlink("a.marble", "link")
  play(["a"], " sq")
  spelling = each("a", "a.marble", "./a.marble", "/here/a.marble", "art/../a.marble", "link")
  play([spelling], " S{each("a", "a.marble")}\rq")
  expect moves_in("a.marble") == 2
}

test "S asks about a file that only has the same name as the sheet's own, and the same sheet" {
  run_as_written()
  io.make_folders("art")
  play(["a"], " sq")
  play(["art/a.marble"], " s Sa\rnb\rq")
  expect moves_in("a.marble") == 1 and moves_in("art/a.marble") == 1 and moves_in("b.marble") == 2
}

test "a file that isn't a sheet is left alone" {
  Env.arguments = ["list.txt"]
  Fs.files["list.txt"] = copy "milk".bytes
  Stdin.after(1s, "q")
  expect main() == 1 and Fs.files["list.txt"] == "milk"
  expect Log.lines.any(line => line.contains("can't open"))
}

test "one line says what's wrong with a file that isn't a sheet" {
  Env.arguments = ["junk"]
  io.save("junk.marble", "milk")
  expect main() == 1
  expect Log.lines
    == ["marble: can't open ./junk.marble: must be JSON, but has a syntax error at byte 0"]
}

test "a name on the command line keeps the spaces around it" {
  run_as_written()
  play([" a "], " sq")
  expect Fs.files.keys() == [" a .marble"]
}

test "Ctrl-C and a hangup each keep the unsaved sheet, in a file of its own" {
  run_as_written()
  Stdin.after(1s, " \x03")
  expect main() == 130 and Log.lines.any(line => line.contains("rescued-1.marble"))

  Stdin.after(1s, "  q")
  Signals.after(2s, :hup)
  _ = main()
  expect moves_in("rescued-1.marble") == 1
  expect moves_in("rescued-2.marble") == 2
}

test "a hangup at the question about clearing keeps the sheet" {
  run_as_written()
  Stdin.after(1s, "   x")
  Signals.after(2s, :hup)
  _ = main()
  expect moves_in("rescued-1.marble") == 3
}

test "Ctrl-C or a signal calls a print off, and the sheet is kept with its paper" {
  run_as_written()
  io.save("a.png", "old")
  Stdin.after(1s, " Pt\ra\ry")

  // A strip begins each millisecond. A fake read that took its usual 2 ms would always time out,
  // even with a key waiting, which test/print.py shows that a real one doesn't.
  sim.set_max_delay(0ms)
  signal: SignalKind? = each(none, some(SignalKind.term), some(SignalKind.hup))
  if signal is some(kind) { Signals.after(1005ms, kind) } else { Stdin.after(1005ms, "\x03") }
  _ = main()
  expect Stdout.out.contains("Printing") and io.read("a.png") == "old"
  expect io.list_names(".") == ["a.png", "rescued-1.marble"]
  expect sheet_file.load("rescued-1.marble").paper.shape is :tall
}

test "a signal keeps a saved sheet only if its file no longer holds it" {
  run_as_written()
  Stdin.after(1s, " sone\rq")
  _ = main()

  is_replaced = each(true, false)
  Stdin.after(1s, "     sa\r")
  Signals.after(3s, :term)
  _ = tasks.map([true, false], is_tray => {
    if is_tray {
      _ = main()
    } else if is_replaced {
      _ = tasks.sleep(2s)
      io.rename("one.marble", "a.marble")
    }
  })

  expect io.exists("rescued-1.marble") == is_replaced
  if is_replaced {
    expect moves_in("rescued-1.marble") == 5
    expect moves_in("a.marble") == 1
  }
}

test "a sheet that was discarded isn't kept" {
  run_as_written()
  Stdin.after(1s, " qd")
  expect main() == 0 and Fs.files.is_empty()
}

test "a sheet that can't be kept is printed" {
  run_as_written()
  Fs.free_bytes = 0
  Stdin.after(1s, " \x03")
  expect main() == 130 and Stdout.out.contains(`"radius":1250`)
}

test "--print needs no terminal, reads no keys, and leaves the sheet as it was" {
  run_as_written()
  play([], " sone\rq")
  saved = io.read("one.marble")
  Stdout.out.clear()
  Terminal.attached = false
  Stdin.after(0s, "\x03")
  Env.arguments = ["--print", "one"]
  expect main() == 0 and Stdout.out == "Printed ./one.png\n" and Log.lines.is_empty()
  expect io.list_names(".") == ["one.marble", "one.png"] and io.read("one.marble") == saved
}

test "--print takes its names in order, exits with 1 if one is missing, and starts no sheet" {
  run_as_written()
  Env.arguments = ["--print", "tulip", "art/heart.marble"]
  expect main() == 1 and Fs.files.is_empty() and Stdout.out.is_empty()
  expect Log.lines is [first, second] and first.contains("tulip") and second.contains("heart")
}

test "--print with no name, and two names without it, are usage errors" {
  (line, complaint) = each(("--print", "needs the name"), ("one two", "only one FILE"))
  Env.arguments = line.words().map(word => "{word}")
  expect main() == 2 and Log.lines is [message] and message.contains(complaint)
  expect Fs.files.is_empty() and Stdout.out.is_empty()
}

// A terminal that takes this long over each frame. It stands in for a slow painting too, since
// computing takes no simulated time.
type SlowStdout { delay: Duration }

SlowStdout is Stdout {
  fn write(self, _data: [u8]) {}
  fn flush(self) -> Stdout.flush { :done }

  fn write_unbuffered(self, _data: [u8], _more_ms: Int) -> Stdout.write_unbuffered {
    _ = tasks.uncanceled(forever, () => tasks.sleep(@delay))
    :done
  }
}

// The simulator's clock jumps by years if a fake signal is more than a day away.
type Seconds = Int where 0 <= it <= 3600

test "any signal keeps the unsaved sheet, however slowly the screen closes" (seconds: Seconds) {
  run_as_written()
  delay = 1s * seconds
  signal = each(SignalKind.term, :hup, :int, :quit)
  Stdin.after(1s, "  ")

  // This comes halfway through a frame, once the drops have fallen.
  Signals.after(2s + 2 * delay + delay / 2, signal)
  _ = with Stdout = SlowStdout { delay } { main() }
  expect moves_in("rescued-1.marble") == 2 and Signals.exit_signal == signal
}
