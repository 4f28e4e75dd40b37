// Types into the built program, PROGRAM, on a terminal of its own, and checks what it draws.
import exec
import io
import net
import settings
import tasks
import extra/tui

const columns = 200
const rows = 50

// Starts the program. Each cue is some keys to type, and the text that should then show.
fn start(cues: [(Str, Str)]) -> exec.Child {
  program = settings.program("PROGRAM") else panic("PROGRAM isn't set")
  options = exec.Start {
    input: :terminal,
    output: :terminal,
    rows,
    columns,
    settings: [
      exec.EnvVar { name: "TERM", value: "xterm-256color" },
      exec.EnvVar { name: "COLORTERM", value: "truecolor" },
    ],
    input_permit: exec.any_input(),
  }

  :started(child) = exec.start(program, options) else panic("it didn't start")
  terminal = Exec.stream(child, :input) else panic("it has no terminal")
  var screen = tui.Pane.new(columns, rows, 0)
  wait_for(terminal, edit screen, "drop ●●●○○")
  for (keys, text) in cues {
    terminal.add(keys.bytes)
    wait_for(terminal, edit screen, text)
  }

  child
}

// Types these last keys, and returns how the program ended.
fn finish(child: exec.Child, keys: Str) -> exec.StopResult {
  terminal = Exec.stream(child, :input) else panic("it has no terminal")
  terminal.add(keys.bytes)

  // Read to the end, since it can't end while the terminal's buffer is full.
  while tasks.limit_waits(2m, () => terminal.next()) is not none {}
  exec.wait_for_end(child)
}

// Runs the program through these cues, and quits.
fn play(cues: [(Str, Str)]) {
  if not finish(start(cues), "q") is :exited(0) { panic("it didn't end cleanly") }
}

// Plays the program's output on `screen`, which is a terminal emulator, until that shows `text`.
fn wait_for(terminal: net.Conn, edit screen: tui.Pane, text: Str) {
  while not screen.frame(0).text().contains(text) {
    output = tasks.limit_waits(2m, () => terminal.next()) catch _ { none }
    _ = screen.push(output else panic("it didn't show {text}, but {screen.frame(0).text()}"))
  }
}

fn reopen_a_long_session() {
  // This is far more work than one sitting: 200 drops, 10,000 steps of the needle and 200 combings.
  long_session = "  lj".repeat(100) + "n" + "HKLJ".repeat(500) + "nc" + "jlkh".repeat(50) + "c"
  play([(long_session + "slong\r", "Saved ./long.marble")])
  saved = io.read("long.marble")

  // Reopened, worked on and undone, it's the same sheet to the byte.
  play([
    ("o", "Open a sheet"),
    ("\r", "istanbul  long.marble"),
    ("bp", "iznik  long.marble  unsaved"),
    ("uuScopy\r", "Saved ./copy.marble"),
  ])

  if io.read("copy.marble") != saved { panic("the sheet has changed") }
}

// Nothing reads the terminal while the drops spread, so the screen is slow to close.
fn stop_a_tray_that_is_held_up() {
  child = start([("bbbb+", "drop ●●●●○")])
  _ = tasks.sleep(1s)
  if Exec.signal(child, :term, false) is not :done { panic("it can't be signaled") }
  _ = tasks.sleep(7s)
  if not finish(child, "") is :killed(15) { panic("it didn't end by the signal") }
  if io.read_text("rescued-1.marble").count("spatter") != 4 { panic("the sheet wasn't kept whole") }
}

fn main() {
  reopen_a_long_session()
  stop_a_tray_that_is_held_up()
}
