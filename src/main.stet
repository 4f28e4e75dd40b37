// marble
//
// Turns the terminal into a paper marbling tray, or prints saved sheets.
import cli
import io
import json
import screen_io { ScreenIo }
import sockets
import terminal
import extra/term_ui as ui
import ./app { App }
import ./desk { Desk, found_nothing_to_lose }
import ./dialogs
import ./easel { Easel }
import ./print_command
import ./print_file { Target }
import ./sheet { Sheet }
import ./sheet_file
import ./view

// A paper marbling tray. Drop inks, and pull a needle or a comb through them.
data Options {
  files: List<cli.File>,  // a sheet to open or to start, such as heart or art/heart.marble
  print: Bool,            // print each saved FILE as a new PNG in this folder, without the tray
}
  where print or files.size <= 1, "only one FILE can be opened, though --print takes several",
    not print or files.size > 0, "--print needs the name of a sheet"

Options is cli.Cli { files as "FILE" }

// Files are only written by the four functions whose claims say what they write, and a plain save
// only by the desk, whose claims say what it may replace.
claim never uses files except [
  files.read,
  sheet_file.save,
  sheet_file.save_over,
  sheet_file.rescue,
  print_file.save,
]

claim never uses sheet_file.save except [Desk.save_to]
claim never uses print_file.save except [Desk.carry_on_printing, print_command.run]

// Only these three questions can lead to losing anything, and each has a claim that it takes a yes.
claim never uses Desk.discard except [dialogs.offer_to_save]
claim never uses sheet_file.save_over except [dialogs.confirm_replacing]
claim never uses Target.replacing except [dialogs.confirm_printing_over]

// How long the screen has to close after a signal such as SIGTERM. Unsaved work is only kept after
// that, and neither a painting nor a slow terminal has a limit.
const time_to_stop = forever

// How long `--print` has to call off its print, and remove a file that's half written.
const time_to_stop_printing = 1s

type State { desk: Desk, easel: Easel }

// Takes over the terminal, runs the view until it ends, and then puts the terminal back. Returns
// the exit code.
fn run_on_screen(edit state: State) -> u8 {
  support = terminal.palette(:output)
  options = ui.Options { uses_mouse: false, uses_alt: false }
  (ending, received) = terminal.full_screen(time_to_stop, screen => with ScreenIo = screen.io() {
    ui.run(edit state, options, (edit draft, edit provider) => with ui.View = edit provider {
      view.show(edit draft.desk, edit draft.easel, support)
    })
  })

  // If a signal stopped the program, it exits by that signal once main has returned.
  if received is some(signal) { Signals.exit_with_signal(signal) }
  match ending {
    :quit => 0
    :interrupted => 130  // as a shell reports Ctrl-C
  }
}

// Prints saved sheets with no tray, and returns the exit code.
fn print_until_signal(names: [Path]) -> u8 {
  (code, received) = sockets.until_signal(
    [:int, :term, :hup, :quit],
    time_to_stop_printing,
    () => print_command.run(names),
  )
  if received is some(signal) { Signals.exit_with_signal(signal) }
  code
}

// Keeps a sheet that there was no chance to ask about.
fn rescue(sheet: Sheet) {
  claim sheet_file.rescue(sheet) returned _
    or any Console.print(printed) returned _ { json.spells(printed, sheet) }

  name = sheet_file.rescue(sheet) catch e {
    Console.print(json.encode(sheet))
    return Log.line("marble: can't save the sheet, so it's printed above: {e}")
  }

  Log.line("marble: the unsaved sheet was kept as {name}")
}

spec fn is_looked_after(desk: Desk) -> Bool {
  desk.has_quit or found_nothing_to_lose(desk) or rescue(desk.app.tray.sheet) called
}

fn main() -> u8 {
  // However the screen closes, unsaved work is kept unless the marbler chose to quit.
  claim after run_on_screen(state) returned _ { is_looked_after(state.desk) }
  claim after run_on_screen(state) failed _ { is_looked_after(state.desk) }

  // A run that prints from the command line has no tray, so it can't save or rescue a sheet.
  claim not print_until_signal called or (run_on_screen never called and rescue never called)

  options = cli.read<Options>("marble") catch e { return cli.report(e) }
  if options.print {
    return print_until_signal(options.files.map(file => file.path()))
  }

  var state = State { desk: Desk.new(App.new(u64(Random.below(1 << 32)))), easel: Easel.new() }
  if options.files.first() is some(file) {
    path = sheet_file.path_for_argument(file.path()) catch e {
      return io.report(1, "marble: can't open {file}: {e}")
    }

    state.desk.start_on(path) catch e { return io.report(1, "marble: can't open {path}: {e}") }
  }

  code = run_on_screen(edit state) catch e { io.report(1, "marble: can't use the terminal: {e}") }
  if not state.desk.has_quit and state.desk.has_unsaved_work() { rescue(state.desk.app.tray.sheet) }
  code
}
