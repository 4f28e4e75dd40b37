// `marble --print`, which prints saved sheets with no tray. There's nobody to ask, so it replaces
// nothing.
import io
import json
import printf
import tasks
import ./links { LeadsOut }
import ./print { Print }
import ./print_file { Target }
import ./sheet_file { Occupied }

type Refusal = no_moves | no_name | taken(Path) | called_off

// Prints the sheets that these names on the command line stand for, and returns the exit code.
// If it's canceled, the sheets that are left are called off.
pub fn run(names: [Path]) -> u8 {
  // No sheet is changed, started or rescued, and no other file is replaced either.
  claim never uses files except [files.read, print_file.save]
  claim io.save never called

  claim every name in names { print_sheet(name) called }
  claim result == if print_sheet failed _ { 1 } else { 0 }

  var code: u8 = 0
  for name in names {
    printed = print_sheet(name) catch e {
      reason: LogLine = match e {
        Refusal(:called_off) | io.Error { reason: :canceled, .. } => "it was called off"
        io.Error(problem) => "{problem}"
        LeadsOut(problem) => "{problem}"
        json.Error(problem) => "it isn't a marbled sheet: {problem}"
        Refusal(:no_moves) => "it has no moves"
        Refusal(:no_name) => "its print would have no name"
        Refusal(:taken(path)) => "{path} is already there"
      }

      code = io.report(1, "marble: can't print {name}: {reason}")
      continue
    }

    announce(printed)
  }

  code
}

// Returns the file that was written.
fn print_sheet(name: Path) -> Path {
  // What's written is the print of just the sheet that was read, which has moves.
  claim before print_file.save(_, png) {
    last sheet_file.path_for_argument(name) returned source
      and last sheet_file.load(source) returned sheet
      and not sheet.moves.is_empty()
      and any Print.encode(encoded) returned file { encoded.sheet == sheet and file == png }
  }

  claim if succeeds {
    any print_file.save(to, _) returned _ { to.path == result }
  }

  claim before Print.paint_strip(_) { Target.new returned _ }

  source = sheet_file.path_for_argument(name)
  sheet = sheet_file.load(source)
  if sheet.moves.is_empty() { fail Refusal.no_moves }

  // Saving would refuse a name that's taken too, but only after minutes of painting.
  path = print_file.path_for_name(print_file.offered_name(source)) else fail Refusal.no_name
  target = Target.if_free(path) else fail Refusal.taken(path)

  var print = Print.of(sheet)
  while not print.is_done() {
    if not tasks.yield_now() { fail Refusal.called_off }
    print.paint_strip()
  }

  print_file.save(target, print.encode()) catch Occupied {} { fail Refusal.taken(path) }
  path
}

// A print that was finished gets its line even after a signal. The other sheets are still printed
// if nobody is reading, as after `| head`.
fn announce(printed: Path) {
  line = "Printed {printf.replace_control_chars(printed.display())}\n"
  as_cleanup(() => io.write_stdout(line)) catch e {
    Log.line("marble: printed {printed}, but can't say so: {e}")
  }
}
