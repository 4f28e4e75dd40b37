// Lifting a print: its name, the question about replacing a file, and making it. Each of those
// dialogs carries the print so far, so closing the dialog is all that it takes to call it off.
part of desk

// Printing isn't saving. It leaves the sheet, its history and its file as they were.
spec fn only_prints(before: Desk, after: Desk) -> Bool {
  stays_with_sheet(before, after) and after.home == before.home
}

// The dialog still has this print, with all that has been painted of it.
spec fn Desk.keeps(self, print: Print) -> Bool {
  @dialog is some(:name_print(kept, _) | :replace_print(kept, _) | :printing(kept, _))
    and kept.sheet == print.sheet
    and kept.painted >= print.painted
}

fn Desk.ask_for_print_name(edit self) {
  claim only_prints(old self, self)
  claim @dialog is some(:name_print(print, _)) and print.sheet == @app.tray.sheet

  offered = if @path() is some(path) { print_file.offered_name(path) } else { "" }
  @dialog = :name_print(Print.of(@app.tray.sheet), offered)
}

pub fn Desk.print_as(edit self, take print: Print, typed: Str) {
  claim only_prints(old self, self)
  claim @keeps(old print) or identical(@dialog, old @dialog)

  path = print_file.path_for_name(typed) else {
    @app.notice = file_names.refusal
    return
  }

  target = explain(path, () => Target.if_free(path)) catch problem {
    return @report_failed_print(print, problem)
  }

  @dialog = if target is some(free) { :printing(print, free) } else { :replace_print(print, path) }
}

// Call this only when the marbler has agreed to lose what the file holds.
pub fn Desk.print_over(edit self, take print: Print, path: Path) {
  claim only_prints(old self, self)
  claim @keeps(old print)
  claim before Target.replacing(replaced) { replaced == path }

  target = explain(path, () => Target.replacing(path)) catch problem {
    return @report_failed_print(print, problem)
  }

  @dialog = :printing(print, target)
}

// Paints another strip, or writes the file if there are no more.
pub fn Desk.carry_on_printing(edit self, take print: Print, target: Target) {
  claim only_prints(old self, self)
  claim @keeps(old print) or print_file.save returned _
  claim before print_file.save(to, png) {
    to == target
      and any Print.encode(encoded) returned file { encoded == old print and file == png }
  }

  if not print.is_done() {
    print.paint_strip()
    @dialog = :printing(print, target)
    return
  }

  explain(target.path, () => print_file.save(target, print.encode())) catch e {
    return match e {
      Occupied(_) => @dialog = :replace_print(print, target.path)
      Trouble(problem) => @report_failed_print(print, problem)
    }
  }

  @app.notice = "Printed {target.path.display()}"
  @go_back()
}

fn Desk.is_print_under_way(self) -> Bool {
  match @dialog {
    some(:printing(_, _)) => true
    some(:name_print(print, _) | :replace_print(print, _)) => print.painted > 0
    else => false
  }
}

// Goes back from any dialog. That loses a print that's under way, and the last row then says so.
pub fn Desk.back_out(edit self) {
  claim only_prints(old self, self)

  if @is_print_under_way() { @app.notice = "Not printed: it was called off." }
  @go_back()
}

// Says why, and asks for another name. This leaves out the name that was tried, since a long one
// would push the reason off the row.
fn Desk.report_failed_print(edit self, take print: Print, problem: Trouble) {
  @app.notice = "Not printed: {problem.reason}"
  @dialog = :name_print(print, "")
}
