// The boxes that open over the bath. Esc closes each of them, and changes no sheet or file.
import extra/term_ui as ui
import extra/tui { Run, Style }
import ./desk { Desk }
import ./keys
import ./print { Print }
import ./print_file { Target }
import ./sheet_file

// This is wide enough for the three keys under the question.
const replace_width = ui.Length.fixed(52)

pub fn show(edit desk: Desk) {
  dialog = copy desk.dialog else return

  // A key in a dialog ends the last notice, as a command does.
  ui.intercept_keys(_ => {
    desk.clear_notice()
    false
  })

  match dialog {
    :name(typed) => ask_for_name(edit desk, "Save the sheet as", typed)
    :replace(path) => confirm_replacing(edit desk, path)
    :choose(names, selected) => choose_sheet(edit desk, names, selected)
    :unsaved => offer_to_save(edit desk)
    :name_print(_, typed) => ask_for_name(edit desk, "Name the print", typed)
    :replace_print(print, path) => confirm_printing_over(edit desk, print, path)
    :printing(print, target) => make_print(edit desk, print, target)
    :help => show_help(edit desk)
  }
}

spec fn was_just_pressed(char: Char) -> Bool {
  last ui.is_pressed(key) returned true and key == :char(char)
}

fn footer(edit desk: Desk) {
  if ui.is_pressed(:escape, help: "go back") { desk.back_out() }
  ui.key_help()
}

fn ask_for_name(edit desk: Desk, title: Str, take typed: Text) {
  ui.dialog(title, title, gap: 1, () => {
    is_entered = ui.text_input("name", edit typed, placeholder: "a name, and then Enter")
    desk.type_name(typed)
    if is_entered { desk.enter_name() }
    footer(edit desk)
  })
}

fn confirm_replacing(edit desk: Desk, path: Path) {
  claim before sheet_file.save_over(replaced, _) { replaced == path and was_just_pressed('y') }

  ui.dialog("replace", "Replace the file?", width: replace_width, gap: 1, () => {
    ui.text("{path.display()} holds something else, which would be lost.")
    if ui.is_pressed(:char('y'), help: "replace it") { desk.save_over(path) }
    if ui.is_pressed(:char('n'), help: "use another name") { desk.ask_for_name() }
    footer(edit desk)
  })
}

fn choose_sheet(edit desk: Desk, names: [Text], selected: Size) {
  ui.dialog("choose", "Open a sheet", gap: 1, () => {
    chosen = ui.list("sheets", names.size, selected, height: :at_most(min(names.size, 12)), at => {
      ui.label(names[at].trim_suffix(sheet_file.extension))
    })

    desk.put_up(:choose(names, chosen))
    if ui.is_pressed(:enter, help: "open") { desk.leave(:open(names[chosen])) }
    footer(edit desk)
  })
}

fn offer_to_save(edit desk: Desk) {
  claim before Desk.discard(_) { was_just_pressed('d') }

  ui.dialog("unsaved", "This sheet isn't saved", () => {
    if ui.is_pressed(:char('s'), help: "save it") { desk.save() }
    if ui.is_pressed(:char('d'), help: "discard it") { desk.discard() }
    footer(edit desk)
  })
}

fn confirm_printing_over(edit desk: Desk, print: Print, path: Path) {
  claim before Target.replacing(replaced) { replaced == path and was_just_pressed('y') }

  ui.dialog("replace print", "Replace the file?", width: replace_width, gap: 1, () => {
    ui.text("{path.display()} is already there, and would be lost.")
    if ui.is_pressed(:char('y'), help: "replace it") { desk.print_over(print, path) }
    if ui.is_pressed(:char('n'), help: "use another name") { desk.put_up(:name_print(print, "")) }
    footer(edit desk)
  })
}

fn make_print(edit desk: Desk, print: Print, target: Target) {
  if ui.every("strip", 1ms) { desk.carry_on_printing(print, target) }

  ui.dialog("printing", "Printing", gap: 1, () => {
    ui.label(target.path.display())
    ui.row(gap: 1, () => {
      ui.progress_bar(print.painted, print.size())
      ui.label("{100 * print.painted / print.size()}%", align: :right, width: :fixed(4))
    })

    footer(edit desk)
  })
}

fn show_help(edit desk: Desk) {
  ui.dialog("help", "Paper marbling tray", width: :fixed(72), gap: 1, () => {
    help_table(keys.descriptions)
    help_table(keys.recipes)
    if ui.is_pressed(:char('?')) { desk.back_out() }
    footer(edit desk)
  })
}

fn help_table(rows: [(Str, Str)]) {
  ui.column(() => {
    for (heading, text) in rows {
      ui.styled_text([Run { text: heading.pad_end(14), style: Style { bold: true } }, Run { text }])
    }
  })
}
