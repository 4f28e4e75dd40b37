// Two marblers share a folder, and each does a drawn mix of things through the keys. A model that's
// written from the rules in README.md and NOTES.md says which questions each has to be asked, and
// what every file then holds.
import io
import json
import sim
import system { FakeDisk }
import ./sheet { Sheet }
import ./window { Window, escape, last_row }

with Fs, Disk, FileInfo, FileControl = FakeDisk.new()

// What each file should hold.
type Folder = Map<Text, Sheet>

// The sheet that a marbler last opened or saved, as it was then.
data Filed { name: Text, sheet: Sheet, label: Int }

// A clearing starts a sheet with a new label, and so does a drop on bare water that has no file.
// `labels` has the label at each point that undo and redo can reach, and `at` is the present.
type Marbler {
  window: Window = Window { session: ui.Session.new((56, 11)) },
  screen: Text = "",
  // What should be in the tray.
  sheet: Sheet = Sheet.blank(),
  labels: List<Int> = [0],
  at: Size = 0,
  newest_label: Int = 0,
  filed: Filed? = none,
  // How the notice about the last action should begin, if there's to be one.
  notice: Text? = none,
}

fn Marbler.sheet_in_tray(self) -> Sheet { @window.desk.app.tray.sheet }

fn Marbler.press(edit self, keys: Str) { @screen = @window.press_without_waiting(keys) }

fn Marbler.note_step(edit self, label: Int) {
  @labels.truncate(@at + 1)
  @labels.push(label)
  @at += 1
}

// Returns the file of the sheet that's in the tray.
fn Marbler.own_file(self) -> Filed? {
  filed = try @filed
  is_all_undone = @sheet.moves.is_empty() and not filed.sheet.moves.is_empty()
  if filed.label == @labels[@at] and not is_all_undone { filed } else { none }
}

fn Marbler.note_drop(edit self) {
  if @sheet.moves.is_empty() and @own_file() is none {
    // The water now belongs to the new sheet too.
    water = @labels[@at]
    @newest_label += 1
    @labels = @labels.map(label => if label == water { @newest_label } else { label })
  }

  @note_step(@labels[@at])
}

fn expect_on_disk(folder: Folder) {
  expect Fs.files.size == folder.size
  for name, sheet in folder { expect json.decode_saved<Sheet>(Fs.files[name]) == sheet }
}

// Expects a question, with nothing lost yet, and gives one of these answers to it.
fn Marbler.answer(edit self, folder: Folder, question: Str, answers: [Str]) -> Text {
  expect @screen.contains(question)
  expect @sheet_in_tray() == @sheet and not @window.session.has_quit()
  expect_on_disk(folder)

  answer = sim.one_of(answers)
  @press(answer)
  answer
}

// Each of the next four follows the dialogs to their end, and returns whether the marbler went
// through with it.

fn Marbler.save(edit self, edit folder: Folder) -> Bool {
  if @own_file() is some(filed) { return @save_in(edit folder, filed.name) }

  @save_by_name(edit folder)
}

fn Marbler.save_by_name(edit self, edit folder: Folder) -> Bool {
  typed = @answer(folder, "Save the sheet as", ["a\r", "b\r", "a.marble\r", "b\r", escape])
  typed != escape and @save_in(edit folder, "{typed[..1]}.marble")
}

fn Marbler.save_in(edit self, edit folder: Folder, name: Str) -> Bool {
  is_own = @own_file() is some(filed) and filed.name == name and folder.get(name) == filed.sheet
  if folder.has(name) and not is_own {
    // None of these is a yes.
    @press(sim.one_of(["", "\r", " ", "s", "d", "q"]))
    answer = @answer(folder, "{name} holds something else", ["y", "y", "n", escape])
    if answer == "n" { return @save_by_name(edit folder) }
    if answer == escape { return false }
  }

  if Fs.write_errors_one_in == 1 and folder.get(name) != @sheet {
    expect @screen.contains("Not saved")
    @notice = "Not saved"
    return false
  }

  folder[name] = @sheet
  @notice = "Saved ./{name}"
  @filed = Filed { name, sheet: @sheet, label: @labels[@at] }
  true
}

fn Marbler.leave(edit self, edit folder: Folder) -> Bool {
  if @sheet.moves.is_empty() { return true }
  if @own_file() is some(filed) and folder.get(filed.name) == @sheet { return true }

  // None of these gives the sheet up.
  @press(sim.one_of(["", "\r", " ", "y", "x", "q"]))
  answer = @answer(folder, "This sheet isn't saved", ["s", "s", "d", escape])
  answer == "d" or (answer == "s" and @save(edit folder))
}

fn Marbler.seems_unsaved(self) -> Bool {
  not @sheet.moves.is_empty() and @own_file()?.sheet != @sheet
}

fn Marbler.open(edit self, edit folder: Folder) {
  if folder.is_empty() {
    @notice = "There are no saved sheets"
    return
  }

  names = folder.keys().sorted()
  position = Sim.below(names.size)
  @press("\x1b[B".repeat(position))
  if @answer(folder, "Open a sheet", ["\r", "\r", escape]) == escape { return }
  if not @leave(edit folder) { return }

  name = names[position]
  @sheet = folder[name]
  @filed = Filed { name, sheet: @sheet, label: @newest_label }

  // Each of its moves can be undone.
  @at = @sheet.moves.size
  @labels = List.filled(@at + 1, @newest_label)
}

// Lays the paper, turned or not, and backs out of the print's name.
fn Marbler.lay_paper(edit self, folder: Folder) {
  if @sheet.moves.is_empty() {
    @notice = "There's nothing to print"
    return
  }

  is_turned = Sim.below(2) == 1
  @press(if is_turned { "t\r" } else { "\r" })
  if is_turned {
    @sheet.paper = @sheet.paper.turned()
    @note_step(@labels[@at])
  }

  _ = @answer(folder, "Name the print", [escape])
}

fn Marbler.act(edit self, edit folder: Folder, key: Char) {
  // Paper that's only in hand makes no difference to any other command.
  if key != 'P' and not @sheet.moves.is_empty() and Sim.below(4) == 3 { @press("Pt+l") }

  @press("{key}")
  @notice = match key {
    'u' if @at == 0 => "There's nothing to undo"
    'r' if @at == @labels.size - 1 => "There's nothing to redo"
    else => none
  }

  match key {
    ' ' => @note_drop()
    'p' => @note_step(@labels[@at])
    'P' => @lay_paper(folder)
    'x' => if not @sheet.moves.is_empty() and @leave(edit folder) {
      @sheet.moves.clear()
      @notice = "The bath is clear"
      @newest_label += 1
      @note_step(@newest_label)
    }
    'u' => @at = max(@at - 1, 0)
    'r' => @at = min(@at + 1, @labels.size - 1)
    's' => _ = @save(edit folder)
    'S' => _ = @save_by_name(edit folder)
    'o' => @open(edit folder)
    'q' => {
      expect @leave(edit folder) == @window.session.has_quit()
      if @window.session.has_quit() {
        self = Marbler {}
        @press("")
      }
    }
    else => panic("the model doesn't know {key}")
  }

  // What these keys do to the sheet is checked in src/app.tests.
  if key is ' ' | 'p' | 'u' | 'r' { @sheet = @sheet_in_tray() }

  expect @sheet_in_tray() == @sheet and not @window.session.has_quit()
  expect @window.desk.dialog is none and @window.desk.seems_unsaved() == @seems_unsaved()
  expect @window.desk.path()?.display() == @own_file().map(filed => "./{filed.name}")
  expect_on_disk(folder)

  // The last row is about this action, or else it has the keys.
  expect last_row(@screen).starts_with(@notice else "←↑↓→")
}

// Something other than a tray removes a file, or copies one over another.
fn meddle(edit folder: Folder) {
  if folder.is_empty() { return }

  (from, to) = (sim.one_of(folder.keys()), sim.one_of(folder.keys()))
  if from == to {
    io.remove("./{to}")
    _ = folder.swap_remove(to)
  } else {
    io.copy_file("./{from}", "./{to}")
    folder[to] = folder[from]
  }
}

// Runs of keys get further than single ones would.
const key_runs: [Str] = [
  " ", " ", " s", "p", "x", "x ", "u", "uu", "uu ", "r", "rr", "s", "S", "o", "q", "P",
]

test "no work is lost and no sheet is saved over without a yes, whatever two marblers do" (
  is_shared: Bool,
) {
  var marblers = [Marbler {}, Marbler {}], folder = Folder()
  for _ in 0..30 {
    Fs.write_errors_one_in = 0
    if Sim.below(6) == 5 { meddle(edit folder) }

    Fs.write_errors_one_in = if Sim.below(10) == 9 { 1 } else { 0 }
    edit marbler = marblers[if is_shared { Sim.below(2) } else { 0 }]

    for key in sim.one_of(key_runs).chars { marbler.act(edit folder, key) }
  }
}
