// The tray together with its file: saving, opening, and the questions that those raise.
import io
import json
import ./app { App }
import ./sheet { Sheet }
import ./sheet_file { Occupied }

// The file that a sheet came from or was saved to. `held` is what was in it then, or none if it's
// yet to be made, and `clearings` is how often the bath had been cleared.
data Home { path: Path, held: Sheet?, clearings: Int }

pub type Dialog = name(Text) | replace(Path) | choose(names: List<Text>, selected: Size)

pub type Desk { pub app: App, pub dialog: Dialog? = none, home: Home? = none }

pub fn Desk.new(take app: App) -> Desk { Desk { app } }

// Opens the file that the command line names. If it's missing, the first save makes it.
pub fn Desk.start_on(edit self, path: Path) {
  @load(path) catch io.Error { reason: :missing, .. } {
    @home = Home { path, held: none, clearings: 0 }
  }
}

fn Desk.load(edit self, path: Path) {
  sheet = sheet_file.load(path)
  @app.lay_out(sheet)
  @home = Home { path, held: sheet, clearings: 0 }
}

// Returns the file of the sheet that's in the tray. Clearing the bath starts another sheet, which
// mustn't be saved over the finished one.
pub fn Desk.path(self) -> Path? {
  home = try @home
  if home.clearings == @app.tray.clearings() { home.path } else { none }
}

pub fn Desk.has_unsaved_work(self) -> Bool {
  not @app.tray.sheet.moves.is_empty() and @home?.held != @app.tray.sheet
}

pub fn Desk.save(edit self) {
  if @path() is some(path) { @save_to(path, @home?.held) } else { @ask_for_name() }
}

pub fn Desk.ask_for_name(edit self) { @dialog = :name("") }

pub fn Desk.save_as(edit self, typed: Str) {
  name = typed.trim().trim_suffix(sheet_file.extension)
  if name.is_empty() or name.contains("/") {
    @app.notice = "Type a name that has no / in it."
    return
  }

  file_name: Text = name + sheet_file.extension
  @save_to("./{file_name}", none)
}

fn Desk.save_to(edit self, path: Path, earlier: Sheet?) {
  sheet_file.save(path, @app.tray.sheet, earlier) catch e {
    return match e {
      Occupied(_) => @dialog = :replace(path)
      io.Error(problem) => @report_unsaved(problem)
    }
  }

  @note_saved(path)
}

// Call this only when the marbler has agreed to lose what the file holds.
pub fn Desk.save_over(edit self, path: Path) {
  sheet_file.save_over(path, @app.tray.sheet) catch e { return @report_unsaved(e) }
  @note_saved(path)
}

fn Desk.report_unsaved(edit self, problem: io.Error) {
  @app.notice = "Not saved: {problem.unquoted()}"
  @dialog = none
}

fn Desk.note_saved(edit self, path: Path) {
  @home = Home { path, held: @app.tray.sheet, clearings: @app.tray.clearings() }
  @app.notice = "Saved {path.display()}"
  @dialog = none
}

pub fn Desk.offer_sheets(edit self) {
  names = sheet_file.names() catch e {
    @app.notice = "Can't list the sheets: {e.unquoted()}"
    return
  }

  if names.is_empty() {
    @app.notice = "There are no saved sheets in this folder."
  } else {
    @dialog = :choose(names, 0)
  }
}

pub fn Desk.open(edit self, name: Str) {
  @dialog = none
  @load("./{name}") catch e {
    @app.notice = match e {
      io.Error(problem) => "Can't open {problem.unquoted()}"
      json.Error(problem) => "{name} isn't a marbled sheet: {problem}"
    }
  }
}
