// The tray together with its file: saving, opening, and the questions that those raise.
import io
import json
import ./app { App, Command }
import ./file_names
import ./print { Print }
import ./print_file { Target }
import ./sheet { Sheet }
import ./sheet_file { Occupied }
import ./trouble { Trouble, explain }
import ./viewport { Cells }

part printing

// The file that a sheet came from or was saved to. `held` is what was in it then, or none if it's
// yet to be made, and `sheet_number` says which of the tray's sheets it belongs to.
data Home { path: Path, held: Sheet?, sheet_number: Int }

fn Home.has_finished_sheet(self) -> Bool { @held is some(sheet) and not sheet.moves.is_empty() }

pub type Dialog =
  | name(Text)
  | replace(Path)
  | choose(names: List<Text>, selected: Size)
  | unsaved
  | name_print(Print, Text)
  | replace_print(Print, Path)
  | printing(Print, Target)
  | help

// The ways to leave the sheet that's in the tray.
pub type Departure = quit | open(name: Text) | clear

// What a key can ask of the desk. Each of these turns from the bath to a file or a question.
pub type Errand = save | save_as | open | clear | quit

pub type Desk {
  pub readonly app: App,
  pub readonly dialog: Dialog? = none,
  pub readonly has_quit: Bool = false,
  home: Home? = none,
  // This waits until the sheet has been saved or given up.
  departure: Departure? = none,
}
  claim if @home is some(home) { home.sheet_number <= @app.clearings }

  // The sheet is only left if this very call finds nothing to lose, or saves it.
  claim every pub method except [obey, discard] {
    stays_with_sheet(old self, self)
      or found_nothing_to_lose(old self)
      or was_saved((old self).app.tray.sheet)
  }

  // The desk only remembers a sheet as being in a file if it was really written there, or read
  // there.
  claim every pub method except [obey] { @home == old @home or is_true_to_disk(@home) }

  // A file is only ever given to the sheet that's in the tray, though a clearing that was waiting
  // for the save then takes that sheet out.
  claim every pub method except [obey] {
    if (old @departure) is some(:clear) and was_saved((old self).app.tray.sheet) {
      @home?.sheet_number == (old @app.tray).sheet_number()
    } else {
      @home == old @home or @home?.sheet_number == @app.tray.sheet_number()
    }
  }

  // A save writes the sheet that's in the tray. Without asking, it can only replace what this same
  // sheet was when it was last opened or saved there.
  claim every pub method {
    before sheet_file.save(path, sheet, earlier) {
      sheet == (old self).app.tray.sheet
        and (earlier is none or ((old self).path() == path and (old @home)?.held == earlier))
    }
  }

  // Without asking, bare water is never saved over a sheet that has work on it.
  claim every pub method {
    before sheet_file.save(_, sheet, earlier) { has_work(sheet) or not has_work(earlier) }
  }

spec fn has_work(sheet: Sheet?) -> Bool { sheet is some(Sheet { moves, .. }) and moves.size > 0 }

spec fn stays_with_sheet(before: Desk, after: Desk) -> Bool {
  after.app.tray == before.app.tray and after.has_quit == before.has_quit
}

spec fn is_true_to_disk(home: Home?) -> Bool {
  home is some(Home { path, held, .. })
    and (held is none
      or (any sheet_file.load(from) returned sheet { from == path and held == sheet })
      or (any sheet_file.save(to, sheet, _) returned _ { to == path and held == sheet })
      or (any sheet_file.save_over(to, sheet) returned _ { to == path and held == sheet }))
}

// The bath is bare, or the sheet's own file was read and held just this sheet.
pub spec fn found_nothing_to_lose(desk: Desk) -> Bool {
  not has_work(desk.app.tray.sheet) or any sheet_file.load(from) returned sheet {
    desk.path() == from and sheet == desk.app.tray.sheet
  }
}

spec fn was_saved(sheet: Sheet) -> Bool {
  (any sheet_file.save(_, saved, _) returned _ { saved == sheet })
    or (any sheet_file.save_over(_, saved) returned _ { saved == sheet })
}

pub fn Desk.new(take app: App) -> Desk { Desk { app } }

pub fn Desk.obey(edit self, command: Command) {
  claim @has_quit == old @has_quit
  claim if command is :clear and not found_nothing_to_lose(old self) {
    @dialog is some(:unsaved)
  } else {
    App.obey(command: command) called
  }

  // Only undo and redo can take unsaved work out of the bath.
  claim if command is not :undo | :redo and not found_nothing_to_lose(old self) {
    @app.tray.sheet.moves.size >= (old @app.tray.sheet.moves).size
  }

  // Working on a sheet doesn't give it a file.
  claim if command is not :undo | :redo and (old self).path() is none { @path() is none }

  // Work that's begun on bare water never has a finished sheet's file, and no later command can
  // hand it one.
  claim if command is not :undo | :redo and not has_work(old @app.tray.sheet) {
    @path() is none or not has_work(@home?.held)
  }

  claim @home == old @home or @home is none

  if command is :clear { return @run_errand(:clear) }

  was_all_undone = @is_saved_sheet_all_undone()
  is_laying = command is :lay_paper and @app.tool is :paper(_)
  @app.obey(command)
  if is_laying { @ask_for_print_name() }

  // A new move on that water starts another sheet, and redo can't reach the saved one any more.
  if was_all_undone and command is not :undo | :redo and not @is_bare() { @home = none }
}

fn Desk.is_bare(self) -> Bool { @app.tray.sheet.moves.is_empty() }

fn Desk.is_saved_sheet_all_undone(self) -> Bool {
  home = @home else return false
  @is_bare() and home.sheet_number == @app.tray.sheet_number() and home.has_finished_sheet()
}

pub fn Desk.resize(edit self, columns: Cells, rows: Cells) { @app.resize(columns, rows) }

// Opens the file that the command line names. If it's missing, the first save makes it.
pub fn Desk.start_on(edit self, path: Path) {
  proved require @app.tray.sheet.moves.is_empty()

  @load(path) catch io.Error { reason: :missing, .. } {
    @home = Home { path, held: none, sheet_number: @app.tray.sheet_number() }
  }
}

fn Desk.load(edit self, path: Path) {
  claim if succeeds {
    any sheet_file.load(from) returned sheet { from == path and @app.tray.sheet == sheet }
  }

  claim if succeeds { not @seems_unsaved() } else { identical(self, old self) }
  claim if succeeds { @home?.sheet_number == @app.tray.sheet_number() }

  sheet = sheet_file.load(path)
  @app.lay_out(sheet)
  @home = Home { path, held: sheet, sheet_number: @app.tray.sheet_number() }
}

// Returns the file of the sheet that's in the tray. The bare water that's left by a clearing, or by
// undoing every move, mustn't be saved over the finished sheet.
pub fn Desk.path(self) -> Path? {
  home = try @home
  if @is_saved_sheet_all_undone() { return none }
  if home.sheet_number == @app.tray.sheet_number() { home.path } else { none }
}

// Reads the sheet's file, since something else may have changed or removed it.
pub fn Desk.has_unsaved_work(self) -> Bool {
  claim result == not found_nothing_to_lose(self)

  if @is_bare() { return false }
  path = @path() else return true
  not sheet_file.holds(path, @app.tray.sheet)
}

// This is only for the status row. It goes by what the file held when it was last opened or saved.
pub fn Desk.seems_unsaved(self) -> Bool {
  claim if not result and not @app.tray.sheet.moves.is_empty() {
    @path() is not none
      and @home is some(Home { held: some(sheet), .. })
      and sheet == @app.tray.sheet
  }

  not @is_bare() and (@path() is none or @home?.held != @app.tray.sheet)
}

// Puts the paper away first, even if the errand is then backed out of.
pub fn Desk.run_errand(edit self, errand: Errand) {
  @app.put_paper_away()
  match errand {
    :save => @save()
    :save_as => @ask_for_name()
    :open => @offer_sheets()
    :clear => @leave(:clear)
    :quit => @leave(:quit)
  }
}

pub fn Desk.save(edit self) {
  if @path() is some(path) { @save_to(path, @home?.held) } else { @ask_for_name() }
}

pub fn Desk.ask_for_name(edit self) { @dialog = :name("") }

pub fn Desk.save_as(edit self, typed: Str) {
  path = sheet_file.path_for_name(typed) else {
    @app.notice = file_names.refusal
    return
  }

  if @path() is some(own) and sheet_file.is_same(own, path) { return @save() }
  @save_to(path, none)
}

fn Desk.save_to(edit self, path: Path, earlier: Sheet?) {
  claim @home == old @home or is_true_to_disk(@home)

  explain(path, () => sheet_file.save(path, @app.tray.sheet, earlier)) catch e {
    return match e {
      Occupied(_) => @dialog = :replace(path)
      Trouble(problem) => @report_failed_save(problem)
    }
  }

  @note_saved(path)
}

// Call this only when the marbler has agreed to lose what the file holds.
pub fn Desk.save_over(edit self, path: Path) {
  claim before sheet_file.save_over(to, sheet) { to == path and sheet == (old self).app.tray.sheet }

  explain(path, () => sheet_file.save_over(path, @app.tray.sheet)) catch problem {
    return @report_failed_save(problem)
  }

  @note_saved(path)
}

fn Desk.report_failed_save(edit self, problem: Trouble) {
  @app.notice = "Not saved: {problem.file_and_reason}"
  @go_back()
}

fn Desk.note_saved(edit self, path: Path) {
  claim if (old @departure) is some(:clear) {
    @home?.sheet_number == (old @app.tray).sheet_number()
  } else {
    @home?.sheet_number == @app.tray.sheet_number()
  }

  @home = Home { path, held: @app.tray.sheet, sheet_number: @app.tray.sheet_number() }
  @app.notice = "Saved {path.display()}"
  @depart()
}

fn Desk.offer_sheets(edit self) {
  names = sheet_file.names() catch e {
    @app.notice = "Can't list the sheets: {e.unquoted()}"
    return
  }

  if names.is_empty() {
    @app.notice = "There are no saved sheets in this folder."
  } else {
    @dialog = :choose(names, 0)
  }
}

pub fn Desk.put_up(edit self, take dialog: Dialog) { @dialog = dialog }

// Keeps what has been typed so far in the dialog that asks for a sheet's or a print's name.
pub fn Desk.type_name(edit self, typed: Str) {
  if edit @dialog is some(:name(name) | :name_print(_, name)) { name = typed }
}

// Saves or prints under the name that has been typed.
pub fn Desk.enter_name(edit self) {
  match copy @dialog {
    some(:name(typed)) => @save_as(typed)
    some(:name_print(print, typed)) => @print_as(print, typed)
    else => panic("no name is being asked for")
  }
}

pub fn Desk.clear_notice(edit self) { @app.notice.clear() }

// Closes the dialog, and stays with this sheet.
fn Desk.go_back(edit self) { (@dialog, @departure) = (none, none) }

// Leaves this sheet, but asks first if that would lose any work.
pub fn Desk.leave(edit self, take departure: Departure) {
  claim if not found_nothing_to_lose(old self) {
    @dialog is some(:unsaved)
  } else {
    @dialog is none and (departure is not :quit or @has_quit)
  }

  @app.notice.clear()
  @departure = departure
  if @has_unsaved_work() { @dialog = :unsaved } else { @depart() }
}

// Leaves without saving. Call this only when the marbler has agreed to lose the sheet.
pub fn Desk.discard(edit self) { @depart() }

// Goes ahead with the departure that was waiting, if there is one.
fn Desk.depart(edit self) {
  // The sheet that a clearing starts has no file.
  claim if (old @departure) is some(:clear) and not (old @app.tray.sheet.moves).is_empty() {
    @app.tray.sheet.moves.is_empty() and @path() is none
  }

  @dialog = none
  match @departure.take() else return {
    :quit => @has_quit = true
    :open(name) => @open(name)
    :clear => @app.obey(:clear)
  }
}

fn Desk.open(edit self, name: Str) {
  path = file_names.path_of(name)
  explain(path, () => @load(path)) catch e {
    @app.notice = match e {
      Trouble(problem) => "Can't open {problem.file_and_reason}"
      json.Error(problem) => "{name} isn't a marbled sheet: {problem}"
    }
  }
}
