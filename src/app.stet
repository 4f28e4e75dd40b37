// The marbler's tools, and what each command does. This knows nothing about keys or colors.
import random
import ./paper { Paper }
import ./sheet { Comb, Direction, Drop, Ink, Length, Sheet, Spot, following_ink, ink_count }
import ./tray { Step, Tray }
import ./viewport { Cells, Viewport }

pub const drop_radii: [Length; 5] = [450, 800, 1250, 1800, 2500]
pub const comb_spacings: [Length; 5] = [1200, 1800, 2600, 3800, 6000]

// A position in either of those lists.
type ToolSize = Int where 0 <= it < 5

const drops_in_a_spatter = 24

// How many steps the cursor takes.
pub table Pace | steps: Int {
  walk         | 1
  leap         | 5
}

pub type Tool =
  | dropper
  // The needle is in the bath. `has_moved` says that the tray's last step is the pull it's making.
  | needle(has_moved: Bool)
  | comb
  // The paper is in hand, and would be laid like this. The sheet still has it as it was last laid.
  | paper(Paper)

pub type Command =
  | go(Direction, Pace)
  | pick_ink(Ink)
  | resize_tool(by: Int)
  | drop
  | spatter
  | toggle_needle
  | toggle_comb
  | toggle_paper
  | turn_paper
  | lay_paper
  | lift_tool
  | next_palette
  | clear
  | undo
  | redo

pub type App {
  pub readonly tray: Tray = Tray.new(),
  // The view of the work, which bounds the cursor. `view` gives the one that's on the screen.
  pub readonly viewport: Viewport = Viewport.fit([], 80, 22),
  pub readonly cursor: Spot = Spot { x: 0, y: 0 },
  pub readonly tool: Tool = :dropper,
  pub readonly drop_size: ToolSize = 2,
  pub readonly comb_size: ToolSize = 3,
  // What to tell the marbler, until the next command or key in a dialog.
  pub notice: Text = "",
  picked_ink: Ink = 0,
  // True from picking an ink until it's dropped.
  is_ink_fresh: Bool = false,
  // How often the bath has been cleared. Undo doesn't lower it, so no two sheets get one number.
  pub readonly clearings: Int = 0,
  rng: random.Rng,
}
  claim @clearings >= 0 and @tray.has_no_sheet_after(@clearings)
  claim if @tool is :needle(true) {
    @tray.steps.last() is some(:make(:pull(path))) and path.last() == @cursor
  }

// The seed decides where the brush's drops land.
pub fn App.new(seed: u64) -> App {
  claim result.is_fitted()

  App { rng: random.new(seed) }
}

// Returns whether the view is the one for this sheet, and has the cursor in it.
spec fn App.is_fitted(self) -> Bool {
  @viewport == Viewport.fit(@tray.sheet.moves, @viewport.columns, @viewport.rows)
    and @viewport.shows(@cursor)
}

// Returns the view that's on the screen, which also holds the paper while that's in hand.
pub fn App.view(self) -> Viewport {
  claim if @tool is :paper(paper) {
    result == @viewport.widened_for(paper)
  } else {
    result == @viewport
  }

  if @tool is :paper(paper) { @viewport.widened_for(paper) } else { @viewport }
}

// Puts a saved sheet in the tray, in place of what was there.
pub fn App.lay_out(edit self, sheet: Sheet) {
  claim @tray.sheet == sheet and @is_fitted() and @clearings == old @clearings

  (@tray, @tool) = (Tray.holding(sheet), :dropper)
  @resize(@viewport.columns, @viewport.rows)
}

pub fn App.resize(edit self, columns: Cells, rows: Cells) {
  claim @is_fitted() and @viewport.columns == columns and @viewport.rows == rows
  claim identical(self, App { ..old self, viewport: @viewport, cursor: @cursor })

  @viewport = Viewport.fit(@tray.sheet.moves, columns, rows)
  @cursor = @viewport.bring_in(@cursor)
}

// Returns the ink of the next drop. One that falls on top of the last drop takes the following ink,
// since the same ink again would make a disc and not a ring.
pub fn App.ink(self) -> Ink {
  if not @is_ink_fresh
      and @tray.sheet.moves.last() is some(:drop(last))
      and last.center == @cursor {
    return following_ink(last.ink)
  }

  @picked_ink
}

// Going down or right, a tooth runs through the cursor. Coming back, the teeth run midway between
// those tracks, which makes feathers. In the same tracks they'd only take the first pass back.
pub fn App.comb_going(self, direction: Direction) -> Comb {
  spacing = comb_spacings[@comb_size]
  tooth = match direction {
    :down => @cursor.x
    :up => @cursor.x + spacing / 2
    :right => @cursor.y
    :left => @cursor.y + spacing / 2
  }

  Comb { direction, spacing, tooth: tooth.floor_mod(spacing) }
}

// Returns whether a command begins by putting down the tool in hand, which leaves the dropper.
// Apart from these, an errand at the desk puts the paper away, and opening a sheet any tool.
fn App.puts_tool_down(self, command: Command) -> Bool {
  has_moves = not @tray.sheet.moves.is_empty()
  match command {
    :go(_, _) | :resize_tool(_) | :turn_paper => false
    :lift_tool | :drop | :spatter | :toggle_needle | :toggle_comb => true
    :pick_ink(_) | :lay_paper => @tool is :paper(_)
    // These leave the needle no pull to carry on.
    :next_palette | :undo | :redo => @tool is :paper(_) | :needle(_)
    // An empty bath has nothing to clear or to print.
    :clear => @tool is :paper(_) or (@tool is :needle(_) and has_moves)
    :toggle_paper => @tool is :paper(_) or has_moves
  }
}

// Forgets how the paper in hand was adjusted. Any other tool stays in hand.
pub fn App.put_paper_away(edit self) {
  if @tool is :paper(_) { @tool = :dropper }
}

spec fn works_on_paper(command: Command) -> Bool {
  command is :go(_, _) | :resize_tool(_) | :toggle_paper | :turn_paper | :lay_paper
}

// Returns whether a command leaves the sheet and its history just as they are.
spec fn is_idle(app: App, command: Command) -> Bool {
  match command {
    :go(_, _) => app.tool is :dropper | :paper(_)
    :pick_ink(_) | :resize_tool(_) | :toggle_needle | :toggle_comb | :lift_tool => true
    :toggle_paper | :turn_paper => true
    :lay_paper => app.tool is not :paper(_) or app.tool == :paper(app.tray.sheet.paper)
    :drop | :spatter | :next_palette => false
    :clear => app.tray.sheet.moves.is_empty()
    :undo => app.tray.steps.is_empty()
    :redo => app.tray.undone.is_empty()
  }
}

// Returns whether this is the step that a command calls for, unless it pulls the needle.
spec fn is_step_for(app: App, command: Command, step: Step) -> Bool {
  match command {
    :go(direction, _) => step is :make(:comb(comb)) and comb.direction == direction
    :drop => step is :make(:drop(drop)) and drop.center == app.cursor and drop.ink == app.ink()
    :spatter => step is :make(:spatter(_))
    :next_palette => step is :recolor(palette) and palette != app.tray.sheet.palette
    :lay_paper => step is :lay(paper) and app.tool == :paper(paper)
    :clear => step is :clear(_)
    :redo => app.tray.undone.last() == step
    else => false
  }
}

// The steps from before the needle went in.
spec fn App.steps_before_pull(self) -> [Step] {
  if @tool is :needle(true) { @tray.steps[..max(@tray.steps.size - 1, 0)] } else { @tray.steps }
}

pub fn App.obey(edit self, command: Command) {
  claim @is_fitted()
  claim @viewport.columns == old @viewport.columns and @viewport.rows == old @viewport.rows
  claim if is_idle(old self, command) {
    @tray == old @tray
  } else if command is :undo {
    (old @tray.steps).last() is some(step)
      and @tray.steps + [step] == old @tray.steps
      and @tray.undone == old @tray.undone + [step]
  } else if command is :go(_, _) and (old @tool) is :needle(_) {
    @tool is :needle(_) and @steps_before_pull() == (old self).steps_before_pull()
  } else {
    @tray.steps.last() is some(step)
      and @tray.steps == old @tray.steps + [step]
      and is_step_for(old self, command, step)
  }

  // The needle or the comb stays in hand until the sheet changes, a tool is taken or put down, or
  // the marbler reaches for undo or redo.
  claim if (old @tool) is :needle(_) | :comb and is_idle(old self, command) {
    @tool == old @tool
      or command is :toggle_needle | :toggle_comb | :toggle_paper | :lift_tool | :undo | :redo
  }

  // The paper moves no ink, and not the cursor.
  claim if command is :toggle_paper | :lay_paper | :lift_tool
      or ((old @tool) is :paper(_) and works_on_paper(command)) {
    @tray.sheet.moves == old @tray.sheet.moves
      and if (old self).is_fitted() { @cursor == old @cursor and @viewport == old @viewport }
  }

  // Clearing starts a sheet whose number is new, and other work stays on the same sheet.
  claim @clearings >= old @clearings
  claim if command is :clear and not is_idle(old self, command) {
    @tray.sheet_number() > old @clearings
  } else {
    command is :undo | :redo or @tray.sheet_number() == (old @tray).sheet_number()
  }

  @notice.clear()
  held = @tool
  if @puts_tool_down(command) { @tool = :dropper }
  match command {
    :go(direction, _) if @tool is :comb => @tray.perform(:make(:comb(@comb_going(direction))))
    :go(direction, pace) if @tool is :paper(paper) => @tool = :paper(moved(paper, direction, pace))
    :go(direction, pace) => @go(direction, pace)
    :pick_ink(ink) => (@picked_ink, @is_ink_fresh) = (ink, true)
    :resize_tool(by) if @tool is :paper(paper) => @tool = :paper(paper.resized(by))
    :resize_tool(by) => {
      edit size = if @tool is :comb { @comb_size } else { @drop_size }
      size = ToolSize.of(size + by.sign()) else size
    }
    :drop => @let_drop_fall()
    :spatter => @spatter()
    :toggle_needle => if held is not :needle(_) { @tool = :needle(false) }
    :toggle_comb => if held is not :comb { @tool = :comb }
    :toggle_paper => if held is not :paper(_) { @take_paper() }
    :turn_paper => if held is :paper(paper) { @tool = :paper(paper.turned()) }
    :lay_paper => if held is :paper(paper) { @lay(paper) }
    :lift_tool => {}
    :next_palette => @tray.perform(:recolor(@tray.sheet.palette.following()))
    :clear => @clear()
    :undo => if not @tray.undo() { @notice = "There's nothing to undo." }
    :redo => if not @tray.redo() { @notice = "There's nothing to redo." }
  }

  // The view has to hold every move, and there may now be more of them or fewer.
  @resize(@viewport.columns, @viewport.rows)
}

fn App.take_paper(edit self) {
  if @tray.sheet.moves.is_empty() {
    @notice = "There's nothing to print."
  } else {
    @tool = :paper(@tray.sheet.paper)
  }
}

fn moved(paper: Paper, direction: Direction, pace: Pace) -> Paper {
  var placed = paper
  for _ in 0..pace.steps { placed = placed.step(direction) else break }
  placed
}

fn App.lay(edit self, paper: Paper) {
  proved require @tool is :dropper

  if paper != @tray.sheet.paper { @tray.perform(:lay(paper)) }
}

fn App.go(edit self, direction: Direction, pace: Pace) {
  claim @clearings == old @clearings
  claim if (old @tool) is :needle(_) {
    @tool is :needle(_) and @steps_before_pull() == (old self).steps_before_pull()
  } else {
    @tool == old @tool and @tray == old @tray
  }

  claim if @tool is :needle(false) { @cursor == old @cursor and @tray == old @tray }

  for _ in 0..pace.steps { @step(direction) }
}

// Two columns are as wide as one row is tall.
fn App.step(edit self, direction: Direction) {
  to = @viewport.step(@cursor, 2 * direction.x, direction.y) else return
  if @tool is :needle(has_moved) {
    if not (has_moved and @tray.extend_pull(to)) { @tray.perform(:make(:pull([@cursor, to]))) }
    @tool = :needle(true)
  }

  @cursor = to
}

fn App.let_drop_fall(edit self) {
  proved require @tool is :dropper

  drop = Drop { center: @cursor, radius: drop_radii[@drop_size], ink: @ink() }
  @tray.perform(:make(:drop(drop)))
  @is_ink_fresh = false
}

// Scatters drops of every ink over the whole screen, for the stone pattern that most ebru starts
// as.
fn App.spatter(edit self) {
  proved require @tool is :dropper

  largest = drop_radii[@drop_size]
  var drops = List<Drop>()
  for count in 0..drops_in_a_spatter {
    (column, row) = (@rng.below(@viewport.columns), @rng.below(@viewport.rows))
    center = @viewport.spot_in(column, row) else continue
    drops.push(Drop { center, radius: largest - @rng.below(largest / 2), ink: count % ink_count })
  }

  @tray.perform(:make(:spatter(drops)))
}

fn App.clear(edit self) {
  proved require @tool is not :needle(_) or @tray.sheet.moves.is_empty()

  if @tray.sheet.moves.is_empty() { return }
  @clearings += 1
  @tray.perform(:clear(@clearings))
  @notice = "The bath is clear. Press u to bring the sheet back."
}

// The rules, from the marbler's side. These functions are only here to be proved.

// If a command changes the sheet, one undo brings back exactly the sheet from before
// it, and redo then brings back the change. A pull that's under way is the next rule's subject.
pub fn undo_takes_back_a_command(before: App, command: Command) -> Bool {
  claim result

  if command is :undo or (command is :go(_, _) and before.tool is :needle(true)) { return true }
  var app = copy before
  app.obey(command)
  changed = app.tray.sheet
  if changed == before.tray.sheet { return true }

  app.obey(:undo)
  if app.tray.sheet != before.tray.sheet { return false }
  app.obey(:redo)
  app.tray.sheet == changed
}

// Wherever the needle goes once it's dipped, one undo takes back the whole pull.
pub fn undo_takes_back_a_whole_pull(before: App, route: [(Direction, Pace)]) -> Bool {
  claim result

  var app = copy before
  app.obey(:lift_tool)
  app.obey(:toggle_needle)
  for (direction, pace) in route {
    invariant app.tool is :needle(_) and app.steps_before_pull() == before.tray.steps

    app.obey(:go(direction, pace))
  }

  if app.tray.sheet != before.tray.sheet { app.obey(:undo) }
  app.tray.sheet == before.tray.sheet
}

// Taking the paper, placing it and laying it never moves the ink or the cursor, and afterward the
// view is as it was.
pub fn paper_leaves_the_bath_alone(before: App, commands: [Command], is_laid: Bool) -> Bool {
  proved require before.is_fitted() and before.tool is not :paper(_)

  claim result

  var app = copy before
  app.obey(:toggle_paper)
  for command in commands {
    invariant app.tray == before.tray and app.cursor == before.cursor
    invariant app.viewport == before.viewport

    is_adjustment = command is :go(_, _) | :resize_tool(_) | :turn_paper
    if is_adjustment and app.tool is :paper(_) { app.obey(command) }
  }

  app.obey(if is_laid { :lay_paper } else { :lift_tool })
  app.tray.sheet.moves == before.tray.sheet.moves
    and (is_laid or app.tray == before.tray)
    and app.cursor == before.cursor
    and app.view() == before.view()
}
