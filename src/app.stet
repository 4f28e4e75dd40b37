// The marbler's tools, and what each command does. This knows nothing about keys or colors.
import ./sheet { Direction, Drop, Ink, Radius, Spot, following_ink }
import ./tray { Tray }
import ./viewport { Cells, Viewport }

pub const drop_radii: [Radius; 5] = [450, 800, 1250, 1800, 2500]
type DropSize = Int where 0 <= it < 5

// How many steps the cursor takes.
pub table Pace | steps: Int {
  walk         | 1
  leap         | 5
}

pub type Tool =
  | dropper
  // The needle is in the bath. `has_moved` says that the tray's last step is the pull it's making.
  | needle(has_moved: Bool)

pub type Command =
  | go(Direction, Pace)
  | pick_ink(Ink)
  | resize_tool(by: Int)
  | drop
  | toggle_needle
  | lift_tool
  | clear
  | undo
  | redo

pub type App {
  pub readonly tray: Tray = Tray.new(),
  pub readonly viewport: Viewport = Viewport.fit([], 80, 22),
  pub readonly cursor: Spot = Spot { x: 0, y: 0 },
  pub readonly tool: Tool = :dropper,
  pub readonly drop_size: DropSize = 2,
  // What to tell the marbler, until the next command.
  pub notice: Text = "",
  picked_ink: Ink = 0,
  // True from picking an ink until it's dropped.
  is_ink_fresh: Bool = false,
}

pub fn App.new() -> App { App {} }

pub fn App.resize(edit self, columns: Cells, rows: Cells) {
  @viewport = Viewport.fit(@tray.sheet.moves, columns, rows)
  @cursor = @viewport.bring_in(@cursor)
}

// Returns the ink of the next drop. One that falls on top of the last drop takes the following ink,
// since the same ink again would make a disc and not a ring.
pub fn App.ink(self) -> Ink {
  if not @is_ink_fresh
      and @tray.sheet.moves.last() is some(:drop(last))
      and last.center == @cursor {
    return following_ink(last.ink)
  }

  @picked_ink
}

pub fn App.obey(edit self, command: Command) {
  @notice.clear()

  // Anything else that changes the sheet ends a pull.
  if @tool is :needle(_) and command is :drop | :clear | :undo | :redo { @tool = :dropper }
  match command {
    :go(direction, pace) => for _ in 0..pace.steps { @step(direction) }
    :pick_ink(ink) => (@picked_ink, @is_ink_fresh) = (ink, true)
    :resize_tool(by) => @drop_size = DropSize.of(@drop_size + by.sign()) else @drop_size
    :drop => @let_drop_fall()
    :toggle_needle => @tool = if @tool is :needle(_) { :dropper } else { :needle(false) }
    :lift_tool => @tool = :dropper
    :clear => @clear()
    :undo => if not @tray.undo() { @notice = "There's nothing to undo." }
    :redo => if not @tray.redo() { @notice = "There's nothing to redo." }
  }

  // The view has to hold every move, and there may now be more of them or fewer.
  @resize(@viewport.columns, @viewport.rows)
}

// Two columns are as wide as one row is tall.
fn App.step(edit self, direction: Direction) {
  to = @viewport.step(@cursor, 2 * direction.x, direction.y) else return
  if @tool is :needle(has_moved) {
    if not (has_moved and @tray.extend_pull(to)) { @tray.perform(:make(:pull([@cursor, to]))) }
    @tool = :needle(true)
  }

  @cursor = to
}

fn App.let_drop_fall(edit self) {
  drop = Drop { center: @cursor, radius: drop_radii[@drop_size], ink: @ink() }
  @tray.perform(:make(:drop(drop)))
  @is_ink_fresh = false
}

fn App.clear(edit self) {
  if @tray.sheet.moves.is_empty() { return }
  @tray.perform(:clear)
  @notice = "The bath is clear. Press u to bring the sheet back."
}
