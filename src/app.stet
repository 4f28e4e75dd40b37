// The marbler's tools, and what each command does. This knows nothing about keys or colors.
import random
import ./sheet { Comb, Direction, Drop, Ink, Length, Sheet, Spot, following_ink, ink_count }
import ./tray { Tray }
import ./viewport { Cells, Viewport }

pub const drop_radii: [Length; 5] = [450, 800, 1250, 1800, 2500]
pub const comb_spacings: [Length; 5] = [1200, 1800, 2600, 3800, 6000]

// A position in either of those lists.
type ToolSize = Int where 0 <= it < 5

const drops_in_a_spatter = 24

// How many steps the cursor takes.
pub table Pace | steps: Int {
  walk         | 1
  leap         | 5
}

pub type Tool =
  | dropper
  // The needle is in the bath. `has_moved` says that the tray's last step is the pull it's making.
  | needle(has_moved: Bool)
  | comb

pub type Command =
  | go(Direction, Pace)
  | pick_ink(Ink)
  | resize_tool(by: Int)
  | drop
  | spatter
  | toggle_needle
  | toggle_comb
  | lift_tool
  | next_palette
  | clear
  | undo
  | redo

pub type App {
  pub readonly tray: Tray = Tray.new(),
  pub readonly viewport: Viewport = Viewport.fit([], 80, 22),
  pub readonly cursor: Spot = Spot { x: 0, y: 0 },
  pub readonly tool: Tool = :dropper,
  pub readonly drop_size: ToolSize = 2,
  pub readonly comb_size: ToolSize = 3,
  // What to tell the marbler, until the next command.
  pub notice: Text = "",
  picked_ink: Ink = 0,
  // True from picking an ink until it's dropped.
  is_ink_fresh: Bool = false,
  // How often the bath has been cleared. Undo doesn't lower it, so no two sheets get one number.
  clearings: Int = 0,
  rng: random.Rng,
}

// The seed decides where the brush's drops land.
pub fn App.new(seed: u64) -> App { App { rng: random.new(seed) } }

// Puts a saved sheet in the tray, in place of what was there.
pub fn App.lay_out(edit self, sheet: Sheet) {
  (@tray, @tool) = (Tray.holding(sheet), :dropper)
  @resize(@viewport.columns, @viewport.rows)
}

pub fn App.resize(edit self, columns: Cells, rows: Cells) {
  @viewport = Viewport.fit(@tray.sheet.moves, columns, rows)
  @cursor = @viewport.bring_in(@cursor)
}

// Returns the ink of the next drop. One that falls on top of the last drop takes the following ink,
// since the same ink again would make a disc and not a ring.
pub fn App.ink(self) -> Ink {
  if not @is_ink_fresh
      and @tray.sheet.moves.last() is some(:drop(last))
      and last.center == @cursor {
    return following_ink(last.ink)
  }

  @picked_ink
}

// Going down or right, a tooth runs through the cursor. Coming back, the teeth run midway between
// those tracks, which makes feathers. In the same tracks they'd only take the first pass back.
pub fn App.comb_going(self, direction: Direction) -> Comb {
  spacing = comb_spacings[@comb_size]
  tooth = match direction {
    :down => @cursor.x
    :up => @cursor.x + spacing / 2
    :right => @cursor.y
    :left => @cursor.y + spacing / 2
  }

  Comb { direction, spacing, tooth: tooth.floor_mod(spacing) }
}

pub fn App.obey(edit self, command: Command) {
  @notice.clear()

  // These leave the needle no pull to carry on.
  if @tool is :needle(_) and command is :next_palette | :clear | :undo | :redo { @tool = :dropper }
  match command {
    :go(direction, _) if @tool is :comb => @tray.perform(:make(:comb(@comb_going(direction))))
    :go(direction, pace) => for _ in 0..pace.steps { @step(direction) }
    :pick_ink(ink) => (@picked_ink, @is_ink_fresh) = (ink, true)
    :resize_tool(by) => {
      edit size = if @tool is :comb { @comb_size } else { @drop_size }
      size = ToolSize.of(size + by.sign()) else size
    }
    :drop => @let_drop_fall()
    :spatter => @spatter()
    :toggle_needle => @tool = if @tool is :needle(_) { :dropper } else { :needle(false) }
    :toggle_comb => @tool = if @tool is :comb { :dropper } else { :comb }
    :lift_tool => @tool = :dropper
    :next_palette => @tray.perform(:recolor(@tray.sheet.palette.following()))
    :clear => @clear()
    :undo => if not @tray.undo() { @notice = "There's nothing to undo." }
    :redo => if not @tray.redo() { @notice = "There's nothing to redo." }
  }

  // The view has to hold every move, and there may now be more of them or fewer.
  @resize(@viewport.columns, @viewport.rows)
}

// Two columns are as wide as one row is tall.
fn App.step(edit self, direction: Direction) {
  to = @viewport.step(@cursor, 2 * direction.x, direction.y) else return
  if @tool is :needle(has_moved) {
    if not (has_moved and @tray.extend_pull(to)) { @tray.perform(:make(:pull([@cursor, to]))) }
    @tool = :needle(true)
  }

  @cursor = to
}

fn App.let_drop_fall(edit self) {
  drop = Drop { center: @cursor, radius: drop_radii[@drop_size], ink: @ink() }
  @tray.perform(:make(:drop(drop)))
  (@tool, @is_ink_fresh) = (:dropper, false)
}

// Scatters drops of every ink over the whole screen, for the stone pattern that most ebru starts
// as.
fn App.spatter(edit self) {
  largest = drop_radii[@drop_size]
  var drops = List<Drop>()
  for count in 0..drops_in_a_spatter {
    (column, row) = (@rng.below(@viewport.columns), @rng.below(@viewport.rows))
    center = @viewport.spot_in(column, row) else continue
    drops.push(Drop { center, radius: largest - @rng.below(largest / 2), ink: count % ink_count })
  }

  @tray.perform(:make(:spatter(drops)))
  @tool = :dropper
}

fn App.clear(edit self) {
  if @tray.sheet.moves.is_empty() { return }
  @clearings += 1
  @tray.perform(:clear(@clearings))
  @notice = "The bath is clear. Press u to bring the sheet back."
}
