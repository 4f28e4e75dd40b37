// What each key does while no dialog is open. src/dialogs.stet has the keys of each dialog.
import extra/term_ui as ui
import extra/tui { Event }
import ./app { Command, Tool }
import ./desk { Desk }
import ./sheet { Direction, Ink }

pub const descriptions: [(Str, Str)] = [
  ("arrows, hjkl", "move the cursor, and with Shift move it further"),
  ("space", "let a drop fall. More on the same spot make rings"),
  ("1-6  p", "pick an ink, or change the palette"),
  ("+  -", "change the drop's size, or the comb's spacing"),
  ("b", "flick the brush, to spatter drops all over"),
  ("n", "dip or lift the needle, which follows the cursor"),
  ("c", "take or put down the comb. Arrows draw it across"),
  ("P", "take or put away the paper. Arrows move it"),
  ("t  +  -", "turn the paper in hand, or change its size"),
  ("enter", "lay the paper there, and lift a print as a PNG"),
  ("u  r  x", "undo, redo, or clear the bath"),
  ("s  S  o  q", "save, save under a new name, open, or quit"),
]

pub const recipes: [(Str, Str)] = [
  ("A heart", "five drops, go above them, n, and pull down through"),
  ("Feathers", "b b b, then c, down, up"),
  ("Scales", "feathers, then - - and right"),
]

pub fn listen(edit desk: Desk) {
  if ui.is_pressed(:char('s')) { desk.run_errand(:save) }
  if ui.is_pressed(:char('S')) { desk.run_errand(:save_as) }
  if ui.is_pressed(:char('o')) { desk.run_errand(:open) }
  if ui.is_pressed(:char('q')) { desk.run_errand(:quit) }
  if ui.is_pressed(:char('?')) { desk.put_up(:help) }
  ui.on_event(event => {
    desk.obey(command_for(event, desk.app.tool) else return false)
    true
  })
}

fn command_for(event: Event, tool: Tool) -> Command? {
  :key(key, mods) = event else return none
  if mods is not :plain | :shift { return none }
  if key is :escape { return :lift_tool }
  if tool is :paper(_) and key is :char('t') { return :turn_paper }
  if tool is :paper(_) and key is :enter { return :lay_paper }
  if key is :char(char) { return command_for_char(char) }
  :go(try arrow_direction(key), if mods.has_shift { :leap } else { :walk })
}

table arrow_direction(key: tui.Key) -> Direction? {
  :up    => :up
  :down  => :down
  :left  => :left
  :right => :right
  else   => none
}

fn command_for_char(char: Char) -> Command? {
  match char {
    'h' => :go(:left, :walk)
    'j' => :go(:down, :walk)
    'k' => :go(:up, :walk)
    'l' => :go(:right, :walk)
    'H' => :go(:left, :leap)
    'J' => :go(:down, :leap)
    'K' => :go(:up, :leap)
    'L' => :go(:right, :leap)
    ' ' => :drop
    'b' => :spatter
    'n' => :toggle_needle
    'c' => :toggle_comb
    'P' => :toggle_paper
    'p' => :next_palette
    'x' => :clear
    'u' => :undo
    'r' => :redo
    '+' | '=' => :resize_tool(1)
    '-' | '_' => :resize_tool(-1)
    else => :pick_ink(try Ink.of(Int(char) - Int('1')))
  }
}
