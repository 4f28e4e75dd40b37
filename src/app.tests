fn after(commands: [Command]) -> App {
  var app = App.new(1)
  for command in commands { app.obey(command) }
  app
}

fn drops(app: App) -> List<Drop> {
  app.tray.sheet.moves.filter_map(move => if move is :drop(drop) { drop } else { none })
}

fn inks_dropped(commands: [Command]) -> List<Ink> { drops(after(commands)).map(drop => drop.ink) }

test "drops on one spot take the inks in turn" {
  expect inks_dropped([:pick_ink(4), :drop, :drop, :drop]) == [4, 5, 0]
}

test "each new spot starts from the ink that was picked" {
  expect inks_dropped([:pick_ink(2), :drop, :drop, :go(:left, :walk), :drop, :drop]) == [2, 3, 2, 3]
}

test "an ink that was just picked is used, even on top of itself" {
  expect inks_dropped([:drop, :pick_ink(0), :drop, :pick_ink(3), :drop]) == [0, 0, 3]
}

test "the drop's size stops at the smallest and the largest" {
  expect after(List.filled(9, Command.resize_tool(1))).drop_size == 4
  expect drops(after(List.filled(9, Command.resize_tool(-1)) + [Command.drop]))[0].radius == 450
}

test "the cursor stops at the edge, and comes back to the very same spot" {
  app = after(List.filled(9, Command.go(:up, :leap)))
  expect app.viewport.cell_of(app.cursor) == (40, 0)
  expect after([:go(:right, :leap), :go(:left, :leap)]).cursor == App.new(1).cursor
}

test "a resize keeps the cursor on the screen" {
  var app = App.new(1)
  app.resize(200, 10)
  for _ in 0..30 { app.obey(:go(:left, :leap)) }
  app.resize(40, 40)
  expect app.viewport.cell_of(app.cursor) == (0, 20)
}

test "after an undo, the next ring has the ink of the one that was undone" {
  expect inks_dropped([:drop, :drop, :drop, :undo, :drop]) == [0, 1, 2]
}

test "clearing a bath that's already clear isn't a step to undo" {
  expect inks_dropped([:drop, :clear, :clear]) == []
  expect inks_dropped([:drop, :clear, :clear, :undo]) == [0]
}

test "the needle follows the cursor, around corners too, until it's lifted" {
  app = after([
    :toggle_needle,
    :go(:down, :walk),
    :go(:right, :walk),
    :toggle_needle,
    :go(:up, :leap),
  ])
  path = [Spot { x: 0, y: 0 }, Spot { x: 0, y: 456 }, Spot { x: 456, y: 456 }]
  expect app.tray.sheet.moves == [:pull(path)]
}

test "one undo takes back one whole pull, and lifts the needle" {
  first: List<Command> = [:drop, :toggle_needle, :go(:down, :leap), :toggle_needle]
  app = after(first + [:toggle_needle, :go(:left, :leap), :go(:up, :leap), :undo])
  expect app.tray.sheet == after(first).tray.sheet and app.tool is :dropper
}

test "a needle that's only dipped leaves nothing to undo" {
  expect after([:toggle_needle, :lift_tool, :go(:up, :walk)]).tray.steps.is_empty()
}

test "a comb comes back between its own tracks, and leaves the cursor where it is" {
  app = after([:go(:right, :walk), :toggle_comb, :go(:down, :walk), :go(:up, :leap)])
  expect app.cursor == Spot { x: 456, y: 0 }
  expect app.tray.sheet.moves == [
    :comb(Comb { direction: :down, spacing: 3800, tooth: 456 }),
    :comb(Comb { direction: :up, spacing: 3800, tooth: 456 + 1900 }),
  ]
}

test "with the comb in hand, the size is the comb's" {
  app = after([:toggle_comb, :resize_tool(-1), :resize_tool(-1)])
  expect app.comb_going(:left).spacing == 1800 and app.drop_size == App.new(1).drop_size
}

test "a drop puts the needle or the comb down" {
  expect after([each(Command.toggle_needle, Command.toggle_comb), :drop]).tool is :dropper
}

test "the brush scatters every ink without changing the zoom, and is undone as one step" (
  seed: u64,
) {
  var app = App.new(seed)
  app.obey(:spatter)
  [:spatter(landed)] = app.tray.sheet.moves else panic("there's no spatter")
  expect landed.size == 24 and Set.of(landed.map(drop => drop.ink)).size == 6
  expect app.viewport == App.new(seed).viewport

  app.obey(:undo)
  expect app.tray.sheet.moves.is_empty()
}
