import ./sheet { Drop }

fn drop_at(center: Spot) -> Move { :drop(Drop { center, radius: 1000, ink: 0 }) }

fn is_on_screen(viewport: Viewport, spot: Spot) -> Bool {
  (column, row) = viewport.cell_of(spot)
  0 <= column < viewport.columns and 0 <= row < viewport.rows
}

test "the center of the bath is in the middle cell, between its two pixels" {
  viewport = Viewport.fit([], 80, 22)
  expect viewport.pitch == 228 and viewport.cell_of(Spot { x: 0, y: 0 }) == (40, 11)
  expect viewport.pixel_center(40, 22) == Point { x: 0.0, y: -114.0 }
  expect viewport.pixel_center(41, 23) == Point { x: 228.0, y: 114.0 }
}

test "a cursor can step to each edge, and no further" {
  viewport = Viewport.fit([], 80, 22)
  center = Spot { x: 0, y: 0 }
  expect viewport.step(center, -40, -11).map(spot => viewport.cell_of(spot)) == (0, 0)
  expect viewport.step(center, 39, 10).map(spot => viewport.cell_of(spot)) == (79, 21)
  expect viewport.step(center, -41, 0) is none and viewport.step(center, 40, 0) is none
  expect viewport.step(center, 0, -12) is none and viewport.step(center, 0, 11) is none
}

test "every drop is on the screen at any size" (spots: List<Spot>, columns: Cells, rows: Cells) {
  viewport = Viewport.fit(spots.map(spot => drop_at(spot)), columns, rows)
  expect spots.all(spot => is_on_screen(viewport, spot))
}

test "working where the cursor can go doesn't change the zoom" (
  columns: Cells,
  rows: Cells,
  across: i8,
  down: i8,
) {
  viewport = Viewport.fit([], columns, rows)
  if viewport.step(Spot { x: 0, y: 0 }, across, down) is some(spot) {
    expect Viewport.fit([drop_at(spot)], columns, rows) == viewport
  }
}

test "any spot can be brought onto the screen" (spot: Spot, columns: Cells, rows: Cells) {
  viewport = Viewport.fit([], columns, rows)
  expect is_on_screen(viewport, viewport.bring_in(spot))
}

test "a comb's teeth are in the cells of the tracks that they leave" {
  viewport = Viewport.fit([], 80, 22)
  expect viewport.tooth_cells(Comb { direction: :up, spacing: 6000, tooth: 456 }) == [16, 42, 68]
  expect viewport.tooth_cells(Comb { direction: :left, spacing: 3800, tooth: 0 }) == [3, 11, 19]
}

test "the view zooms out just enough for work that was done in a wider window" {
  moves = [drop_at(Spot { x: 20_000, y: 0 })]
  viewport = Viewport.fit(moves, 80, 22)
  expect viewport.pitch == 507 and viewport.cell_of(Spot { x: 20_000, y: 0 }) == (79, 11)
}

test "the view zooms out just enough for the paper, and never zooms in for it" {
  viewport = Viewport.fit([], 80, 22)
  paper = Paper { shape: :wide, size: 4, x: 0, y: 0 }
  widened = viewport.widened_for(paper)
  expect widened.pitch == 239 and widened.cell_of(paper.corners().1) == (70, 21)
  expect viewport.widened_for(Paper { ..paper, size: 1 }) == viewport
}

test "any paper is on the screen at any size" (paper: Paper, columns: Cells, rows: Cells) {
  viewport = Viewport.fit([], columns, rows).widened_for(paper)
  expect is_on_screen(viewport, paper.corners().0) and is_on_screen(viewport, paper.corners().1)
}
