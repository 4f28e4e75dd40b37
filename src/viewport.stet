// Which part of the bath each cell of the terminal shows. A cell is two square pixels, one above
// the other, and the middle cell shows the center of the bath.
import ./flow { Point }
import ./sheet { Comb, Coordinate, Move, Spot, max_coordinate }

// At least this much of the bath is always shown.
pub const min_width = 18_000
pub const min_height = 10_000

// A number of columns or rows, which a terminal reports in 16 bits.
pub type Cells = Int where 1 <= it <= 65_535

// The side of a pixel, in the bath's units.
type Pitch = Int where 1 <= it <= 2 * max_coordinate + 1

pub data Viewport { columns: Cells, rows: Cells, pitch: Pitch }

// Returns the smallest cell for which this coordinate falls within a line of `cells`.
fn cell_size_to_show(coordinate: Coordinate, cells: Cells) -> Pitch {
  cells_beyond_middle = if coordinate < 0 { cells / 2 } else { (cells - 1) / 2 }
  2 * coordinate.abs() / (2 * cells_beyond_middle + 1) + 1
}

// Returns which of a line of cells of this size a coordinate falls in.
fn cell_at(coordinate: Coordinate, cells: Cells, size: Int) -> Int {
  require 1 <= size <= 1 << 32

  claim if size >= cell_size_to_show(coordinate, cells) { 0 <= result < cells }
  claim (coordinate - (result - cells / 2) * size).abs() * 2 <= size

  cells / 2 + (2 * coordinate + size).floor_div(2 * size)
}

// Returns the closest view that has every place where a move was made. So work that was done at
// the edge of a wide window isn't cut off in a narrow one.
pub fn Viewport.fit(moves: [Move], columns: Cells, rows: Cells) -> Viewport {
  claim result.columns == columns and result.rows == rows
  claim result.pitch * columns >= min_width and result.pitch * 2 * rows >= min_height
  claim every move in moves {
    every spot in move.spots() { result.shows(spot) }
  }

  var pitch: Pitch = max(min_width.ceil_div(columns), min_height.ceil_div(2 * rows))
  for move in moves {
    for spot in move.spots() { pitch = max(pitch, pitch_to_show(spot, columns, rows)) }
  }

  Viewport { columns, rows, pitch }
}

fn pitch_to_show(spot: Spot, columns: Cells, rows: Cells) -> Pitch {
  max(cell_size_to_show(spot.x, columns), cell_size_to_show(spot.y, rows).ceil_div(2))
}

// Returns the column and row of a spot, which may be off the screen.
pub fn Viewport.cell_of(self, spot: Spot) -> (Int, Int) {
  (cell_at(spot.x, @columns, @pitch), cell_at(spot.y, @rows, 2 * @pitch))
}

// Returns whether a move could be made here without making the view zoom out.
pub fn Viewport.shows(self, spot: Spot) -> Bool {
  claim if result {
    0 <= @cell_of(spot).0 < @columns and 0 <= @cell_of(spot).1 < @rows
  }

  pitch_to_show(spot, @columns, @rows) <= @pitch
}

// Returns the spot that's so many cells from another, or none if that's off the screen.
pub fn Viewport.step(self, from: Spot, columns: i8, rows: i8) -> Spot? {
  to = Spot {
    x: try Coordinate.of(from.x + Int(columns) * @pitch),
    y: try Coordinate.of(from.y + Int(rows) * 2 * @pitch),
  }

  if @shows(to) { to } else { none }
}

// Returns the center of a cell, or none if that's past the end of the bath.
pub fn Viewport.spot_in(self, column: Int, row: Int) -> Spot? {
  Spot {
    x: try Coordinate.of((column - @columns / 2) * @pitch),
    y: try Coordinate.of((row - @rows / 2) * 2 * @pitch),
  }
}

// Returns this spot if it's on the screen, and otherwise one at the edge that it's beyond.
pub fn Viewport.bring_in(self, spot: Spot) -> Spot {
  if @shows(spot) { return spot }
  Spot {
    x: spot.x.clamp(-(@columns / 2) * @pitch, (@columns - 1) / 2 * @pitch),
    y: spot.y.clamp(-(@rows / 2) * 2 * @pitch, (@rows - 1) / 2 * 2 * @pitch),
  }
}

// Returns the columns that a comb's teeth run along, or for a sideways pass, the rows.
pub fn Viewport.tooth_cells(self, comb: Comb) -> List<Int> {
  (cells, size) = if comb.direction.x == 0 { (@columns, @pitch) } else { (@rows, 2 * @pitch) }
  List.filled_by(cells, cell => cell).filter(cell => {
    start = (cell - cells / 2) * size - size / 2
    (comb.tooth - start).floor_mod(comb.spacing) < size
  })
}

// Returns the center of a pixel. `line` counts half rows from the top.
pub fn Viewport.pixel_center(self, column: Int, line: Int) -> Point {
  Point {
    x: F64(column - @columns / 2) * F64(@pitch),
    y: (F64(line - @rows / 2 * 2) - 0.5) * F64(@pitch),
  }
}
