// Which part of the bath each cell of the terminal shows. A cell is two square pixels, one above
// the other, and the middle cell shows the center of the bath.
import ./flow { Point }
import ./paper { Paper }
import ./sheet { Comb, Coordinate, Move, Spot, max_coordinate }

// At least this much of the bath is always shown.
pub const min_width = 18_000
pub const min_height = 10_000

// A number of columns or rows, which a terminal reports in 16 bits.
pub type Cells = Int where 1 <= it <= 65_535

// The side of a pixel, in the bath's units.
type Pitch = Int where 1 <= it <= 2 * max_coordinate + 1

pub data Viewport { columns: Cells, rows: Cells, pitch: Pitch }

// Returns whether a coordinate is between the two ends of a line of cells of this size.
spec fn is_within(coordinate: Int, cells: Int, size: Int) -> Bool {
  -(2 * (cells / 2) + 1) * size < 2 * coordinate < (2 * ((cells - 1) / 2) + 1) * size
}

spec fn is_in_window(spot: Spot, columns: Int, rows: Int, pitch: Int) -> Bool {
  is_within(spot.x, columns, pitch) and is_within(spot.y, rows, 2 * pitch)
}

// Returns whether a view would show enough of the bath, and every place where a move was made.
spec fn is_wide_enough(moves: [Move], columns: Int, rows: Int, pitch: Int) -> Bool {
  pitch * columns >= min_width and pitch * 2 * rows >= min_height and every move in moves {
    every spot in move.spots() { is_in_window(spot, columns, rows, pitch) }
  }
}

// Returns the smallest cell for which this coordinate falls within a line of `cells`.
fn cell_size_to_show(coordinate: Coordinate, cells: Cells) -> Pitch {
  claim every size: Int { is_within(coordinate, cells, size) == (size >= result) }

  cells_beyond_middle = if coordinate < 0 { cells / 2 } else { (cells - 1) / 2 }
  2 * coordinate.abs() / (2 * cells_beyond_middle + 1) + 1
}

// Returns which of a line of cells of this size a coordinate falls in.
fn cell_at(coordinate: Coordinate, cells: Cells, size: Int) -> Int {
  require 1 <= size <= 1 << 32

  claim if size >= cell_size_to_show(coordinate, cells) { 0 <= result < cells }
  claim (coordinate - (result - cells / 2) * size).abs() * 2 <= size

  cells / 2 + (2 * coordinate + size).floor_div(2 * size)
}

// Returns the closest view that has every place where a move was made. So work that was done at
// the edge of a wide window isn't cut off in a narrow one.
pub fn Viewport.fit(moves: [Move], columns: Cells, rows: Cells) -> Viewport {
  claim result.columns == columns and result.rows == rows
  claim result.pitch * columns >= min_width and result.pitch * 2 * rows >= min_height
  claim every move in moves {
    every spot in move.spots() { result.shows(spot) }
  }

  // It zooms out no further than it must.
  claim is_wide_enough(moves, columns, rows, result.pitch)
  claim every closer in 1..result.pitch { not is_wide_enough(moves, columns, rows, closer) }

  var pitch: Pitch = max(min_width.ceil_div(columns), min_height.ceil_div(2 * rows))
  for move in moves {
    for spot in move.spots() { pitch = max(pitch, pitch_to_show(spot, columns, rows)) }
  }

  Viewport { columns, rows, pitch }
}

pub spec fn Viewport.holds(self, paper: Paper) -> Bool {
  (first, last) = paper.corners()
  is_in_window(first, @columns, @rows, @pitch) and is_in_window(last, @columns, @rows, @pitch)
}

// Returns this view, zoomed out no further than it must be to hold all of the paper too.
pub fn Viewport.widened_for(self, paper: Paper) -> Viewport {
  claim result.columns == @columns and result.rows == @rows and result.holds(paper)
  claim every spot: Spot {
    if @shows(spot) { result.shows(spot) }
  }

  claim every pitch: Pitch {
    if @pitch <= pitch < result.pitch { not Viewport { ..self, pitch }.holds(paper) }
  }

  (first, last) = paper.corners()
  needed = max(pitch_to_show(first, @columns, @rows), pitch_to_show(last, @columns, @rows))
  Viewport { ..self, pitch: max(@pitch, needed) }
}

fn pitch_to_show(spot: Spot, columns: Cells, rows: Cells) -> Pitch {
  claim every pitch: Pitch {
    is_in_window(spot, columns, rows, pitch) == (pitch >= result)
  }

  max(cell_size_to_show(spot.x, columns), cell_size_to_show(spot.y, rows).ceil_div(2))
}

// Returns the column and row of a spot, which may be off the screen.
pub fn Viewport.cell_of(self, spot: Spot) -> (Int, Int) {
  (cell_at(spot.x, @columns, @pitch), cell_at(spot.y, @rows, 2 * @pitch))
}

// Returns whether a move could be made here without making the view zoom out.
pub fn Viewport.shows(self, spot: Spot) -> Bool {
  claim result == is_in_window(spot, @columns, @rows, @pitch)
  claim if result {
    0 <= @cell_of(spot).0 < @columns and 0 <= @cell_of(spot).1 < @rows
  }

  pitch_to_show(spot, @columns, @rows) <= @pitch
}

// Returns the spot that's so many cells from another, or none if that's off the screen.
pub fn Viewport.step(self, from: Spot, columns: i8, rows: i8) -> Spot? {
  to = Spot {
    x: try Coordinate.of(from.x + Int(columns) * @pitch),
    y: try Coordinate.of(from.y + Int(rows) * 2 * @pitch),
  }

  if @shows(to) { to } else { none }
}

// Returns the center of a cell, or none if that's past the end of the bath.
pub fn Viewport.spot_in(self, column: Int, row: Int) -> Spot? {
  Spot {
    x: try Coordinate.of((column - @columns / 2) * @pitch),
    y: try Coordinate.of((row - @rows / 2) * 2 * @pitch),
  }
}

// Returns this spot if it's on the screen, and otherwise one at the edge that it's beyond.
pub fn Viewport.bring_in(self, spot: Spot) -> Spot {
  claim @shows(result) and (result == spot) == @shows(spot)

  if @shows(spot) { return spot }
  Spot {
    x: spot.x.clamp(-(@columns / 2) * @pitch, (@columns - 1) / 2 * @pitch),
    y: spot.y.clamp(-(@rows / 2) * 2 * @pitch, (@rows - 1) / 2 * 2 * @pitch),
  }
}

// Returns the columns that a comb's teeth run along, or for a sideways pass, the rows.
pub fn Viewport.tooth_cells(self, comb: Comb) -> List<Int> {
  (cells, size) = if comb.direction.x == 0 { (@columns, @pitch) } else { (@rows, 2 * @pitch) }
  List.filled_by(cells, cell => cell).filter(cell => {
    start = (cell - cells / 2) * size - size / 2
    (comb.tooth - start).floor_mod(comb.spacing) < size
  })
}

// Twice the x and twice the y of a pixel's center, which makes them whole numbers. The grid is
// square, and its middle cell is over the center of the bath, so no window stretches, shifts or
// flips the design.
spec fn Viewport.doubled_x(self, column: Int) -> Int { 2 * (column - @columns / 2) * @pitch }
spec fn Viewport.doubled_y(self, line: Int) -> Int { (2 * (line - @rows / 2 * 2) - 1) * @pitch }

// Returns the center of a pixel. `line` counts half rows from the top.
pub fn Viewport.pixel_center(self, column: Size, line: Size) -> Point {
  claim if column < @columns and line < 2 * @rows {
    (2.0 * result.x - F64(@doubled_x(column))).abs() <= 0.01
      and (2.0 * result.y - F64(@doubled_y(line))).abs() <= 0.01
  }

  Point {
    x: F64(column - @columns / 2) * F64(@pitch),
    y: (F64(line - @rows / 2 * 2) - 0.5) * F64(@pitch),
  }
}

// The cell that's worked out for a spot is the one that's painted there: the spot lies in one of
// its two pixels.
pub proof fn a_spot_is_painted_in_its_cell(viewport: Viewport, spot: Spot) {
  claim {
    (column, row) = viewport.cell_of(spot)
    (2 * spot.x - viewport.doubled_x(column)).abs() <= viewport.pitch
      and any line in 2 * row..2 * row + 2 {
        (2 * spot.y - viewport.doubled_y(line)).abs() <= viewport.pitch
      }
  }
}
