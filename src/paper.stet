// The paper that a print is lifted on, and which part of the bath it covers.
import ./flow { Point }
import ./sheet { Direction, Spot, max_coordinate }

// The size of a print, in pixels.
pub table Shape | columns: u16 | lines: u16 {
  wide          | 3508         | 2480
  tall          | 2480         | 3508
  square        | 2480         | 2480
}

pub fn Shape.pixel_count(self) -> Int { Int(@columns) * @lines }

const short_side_pixels = 2480

// A drop of the starting size is this wide. Saved sheets measure their paper by it.
const drop_width = 2500

// The short side, in widths of a drop.
pub type PaperSize = Int where 1 <= it <= 6 or it == 8 or it == 12 or it == 16

const sizes: [PaperSize; 9] = [1, 2, 3, 4, 5, 6, 8, 12, 16]

// This leaves room for the largest paper, so that its corners are spots in the bath.
const max_offset = max_coordinate - 12 * drop_width

pub type Offset = Int where -max_offset <= it <= max_offset

// `x` and `y` are its center.
pub data Paper { shape: Shape, size: PaperSize, x: Offset, y: Offset }

pub const starting_paper = Paper { shape: :wide, size: 4, x: 0, y: 0 }

fn Paper.short_side(self) -> Int { @size * drop_width }

pub fn Paper.turned(self) -> Paper {
  Paper { ..self, shape: Shape.all[(Int(@shape) + 1) % Shape.all.size] }
}

// Returns the next size up if `by` is positive, and otherwise the next one down, if there is one.
pub fn Paper.resized(self, by: Int) -> Paper {
  next = if by > 0 {
    sizes.first_where(size => size > @size)
  } else {
    sizes.last_where(size => size < @size)
  }

  Paper { ..self, size: next else @size }
}

// Returns the paper one step on, or none if that's past the end of the bath.
pub fn Paper.step(self, direction: Direction) -> Paper? {
  stride = @short_side() / 20
  x = try Offset.of(@x + Int(direction.x) * stride)
  y = try Offset.of(@y + Int(direction.y) * stride)
  Paper { ..self, x, y }
}

// Returns the top left and bottom right corners, rounded outward to whole units.
pub fn Paper.corners(self) -> (Spot, Spot) {
  across = (@short_side() * @shape.columns).ceil_div(2 * short_side_pixels)
  down = (@short_side() * @shape.lines).ceil_div(2 * short_side_pixels)
  (Spot { x: @x - across, y: @y - down }, Spot { x: @x + across, y: @y + down })
}

// Returns the center of one of the print's pixels. They make a square grid around the paper's
// center, which goes right and down as the screen's does.
pub fn Paper.pixel_center(self, column: Size, line: Size) -> Point {
  // Multiplying by twice the short side's 2,480 pixels makes the coordinates whole numbers.
  claim if column < @shape.columns and line < @shape.lines {
    x = 4960 * @x + (2 * column + 1 - @shape.columns) * 2500 * @size
    y = 4960 * @y + (2 * line + 1 - @shape.lines) * 2500 * @size
    (4960.0 * result.x - F64(x)).abs() <= 0.01 and (4960.0 * result.y - F64(y)).abs() <= 0.01
  }

  pitch = F64(@short_side()) / F64(short_side_pixels)
  Point {
    x: F64(@x) + (F64(column - @shape.columns / 2) + 0.5) * pitch,
    y: F64(@y) + (F64(line - @shape.lines / 2) + 0.5) * pitch,
  }
}
