// The paper that a print is lifted on, and which part of the bath it covers.
import ./sheet { max_coordinate }

// The size of a print, in pixels.
pub table Shape | columns: u16 | lines: u16 {
  wide          | 3508         | 2480
  tall          | 2480         | 3508
  square        | 2480         | 2480
}

// A drop of the starting size is this wide. Saved sheets measure their paper by it.
const drop_width = 2500

// The short side, in widths of a drop.
pub type PaperSize = Int where 1 <= it <= 6 or it == 8 or it == 12 or it == 16

// This leaves room for the largest paper, so that its corners are spots in the bath.
const max_offset = max_coordinate - 12 * drop_width

pub type Offset = Int where -max_offset <= it <= max_offset

// `x` and `y` are its center.
pub data Paper { shape: Shape, size: PaperSize, x: Offset, y: Offset }

pub const starting_paper = Paper { shape: :wide, size: 4, x: 0, y: 0 }
