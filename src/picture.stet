// The ink that each pixel of a viewport shows.
import ./flow { Flow }
import ./sheet { Ink }
import ./viewport { Viewport }

// `pixels` goes line by line from the top, with none for bare water.
pub data Picture { viewport: Viewport, pixels: List<Ink?> }

pub fn Picture.paint(flows: [Flow], viewport: Viewport) -> Picture {
  columns = viewport.columns
  pixels = List.filled_by(2 * viewport.rows * columns, at => {
    flow.ink_at(flows, viewport.pixel_center(at % columns, at / columns))
  })

  Picture { viewport, pixels }
}

// Returns the upper and lower pixels of a cell.
pub fn Picture.cell(self, column: Int, row: Int) -> (Ink?, Ink?) {
  upper = 2 * row * @viewport.columns + column
  (@pixels[upper], @pixels[upper + @viewport.columns])
}
