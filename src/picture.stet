// The ink that each pixel of a viewport shows.
import cores
import ./flow { Flow, Point }
import ./sheet { Ink }
import ./viewport { Viewport }

const batch_size = 64
const no_ink = -1

// `pixels` goes line by line from the top, with none for bare water.
pub data Picture { viewport: Viewport, pixels: List<Ink?> }

pub fn Picture.paint(flows: [Flow], viewport: Viewport) -> Picture {
  columns = viewport.columns
  count = 2 * viewport.rows * columns
  starts = List.filled_by(count.ceil_div(batch_size), batch => batch * batch_size)
  batches = cores.map(starts, start => {
    var xs = [0.0; batch_size], ys = [0.0; batch_size]
    for k in 0..batch_size {
      center = viewport.pixel_center((start + k) % columns, (start + k) / columns)
      (xs[k], ys[k]) = (center.x, center.y)
    }

    trace_batch(flows, xs, ys)
  })

  pixels = List.filled_by(count, at => Ink.of(batches[at / batch_size][at % batch_size]))
  Picture { viewport, pixels }
}

// Does what `flow.ink_at` does for many points at once, and gives `no_ink` for bare water. Every
// pixel goes through the whole history, so this is where a long one spends its time.
//
// A point that has found its drop is still rewound with the others, and its position is then
// meaningless.
simd fn trace_batch(
  flows: [Flow],
  take xs: [F64; batch_size],
  take ys: [F64; batch_size],
) -> [Int; batch_size] {
  var inks = [no_ink; batch_size]
  for flow in reverse flows {
    match flow {
      :spread(spread) => {
        for k in 0..batch_size {
          point = Point { x: xs[k], y: ys[k] }
          inks[k] = if (inks[k] == no_ink) & spread.covers(point) { spread.ink } else { inks[k] }
          origin = spread.rewind(point)
          (xs[k], ys[k]) = (origin.x, origin.y)
        }

        if not inks.has(no_ink) { break }
      }
      :wake(wake) => for k in 0..batch_size {
        origin = wake.rewind(Point { x: xs[k], y: ys[k] })
        (xs[k], ys[k]) = (origin.x, origin.y)
      }
      :shear(shear) => for k in 0..batch_size {
        origin = shear.rewind(Point { x: xs[k], y: ys[k] })
        (xs[k], ys[k]) = (origin.x, origin.y)
      }
    }
  }

  inks
}

// Returns the upper and lower pixels of a cell.
pub fn Picture.cell(self, column: Int, row: Int) -> (Ink?, Ink?) {
  upper = 2 * row * @viewport.columns + column
  (@pixels[upper], @pixels[upper + @viewport.columns])
}
