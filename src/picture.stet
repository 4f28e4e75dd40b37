// The ink that each pixel of a viewport shows.
import cores
import ./flow { Flow, Point, traced_ink }
import ./sheet { Ink }
import ./viewport { Viewport }

pub const batch_size = 64
const no_ink = -1

// `pixels` goes line by line from the top, with none for bare water.
pub data Picture { viewport: Viewport, pixels: List<Ink?> }

// A pixel has the one ink that's at its center.
spec fn pixel_ink(flows: [Flow], viewport: Viewport, at: Size) -> Ink? {
  traced_ink(flows, viewport.pixel_center(at % viewport.columns, at / viewport.columns))
}

pub spec fn Picture.is_of(self, flows: [Flow]) -> Bool {
  @pixels.size == 2 * @viewport.rows * @viewport.columns
    and every at in 0..@pixels.size { @pixels[at] == pixel_ink(flows, @viewport, at) }
}

pub fn Picture.paint(flows: [Flow], viewport: Viewport) -> Picture {
  claim result.viewport == viewport and result.is_of(flows)

  count = 2 * viewport.rows * viewport.columns
  starts = List.filled_by(count.ceil_div(batch_size), batch => batch * batch_size)
  batches = cores.map(starts, start => {
    paint_batch(flows, viewport.columns, start, (x, y) => viewport.pixel_center(x, y))
  })

  pixels = List.filled_by(count, at => Ink.of(batches[at / batch_size][at % batch_size]))
  Picture { viewport, pixels }
}

// Returns the inks of the pixels from `start` on, for the screen or for a print. A line has
// `columns` pixels, and `center_of` says where in the bath each one is. Inlining this, and stepping
// along the line in place of dividing, keep it as fast as a painter that only knows one grid.
pub inline fn paint_batch(
  flows: [Flow],
  columns: Size,
  start: Size,
  center_of: fn(Size, Size) -> Point,
) -> [Int; batch_size] {
  require columns > 0

  claim every k in 0..batch_size {
    result[k]
      == (traced_ink(flows, center_of((start + k) % columns, (start + k) / columns)) else no_ink)
  }

  var xs = [0.0; batch_size], ys = [0.0; batch_size]
  var column = start % columns, line = start / columns
  for k in 0..batch_size {
    invariant column == (start + k) % columns and line == (start + k) / columns
    invariant every done in 0..k {
      identical(
        Point { x: xs[done], y: ys[done] },
        center_of((start + done) % columns, (start + done) / columns),
      )
    }

    center = center_of(column, line)
    (xs[k], ys[k]) = (center.x, center.y)
    (column, line) = if column + 1 < columns { (column + 1, line) } else { (0, line + 1) }
  }

  trace_batch(flows, xs, ys)
}

// Does what `flow.ink_at` does for many points at once, and gives `no_ink` for bare water. Every
// pixel goes through the whole history, so this is where a long one spends its time.
//
// A point that has found its drop is still rewound with the others, and its position is then
// meaningless.
simd fn trace_batch(
  flows: [Flow],
  take xs: [F64; batch_size],
  take ys: [F64; batch_size],
) -> [Int; batch_size] {
  claim every k in 0..batch_size {
    result[k] == (traced_ink(flows, Point { x: (old xs)[k], y: (old ys)[k] }) else no_ink)
  }

  var inks = [no_ink; batch_size]
  for at, flow in reverse flows {
    invariant every k in 0..batch_size {
      (traced_ink(flows, Point { x: (old xs)[k], y: (old ys)[k] }) else no_ink)
        == if inks[k] == no_ink {
          traced_ink(flows[..at], Point { x: xs[k], y: ys[k] }) else no_ink
        } else {
          inks[k]
        }
    }

    match flow {
      :spread(spread) => {
        for k in 0..batch_size {
          point = Point { x: xs[k], y: ys[k] }
          inks[k] = if (inks[k] == no_ink) & spread.covers(point) { spread.ink } else { inks[k] }
          origin = spread.rewind(point)
          (xs[k], ys[k]) = (origin.x, origin.y)
        }

        if not inks.has(no_ink) { break }
      }
      :wake(wake) => for k in 0..batch_size {
        origin = wake.rewind(Point { x: xs[k], y: ys[k] })
        (xs[k], ys[k]) = (origin.x, origin.y)
      }
      :shear(shear) => for k in 0..batch_size {
        origin = shear.rewind(Point { x: xs[k], y: ys[k] })
        (xs[k], ys[k]) = (origin.x, origin.y)
      }
    }
  }

  inks
}

// Returns the upper and lower pixels of a cell.
pub fn Picture.cell(self, column: Size, row: Size) -> (Ink?, Ink?) {
  claim every flows: List<Flow> {
    if @is_of(flows) and column < @viewport.columns and row < @viewport.rows {
      result.0 == traced_ink(flows, @viewport.pixel_center(column, 2 * row))
        and result.1 == traced_ink(flows, @viewport.pixel_center(column, 2 * row + 1))
    }
  }

  upper = 2 * row * @viewport.columns + column
  (@pixels[upper], @pixels[upper + @viewport.columns])
}
