import ./flow { flows_of }
import ./sheet { Drop, Move, Spot }

fn rings() -> List<Move> {
  List.filled_by(4, i => :drop(Drop { center: Spot { x: 900 * i, y: 0 }, radius: 2000, ink: i }))
}

fn picture_of(moves: [Move], columns: Int, rows: Int) -> Picture {
  Picture.paint(flows_of(moves), Viewport.fit(moves, columns, rows))
}

test "a drop is as many pixels tall as it is wide" {
  picture = picture_of(rings()[..1], 90, 25)
  wide = List.filled_by(90, column => picture.pixels[24 * 90 + column]).count(ink => ink == 0)
  tall = List.filled_by(50, line => picture.pixels[line * 90 + 45]).count(ink => ink == 0)
  expect wide == 19 and tall == 20
}

test "a window five times the size shows the same design" {
  small = picture_of(rings(), 45, 13)
  large = picture_of(rings(), 225, 65)
  expect small.pixels.has(0) and small.pixels.has(3)

  // Each small pixel has the same center as the middle one of 25 large pixels.
  for line in 0..26 {
    for column in 0..45 {
      expect small.pixels[line * 45 + column] == large.pixels[(5 * line + 2) * 225 + 5 * column + 2]
    }
  }
}

test "a wider window shows the same design, with more water at the sides" {
  narrow = picture_of(rings(), 90, 25)
  wide = picture_of(rings(), 130, 25)
  for row in 0..25 {
    for column in 0..90 {
      expect narrow.cell(column, row) == wide.cell(column + 20, row)
    }
  }
}
