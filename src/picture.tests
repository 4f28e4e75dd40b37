import ./flow { flows_of }
import ./samples { Kind, any_moves }
import ./sheet { Comb, Direction, Drop, Move, Spot }

fn rings() -> List<Move> {
  List.filled_by(4, i => :drop(Drop { center: Spot { x: 900 * i, y: 0 }, radius: 2000, ink: i }))
}

fn picture_of(moves: [Move], columns: Int, rows: Int) -> Picture {
  Picture.paint(flows_of(moves), Viewport.fit(moves, columns, rows))
}

test "a drop is as many pixels tall as it is wide" {
  picture = picture_of(rings()[..1], 90, 25)
  wide = List.filled_by(90, column => picture.pixels[24 * 90 + column]).count(ink => ink == 0)
  tall = List.filled_by(50, line => picture.pixels[line * 90 + 45]).count(ink => ink == 0)
  expect wide == 19 and tall == 20
}

test "a window five times the size shows the same design" {
  small = picture_of(rings(), 45, 13)
  large = picture_of(rings(), 225, 65)
  expect small.pixels.has(0) and small.pixels.has(3)

  // Each small pixel has the same center as the middle one of 25 large pixels.
  for line in 0..26 {
    for column in 0..45 {
      expect small.pixels[line * 45 + column] == large.pixels[(5 * line + 2) * 225 + 5 * column + 2]
    }
  }
}

test "a wider window shows the same design, with more water at the sides" {
  narrow = picture_of(rings(), 90, 25)
  wide = picture_of(rings(), 130, 25)
  for row in 0..25 {
    for column in 0..90 {
      expect narrow.cell(column, row) == wide.cell(column + 20, row)
    }
  }
}

test "windows of other sizes and shapes show the same design, whatever tools made it" (
  kinds: List<Kind>,
) {
  moves = any_moves(kinds.first_items(8) + [Kind.pull, :comb], 3000)
  small = picture_of(moves, 30, 9)
  large = picture_of(moves, 90, 27)
  tall = picture_of(moves, 30, 21)
  expect small.pixels.any(ink => ink is not none)

  // The large window has three pixels each way for one, and the tall one six more rows on top.
  for line in 0..18 {
    for column in 0..30 {
      ink = small.pixels[line * 30 + column]
      expect large.pixels[(3 * line + 1) * 90 + 3 * column] == ink
      expect tall.pixels[(line + 12) * 30 + column] == ink
    }
  }
}

fn expect_plain_inks(moves: [Move], columns: Int, rows: Int) {
  picture = picture_of(moves, columns, rows)
  flows = flows_of(moves)
  expect picture.pixels.size == 2 * rows * columns
  for at, ink in picture.pixels {
    expect ink == flow.ink_at(flows, picture.viewport.pixel_center(at % columns, at / columns))
  }
}

type FewCells = Int where 1 <= it <= 20

test "painting gives the plain definition's inks" (
  moves: List<Move>,
  columns: FewCells,
  rows: FewCells,
) {
  expect_plain_inks(moves, columns, rows)
}

test "painting gives the plain definition's inks on a busy sheet" {
  var moves = List<Move>()
  for i in 0..40 {
    center = Spot { x: i * 3700 % 17_000 - 8500, y: i * 2900 % 9000 - 4500 }
    moves.push(:drop(Drop { center, radius: 2500, ink: i % 6 }))
    moves.push(:pull([center, Spot { x: center.x + 400, y: center.y - 300 }]))
    moves.push(:comb(Comb { direction: Direction.all[i % 4], spacing: 2600, tooth: 100 * i }))
  }

  expect_plain_inks(moves, 45, 13)
}
