import math { pi }

// These keep generated moves near the middle, where they meet one another.
type Near = Int where -20 <= it <= 20
type SmallRadius = Int where 3 <= it <= 12

fn drop_at(x: Int, y: Int, radius: Int, ink: Ink) -> Move {
  :drop(Drop { center: Spot { x, y }, radius, ink })
}

fn ink_after(moves: [Move], x: Int, y: Int) -> Ink? {
  ink_at(flows_of(moves), Point.at(Spot { x, y }))
}

// Measures each ink's area by counting the points of a grid. The grid is sheared, so that it
// doesn't line up with any stroke.
fn measured_areas(moves: [Move]) -> List<F64> {
  flows = flows_of(moves)
  var areas = List.filled(sheet.ink_count, 0.0)
  for row in -80..80 {
    for column in -80..80 {
      x = 100.0 * (F64(column) + (F64(row) * 0.618).floor_mod(1.0))
      y = 100.0 * (F64(row) + (F64(column) * 0.414).floor_mod(1.0))
      if ink_at(flows, Point { x, y }) is some(ink) { areas[ink] += 100.0 * 100.0 }
    }
  }

  areas
}

fn expect_no_ink_lost(moves: [Move]) {
  for ink, area in measured_areas(moves) {
    var poured = 0.0
    for move in moves {
      if move is :drop(drop) and drop.ink == ink { poured += pi * F64(drop.radius).powi(2) }
    }

    expect (area - poured).abs() <= 0.03 * poured
  }
}

test "a drop spreads into a circle" {
  moves = [drop_at(1000, -500, 500, 2)]
  expect ink_after(moves, 1000, -500) == 2
  expect ink_after(moves, 1299, -101) == 2 and ink_after(moves, 501, -500) == 2
  expect ink_after(moves, 1301, -99) is none and ink_after(moves, 499, -500) is none
}

test "repeated drops make rings that get thinner toward the outside" {
  moves = [drop_at(0, 0, 1000, 0), drop_at(0, 0, 1000, 1), drop_at(0, 0, 1000, 2)]
  inks = [0, 999, 1001, 1414, 1415, 1732, 1733].map(x => ink_after(moves, x, 0))
  expect inks == [2, 2, 1, 1, 0, 0, none]
}

test "a drop pushes its neighbor away" {
  moves = [drop_at(1000, 0, 300, 0), drop_at(0, 0, 1000, 1)]
  inks = [1219, 1222, 1639, 1642].map(x => ink_after(moves, x, 0))
  expect inks == [none, 0, 0, none]
}

test "drops that land on one another each keep their area" {
  expect_no_ink_lost(List.filled_by(12, i => {
    drop_at(i * 700 % 1900, i * 1100 % 1700, 900 + 20 * i, i % sheet.ink_count)
  }))
}

test "ink that a drop pushes is found where the drop left it" (
  x: Near,
  y: Near,
  radius: SmallRadius,
) {
  // This goes forward in time, where the program goes backward.
  before = Point { x: F64(x) * 100.0 + 7.0, y: F64(y) * 100.0 }
  distance = before.x.hypot(before.y)
  push = distance.hypot(F64(radius * 100)) / distance
  after = Point { x: before.x * push, y: before.y * push }

  spread = Spread.of(Drop { center: Spot { x: 0, y: 0 }, radius: radius * 100, ink: 0 })
  expect not spread.covers(after) and spread.rewind(after).squared_distance(before) < 1e-6
}
