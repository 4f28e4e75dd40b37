import math { pi }
import ./samples { Kind, any_move, any_moves }

// These keep generated moves near the middle, where they meet one another.
type Near = Int where -20 <= it <= 20
type SmallRadius = Int where 3 <= it <= 12

fn drop_at(x: Int, y: Int, radius: Int, ink: Ink) -> Move {
  :drop(Drop { center: Spot { x, y }, radius, ink })
}

fn ink_after(moves: [Move], x: Int, y: Int) -> Ink? {
  ink_at(flows_of(moves), Point.at(Spot { x, y }))
}

// Measures each ink's area by counting the points of a grid. The grid is sheared, so that it
// doesn't line up with any stroke.
fn measured_areas(moves: [Move]) -> List<F64> {
  flows = flows_of(moves)
  var areas = List.filled(sheet.ink_count, 0.0)
  for row in -160..160 {
    for column in -160..160 {
      x = 50.0 * (F64(column) + (F64(row) * 0.618).floor_mod(1.0))
      y = 50.0 * (F64(row) + (F64(column) * 0.414).floor_mod(1.0))
      if ink_at(flows, Point { x, y }) is some(ink) { areas[ink] += 50.0 * 50.0 }
    }
  }

  areas
}

fn expect_no_ink_lost(moves: [Move]) {
  for ink, area in measured_areas(moves) {
    var poured = 0.0
    for move in moves {
      if move is :drop(drop) and drop.ink == ink { poured += pi * F64(drop.radius).powi(2) }
    }

    expect (area - poured).abs() <= 0.02 * poured
  }
}

test "a drop spreads into a circle" {
  moves = [drop_at(1000, -500, 500, 2)]
  expect ink_after(moves, 1000, -500) == 2
  expect ink_after(moves, 1299, -101) == 2 and ink_after(moves, 501, -500) == 2
  expect ink_after(moves, 1301, -99) is none and ink_after(moves, 499, -500) is none
}

test "repeated drops make rings that get thinner toward the outside" {
  moves = [drop_at(0, 0, 1000, 0), drop_at(0, 0, 1000, 1), drop_at(0, 0, 1000, 2)]
  inks = [0, 999, 1001, 1414, 1415, 1732, 1733].map(x => ink_after(moves, x, 0))
  expect inks == [2, 2, 1, 1, 0, 0, none]
}

test "a drop pushes its neighbor away" {
  moves = [drop_at(1000, 0, 300, 0), drop_at(0, 0, 1000, 1)]
  inks = [1219, 1222, 1639, 1642].map(x => ink_after(moves, x, 0))
  expect inks == [none, 0, 0, none]
}

test "drops that land on one another each keep their area" {
  expect_no_ink_lost(List.filled_by(12, i => {
    drop_at(i * 700 % 1900, i * 1100 % 1700, 900 + 20 * i, i % sheet.ink_count)
  }))
}

test "ink that a drop pushes is found where the drop left it" (
  x: Near,
  y: Near,
  radius: SmallRadius,
) {
  // This goes forward in time, where the program goes backward.
  before = Point { x: F64(x) * 100.0 + 7.0, y: F64(y) * 100.0 }
  distance = before.x.hypot(before.y)
  push = distance.hypot(F64(radius * 100)) / distance
  after = Point { x: before.x * push, y: before.y * push }

  spread = Spread.of(Drop { center: Spot { x: 0, y: 0 }, radius: radius * 100, ink: 0 })
  expect not spread.covers(after) and spread.rewind(after).squared_distance(before) < 1e-6
}

// Pulls the needle straight down, in the steps that an 80-column terminal takes.
fn pull_down(x: Int, top: Int, steps: Int) -> Move {
  :pull(List.filled_by(steps + 1, i => Spot { x, y: top + 456 * i }))
}

// Returns the highest and lowest ink in a column.
fn ink_span(moves: [Move], x: Int) -> (Int, Int) {
  inked = List.filled_by(200, i => 100 * i - 10_000).filter(y => ink_after(moves, x, y) is not none)
  (inked[0], inked[inked.size - 1])
}

test "a needle pulled through a drop makes a heart" {
  moves = [drop_at(0, 0, 2500, 0), pull_down(0, -4500, 20)]
  (notch, tip) = ink_span(moves, 0)
  (lobe, side) = ink_span(moves, 1200)
  expect notch > lobe + 1000 and tip > side + 1000
  expect ink_span(moves, -1200) == (lobe, side)
}

test "a needle that stops short leaves the far side almost as it was" {
  (notch, tip) = ink_span([drop_at(0, 0, 2500, 0), pull_down(0, -4000, 5)], 0)
  expect notch > -2500 + 800 and tip < 2500 + 300
}

test "a needle loses no ink" {
  rings = List.filled_by(6, i => drop_at(0, 0, 1250, i))
  expect_no_ink_lost(rings + [pull_down(0, -4500, 20), pull_down(900, -2000, 8)])
}

test "a needle that doesn't move does nothing" {
  spot = Spot { x: 5, y: 5 }
  expect flows_of([:pull([]), :pull([spot]), :pull([spot, spot])]).is_empty()
}

// Returns by what factor a rewind changes the area of a tiny square.
fn area_factor(point: Point, rewind: fn(Point) -> Point) -> F64 {
  side = 1e-3
  corner = rewind(point)
  a = rewind(Point { ..point, x: point.x + side })
  b = rewind(Point { ..point, y: point.y + side })
  ((a.x - corner.x) * (b.y - corner.y) - (a.y - corner.y) * (b.x - corner.x)) / (side * side)
}

// The offsets keep the tiny square off the crease that a needle or a tooth leaves.
fn point_near(x: Near, y: Near) -> Point {
  Point { x: F64(x) * 150.0 + 3.1, y: F64(y) * 150.0 + 101.7 }
}

test "a needle keeps every area, and retracing its step takes the step back" (
  to: (Near, Near),
  x: Near,
  y: Near,
) {
  (start, end) = (Spot { x: 50, y: 0 }, Spot { x: to.0 * 100, y: to.1 * 100 })
  (wake, point) = (Wake.of(start, end), point_near(x, y))
  expect (area_factor(point, p => wake.rewind(p)) - 1.0).abs() < 1e-3
  expect Wake.of(end, start).rewind(wake.rewind(point)).squared_distance(point) < 1e-6
}

fn combed(direction: sheet.Direction, spacing: Int, tooth: Int) -> Move {
  :comb(Comb { direction, spacing, tooth })
}

test "a comb drags ink forward at its teeth, and lets it flow back between them" {
  moves = [drop_at(0, 0, 2550, 0), combed(:down, 2200, 0)]
  expect ink_span(moves, 0) == (-1000, 4000)
  expect ink_span(moves, 1100) == (-2800, 1800) and ink_span(moves, -1100) == (-2800, 1800)
  expect ink_span(moves, 2200) == (300, 2700)
}

test "combing loses no ink" {
  rings = List.filled_by(6, i => drop_at(0, 0, 1250, i))
  expect_no_ink_lost(
    rings + [combed(:down, 3600, 0), combed(:up, 3600, 1800), combed(:left, 1400, 300)]
  )
}

test "a comb keeps every area" (
  direction: sheet.Direction,
  spacing: SmallRadius,
  x: Near,
  y: Near,
) {
  shear = Shear.of(Comb { direction, spacing: spacing * 500, tooth: 250 })
  expect (area_factor(point_near(x, y), p => shear.rewind(p)) - 1.0).abs() < 1e-3
}

test "an edge is still sharp after eighty combings" {
  // A comb that goes back along its own tracks takes its pass back. Nothing would come back in a
  // program that kept pixels and moved those. Crosswise passes thin the bands exponentially, so
  // after a hundred of them no float could find its way back either.
  var moves: List<Move> = [drop_at(0, 0, 2000, 0)]
  for i in 0..20 {
    moves.extend([combed(:down, 3600, 70 * i), combed(:right, 2300, 0)])
  }

  for i in reverse 0..20 {
    moves.extend([combed(:left, 2300, 0), combed(:up, 3600, 70 * i)])
  }

  expect ink_after(moves, 1199, 1599) == 0 and ink_after(moves, 1201, 1601) is none
}

// Returns whether a tiny square here could lie across a drop's rim or a needle's crease, or is in
// the drop, so that it has no area to measure.
fn is_torn_at(flow: Flow, point: Point) -> Bool {
  match flow {
    :spread(spread) =>
      point.squared_distance(spread.center).sqrt() < spread.squared_radius.sqrt() + 5.0
    :wake(wake) => {
      ((point.y - wake.neck.y) * wake.heading.x - (point.x - wake.neck.x) * wake.heading.y).abs()
        < 0.01
    }
    :shear(_) => false
  }
}

type Percent = Int where 1 <= it <= 100

test "every tool keeps every area wherever it's used, even halfway through its motion" (
  kind: Kind,
  percent: Percent,
  x: Near,
  y: Near,
) {
  point = point_near(x, y)
  for whole in flows_of([any_move(kind, 3000)]) {
    flow = whole.partway(F64(percent) / 100.0)
    if is_torn_at(flow, point) { continue }
    factor = area_factor(point, p => match flow {
      :spread(spread) => spread.rewind(p)
      :wake(wake) => wake.rewind(p)
      :shear(shear) => shear.rewind(p)
    })

    expect (factor - 1.0).abs() < 1e-3
  }
}

fn pushed_by(drop: Drop, point: Point) -> Point {
  (dx, dy) = (point.x - F64(drop.center.x), point.y - F64(drop.center.y))
  push = dx.hypot(dy).hypot(F64(drop.radius)) / dx.hypot(dy)
  Point { x: F64(drop.center.x) + dx * push, y: F64(drop.center.y) + dy * push }
}

// Returns where a move carries a point. Going forward through a stroke is the same as rewinding
// the opposite one.
fn carried_by(move: Move, point: Point) -> Point {
  var carried = point
  match move {
    :drop(drop) => carried = pushed_by(drop, carried)
    :spatter(drops) => for drop in drops { carried = pushed_by(drop, carried) }
    :pull(path) => for at in 1..path.size {
      if path[at] != path[at - 1] { carried = Wake.of(path[at], path[at - 1]).rewind(carried) }
    }
    :comb(comb) => {
      shear = Shear.of(comb)
      carried = Shear { ..shear, travel: -shear.travel }.rewind(carried)
    }
  }

  carried
}

test "whatever is done later, each speck of ink or water is still there, where it was carried" (
  earlier: List<Kind>,
  later: List<Kind>,
) {
  before = any_moves(earlier.first_items(4), 2000)
  added = later.first_items(4).map(kind => any_move(kind, 2000))
  (old_flows, new_flows) = (flows_of(before), flows_of(before + added))
  for x in -20..=20 by 4 {
    for y in -20..=20 by 4 {
      var point = point_near(x, y)
      ink = ink_at(old_flows, point)
      for move in added { point = carried_by(move, point) }
      expect ink_at(new_flows, point) == ink
    }
  }
}
