// How the bath moves. Each drop and stroke rearranges the surface without tearing it or changing
// any area, and each can be run backward by a formula. To find the color of a point, we rewind the
// history, newest first, until the point turns out to have come from a drop.
import ./sheet { Comb, Drop, Ink, Move, Spot }

part areas

pub data Point { x: F64, y: F64 }

pub fn Point.at(spot: Spot) -> Point { Point { x: F64(spot.x), y: F64(spot.y) } }

fn Point.squared_distance(self, other: Point) -> F64 {
  (@x - other.x) * (@x - other.x) + (@y - other.y) * (@y - other.y)
}

// A drop spreading into a circle, and pushing all the rest outward.
pub data Spread { center: Point, squared_radius: F64, ink: Ink }

fn Spread.of(drop: Drop) -> Spread {
  Spread {
    center: Point.at(drop.center),
    squared_radius: F64(drop.radius * drop.radius),
    ink: drop.ink,
  }
}

pub inline fn Spread.covers(self, point: Point) -> Bool {
  point.squared_distance(@center) <= @squared_radius
}

// Returns where a point that the drop doesn't cover was before it fell. The circle through that
// point was smaller by just the drop's area.
pub inline fn Spread.rewind(self, point: Point) -> Point {
  scale = (1.0 - @squared_radius / point.squared_distance(@center)).sqrt()
  Point {
    x: @center.x + (point.x - @center.x) * scale,
    y: @center.y + (point.y - @center.y) * scale,
  }
}

// How far the needle's pull is felt ahead of it and behind it, and to each side.
const needle_reach = 800.0
const needle_width = 600.0

// The share of the needle's travel that the ink at its tip makes too. Since the ink slips, one long
// pull can draw a whole row of rings into hearts.
const needle_grip = 0.75

// The needle moving a short way. The surface streams through a funnel whose neck is at the needle,
// so it's drawn in from behind, runs fastest at the neck, and fans out ahead.
//
// `heading` has length 1, and `slide` is the ink's travel at the neck, in units of `needle_reach`.
pub data Wake { neck: Point, heading: Point, slide: F64 }

fn Wake.of(from: Spot, to: Spot) -> Wake {
  require from != to

  (start, end) = (Point.at(from), Point.at(to))
  length = start.squared_distance(end).sqrt()
  Wake {
    neck: Point { x: (start.x + end.x) / 2.0, y: (start.y + end.y) / 2.0 },
    heading: Point { x: (end.x - start.x) / length, y: (end.y - start.y) / length },
    slide: needle_grip * length / needle_reach,
  }
}

// Returns where a point was before the needle moved. Each of the three stages keeps every area.
pub inline fn Wake.rewind(self, point: Point) -> Point {
  (dx, dy) = (point.x - @neck.x, point.y - @neck.y)
  along = (dx * @heading.x + dy * @heading.y) / needle_reach
  across = dy * @heading.x - dx * @heading.y

  // Straighten the funnel into parallel lanes, narrowing it by as much as we lengthen it.
  stretch = (1.0 + along * along).sqrt()
  lane = across * stretch / (1.0 + 2.0 * along * along)

  // Slide each lane back. The sharp peak at the needle's own lane makes the point of a heart.
  falloff = needle_width / (needle_width + lane.abs())
  slid = along * stretch - @slide * falloff * falloff

  // Bend the lanes into the funnel again.
  flare = (1.0 + 4.0 * slid * slid).sqrt()
  shrink = (2.0 / (1.0 + flare)).sqrt()
  (old_along, old_across) = (slid * shrink * needle_reach, lane * flare * shrink)
  Point {
    x: @neck.x + old_along * @heading.x - old_across * @heading.y,
    y: @neck.y + old_along * @heading.y + old_across * @heading.x,
  }
}

// A comb passing. Each line that's parallel to its teeth's tracks slides along itself.
//
// `heading` is a step of 1 along an axis, and `travel` is how far the ink at a tooth gains on the
// ink midway between two.
pub data Shear { heading: Point, tooth: F64, spacing: F64, travel: F64 }

fn Shear.of(comb: Comb) -> Shear {
  Shear {
    heading: Point { x: F64(comb.direction.x), y: F64(comb.direction.y) },
    tooth: F64(comb.tooth),
    spacing: F64(comb.spacing),
    travel: 900.0 + 0.5 * F64(comb.spacing),
  }
}

// Returns which line a point is on, as an x for a pass up or down, and otherwise a y.
inline fn Shear.track_of(self, point: Point) -> F64 {
  point.x * @heading.y.abs() + point.y * @heading.x.abs()
}

// Returns how far the comb carries the ink on one line.
inline fn Shear.slide(self, track: F64) -> F64 {
  teeth = (track - @tooth) / @spacing
  nearness = (2.0 * (teeth - teeth.floor()) - 1.0).abs()  // 1 at a tooth, and 0 midway

  // The cube's average is a quarter. Taking that off makes the water between the teeth flow back,
  // as it does in a real tray, so that combing never carries the design out of sight.
  @travel * (nearness * nearness * nearness - 0.25)
}

// Returns where a point was before the comb passed.
pub inline fn Shear.rewind(self, point: Point) -> Point {
  slide = @slide(@track_of(point))
  Point { x: point.x - slide * @heading.x, y: point.y - slide * @heading.y }
}

// One motion of the whole surface.
pub type Flow = spread(Spread) | wake(Wake) | shear(Shear)

// Returns this flow as it is when only a share of it has happened. A share of 1 changes nothing.
pub fn Flow.partway(self, share: F64) -> Flow {
  claim if share == 1.0 { identical(result, self) }

  if share == 1.0 { return self }
  match self {
    :spread(spread) => :spread(Spread { ..spread, squared_radius: spread.squared_radius * share })
    :wake(wake) => :wake(Wake { ..wake, slide: wake.slide * share })
    :shear(shear) => :shear(Shear { ..shear, travel: shear.travel * share })
  }
}

// One flow for each drop, for each step that the needle took, and for each pass of the comb.
pub spec fn history_of(moves: [Move]) -> [Flow] {
  claim spreads_only_inks_of(result, moves)

  newest = moves.last() else return []
  history_of(moves[..moves.size - 1]) + match newest {
    :drop(drop) => [:spread(Spread.of(drop))]
    :spatter(drops) => spreads_of(drops)
    :pull(path) => wakes_along(path)
    :comb(comb) => [:shear(Shear.of(comb))]
  }
}

spec fn spreads_of(drops: [Drop]) -> [Flow] {
  claim every flow in result {
    flow is :spread(spread) and drops.any(drop => drop.ink == spread.ink)
  }

  newest = drops.last() else return []
  spreads_of(drops[..drops.size - 1]) + [:spread(Spread.of(newest))]
}

spec fn wakes_along(path: [Spot]) -> [Flow] {
  claim every flow in result { flow is :wake(_) }

  if path.size < 2 { return [] }
  (from, to) = (path[path.size - 2], path[path.size - 1])
  wakes_along(path[..path.size - 1]) + if from == to { [] } else { [:wake(Wake.of(from, to))] }
}

// Returns the flows that these moves caused, oldest first.
pub fn flows_of(moves: [Move]) -> List<Flow> {
  claim identical(result, history_of(moves))

  var flows = List<Flow>()
  for done, move in moves {
    invariant identical(flows, history_of(moves[..done]))

    match move {
      :drop(drop) => flows.push(:spread(Spread.of(drop)))
      :spatter(drops) => for at, drop in drops {
        invariant identical(flows, history_of(moves[..done]) + spreads_of(drops[..at]))

        flows.push(:spread(Spread.of(drop)))
      }
      :pull(path) => for at in 1..path.size {
        invariant identical(
          flows,
          history_of(moves[..done]) + wakes_along(path[..min(at, path.size)]),
        )

        if path[at - 1] != path[at] { flows.push(:wake(Wake.of(path[at - 1], path[at]))) }
      }
      :comb(comb) => flows.push(:shear(Shear.of(comb)))
    }
  }

  flows
}

// The ink at a point is that of the drop which has just spread over it. Otherwise it's whatever was
// at the one place that the newest flow carried here, so nothing is mixed or painted over.
pub spec fn traced_ink(flows: [Flow], point: Point) -> Ink? {
  claim if result is some(ink) {
    any flow in flows { flow is :spread(spread) and spread.ink == ink }
  }

  newest = flows.last() else return none
  earlier = flows[..flows.size - 1]
  match newest {
    :spread(spread) if spread.covers(point) => spread.ink
    :spread(spread) => traced_ink(earlier, spread.rewind(point))
    :wake(wake) => traced_ink(earlier, wake.rewind(point))
    :shear(shear) => traced_ink(earlier, shear.rewind(point))
  }
}

// Returns the ink at a point after these flows, or none for bare water. This is the plain
// version, which src/picture.stet is tested against.
pub fn ink_at(flows: [Flow], point: Point) -> Ink? {
  claim result == traced_ink(flows, point)

  var origin = point
  for at, flow in reverse flows {
    invariant traced_ink(flows[..at], origin) == traced_ink(flows, point)

    match flow {
      :spread(spread) => {
        if spread.covers(origin) { return spread.ink }
        origin = spread.rewind(origin)
      }
      :wake(wake) => origin = wake.rewind(origin)
      :shear(shear) => origin = shear.rewind(origin)
    }
  }

  none
}

pub spec fn was_dropped(ink: Ink, moves: [Move]) -> Bool {
  any move in moves {
    match move {
      :drop(drop) => drop.ink == ink
      :spatter(drops) => drops.any(drop => drop.ink == ink)
      :pull(_) | :comb(_) => false
    }
  }
}

// Returns whether each ink that these flows spread was dropped by one of these moves.
pub spec fn spreads_only_inks_of(flows: [Flow], moves: [Move]) -> Bool {
  every flow in flows {
    if flow is :spread(spread) { was_dropped(spread.ink, moves) }
  }
}

// No stroke makes an ink of its own. Each point has one ink that the marbler dropped, or none.
pub proof fn only_dropped_ink_is_seen(moves: [Move], point: Point) {
  claim if traced_ink(history_of(moves), point) is some(ink) { was_dropped(ink, moves) }
}
