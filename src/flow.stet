// How the bath moves. Each drop and stroke rearranges the surface without tearing it or changing
// any area, and each can be run backward by a formula. To find the color of a point, we rewind the
// history, newest first, until the point turns out to have come from a drop.
import ./sheet { Drop, Ink, Move, Spot }

pub data Point { x: F64, y: F64 }

pub fn Point.at(spot: Spot) -> Point { Point { x: F64(spot.x), y: F64(spot.y) } }

fn Point.squared_distance(self, other: Point) -> F64 {
  (@x - other.x) * (@x - other.x) + (@y - other.y) * (@y - other.y)
}

// A drop spreading into a circle, and pushing all the rest outward.
pub data Spread { center: Point, squared_radius: F64, ink: Ink }

fn Spread.of(drop: Drop) -> Spread {
  Spread {
    center: Point.at(drop.center),
    squared_radius: F64(drop.radius * drop.radius),
    ink: drop.ink,
  }
}

pub fn Spread.covers(self, point: Point) -> Bool {
  point.squared_distance(@center) <= @squared_radius
}

// Returns where a point that the drop doesn't cover was before it fell. The circle through that
// point was smaller by just the drop's area.
pub fn Spread.rewind(self, point: Point) -> Point {
  scale = (1.0 - @squared_radius / point.squared_distance(@center)).sqrt()
  Point {
    x: @center.x + (point.x - @center.x) * scale,
    y: @center.y + (point.y - @center.y) * scale,
  }
}

// One motion of the whole surface.
pub type Flow = | spread(Spread)

// Returns the flows that these moves caused, oldest first.
pub fn flows_of(moves: [Move]) -> List<Flow> {
  var flows = List<Flow>()
  for move in moves {
    match move {
      :drop(drop) => flows.push(:spread(Spread.of(drop)))
    }
  }

  flows
}

// Returns the ink at a point after these flows, or none for bare water.
pub fn ink_at(flows: [Flow], point: Point) -> Ink? {
  var origin = point
  for flow in reverse flows {
    match flow {
      :spread(spread) => {
        if spread.covers(origin) { return spread.ink }
        origin = spread.rewind(origin)
      }
    }
  }

  none
}
