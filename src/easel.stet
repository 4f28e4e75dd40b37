// The picture that's on show. It's painted again only when the moves or the window have changed,
// or while a new move is still spreading. Each painting starts afresh from the whole history.
import ./flow { Flow }
import ./picture { Picture }
import ./sheet { Comb, Move }
import ./viewport { Viewport }

pub const frame_time = 20ms
const settling_time = 450ms

// A move, and when it was first shown.
data Arrival { move: Move, time: Duration }

pub type Easel {
  pub readonly picture: Picture? = none,
  arrivals: List<Arrival> = [],
  painted_at: Duration = 0s,
}

pub fn Easel.new() -> Easel { Easel {} }

// Returns how far a move had got when the picture was painted. It's 1 once the move has settled.
fn Easel.progress(self, arrival: Arrival) -> F64 {
  age = @painted_at - arrival.time

  // The needle's ink keeps up with the cursor.
  if age >= settling_time or arrival.move is :pull(_) { return 1.0 }
  1.0 - (1.0 - age.float_seconds() / settling_time.float_seconds()).powi(2)
}

// Returns how many of these moves, from the first, are the ones on show.
fn Easel.moves_in_common(self, moves: [Move]) -> Size {
  for at, arrival in @arrivals {
    if at == moves.size or moves[at] != arrival.move { return at }
  }

  @arrivals.size
}

// Returns whether the picture is of just these moves, at rest.
pub fn Easel.is_finished(self, moves: [Move], viewport: Viewport) -> Bool {
  @picture?.viewport == viewport
    and @arrivals.size == moves.size
    and @moves_in_common(moves) == moves.size
    and @arrivals.all(arrival => @progress(arrival) == 1.0)
}

pub fn Easel.repaint(edit self, moves: [Move], viewport: Viewport, now: Duration) {
  @arrivals.truncate(@moves_in_common(moves))

  // A new move starts a frame ago, so that there's something to see at once.
  for move in moves[@arrivals.size..] { @arrivals.push(Arrival { move, time: now - frame_time }) }

  @painted_at = now
  var flows = List<Flow>()
  for arrival in @arrivals {
    progress = @progress(arrival)
    for whole in flow.flows_of([arrival.move]) { flows.push(whole.partway(progress)) }
  }

  @picture = Picture.paint(flows, viewport)
}

// Returns the comb that's crossing the bath, and the share of the way that it has gone.
pub fn Easel.passing_comb(self) -> (Comb, F64)? {
  newest = try @arrivals.last()
  progress = @progress(newest)
  if newest.move is :comb(comb) and progress < 1.0 { (comb, progress) } else { none }
}
