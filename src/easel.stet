// The picture that's on show. It's painted again only when the moves or the window have changed,
// or while a new move is still spreading. Each painting starts afresh from the whole history.
import ./flow { Flow, history_of }
import ./picture { Picture }
import ./sheet { Comb, Move }
import ./viewport { Viewport }

pub const frame_time = 20ms
const settling_time = 450ms

// A move, and when it was first shown.
data Arrival { move: Move, time: Duration }

pub type Easel {
  pub readonly picture: Picture? = none,
  arrivals: List<Arrival> = [],
  painted_at: Duration = 0s,
}
  claim if @picture is some(picture) and are_settled(@arrivals, @painted_at) {
    picture.is_of(history_of(moves_of(@arrivals)))
  }

spec fn moves_of(arrivals: [Arrival]) -> [Move] { arrivals.map(arrival => arrival.move) }

spec fn are_settled(arrivals: [Arrival], now: Duration) -> Bool {
  every arrival in arrivals { arrival.progress(now) == 1.0 }
}

pub fn Easel.new() -> Easel { Easel {} }

// Returns how far the move has got. It's 1 once the move has settled.
fn Arrival.progress(self, now: Duration) -> F64 {
  age = now - @time

  // The needle's ink keeps up with the cursor.
  if age >= settling_time or @move is :pull(_) { return 1.0 }
  1.0 - (1.0 - age.float_seconds() / settling_time.float_seconds()).powi(2)
}

// Returns how many of these moves, from the first, are the ones on show.
fn Easel.moves_in_common(self, moves: [Move]) -> Size {
  claim result <= @arrivals.size and result <= moves.size
  claim every at in 0..result { @arrivals[at].move == moves[at] }

  for at, arrival in @arrivals {
    if at == moves.size or moves[at] != arrival.move { return at }
  }

  @arrivals.size
}

// Returns whether the picture is of just these moves, at rest.
pub fn Easel.is_finished(self, moves: [Move], viewport: Viewport) -> Bool {
  claim if result {
    @picture is some(picture) and picture.viewport == viewport and picture.is_of(history_of(moves))
  }

  @picture?.viewport == viewport
    and @arrivals.size == moves.size
    and @moves_in_common(moves) == moves.size
    and @arrivals.all(arrival => arrival.progress(@painted_at) == 1.0)
}

pub fn Easel.repaint(edit self, moves: [Move], viewport: Viewport, now: Duration) {
  claim moves_of(@arrivals) == moves and @picture?.viewport == viewport

  @arrivals.truncate(@moves_in_common(moves))

  // A new move starts a frame ago, so that there's something to see at once.
  for move in moves[@arrivals.size..] { @arrivals.push(Arrival { move, time: now - frame_time }) }

  @painted_at = now
  @picture = Picture.paint(flows_so_far(@arrivals, now), viewport)
}

// Returns the flows of these moves, each as far as it has got.
fn flows_so_far(arrivals: [Arrival], now: Duration) -> List<Flow> {
  claim if are_settled(arrivals, now) { identical(result, history_of(moves_of(arrivals))) }

  var flows = List<Flow>()
  for done, arrival in arrivals {
    invariant if are_settled(arrivals, now) {
      identical(flows, history_of(moves_of(arrivals)[..done]))
    }

    progress = arrival.progress(now)
    wholes = flow.flows_of([arrival.move])
    for at, whole in wholes {
      invariant if are_settled(arrivals, now) {
        identical(flows, history_of(moves_of(arrivals)[..done]) + wholes[..at])
      }

      flows.push(whole.partway(progress))
    }
  }

  flows
}

// Returns the comb that's crossing the bath, and the share of the way that it has gone.
pub fn Easel.passing_comb(self) -> (Comb, F64)? {
  newest = try @arrivals.last()
  progress = newest.progress(@painted_at)
  if newest.move is :comb(comb) and progress < 1.0 { (comb, progress) } else { none }
}
