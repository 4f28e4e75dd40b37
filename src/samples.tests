// Sheets and moves for tests.
import sim
import ./sheet { Comb, Direction, Drop, Move, Spot, ink_count }
import ./sheet_file

// This is one drop, as it was saved before there was paper.
pub const old_sheet =
  `{"palette":"istanbul","moves":[{"drop":{"center":{"x":0,"y":0},"radius":1250,"ink":0}}]}`

pub fn moves_in(path: Path) -> Int { sheet_file.load(path).moves.size }

fn any_spot(reach: Int) -> Spot {
  Spot { x: Sim.below(2 * reach + 1) - reach, y: Sim.below(2 * reach + 1) - reach }
}

fn any_drop(reach: Int) -> Drop {
  Drop { center: any_spot(reach), radius: 800 + Sim.below(1000), ink: Sim.below(ink_count) }
}

pub type Kind = drop | spatter | pull | comb

// Returns a move that starts no further than `reach` from the center, across or down.
// Generated `Move`s are mostly tiny or far apart, but these are of the sizes that the tools make,
// and close enough to meet one another.
pub fn any_move(kind: Kind, reach: Int) -> Move {
  match kind {
    :drop => :drop(any_drop(reach))
    :spatter => :spatter([any_drop(reach), any_drop(reach)])
    :pull => {
      var path: List<Spot> = [any_spot(reach)]
      for at in 0..3 {
        step = any_spot(456)
        path.push(Spot { x: path[at].x + step.x, y: path[at].y + step.y })
      }

      :pull(path)
    }
    :comb => :comb(Comb {
      direction: sim.one_of(Direction.all),
      spacing: 1200 + Sim.below(4801),
      tooth: Sim.below(1200),
    })
  }
}

// Returns a spatter for the other moves to work on, and then a move of each of these kinds.
pub fn any_moves(kinds: [Kind], reach: Int) -> List<Move> {
  var moves: List<Move> = [any_move(:spatter, reach)]
  for kind in kinds { moves.push(any_move(kind, reach)) }
  moves
}
