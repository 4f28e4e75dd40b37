// A sheet is the history of what was done to the bath. It holds no pixels, and only whole numbers,
// so that it means the same thing in any terminal.
import json { Json }
import ./paper { Paper, starting_paper }

// The bath is measured from its center, with y growing downward. An ordinary terminal shows about
// 18,000 by 10,000 of it, and `max_coordinate` is far past the edge of any real one.
pub const max_coordinate = 10_000_000
pub const ink_count = 6

pub type Coordinate = Int where -max_coordinate <= it <= max_coordinate
pub type Length = Int where 1 <= it <= max_coordinate

// A position in the palette.
pub type Ink = Int where 0 <= it < ink_count

pub fn following_ink(ink: Ink) -> Ink { (ink + 1) % ink_count }

pub table Direction | x: i8 | y: i8 {
  up                | 0     | -1
  down              | 0     | 1
  left              | -1    | 0
  right             | 1     | 0
}

pub data Spot { x: Coordinate, y: Coordinate }
pub data Drop { center: Spot, radius: Length, ink: Ink }

// One pass of a comb that's as wide as the bath. `tooth` says where one of its teeth runs, which is
// an x for a pass up or down, and otherwise a y.
pub data Comb { direction: Direction, spacing: Length, tooth: Coordinate }

// One thing that the marbler did.
pub type Move =
  | drop(Drop)
  // The drops from one flick of the brush, in the order that they landed.
  | spatter(List<Drop>)
  // The needle was pulled from each of these spots to the next.
  | pull(List<Spot>)
  | comb(Comb)

// Returns the places that a tool touched. A comb has none, since it goes everywhere.
pub fn Move.spots(self) -> List<Spot> {
  claim if self is :drop(drop) { result == [drop.center] }
  claim if self is :spatter(drops) {
    result.size == drops.size and every at, drop in drops { result[at] == drop.center }
  }

  claim if self is :pull(path) { result == path }
  claim if self is :comb(_) { result.is_empty() }

  match self {
    :drop(drop) => [drop.center]
    :spatter(drops) => drops.map(drop => drop.center)
    :pull(path) => path
    :comb(_) => []
  }
}

pub type Palette = istanbul | iznik | tulip | bosphorus | midnight

pub fn Palette.following(self) -> Palette { Palette.all[(Int(self) + 1) % Palette.all.size] }

// A file that was saved before there was paper has the starting paper.
pub data Sheet { palette: Palette, moves: List<Move>, paper: Paper = starting_paper }

pub Sheet is Json { is_saved = true }

pub fn Sheet.blank() -> Sheet { Sheet { palette: :istanbul, moves: [] } }
