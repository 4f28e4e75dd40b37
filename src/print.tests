import sim
import ./flow { Point }
import ./paper { PaperSize, Shape }
import ./png_reader
import ./samples { Kind, any_moves }
import ./sheet { Drop, Move, Palette, Spot }

// Measures to a pixel's center from the paper's top left corner, where the code starts from its
// center.
fn center_of(paper: Paper, column: Int, line: Int) -> Point {
  scale = 2500.0 * F64(paper.size) / 2480.0
  left = F64(paper.x) - scale * F64(paper.shape.columns) / 2.0
  top = F64(paper.y) - scale * F64(paper.shape.lines) / 2.0
  Point { x: left + scale * (F64(column) + 0.5), y: top + scale * (F64(line) + 0.5) }
}

test "each pixel has the ink at its center, whatever the tools and the paper" (
  kinds: List<Kind>,
  shape: Shape,
  size: PaperSize,
) {
  flows = flow.flows_of(any_moves(kinds.first_items(8), 3000))
  paper = Paper { shape, size, x: Sim.below(4001) - 2000, y: Sim.below(4001) - 2000 }
  first = shape.pixel_count() / 2 + Sim.below(100_000)
  for at, pixel in paint(flows, paper, first, 4000) {
    center = center_of(paper, (first + at) % shape.columns, (first + at) / shape.columns)
    expect pixel == (flow.ink_at(flows, center) else -1) + 1
  }
}

test "a whole print has the sheet's palette, and isn't mirrored" {
  moves: List<Move> = [
    :drop(Drop { center: Spot { x: -2000, y: -3000 }, radius: 1250, ink: 0 }),
    :drop(Drop { center: Spot { x: 4500, y: 7000 }, radius: 1800, ink: 5 }),
  ]

  paper = Paper { shape: :tall, size: 4, x: 0, y: 0 }
  var print = Print.of(Sheet { palette: :midnight, moves, paper })
  while not print.is_done() { print.paint_strip() }

  image = png_reader.decode(print.encode())
  expect image.columns == 2480 and image.lines == 3508
  expect image.color(744, 1010) == 0xe3b23c and image.color(2479, 3507) == 0x27408b
  expect image.color(1736, 1010) == 0x121016 and image.color(744, 2498) == 0x121016
}

test "a strip is less than a line if the history is long enough" {
  path = List.filled_by(20_000, step => Spot { x: 456 * (step % 2), y: 0 })
  var print = Print.of(Sheet { palette: :tulip, moves: [:pull(path)] })
  print.paint_strip()
  expect 0 < print.painted < 2480
}
