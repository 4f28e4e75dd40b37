import sim
import ./png_reader

type Side = u16 where 1 <= it <= 9

test "a picture reads back with each pixel in its place and color" (columns: Side, lines: Side) {
  colors = [0x000000, 0x1e3a6e, 0xffffff]
  pixels = List.filled_by(Int(columns) * lines, _ => u8(Sim.below(3)))
  image = png_reader.decode(encode(columns, lines, colors, pixels))
  expect image.columns == columns and image.lines == lines
  for at, pixel in pixels {
    expect image.color(at % columns, at / columns) == colors[pixel]
  }
}
