// How inks look on a terminal. Each ink has one color, and a cell never shows a mix of two.
import colors { ColorSupport }
import extra/tui { Color, Style }
import ./sheet { Ink, ink_count }

// Water comes first in each of these lists, and then the inks.
const istanbul = [0xdccba4, 0x1e3a6e, 0xfdf8ec, 0xb22c30, 0xe2a02a, 0x1c787c, 0x282026]
const basic_colors: [Color; 7] = [:white, :blue, :numbered(15), :red, :yellow, :cyan, :black]
const textures: [Str; 7] = [" ", "█", "░", "▓", "·", "▒", "#"]

pub data Paints { support: ColorSupport }

fn position(ink: Ink?) -> Int {
  if ink is some(index) { index + 1 } else { 0 }
}

fn Paints.color(self, ink: Ink?) -> Color {
  // The nearest of sixteen colors could be the same for two inks.
  if @support is :ansi16 { return basic_colors[position(ink)] }
  rgb = istanbul[position(ink)]
  :rgb(u8(rgb >> 16), u8((rgb >> 8) & 0xff), u8(rgb & 0xff))
}

// Returns the character and the style of a cell that has these two pixels.
pub fn Paints.cell(self, upper: Ink?, lower: Ink?) -> (Str, Style) {
  if @support is :plain | :no_color { return (textures[position(upper)], Style {}) }

  // A blank fills its cell in every font, while a block may leave a hairline.
  if upper == lower { return (" ", Style { background: @color(upper) }) }
  ("▄", Style { color: @color(lower), background: @color(upper) })
}
