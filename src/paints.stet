// How inks look on a terminal. Each ink has one color, and a cell never shows a mix of two.
import colors { ColorSupport }
import extra/tui { Color, Style }
import ./sheet { Ink, Palette }

// Water comes first in each of these lists, and then the inks.
// Light and dark inks alternate, since inks that follow each other make neighboring rings.
pub table rgb_colors(palette: Palette) -> [Int; 7] {
  :istanbul  => [0xdccba4, 0x1e3a6e, 0xfdf8ec, 0xb22c30, 0xe2a02a, 0x1c787c, 0x282026]
  :iznik     => [0xf3f0e6, 0x14307c, 0x3fb8b4, 0xc63a24, 0xa9cbe8, 0x1f6b45, 0xe9c46a]
  :tulip     => [0xf6e6d8, 0x8c1538, 0xf2a0b0, 0x3d6b3a, 0xf4cb52, 0x4d2252, 0xe2552f]
  :bosphorus => [0x0c2740, 0xeef6f4, 0x1b6ca8, 0x9fe0d6, 0x0f7f78, 0xe8c98a, 0xe0694a]
  :midnight  => [0x121016, 0xe3b23c, 0x5b2a86, 0xf3ead3, 0xb8234f, 0x3cc2b0, 0x27408b]
}

const basic_colors: [Color; 7] = [:white, :blue, :numbered(15), :red, :yellow, :cyan, :black]
const textures: [Str; 7] = [" ", "█", "░", "▓", "·", "▒", "#"]

pub data Paints { palette: Palette, support: ColorSupport }

pub fn position(ink: Ink?) -> Int {
  if ink is some(index) { index + 1 } else { 0 }
}

fn Paints.color(self, ink: Ink?) -> Color {
  // The nearest of sixteen colors could be the same for two inks.
  if @support is :ansi16 { return basic_colors[position(ink)] }
  rgb = rgb_colors(@palette)[position(ink)]
  :rgb(u8(rgb >> 16), u8((rgb >> 8) & 0xff), u8(rgb & 0xff))
}

// Returns the character and the style of a cell that has these two pixels.
pub fn Paints.cell(self, upper: Ink?, lower: Ink?) -> (Str, Style) {
  // With colors, each half has just the color of its own ink.
  claim if @support is not :plain | :no_color {
    (glyph, style) = result
    style.background == @color(upper)
      and if glyph == "▄" { style.color == @color(lower) } else { glyph == " " and upper == lower }
  }

  if @support is :plain | :no_color { return (textures[position(upper)], Style {}) }

  // A blank fills its cell in every font, while a block may leave a hairline.
  if upper == lower { return (" ", Style { background: @color(upper) }) }
  ("▄", Style { color: @color(lower), background: @color(upper) })
}
