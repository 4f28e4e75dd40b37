const water_and_inks: List<Ink?> = [none, 0, 1, 2, 3, 4, 5]

test "each half of a cell has just the color of its own ink" {
  paints = Paints { palette: each(Palette.all), support: :true_color }
  for upper in water_and_inks {
    for lower in water_and_inks {
      (glyph, style) = paints.cell(upper, lower)
      expect style.background == paints.color(upper) and (glyph == " " or glyph == "▄")
      expect (if glyph == " " { style.background } else { style.color }) == paints.color(lower)
    }
  }
}

test "no two inks look the same, whatever colors the terminal has" {
  support = each(ColorSupport.all)
  paints = Paints { palette: each(Palette.all), support }
  sent = water_and_inks.map(ink => {
    (text, style) = paints.cell(ink, ink)
    tui.format_runs([tui.Run { text, style }], support)
  })

  expect Set.of(sent).size == 7
}
