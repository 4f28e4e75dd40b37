// The screen: the bath, and below it a row for the tools and a row of keys.
import colors { ColorSupport }
import extra/term_ui as ui
import extra/tui { Frame, Style }
import ./app { App, Tool, drop_radii }
import ./flow { flows_of }
import ./keys
import ./paints { Paints }
import ./picture { Picture }
import ./sheet { ink_count }
import ./viewport { Cells }

const tool_style = Style { color: :numbered(15), background: :black, bold: true }
const muted = Style { dim: true }

pub fn show(edit app: App, support: ColorSupport) {
  paints = Paints { support }
  ui.with_size((columns, rows) => {
    // A tiny window may have no room for the bath at all.
    app.resize(Cells.of(columns) else return, Cells.of(rows) else return)
    picture = Picture.paint(flows_of(app.tray.sheet.moves), app.viewport)
    ui.canvas((edit frame) => {
      draw_bath(edit frame, picture, paints)
      draw_tool(edit frame, app)
    })
  })

  ui.canvas(height: :fixed(1), (edit frame) => draw_shelf(edit frame, app, paints))
  if app.notice.is_empty() {
    ui.label(hints(app.tool), style: muted)
  } else {
    ui.label(app.notice, style: Style { bold: true })
  }

  if ui.is_pressed(:char('q')) { ui.quit() }
  ui.on_event(event => {
    app.obey(keys.command_for(event) else return false)
    true
  })
}

fn draw_bath(edit frame: Frame, picture: Picture, paints: Paints) {
  for row in 0..picture.viewport.rows {
    for column in 0..picture.viewport.columns {
      (upper, lower) = picture.cell(column, row)
      (glyph, style) = paints.cell(upper, lower)
      frame.put(column, row, glyph, style)
    }
  }
}

fn draw_tool(edit frame: Frame, app: App) {
  (column, row) = app.viewport.cell_of(app.cursor)
  match app.tool {
    :dropper => frame.put(column, row, "+", tool_style)
    :needle(_) => frame.put(column, row, "▼", tool_style)
  }
}

// The inks, with brackets around the one that will fall next, and then the tool in hand.
fn draw_shelf(edit frame: Frame, app: App, paints: Paints) {
  for ink in 0..ink_count {
    is_next = ink == app.ink()
    style = Style { bold: is_next, dim: not is_next }
    (glyph, swatch) = paints.cell(ink, ink)
    frame.append(if is_next { "[{ink + 1}" } else { " {ink + 1}" }, style)
    frame.append(glyph.repeat(2), swatch)
    frame.append(if is_next { "]" } else { " " }, style)
  }

  tool = match app.tool {
    :dropper => "drop {gauge(app.drop_size + 1, drop_radii.size)}"
    :needle(_) => "needle"
  }

  frame.append(" {tool}", Style { bold: true })
}

fn gauge(level: Int, levels: Int) -> Text { "●".repeat(level) + "○".repeat(levels - level) }

table hints(tool: Tool) -> Str {
  :dropper   => "arrows move  space drop  1-6 ink  n needle  u undo  q quit"
  :needle(_) => "arrows pull the needle  n lift it  u undo  q quit"
}
