// The screen: the bath, and below it a row for the tools and a row of keys.
import colors { ColorSupport }
import extra/term_ui as ui
import extra/tui { Frame, Run, Style }
import ./app { App, Tool, comb_spacings, drop_radii }
import ./desk { Desk }
import ./dialogs
import ./easel { Easel, frame_time }
import ./keys
import ./paints { Paints }
import ./paper { Paper }
import ./picture { Picture }
import ./sheet { Comb, Direction, Move, ink_count }
import ./viewport { Cells, Viewport }

const tool_style = Style { color: :numbered(15), background: :black, bold: true }
const muted = Style { dim: true }

pub fn show(edit desk: Desk, edit easel: Easel, support: ColorSupport) {
  paints = Paints { palette: desk.app.tray.sheet.palette, support }
  show_bath(edit desk, edit easel, paints)
  ui.canvas(height: :fixed(1), (edit frame) => draw_status(edit frame, desk, paints))

  if desk.app.notice.is_empty() {
    show_hints(desk.app.tool)
  } else {
    ui.label(desk.app.notice, style: Style { bold: true })
  }

  keys.listen(edit desk)
  dialogs.show(edit desk)
  if desk.has_quit { ui.quit() }
}

fn show_bath(edit desk: Desk, edit easel: Easel, paints: Paints) {
  ui.with_size((columns, rows) => {
    // A tiny window may have no room for the bath at all.
    desk.resize(Cells.of(columns) else return, Cells.of(rows) else return)
    keep_painted(edit easel, desk.app.tray.sheet.moves, desk.app.view())
    ui.canvas((edit frame) => {
      if easel.picture is some(picture) { draw_bath(edit frame, picture, paints) }
      draw_tool(edit frame, desk.app, easel)
    })
  })
}

// Painting follows a timer and not the keys, so that a held key can't queue up work on a sheet with
// a long history. Only a new size of window is painted at once. A new zoom isn't, since a key can
// change that.
fn keep_painted(edit easel: Easel, moves: [Move], viewport: Viewport) {
  shown = easel.picture?.viewport
  if shown?.columns != viewport.columns or shown?.rows != viewport.rows {
    easel.repaint(moves, viewport, ui.elapsed())
  }

  if not easel.is_finished(moves, viewport) and ui.every("frame", frame_time) {
    easel.repaint(moves, viewport, ui.elapsed())
  }
}

fn draw_bath(edit frame: Frame, picture: Picture, paints: Paints) {
  for row in 0..picture.viewport.rows {
    for column in 0..picture.viewport.columns {
      (upper, lower) = picture.cell(column, row)
      (glyph, style) = paints.cell(upper, lower)
      frame.put(column, row, glyph, style)
    }
  }
}

fn draw_tool(edit frame: Frame, app: App, easel: Easel) {
  (column, row) = app.view().cell_of(app.cursor)
  match app.tool {
    :dropper => frame.put(column, row, "+", tool_style)
    :needle(_) => frame.put(column, row, "▼", tool_style)
    :comb => if easel.passing_comb() is some((comb, progress)) {
      draw_comb(edit frame, app.viewport, comb, progress)
    } else {
      for direction in Direction.all {
        draw_comb(edit frame, app.viewport, app.comb_going(direction), 0.0)
      }
    }
    :paper(paper) => {
      frame.put(column, row, "+", tool_style)
      draw_outline(edit frame, app.view(), paper)
    }
  }
}

// Draws in the cells that the paper's edges run through.
fn draw_outline(edit frame: Frame, viewport: Viewport, paper: Paper) {
  (first, last) = paper.corners()
  (left, top) = viewport.cell_of(first)
  (right, bottom) = viewport.cell_of(last)
  for row in top + 1..bottom {
    frame.put(left, row, "│", tool_style)
    frame.put(right, row, "│", tool_style)
  }

  edge = "─".repeat(max(right - left - 1, 0))
  frame.put(left, top, "┌{edge}", tool_style)
  frame.put(right, top, "┐", tool_style)
  frame.put(left, bottom, "└{edge}", tool_style)
  frame.put(right, bottom, "┘", tool_style)
}

table tooth_glyph(direction: Direction) -> Str {
  :up    => "↑"
  :down  => "↓"
  :left  => "←"
  :right => "→"
}

// Draws a comb's teeth when it has gone this share of the way across.
fn draw_comb(edit frame: Frame, viewport: Viewport, comb: Comb, progress: F64) {
  columns_gone = (progress * F64(viewport.columns)).to_int_clamped()
  rows_gone = (progress * F64(viewport.rows)).to_int_clamped()
  for cell in viewport.tooth_cells(comb) {
    (column, row) = match comb.direction {
      :down => (cell, rows_gone)
      :up => (cell, viewport.rows - 1 - rows_gone)
      :right => (columns_gone, cell)
      :left => (viewport.columns - 1 - columns_gone, cell)
    }

    frame.put(column, row, tooth_glyph(comb.direction), tool_style)
  }
}

// A row without "unsaved" says that the sheet is saved. So the name only gets the room that the
// word leaves, and if there's none, the word goes over the end of the shelf.
fn draw_status(edit frame: Frame, desk: Desk, paints: Paints) {
  gap = "  "
  warning = if desk.seems_unsaved() { "{gap}unsaved" } else { "" }
  draw_shelf(edit frame, desk.app, paints)

  (shelf_end, _) = frame.write_position()
  room = frame.columns - warning.size
  if desk.path()?.name() is some(name) and room > shelf_end + gap.size {
    // The name is measured in its place, since that decides the width of a tab.
    row = tui.truncate("{" ".repeat(shelf_end)}{gap}{name}", room)
    frame.append(row[shelf_end..], Style {})
  }

  // A tiny window cuts off the word's end, since cutting its start would leave "saved".
  last_start = max(room, -gap.size)
  frame.put(min(frame.write_position().0, last_start), 0, warning, muted)
}

// The inks, with brackets around the one that will fall next, and then the tool in hand.
fn draw_shelf(edit frame: Frame, app: App, paints: Paints) {
  for ink in 0..ink_count {
    is_next = ink == app.ink()
    style = Style { bold: is_next, dim: not is_next }
    (glyph, swatch) = paints.cell(ink, ink)
    frame.append(if is_next { "[{ink + 1}" } else { " {ink + 1}" }, style)
    frame.append(glyph.repeat(2), swatch)
    frame.append(if is_next { "]" } else { " " }, style)
  }

  tool = match app.tool {
    :dropper => "drop {gauge(app.drop_size + 1, drop_radii.size)}"
    :needle(_) => "needle"
    :comb => "comb {gauge(app.comb_size + 1, comb_spacings.size)}"
    :paper(paper) => "{paper.shape.name}, size {paper.size}"
  }

  frame.append(" {tool.pad_end(10)}", Style { bold: true })
  frame.append("  {paints.palette.name}", muted)
}

fn gauge(level: Int, levels: Int) -> Text { "●".repeat(level) + "○".repeat(levels - level) }

// The keys stand out from their words, since the longest row only has room for single spaces.
fn show_hints(tool: Tool) {
  gap = if tool is :dropper { " " } else { "  " }
  var runs = List<Run>()
  for hint in hints(tool).split('|') {
    (key, _) = hint.cut(' ')
    if not runs.is_empty() { runs.push(Run { text: gap }) }
    runs.push(Run { text: key })
    runs.push(Run { text: hint[key.size..], style: muted })
  }

  ui.styled_text(runs, wraps: false)
}

// Each hint is a key and then its words. A row has to fit in 80 columns.
table hints(tool: Tool) -> Str {
  :dropper   => "←↑↓→ move|space drop|b brush|n needle|c comb|u undo|s save|P print|? help|q quit"
  :needle(_) => "arrows pull the needle|n lift it|u undo|P print|? help"
  :comb      => "arrows draw the comb across|+/- spacing|c put it down|u undo|P print|? help"
  :paper(_)  => "←↑↓→ move|t turn|+/- size|enter print|esc/P put it away|? help"
}
