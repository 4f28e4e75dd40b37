type Action = perform(Step) | undo | redo

test "undo and redo match a model that keeps a copy of every sheet" (actions: List<Action>) {
  var tray = Tray.new(), sheets: List<Sheet> = [Sheet.blank()], at = 0
  for action in actions {
    match action {
      :perform(step) => {
        tray.perform(step)
        next = match step {
          :make(move) => Sheet { ..sheets[at], moves: sheets[at].moves + [move] }
          :recolor(palette) => Sheet { ..sheets[at], palette }
          :lay(paper) => Sheet { ..sheets[at], paper }
          :clear(_) => Sheet { ..sheets[at], moves: [] }
        }

        sheets.truncate(at + 1)
        sheets.push(next)
        at += 1
      }
      :undo => {
        expect tray.undo() == (at > 0)
        at = max(at - 1, 0)
      }
      :redo => {
        expect tray.redo() == (at < sheets.size - 1)
        at = min(at + 1, sheets.size - 1)
      }
    }

    expect tray.sheet == sheets[at]
  }
}
