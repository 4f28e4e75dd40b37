// A Session runs the view with no terminal. With no colors each ink has a texture, which a test
// can read.
import colors { ColorSupport }
import extra/term_ui as ui
import extra/tui { Frame }
import ./app { App }
import ./desk { Desk }
import ./easel { Easel }
import ./view

pub const escape = "\x1b"
pub const replace_question = "Replace the file?"

pub data Window {
  desk: Desk = Desk.new(App.new(1)),
  easel: Easel = Easel.new(),
  session: ui.Session = ui.Session.new((80, 24)),
}

pub fn Window.frame(edit self, support: ColorSupport) -> Frame {
  @session.render((edit provider) => with ui.View = edit provider {
    view.show(edit @desk, edit @easel, support)
  })
}

pub fn Window.screen_in(edit self, delay: Duration) -> Text {
  @session.advance(delay)
  @frame(:no_color).text()
}

// Types the keys, and returns the screen before any time has passed. As in main, an Esc and the key
// after it are two keys, and not one with Alt.
pub fn Window.press_without_waiting(edit self, keys: Str) -> Text {
  @session.send_keys(keys, uses_alt: false)
  @screen_in(0s)
}

// Types the keys, and returns the screen once the bath is still.
pub fn Window.press(edit self, keys: Str) -> Text {
  var screen = @press_without_waiting(keys)
  while @session.next_timeout() is not none { screen = @screen_in(1s) }
  screen
}

pub fn window_after(keys: Str) -> Window {
  var window = Window {}
  _ = window.press(keys)
  window
}

pub fn screen_after(keys: Str) -> Text {
  var window = Window {}
  window.press(keys)
}

pub fn last_row(screen: Str) -> Text { screen.lines().last() else panic("the screen has no rows") }

pub fn status_row(screen: Str) -> Text { screen.lines()[screen.lines().size - 2] }

// Returns the row that the cursor starts in, at 80 by 24.
pub fn middle_row(screen: Str) -> Text { screen.lines()[11].trim() }
