// A Session runs the view with no terminal. With no colors each ink has a texture, which a test
// can read.
import colors { ColorSupport }
import extra/term_ui as ui
import extra/tui { Frame }
import ./app { App }
import ./desk { Desk }
import ./easel { Easel }
import ./view

pub data Window {
  desk: Desk = Desk.new(App.new(1)),
  easel: Easel = Easel.new(),
  session: ui.Session = ui.Session.new((80, 24)),
}

pub fn Window.frame(edit self, support: ColorSupport) -> Frame {
  @session.render((edit provider) => with ui.View = edit provider {
    view.show(edit @desk, edit @easel, support)
  })
}

pub fn Window.screen_in(edit self, delay: Duration) -> Text {
  @session.advance(delay)
  @frame(:no_color).text()
}

// Types the keys, and returns the screen once the bath is still.
pub fn Window.press(edit self, keys: Str) -> Text {
  @session.send_keys(keys)
  var screen = @screen_in(0s)
  while @session.next_timeout() is not none { screen = @screen_in(1s) }
  screen
}
