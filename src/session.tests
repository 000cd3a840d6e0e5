// Runs the view with no terminal.
import extra/term_ui as ui
import extra/tui { Frame }
import ./app { App }
import ./stock_file
import ./view

fn render(edit session: ui.Session, edit app: App) -> Frame {
  session.render((edit provider) => with ui.View = edit provider { view.show(edit app) })
}

// Loads the stock, and returns what's on the screen after these keys.
pub fn frame_of(stock: Str, keys: Str, size: (Int, Int)) -> Frame {
  var app = App.new(stock_file.parse(stock)), session = ui.Session.new(size)
  _ = render(edit session, edit app)
  session.send_keys(keys, uses_alt: false)
  render(edit session, edit app)
}
