// Runs the view with no terminal.
import extra/term_ui as ui
import extra/tui { Frame }
import ../app { App }
import ../stock_file
import ../view
import ./stocks { three_blocks }

// The program as it runs. Only r looks at stock.csv, so other tests need no disk.
pub type Running { app: App, session: ui.Session }

pub fn Running.new(stock: Str, size: (Int, Int) = (80, 24)) -> Running {
  var running = Running { app: App.new(stock_file.parse(stock)), session: ui.Session.new(size) }
  _ = running.press("")
  running
}

// Returns what's on the screen after these keys.
pub fn Running.press(edit self, keys: Str) -> Frame {
  @session.send_keys(keys, uses_alt: false)
  @session.render((edit provider) => with ui.View = edit provider {
    view.show(edit @app, "stock.csv")
  })
}

pub fn Running.resize(edit self, size: (Int, Int)) -> Frame {
  @session.resize(size)
  @press("")
}

// Loads the stock, and returns what's on the screen after these keys.
pub fn frame_of(stock: Str, keys: Str, size: (Int, Int) = (80, 24)) -> Frame {
  var running = Running.new(stock, size)
  running.press(keys)
}

// The same as text, for the tests that mostly share one stock.
pub fn screen_after(keys: Str, size: (Int, Int) = (80, 24), stock: Str = three_blocks) -> Text {
  frame_of(stock, keys, size).text()
}
