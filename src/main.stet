// slabs STOCK
//
// Loads a quarry's slabs, and shows those that can fill an order until the user quits.
import cli
import io
import screen_io { ScreenIo }
import system
import terminal
import extra/term_ui as ui
import ./app { App }
import ./stock_file
import ./view

// Finds the marble slabs that can fill an order. STOCK is a CSV file with the columns block, slab,
// length, height, veins, trim and flaws.
data Options { stock: cli.File }

Options is cli.Cli { stock as "STOCK" }

// How long the program has to finish after a signal such as SIGTERM.
const time_to_stop = 5s

// Takes over the terminal, runs the view until it ends, and then puts the terminal back.
fn run_on_screen(edit app: App, stock_path: Path) -> ui.Ending {
  // No key here takes Alt, so Escape and a quick second key are two keys.
  options = ui.Options { uses_alt: false }
  (ending, received) = terminal.full_screen(time_to_stop, screen => with ScreenIo = screen.io() {
    ui.run(edit app, options, (edit draft, edit provider) => with ui.View = edit provider {
      view.show(edit draft, stock_path)
    })
  })

  // If a signal stopped the program, it exits by that signal once main has returned.
  if received is some(signal) { Signals.exit_with_signal(signal) }
  ending
}

fn main() -> u8 {
  options = cli.read<Options>("slabs") catch e { return cli.report(e) }
  text = io.read_text(options.stock.path()) catch e { return io.report(1, "slabs: {e}") }
  blocks = stock_file.parse(text) catch mistake {
    return io.report(1, "slabs: line {mistake.line}: {system.unquoted_line(mistake.message)}")
  }

  var app = App.new(blocks)
  ending = run_on_screen(edit app, options.stock.path()) catch e {
    return io.report(1, "slabs: can't use the terminal: {e}")
  }

  match ending {
    :quit => 0
    :interrupted => 130  // as a shell reports Ctrl-C
  }
}
