// Reads the stock file again, in the middle of a sale.
import io
import ./app { App }
import ./stock_file { Mistake }

// The yard may be halfway through an edit, so if anything is wrong, the old stock stays.
pub fn read_again(edit app: App, path: Path) {
  blocks = stock_file.parse(text_in(path)) catch e {
    app.notice = :not_read(match e {
      io.Error(error) => error.unquoted()
      Mistake(mistake) => "line {mistake.line}: {mistake.message}"
    })

    return
  }

  app.restock(blocks)
  app.notice = :read_again
}

// The stock may have come from a pipe, and reading that again could freeze the screen for good.
fn text_in(path: Path) -> Text {
  if io.stat(path) is some(found) and found.kind is not :file { fail io.error(path, :not_file) }
  io.read_text(path)
}
