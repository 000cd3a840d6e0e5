// Reads the stock file again, in the middle of a sale.
import io
import ./app { App }
import ./stock_file { Mistake }
import ./stock_format { is_stock_in }

// The yard may be halfway through an edit, so if anything is wrong, the old stock stays.
pub fn read_again(edit app: App, path: Path) {
  claim never uses files except [files.read]
  claim app.form == old app.form and app.field == old app.field

  // The stock is all that the file says, or else it's as it was, with a warning.
  claim if app.notice is some(:read_again) {
    any io.read_text(from, _) returned text {
      from == path and any separator: u8 { is_stock_in(app.blocks.value, text, separator) }
    }
  } else {
    app.notice is some(:not_read(_))
      and app.blocks == old app.blocks
      and app.opened == old app.opened
  }

  blocks = stock_file.parse(text_in(path)) catch e {
    app.notice = :not_read(match e {
      io.Error(error) => error.unquoted()
      Mistake(mistake) => "line {mistake.line}: {mistake.message}"
    })

    return
  }

  app.restock(blocks)
  app.notice = :read_again
}

// The stock may have come from a pipe, and reading that again could freeze the screen for good.
fn text_in(path: Path) -> Text {
  if io.stat(path) is some(found) and found.kind is not :file { fail io.error(path, :not_file) }
  io.read_text(path)
}
