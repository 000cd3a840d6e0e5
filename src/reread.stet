// Reads the stock file again, in the middle of a sale.
import io
import ./app { App }
import ./stock_file { Mistake }

// The yard may be halfway through an edit, so if anything is wrong, the old stock stays.
pub fn read_again(edit app: App, path: Path) {
  blocks = stock_file.parse(io.read_text(path)) catch e {
    app.notice = :not_read(match e {
      io.Error(error) => error.unquoted()
      Mistake(mistake) => "line {mistake.line}: {mistake.message}"
    })

    return
  }

  app.restock(blocks)
  app.notice = :read_again
}
