// Reads what's on a screen.
import extra/term_ui as ui
import extra/tui { Frame }

// The screen's lines, without the border or the spacing.
pub fn lines(frame: Frame) -> List<Text> {
  frame.text().lines().map(line => line.replace("│", "").words().list().join(" "))
}

// The title of the list or the open block, on a screen of 80 columns or more.
pub fn heading(frame: Frame) -> Text { lines(frame)[4] }

// The name of the selected block, as far as any space in it.
pub fn selected(frame: Frame) -> Text { ui.highlighted_text(frame).trim().cut(' ').0 }

// The list's rows that are in view. A row's later lines have nothing in the first column, and each
// is joined on with " / ".
pub fn rows(frame: Frame) -> List<Text> {
  drawn = frame.text().lines()
  titles = drawn.find_where(line => line.starts_with("│ Block")) else panic("there's no table")
  var found = List<Text>()
  for at, words in lines(frame) {
    if at <= titles or words.is_empty() or not drawn[at].starts_with("│") { continue }
    if not drawn[at].starts_with("│  ") {
      found.push(words)
    } else if edit found.last() is some(row) {
      row.add(" / {words}")
    }
  }

  found
}

// For each row, its block's name and what follows its largest size.
pub fn answers(frame: Frame) -> List<Text> {
  rows(frame).map(row => {
    after_length = row.cut_text(" × ").1 else panic("{row} has no largest size")
    "{row.cut(' ').0} {after_length.cut(' ').1 else ""}"
  })
}
