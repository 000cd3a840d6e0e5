// The list of blocks, from the keys to the screen.
import extra/term_ui as ui
import extra/tui { Frame }
import ./session { frame_of }

const sample: Str = embed "../sample/quarry.csv"
const header = "block,stone,slab,length,height,veins,trim,flaws\n"
const down = "\x1b[B"
const backspace = "\x7f"

// The rows for a block of flawless slabs, each of which gives four panels of 1200x600.
fn plain_block(name: Str, slabs: Int, stone: Str = "", first: Int = 1) -> Text {
  List.filled_by(slabs, at => "{name},{stone},{first + at},3000,1800,horizontal,30,\n").join("")
}

// The screen's lines, without the border, the scrollbar or the spacing.
fn lines(frame: Frame) -> List<Text> {
  frame.text().lines().map(line => line.replace("│", "").replace("┃", "").words().list().join(" "))
}

fn selected(frame: Frame) -> Text { ui.highlighted_text(frame).trim().cut(' ').0 }

// Only the last four can give more than eight panels, and the first gives the fewest.
fn thirty_blocks() -> Text {
  header
    + List
      .filled_by(30, at => {
        plain_block("B{(at + 1).zero_pad(2)}", if at == 0 { 1 } else if at < 26 { 2 } else { 3 })
      })
      .join("")
}

test "a quantity that the selected block can't fill brings the suitable blocks into view" {
  list = frame_of(thirty_blocks(), "1200x600\t12", (80, 24))
  expect lines(list)[6..10].map(line => "{line.cut(' ').0}") == ["B27", "B28", "B29", "B30"]
  expect lines(frame_of(thirty_blocks(), "1200x600\t12\r", (80, 24)))[4].contains("Block B27:")
}

test "the selection stays on a block that still fills the order" {
  open = frame_of(thirty_blocks(), "1200x600\t12{down}{backspace}1\r", (80, 24))
  expect lines(open)[4].contains("Block B28: 11 panels")
}

test "it stays on a short block while the order is invalid, and for Escape" {
  keys = "1200x600\t12\x1b[F" + each("x", "\r{backspace}3\x1b")
  expect selected(frame_of(thirty_blocks(), keys, (80, 24))) == "B01"
}

// The words of each row in view. A row's later lines have nothing in the first column.
fn rows(frame: Frame) -> List<Text> {
  all = frame.text().lines()
  titles = all.find_where(line => line.starts_with("│ Block")) else panic("there's no table")
  var found = List<Text>()
  for at, words in lines(frame) {
    if at <= titles or words.is_empty() or not all[at].starts_with("│") { continue }
    if not all[at].starts_with("│  ") {
      found.push(words)
    } else if edit found.last() is some(row) {
      row.add(" {words}")
    }
  }

  found
}

fn long_names() -> Text {
  stone = "Calacatta Borghini Extra Select"
  header + [17, 18].map(lot => plain_block("Cava Gioia 2026 lot {lot}", 12, stone, 101)).join("")
}

test "long names are shown whole, with the first pair and any shortfall" {
  (keys, answer) = each(("", " 101+102 and 10 more"), ("\t7", " only 6 of 7 101+102 and 5 more"))
  listed = rows(frame_of(long_names(), "m2400x900" + keys, (each(80, 60, 40), 24)))
  expect listed.size == 2
  for at, row in listed {
    expect row.starts_with("Cava Gioia 2026 lot {17 + at} ") and row.ends_with(answer)
  }
}

test "on a narrow screen, each row has its first pair and any shortfall" {
  listed = rows(frame_of(sample, "1200x600\t8m", (each(40, 50), 24)))
  answers = [
    ("CA-114", " 1+2"),
    ("ST-207", " 3+4"),
    ("PA-402", " only 7 of 8 1+2"),
    ("CA-131", " only 6 of 8 1+2"),
    ("NM-340", " only 3 of 8 11+12"),
  ]
  expect listed.size == answers.size
  for at, (name, answer) in answers {
    expect listed[at].starts_with(name) and listed[at].replace(":", "").contains(answer)
    expect listed[at].contains("only") == answer.contains("only")
  }
}

test "a long name doesn't push the shortfall out of an open block's title" {
  open = frame_of(long_names(), "m2400x900\t7\r", (each(80, 60, 40), 24))
  expect lines(open)
    .any(line => line.contains("Block Cava Gioia") and line.contains(": only 6 of 7"))
}
