// The list of blocks, from the keys to the screen.
import extra/term_ui as ui
import extra/tui { Frame }
import ./session { frame_of }

const header = "block,stone,slab,length,height,veins,trim,flaws\n"
const down = "\x1b[B"
const backspace = "\x7f"

// The rows for a block of flawless slabs, each of which gives four panels of 1200x600.
fn plain_block(name: Str, slabs: Int, stone: Str = "", first: Int = 1) -> Text {
  List.filled_by(slabs, at => "{name},{stone},{first + at},3000,1800,horizontal,30,\n").join("")
}

// The screen's lines, without the border, the scrollbar or the spacing.
fn lines(frame: Frame) -> List<Text> {
  frame.text().lines().map(line => line.replace("│", "").replace("┃", "").words().list().join(" "))
}

fn selected(frame: Frame) -> Text { ui.highlighted_text(frame).trim().cut(' ').0 }

// Only the last four can give more than eight panels, and the first gives the fewest.
fn thirty_blocks() -> Text {
  header
    + List
      .filled_by(30, at => {
        plain_block("B{(at + 1).zero_pad(2)}", if at == 0 { 1 } else if at < 26 { 2 } else { 3 })
      })
      .join("")
}

test "a quantity that the selected block can't fill brings the suitable blocks into view" {
  list = frame_of(thirty_blocks(), "1200x600\t12", (80, 24))
  expect lines(list)[6..10].map(line => "{line.cut(' ').0}") == ["B27", "B28", "B29", "B30"]
  expect lines(frame_of(thirty_blocks(), "1200x600\t12\r", (80, 24)))[4].contains("Block B27:")
}

test "the selection stays on a block that still fills the order" {
  open = frame_of(thirty_blocks(), "1200x600\t12{down}{backspace}1\r", (80, 24))
  expect lines(open)[4].contains("Block B28: 11 panels")
}

test "it stays on a short block while the order is invalid, and for Escape" {
  keys = "1200x600\t12\x1b[F" + each("x", "\r{backspace}3\x1b")
  expect selected(frame_of(thirty_blocks(), keys, (80, 24))) == "B01"
}
