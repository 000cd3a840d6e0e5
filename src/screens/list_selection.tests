// Which row of the list is selected, as the order changes and as the list is paged.
import ./keys { backspace, down, end, escape, page_down, page_up }
import ./lots { Lot, Quantity, file_of_lots, order_keys }
import ./reading { heading, lines, rows, selected }
import ./session { Running, frame_of, screen_after }
import ./stocks { header, plain_block, three_blocks }

test "the selection stays on its block as the list narrows" {
  expect selected(frame_of(three_blocks, "{down}{down}2000x600")) == "C"
}

test "Enter opens the selected block, and Escape goes back to it" {
  expect screen_after("2000x600{down}\r").contains("Block C, Verde: 1 suitable slab")
  expect selected(frame_of(three_blocks, "2000x600{down}\r{escape}")) == "C"
  expect screen_after("9000x600\r") == screen_after("9000x600")
}

test "Escape goes back to the open block, even if it left the list for a while" {
  keys = "2000x600{down}\r" + each("vvv", "mm", "0{backspace}")
  expect selected(frame_of(three_blocks, keys + escape)) == "C"
}

// Only the last four can give more than eight panels, and the first gives the fewest.
fn thirty_blocks() -> Text {
  header
    + List
      .filled_by(30, at => {
        plain_block("B{(at + 1).zero_pad(2)}", if at == 0 { 1 } else if at < 26 { 2 } else { 3 })
      })
      .join("")
}

test "a quantity that the selected block can't fill brings the suitable blocks into view" {
  list = frame_of(thirty_blocks(), "1200x600\t12")
  expect lines(list)[6..10].map(line => "{line.cut(' ').0}") == ["B27", "B28", "B29", "B30"]
  expect heading(frame_of(thirty_blocks(), "1200x600\t12\r")).contains("Block B27:")
}

test "the selection stays on a block that still fills the order" {
  open = frame_of(thirty_blocks(), "1200x600\t12{down}{backspace}1\r")
  expect heading(open).contains("Block B28: 11 panels")
}

test "it stays on a short block while the order is invalid, and for Escape" {
  keys = "1200x600\t12{end}" + each("x", "\r{backspace}3{escape}")
  expect selected(frame_of(thirty_blocks(), keys)) == "B01"
}

// Presses the key until the selection stops, and returns the name of each block that was in view.
fn seen_by_paging(edit running: Running, key: Str) -> Set<Text> {
  var seen = Set<Text>(), frame = running.press("")
  loop {
    seen.extend(rows(frame).map(row => "{row.cut(' ').0}"))
    before = selected(frame)
    frame = running.press(key)
    if selected(frame) == before { return seen }
  }
}

// The first 16 fill an order for 16 pairs. The others fall short, and take two lines each.
fn forty_blocks() -> Text {
  blocks = List.filled_by(40, at => {
    plain_block("CA-2026-{(at + 1).zero_pad(3)}", if at < 16 { 8 } else { 6 }, "Calacatta Borghini")
  })

  header + blocks.join("")
}

test "paging shows every block where the rows go from one line to two" {
  var running = Running.new(forty_blocks())
  _ = running.press("m1200x600\t16")
  expect seen_by_paging(edit running, page_down).size == 40
  expect selected(running.press("")) == "CA-2026-040"
  expect seen_by_paging(edit running, page_up).size == 40
  expect selected(running.press("")) == "CA-2026-001"
}

test "a page is as far as the rows that fit on the screen with the selected one" {
  var running = Running.new(forty_blocks())
  _ = running.press("m1200x600\t16")
  stops = [page_down, page_down, page_down, page_up].map(key => selected(running.press(key)))
  expect stops == ["CA-2026-016", "CA-2026-023", "CA-2026-030", "CA-2026-023"]
}

// A run of blocks whose rows are alike, and so take the same number of lines.
data Batch { lot: Lot, blocks: BatchSize }
type BatchSize = Int where 4 <= it <= 12
type ScreenRows = Int where 11 <= it <= 26
type NarrowColumns = Int where 40 <= it <= 90

test "paging either way shows every block, however many lines each takes" (
  batches: [Batch; 3],
  size: (NarrowColumns, ScreenRows),
  quantity: Quantity,
  is_mirrored: Bool,
) {
  set_time_limit(120s)
  lots = batches.flat_map(batch => List.filled(batch.blocks, batch.lot))
  var running = Running.new(file_of_lots(lots), size)
  _ = running.press(order_keys(quantity, is_mirrored))
  expect seen_by_paging(edit running, page_down).size == lots.size
  expect seen_by_paging(edit running, page_up).size == lots.size
}
