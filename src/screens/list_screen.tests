// The list of blocks, from the keys to the screen.
import extra/term_ui as ui
import extra/tui { Frame }
import ./keys { backspace, down, end, escape, page_down, page_up }
import ./reading { heading, lines, rows, selected }
import ./session { Running, frame_of }
import ./stocks { block_file, header, plain_block, sample }

// Only the last four can give more than eight panels, and the first gives the fewest.
fn thirty_blocks() -> Text {
  header
    + List
      .filled_by(30, at => {
        plain_block("B{(at + 1).zero_pad(2)}", if at == 0 { 1 } else if at < 26 { 2 } else { 3 })
      })
      .join("")
}

test "a quantity that the selected block can't fill brings the suitable blocks into view" {
  list = frame_of(thirty_blocks(), "1200x600\t12")
  expect lines(list)[6..10].map(line => "{line.cut(' ').0}") == ["B27", "B28", "B29", "B30"]
  expect heading(frame_of(thirty_blocks(), "1200x600\t12\r")).contains("Block B27:")
}

test "the selection stays on a block that still fills the order" {
  open = frame_of(thirty_blocks(), "1200x600\t12{down}{backspace}1\r")
  expect heading(open).contains("Block B28: 11 panels")
}

test "it stays on a short block while the order is invalid, and for Escape" {
  keys = "1200x600\t12{end}" + each("x", "\r{backspace}3{escape}")
  expect selected(frame_of(thirty_blocks(), keys)) == "B01"
}

// The list's rows, whichever lines their words are on.
fn unwrapped_rows(frame: Frame) -> List<Text> { rows(frame).map(row => row.replace(" / ", " ")) }

fn long_names() -> Text {
  stone = "Calacatta Borghini Extra Select"
  header + [17, 18].map(lot => plain_block("Cava Gioia 2026 lot {lot}", 12, stone, 101)).join("")
}

test "long names are shown whole, with the first pair and any shortfall" {
  (keys, answer) = each(("", " 101+102 and 10 more"), ("\t7", " only 6 of 7 101+102 and 5 more"))
  listed = unwrapped_rows(frame_of(long_names(), "m2400x900" + keys, (each(80, 60, 40), 24)))
  expect listed.size == 2
  for at, row in listed {
    expect row.starts_with("Cava Gioia 2026 lot {17 + at} ") and row.ends_with(answer)
  }
}

test "Largest goes by area, whichever slabs suit the order" {
  stock = block_file(["3000,1000,horizontal,0,,front", "2000,1600,horizontal,0,,front"])
  expect rows(frame_of(stock, "")) == ["A 2 2000 × 1600"]
  expect rows(frame_of(stock, "2500x900")) == ["A 2 2000 × 1600 1"]
}

test "as the screen narrows, Stone is cut and then left out, and then Largest goes" {
  stock = header + plain_block("CA-1", 3, "Calacatta Borghini Extra Select")
  (columns, titles, cells) = each(
    (80, "Stone Slabs Largest", "Calacatta Borghini … 3 3000 × 1800"),
    (49, "Stone Slabs Largest", "Cala… 3 3000 × 1800"),
    (48, "Slabs Largest", "3 3000 × 1800"),
    (43, "Slabs Largest", "3 3000 × 1800"),
    (42, "Slabs", "3"),
  )
  list = frame_of(stock, "1200x600", (columns, 24))
  expect lines(list).has("Block {titles} Suitable slabs")
  expect rows(list) == ["CA-1 {cells} 1, 2, 3"]
}

test "on a narrow screen, each row has its first pair and any shortfall" {
  listed = unwrapped_rows(frame_of(sample, "1200x600\t8m", (each(40, 50), 24)))
  wanted = [
    ("CA-114", " 1+2"),
    ("ST-207", " 3+4"),
    ("PA-402", " only 7 of 8 1+2"),
    ("CA-131", " only 6 of 8 1+2"),
    ("NM-340", " only 3 of 8 11+12"),
  ]
  expect listed.size == wanted.size
  for at, (name, answer) in wanted {
    expect listed[at].starts_with(name) and listed[at].replace(":", "").contains(answer)
    expect listed[at].contains("only") == answer.contains("only")
  }
}

test "a long name doesn't push the shortfall out of an open block's title" {
  open = frame_of(long_names(), "m2400x900\t7\r", (each(80, 60, 40), 24))
  expect lines(open)
    .any(line => line.contains("Block Cava Gioia") and line.contains(": only 6 of 7"))
}

// A block of plain slabs, with names of any width and slab numbers of any length.
data Lot { letters: Letters, letter: Letter, stone: Letters, slabs: SlabCount, digits: Digits }
type Letters = Int where 0 <= it <= 45
type SlabCount = Int where 2 <= it <= 14
type Digits = Int where 1 <= it <= 19

table Letter | text: Str {
  narrow     | "n"
  wide       | "石"
  accented   | "e\u{301}"
}

type Columns = Int where 40 <= it <= 130
type Quantity = Int where 1 <= it <= 60

fn Lot.name(self, at: Int) -> Text { "L{at}-" + @letter.text.repeat(@letters) }
fn Lot.first_number(self) -> Int { Int(10).pow(@digits - 1) }

fn Lot.can_give(self, is_mirrored: Bool) -> Int {
  4 * if is_mirrored { @slabs / 2 } else { @slabs }
}

fn file_of_lots(lots: [Lot]) -> Text {
  header
    + List
      .filled_by(lots.size, at => {
        lot = lots[at]
        plain_block(lot.name(at), lot.slabs, "s".repeat(lot.stone), lot.first_number())
      })
      .join("")
}

fn order_keys(quantity: Int, is_mirrored: Bool) -> Text {
  "\t{quantity}\t\t" + if is_mirrored { "m1200x600" } else { "1200x600" }
}

// Checks that the row names its first slab or pair, and names or counts each of the others.
fn expect_stacks(row: Str, lot: Lot, quantity: Int, is_mirrored: Bool) {
  first = lot.first_number()
  stack = if is_mirrored { "{first}+{first + 1}" } else { "{first}" }
  words = row.replace("+ ", "+").words().list()
  named_end = words.find("and") else words.size
  at = words[..named_end].find_last_where(word => word.trim_suffix(",") == stack)
    else panic("{row} lacks {stack}")
  stacks = if quantity == 1 {
    lot.slabs - Int(is_mirrored)
  } else {
    min(quantity, lot.can_give(is_mirrored)).ceil_div(4)
  }

  named = named_end - at
  expect words[named_end..].join(" ")
    == if named == stacks { "" } else { "and {stacks - named} more" }
}

test "at any width from 40 columns, a row has its answer, and its name is the last to give way" (
  lots: [Lot; 3],
  columns: Columns,
  quantity: Quantity,
  is_mirrored: Bool,
) {
  list = frame_of(file_of_lots(lots), order_keys(quantity, is_mirrored), (columns, 30))
  expect rows(list).size == lots.size
  for at, lot in lots {
    row = unwrapped_rows(list).first_where(words => words.starts_with("L{at}-"))
      else panic("it isn't listed")
    expect_stacks(row, lot, quantity, is_mirrored)
    expect row.contains("only {lot.can_give(is_mirrored)} of {quantity}")
      == (lot.can_give(is_mirrored) < quantity)

    if not row.starts_with("{lot.name(at)} ") {
      expect columns < 80 or tui.display_width(lot.name(at)) > 30
      expect not ["Stone", "Slabs", "Largest"].any(title => list.text().contains(title))
    }
  }
}

test "at any width from 40 columns, an open block says if it's short" (
  lot: Lot,
  columns: Columns,
  quantity: Quantity,
  is_mirrored: Bool,
) {
  open = frame_of(file_of_lots([lot]), order_keys(quantity, is_mirrored) + "\r", (columns, 12))
  title = lines(open).first_where(line => line.contains("Block L0-")) else panic("it isn't open")
  expect title.contains("only {lot.can_give(is_mirrored)} of {quantity}")
    == (lot.can_give(is_mirrored) < quantity)
}

// Presses the key until the selection stops, and returns the name of each block that was in view.
fn seen_by_paging(edit running: Running, key: Str) -> Set<Text> {
  var seen = Set<Text>(), frame = running.press("")
  loop {
    seen.extend(rows(frame).map(row => "{row.cut(' ').0}"))
    before = selected(frame)
    frame = running.press(key)
    if selected(frame) == before { return seen }
  }
}

// The first 16 fill an order for 16 pairs. The others fall short, and take two lines each.
fn forty_blocks() -> Text {
  blocks = List.filled_by(40, at => {
    plain_block("CA-2026-{(at + 1).zero_pad(3)}", if at < 16 { 8 } else { 6 }, "Calacatta Borghini")
  })

  header + blocks.join("")
}

test "paging shows every block where the rows go from one line to two" {
  var running = Running.new(forty_blocks())
  _ = running.press("m1200x600\t16")
  expect seen_by_paging(edit running, page_down).size == 40
  expect selected(running.press("")) == "CA-2026-040"
  expect seen_by_paging(edit running, page_up).size == 40
  expect selected(running.press("")) == "CA-2026-001"
}

test "a page is as far as the rows that fit on the screen with the selected one" {
  var running = Running.new(forty_blocks())
  _ = running.press("m1200x600\t16")
  stops = [page_down, page_down, page_down, page_up].map(key => selected(running.press(key)))
  expect stops == ["CA-2026-016", "CA-2026-023", "CA-2026-030", "CA-2026-023"]
}

// A run of blocks whose rows are alike, and so take the same number of lines.
data Batch { lot: Lot, blocks: BatchSize }
type BatchSize = Int where 4 <= it <= 12
type ScreenRows = Int where 11 <= it <= 26
type NarrowColumns = Int where 40 <= it <= 90

test "paging either way shows every block, however many lines each takes" (
  batches: [Batch; 3],
  size: (NarrowColumns, ScreenRows),
  quantity: Quantity,
  is_mirrored: Bool,
) {
  set_time_limit(120s)
  lots = batches.flat_map(batch => List.filled(batch.blocks, batch.lot))
  var running = Running.new(file_of_lots(lots), size)
  _ = running.press(order_keys(quantity, is_mirrored))
  expect seen_by_paging(edit running, page_down).size == lots.size
  expect seen_by_paging(edit running, page_up).size == lots.size
}
