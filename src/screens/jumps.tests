// Right and Left in an open block, from wherever scrolling has got to.
import extra/tui { Frame, Style }
import ./keys { down, end, home, left, page_down, right }
import ./reading { lines }
import ./session { Running, frame_of }
import ./stocks { block_file, sample }

// What's inside the open block's border, above the legend. Blank stone is seen by its color, so
// it's given a dot.
fn view_of(frame: Frame) -> List<List<Char>> {
  drawn = frame.runs().map(runs => {
    runs
      .map(run => if run.style.background == Style {}.background {
        run.text
      } else {
        run.text.replace(" ", ".")
      })
      .join("")
  })

  title = drawn.find_where(line => line.starts_with("╭ Block")) else panic("no block is open")
  legend = drawn.find_where(line => line.contains("░░.trim") or line.contains("░░ trim"))
    else panic("it has no legend")
  drawn[title + 1..legend].map(
    line => copy line.replace("┃", " ").char_list()[2..frame.columns - 2]
  )
}

// Splits a row into what's under each title, of which a wide screen has more than two.
fn pages_in(row: [Char]) -> List<Text> {
  count = 2 * max(row.size / 76, 1)
  List.filled_by(
    count,
    at => row[at * (row.size / count)..].first_items(row.size / count)
      .map(glyph => "{glyph}")
      .join(""),
  )
}

// Such as "3 back", for a pair's left page.
fn name_in(page: Str) -> Text? {
  [number, face, ..] =
    (try page.cut_text("Slab ").1).replace(",", "").words().list() else return none
  "{number} {face}"
}

fn top_left(frame: Frame) -> Text? { name_in(pages_in(view_of(frame)[0])[0]) }

test "Right and Left bring the next and the previous pair to the top, on any screen" {
  size = each((80, 24), (80, 100), (200, 50))
  keys = "1200x600\t12c8m\r"
  expect lines(frame_of(sample, keys, size))[5].starts_with("✓ Slab 1, back")
  expect lines(frame_of(sample, keys + right, size))[5].starts_with("✓ Slab 3, back")
  expect lines(frame_of(sample, keys + right + left, size))[5].starts_with("✓ Slab 1, back")
}

// The number of the slab at the top left.
fn top_slab(keys: Str) -> Text {
  stock = block_file(List.filled(4, "1000,300,horizontal,0,,front"))
  top_left(frame_of(stock, keys, (80, 16)))?.cut(' ').0 else panic("no title is there")
}

test "they go a slab at a time, at any quantity, and stop at the ends" {
  keys = each("", "1000x300", "1000x300\t3") + "\r"
  expect [1, 2, 3, 4].map(presses => top_slab(keys + right.repeat(presses))) == ["2", "3", "4", "4"]
  expect top_slab(keys + right.repeat(4) + left) == "3" and top_slab(keys + left) == "1"
}

test "a jump starts from wherever scrolling has got to, and a new order from the top" {
  expect top_slab("\r{right}{right}{right}{home}{right}") == "2"
  expect top_slab("\r{right}{down}{right}") == "3"
  expect top_slab("\r{right}\t") == "2" and top_slab("\r{right}v") == "1"
}

test "the slab that was jumped to stays at the top left when the screen changes size" {
  var running = Running.new(sample)
  _ = running.press("1200x600\t12\r{right}{right}")
  for size in [(80, 24), (200, 60), (80, 24)] { expect top_left(running.resize(size)) == "3 front" }
}

test "a blank row at the top isn't part of the slabs before it" {
  (keys, name) = each(
    ("m1200x600\t12\r{end}{left}", "3 back"),
    ("\r{page_down}{right}", "4 front"),
    ("m2400x900\r{page_down}{right}", "3 back"),
  )
  expect top_left(frame_of(sample, keys)) == name
}

// Every slab or pair in order, and for each row, the first of them that has anything in it.
data Contents { names: List<Text> = [], firsts: List<Int?> = [] }

fn contents_of(rows: [List<Char>]) -> Contents {
  var contents = Contents {}, owners = List<Int>()
  for row in rows {
    pages = pages_in(row)
    titles = pages.filter_map(page => name_in(page))
    if not titles.is_empty() { owners.clear() }
    for at, name in titles {
      is_right_page = at > 0 and titles[at - 1].ends_with("back")
      if not is_right_page { contents.names.push(name) }
      owners.push(contents.names.size - 1)
    }

    contents.firsts.push(pages.find_where(page => not page.is_blank()).map(at => owners[at]))
  }

  contents
}

fn top_left_after(take running: Running, key: Str) -> Text? {
  var tried = running
  top_left(tried.press(key))
}

// Scrolls through the block a row at a time, and tries both keys from each place.
fn expect_jumps(stock: Str, keys: Str, size: (Int, Int)) {
  var running = Running.new(stock, size)
  var view = view_of(running.press(keys))
  var rows = copy view, landings = List<(Text?, Text?)>()
  loop {
    landings.push((top_left_after(running, left), top_left_after(running, right)))
    next = view_of(running.press(down))
    if next == view { break }
    view = next
    rows.push(view[view.size - 1])
  }

  expect view == view_of(frame_of(stock, keys + end, size))
  Contents { names, firsts } = contents_of(rows)
  for top, (after_left, after_right) in landings {
    first = firsts[top..top + view.size].filter_map(seen => seen).min() else panic("it's all blank")
    expect after_left == names[max(first - 1, 0)]
    expect after_right == names[min(first + 1, names.size - 1)]
  }
}

// Slab 4 has far more panels than slab 3, and a taller picture. Only some have a trim to draw.
test "the keys count from the first slab in view, even if that's on the right" {
  set_time_limit(120s)
  slabs = [
    "900,600,horizontal,0", "900,600,horizontal,10", "900,300,horizontal,0",
    "2800,1900,horizontal,10", "900,600,horizontal,0",
  ]
  stock = block_file(slabs.map(slab => "{slab},,front"))
  expect_jumps(stock, "\r\t99\t\t800x250", (each(50, 80, 160), 20))
}

table Shape | cells: Str {
  small     | "900,300"
  tall      | "900,1500"
  large     | "2500,1300"
}

table Trim | millimetres: Int {
  bare     | 0
  thin     | 10
  broad    | 140
}

type Demand = no_order | one | many
type Columns = Int where 40 <= it <= 170
type Rows = Int where 17 <= it <= 22

test "they count from the first slab or pair in view, for any slabs and any screen" (
  slabs: [(Shape, Trim); 4],
  demand: Demand,
  is_mirrored: Bool,
  size: (Columns, Rows),
) {
  set_time_limit(120s)
  stock =
    block_file(slabs.map(((shape, trim)) => "{shape.cells},horizontal,{trim.millimetres},,front"))

  order = match demand {
    :no_order => ""
    :one => "800x250"
    :many => "\t20\t\t800x250"
  }

  expect_jumps(stock, "\r" + (if is_mirrored { "m" } else { "" }) + order, size)
}
