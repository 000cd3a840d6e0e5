// Compares the screen with the slow model of the stone. Each test follows a stock file all the way
// there, and reads it as a cutter would.
import ../model {
  Patch, Saw, Sketch, Sketches, Wish, best_plan, file_of, is_layout, most_panels, places,
  without_repeats,
}
import ../stock { Face }
import ./keys { down, home }
import ./reading { lines }
import ./session { frame_of }

// The model's squares are 2 mm, so that each is drawn as two columns of one row.
const unit = 2

// No caption is this long, and no page is this narrow.
const caption_columns = 30

// The slabs or pairs of a block that the model can cut the panel from, in sawing order.
fn suitable_stacks(
  sketches: [Sketch],
  name: Str,
  wish: Wish,
  is_mirrored: Bool,
) -> List<List<Sketch>> {
  slabs = sketches.filter(sketch => sketch.block.name == name).sorted_by(sketch => sketch.number)
  var stacks = List<List<Sketch>>()
  for slab in slabs {
    if not is_mirrored { stacks.push([slab]) }
    for other in slabs {
      if is_mirrored and other.number == slab.number + 1 { stacks.push([slab, other]) }
    }
  }

  stacks.filter(stack => not places(stack, wish).is_empty())
}

// Each row both as its cells, and as its words.
type Screen { cells: List<List<Char>>, lines: List<Text> }

// The keys start from an empty order. The screen is tall enough that nothing is scrolled away.
fn Screen.after(keys: Str, stock: Str, columns: Int) -> Screen {
  frame = frame_of(stock, keys, (columns, 70))
  Screen { cells: frame.text().lines().map(line => line.char_list()), lines: lines(frame) }
}

fn Screen.text(self, row: Int, column: Int, count: Int) -> Text {
  @cells[row][column..].first_items(count).map(glyph => "{glyph}").join("")
}

fn Screen.words(self, row: Int) -> List<Text> { @lines[row].words().map(word => "{word}") }

// The row and column where each suitable slab's title starts, in reading order.
fn Screen.ticks(self) -> List<(Int, Int)> {
  var ticks = List<(Int, Int)>()
  for row, glyphs in @cells {
    for column, glyph in glyphs {
      if glyph == '✓' { ticks.push((row, column)) }
    }
  }

  ticks
}

// The row that the pictures under these titles stand on, which depends on the tallest of them.
fn Screen.floor_under(self, row: Int) -> Int {
  words = @words(row)
  var tallest = 0
  for at, word in words {
    if word == "×" { tallest = max(tallest, squares(words[at + 1])) }
  }

  row + 1 + @lines_under(row) + tallest
}

fn squares(word: Str) -> Int {
  millimetres = word.to_int() else panic("{word} isn't a number")
  expect millimetres % unit == 0
  millimetres / unit
}

// Follows a caption's numbers on the named face. Returns the panel as it's seen from the front.
fn panel_marked_by(verdict: Str, sketch: Sketch, face: Face) -> Patch {
  [near, far, "from", edge, low, high, "up"] =
    verdict.replace("–", " ").words().list() else panic("can't read {verdict}")
  expect edge == "left," or edge == "right,"
  ends = [squares(near), squares(far) - 1].map(on_tape => {
    sketch.turned(face, if edge == "left," { on_tape } else { sketch.length - 1 - on_tape })
  })

  across = squares(far) - squares(near)
  Patch { x: min(ends[0], ends[1]), y: squares(low), across, up: squares(high) - squares(low) }
}

// How many lines are between the titles in this row and their pictures.
fn Screen.lines_under(self, row: Int) -> Int {
  var count = 1
  while @words(row + 1 + count).has("from") { count += 1 }
  count
}

// Checks the caption and the picture of one slab of a stack, and returns the panels that they show.
// A plan's panels have numbers, and each of these has to be there.
fn Screen.read_page(
  self,
  tick: (Int, Int),
  stack: [Sketch],
  half: Int,
  panels: [Patch],
  labels: [Text] = [""],
) -> List<Patch> {
  sketch = stack[half]
  is_left_page = stack.size == 2 and half == 0
  face: Face = if stack.size == 1 { sketch.face } else if is_left_page { :back } else { :front }

  (row, column) = tick
  title = "✓ Slab {sketch.number}, {face.name}, {sketch.length * unit} × {sketch.height * unit}"
  expect @text(row, column, title.char_count()) == title

  // A left page's numbers and picture end where its title does, and any other's start there.
  title_end = column + title.char_count()
  verdict_start = if is_left_page { title_end - caption_columns } else { column }
  marked = List.filled_by(labels.size, at => {
    line = @text(row + 1 + at, verdict_start, caption_columns)
    verdict = line.trim().strip_prefix(labels[at]) else panic("{line} isn't {labels[at]}")
    panel_marked_by(verdict, sketch, face)
  })

  expect marked.all(panel => panels.has(panel))

  picture_start = if is_left_page { title_end - 1 - sketch.length * unit } else { column + 1 }
  floor = @floor_under(row)
  for y in 0..sketch.height {
    for millimetre in 0..sketch.length * unit {
      x = sketch.turned(face, millimetre / unit)
      glyphs = if sketch.is_flawed(x, y) {
        "╳"
      } else if not sketch.is_kept(x, y) {
        "░"
      } else if marked.find_where(panel => panel.has(x, y)) is some(at) {
        if labels[at].is_empty() { "═║#" } else { "═║#─│+━┃%╌╎*{labels[at].trim_chars(":")}" }
      } else if panels.any(other => other.has(x, y)) {
        "·"
      } else {
        ` ~¦/\,`
      }

      expect glyphs.contains(@text(floor - y, picture_start + millimetre, 1))
    }
  }

  marked
}

fn keys_for(wish: Wish, is_mirrored: Bool) -> Text {
  vein_keys = match wish.direction {
    :lengthwise => ""
    :crosswise => "v"
    :either => "vv"
  }

  mirror_key = if is_mirrored { "m" } else { "" }
  "{wish.length * unit}x{wish.width * unit}{vein_keys}{mirror_key}"
}

fn block_names(sketches: [Sketch]) -> List<Text> {
  var names = List<Text>()
  for sketch in sketches { names.push_unique(sketch.block.name) }
  names
}

fn Screen.row_words(self) -> List<List<Text>> {
  List
    .filled_by(@lines.size, row => @words(row))
    .filter(words => words.size > 1 and words[1].starts_with("stone-"))
}

fn stack_name(stack: [Sketch]) -> Text { stack.map(sketch => "{sketch.number}").join("+") }

fn expect_screens(sketches: [Sketch], wish: Wish, is_mirrored: Bool, columns: Int) {
  stock = file_of(sketches, unit)
  order_keys = keys_for(wish, is_mirrored)
  names = block_names(sketches)
  row_words = Screen.after(order_keys, stock, columns).row_words()
  listed = names.filter(name => not suitable_stacks(sketches, name, wish, is_mirrored).is_empty())
  expect row_words.map(words => words[0]) == listed

  for position, name in listed {
    stacks = suitable_stacks(sketches, name, wish, is_mirrored)
    numbers = stacks.map(stack => stack_name(stack))
    expect row_words[position][6..].join(" ") == numbers.join(", ")

    // The selection may have left the top while the order was typed.
    open = Screen.after(order_keys + home + down.repeat(position) + "\r", stock, columns)
    expect open.words(4)[1..4] == ["Block", "{name},", "stone-{name}:"]
    expect open.words(4)[4] == "{stacks.size}"

    ticks = open.ticks()
    halves = if is_mirrored { 2 } else { 1 }
    expect ticks.size == stacks.size * halves
    for at, stack in stacks {
      panels = places(stack, wish)
      marked = List.filled_by(
        halves,
        half => open.read_page(ticks[at * halves + half], stack, half, panels),
      )
      expect marked.first() == marked.last()
    }
  }
}

type Columns = Int where 80 <= it <= 170

test "the list, the numbers and the pictures all agree with the stone" (
  sketches: Sketches,
  wish: Wish,
  is_mirrored: Bool,
  columns: Columns,
) {
  expect_screens(without_repeats(sketches), wish, is_mirrored, columns)
}

// Slabs that are drawn at random seldom make a pair.
test "so do those of consecutive slabs with the same veins" (
  drawn: [Sketch; 4],
  wish: Wish,
  columns: Columns,
) {
  sketches =
    List.filled_by(4, at => Sketch { ..drawn[at], block: :a, number: 4 - at, veins: :horizontal })
  expect_screens(sketches, wish, is_mirrored: true, columns)
}

data Demand { wish: Wish, is_mirrored: Bool, quantity: Several, saw: Saw }
type Several = Int where 2 <= it <= 12

// The slabs or pairs of a block's plan by the model, each with how many panels it gives.
fn model_plan(sketches: [Sketch], name: Str, demand: Demand) -> List<(List<Sketch>, Int)> {
  stacks = suitable_stacks(sketches, name, demand.wish, demand.is_mirrored)
  by_number = List.filled_by(5, number => stacks.find_where(stack => stack[0].number == number))
  can_give = by_number.map(found => {
    if found is some(at) { most_panels(places(stacks[at], demand.wish), demand.saw) } else { 0 }
  })

  best_plan(can_give, demand.is_mirrored, demand.quantity).map(((number, count)) => {
    (stacks[by_number[number] else panic("it gives nothing")], count)
  })
}

fn expect_open_plan(open: Screen, sketches: [Sketch], name: Str, demand: Demand) {
  plan = model_plan(sketches, name, demand)
  ticks = open.ticks()
  halves = if demand.is_mirrored { 2 } else { 1 }
  expect ticks.size == plan.size * halves

  var number = 1
  for at, (stack, count) in plan {
    labels = List.filled_by(count, offset => "{number + offset}:")
    marked = List.filled_by(halves, half => {
      open.read_page(ticks[at * halves + half], stack, half, places(stack, demand.wish), labels)
    })

    expect marked.first() == marked.last() and is_layout(marked[0], demand.saw)
    number += count
  }

  // There are no other panels, and each slab is shown once.
  words = List.filled_by(open.lines.size - 5, row => open.words(5 + row)).flat_map(line => line)
  slabs = sketches.filter(sketch => sketch.block.name == name)
  expect words.count(word => word == "from") == (number - 1) * halves
  expect slabs.all(slab => words.join(" ").count("Slab {slab.number},") == 1)

  // A slab is spare if it suits once the plan's slabs have left the yard. Any other that suited
  // before has lost its partner.
  left = slabs.filter(slab => not plan.any(part => part.0.has(slab)))
  before = suitable_stacks(slabs, name, demand.wish, demand.is_mirrored)
  after = suitable_stacks(left, name, demand.wish, demand.is_mirrored)
  verdicts = left.sorted_by(slab => slab.number).filter_map(slab => {
    if after.any(stack => stack.has(slab)) { return "spare" }
    if before.any(stack => stack.has(slab)) { "partner" } else { none }
  })

  expect words.filter(word => word == "spare" or word == "partner").join(" ") == verdicts.join(" ")
}

fn expect_plans(sketches: [Sketch], demand: Demand, columns: Int) {
  stock = file_of(sketches, unit)
  keys = "{keys_for(demand.wish, demand.is_mirrored)}\t{demand.quantity}\t{demand.saw * unit}"
  listed = block_names(sketches)
    .map(name => (name, model_plan(sketches, name, demand).sum(part => part.1)))
    .filter(((_, given)) => given > 0)
    .sorted_by(((_, given)) => -given)

  list = Screen.after(keys, stock, columns)
  row_words = list.row_words()
  expect list.words(4)[2] == "{listed.count(((_, given)) => given == demand.quantity)}"
  expect row_words.map(words => words[0]) == listed.map(((name, _)) => name)

  for position, (name, given) in listed {
    mark = if given < demand.quantity { "only {given} of {demand.quantity}: " } else { "" }
    numbers = model_plan(sketches, name, demand).map(part => stack_name(part.0))
    expect row_words[position][6..].join(" ") == mark + numbers.join(", ")

    open = Screen.after(keys + home + down.repeat(position) + "\r", stock, columns)
    expect_open_plan(open, sketches, name, demand)
  }
}

test "the plans in the list, their numbers and their pictures all agree with the stone" (
  sketches: Sketches,
  demand: Demand,
  columns: Columns,
) {
  expect_plans(without_repeats(sketches), demand, columns)
}

test "so do the plans of consecutive slabs with the same veins" (
  drawn: [Sketch; 4],
  demand: Demand,
  columns: Columns,
) {
  sketches =
    List.filled_by(4, at => Sketch { ..drawn[at], block: :a, number: 4 - at, veins: :horizontal })
  expect_plans(sketches, demand, columns)
}
