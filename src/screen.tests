// Follows a stock file all the way to the screen, and reads that as a cutter would.
import ./model { Patch, Sketch, Sketches, Wish, file_of, places, without_repeats }
import ./session { frame_of }
import ./stock { Face }

const home = "\x1b[H"
const down = "\x1b[B"

// The model's squares are 2 mm, so that each is drawn as two columns of one row.
const unit = 2

// No caption is this long, and no page is this narrow.
const caption_columns = 30

// The slabs or pairs of a block that the model can cut the panel from, in sawing order.
fn suitable_stacks(
  sketches: [Sketch],
  name: Str,
  wish: Wish,
  is_mirrored: Bool,
) -> List<List<Sketch>> {
  slabs = sketches.filter(sketch => sketch.block.name == name).sorted_by(sketch => sketch.number)
  var stacks = List<List<Sketch>>()
  for slab in slabs {
    if not is_mirrored { stacks.push([slab]) }
    for other in slabs {
      if is_mirrored and other.number == slab.number + 1 { stacks.push([slab, other]) }
    }
  }

  stacks.filter(stack => not places(stack, wish).is_empty())
}

type Screen { lines: List<List<Char>> }

// The keys start from an empty order. The screen is tall enough that nothing is scrolled away.
fn Screen.after(keys: Str, stock: Str, columns: Int) -> Screen {
  Screen {
    lines: frame_of(stock, keys, (columns, 70)).text().lines().map(line => line.char_list()),
  }
}

fn Screen.text(self, row: Int, column: Int, count: Int) -> Text {
  @lines[row][column..].first_items(count).map(glyph => "{glyph}").join("")
}

fn Screen.words(self, row: Int) -> List<Text> {
  @text(row, 0, @lines[row].size).replace("│", "").words().map(word => "{word}")
}

// The row and column where each suitable slab's title starts, in reading order.
fn Screen.ticks(self) -> List<(Int, Int)> {
  var ticks = List<(Int, Int)>()
  for row, glyphs in @lines {
    for column, glyph in glyphs {
      if glyph == '✓' { ticks.push((row, column)) }
    }
  }

  ticks
}

// The row that the pictures under these titles stand on, which depends on the tallest of them.
fn Screen.floor_under(self, row: Int) -> Int {
  words = @words(row)
  var tallest = 0
  for at, word in words {
    if word == "×" { tallest = max(tallest, squares(words[at + 1])) }
  }

  row + 2 + tallest
}

fn squares(word: Str) -> Int {
  millimetres = word.to_int() else panic("{word} isn't a number")
  expect millimetres % unit == 0
  millimetres / unit
}

// Follows a caption's numbers on the named face. Returns the panel as it's seen from the front.
fn panel_marked_by(verdict: Str, sketch: Sketch, face: Face) -> Patch {
  [near, far, "from", edge, low, high, "up"] =
    verdict.replace("–", " ").words().list() else panic("can't read {verdict}")
  expect edge == "left," or edge == "right,"
  ends = [squares(near), squares(far) - 1].map(on_tape => {
    sketch.turned(face, if edge == "left," { on_tape } else { sketch.length - 1 - on_tape })
  })

  across = squares(far) - squares(near)
  Patch { x: min(ends[0], ends[1]), y: squares(low), across, up: squares(high) - squares(low) }
}

// Checks the caption and the picture of one slab of a stack, and returns the panel that they show.
fn Screen.read_page(self, tick: (Int, Int), stack: [Sketch], half: Int, panels: [Patch]) -> Patch {
  sketch = stack[half]
  is_left_page = stack.size == 2 and half == 0
  face: Face = if stack.size == 1 { sketch.face } else if is_left_page { :back } else { :front }

  (row, column) = tick
  title = "✓ Slab {sketch.number}, {face.name}, {sketch.length * unit} × {sketch.height * unit}"
  expect @text(row, column, title.char_count()) == title

  // A left page's numbers and picture end where its title does, and any other's start there.
  title_end = column + title.char_count()
  verdict_start = if is_left_page { title_end - caption_columns } else { column }
  panel = panel_marked_by(@text(row + 1, verdict_start, caption_columns), sketch, face)
  expect panels.has(panel)

  picture_start = if is_left_page { title_end - 1 - sketch.length * unit } else { column + 1 }
  floor = @floor_under(row)
  for y in 0..sketch.height {
    for millimetre in 0..sketch.length * unit {
      x = sketch.turned(face, millimetre / unit)
      glyphs = if sketch.is_flawed(x, y) {
        "╳"
      } else if not sketch.is_kept(x, y) {
        "░"
      } else if panel.has(x, y) {
        "═║#"
      } else if panels.any(other => other.has(x, y)) {
        "·"
      } else {
        ` ~¦/\,`
      }

      expect glyphs.contains(@text(floor - y, picture_start + millimetre, 1))
    }
  }

  panel
}

fn expect_screens(sketches: [Sketch], wish: Wish, is_mirrored: Bool, columns: Int) {
  stock = file_of(sketches, unit)
  vein_keys = match wish.direction {
    :lengthwise => ""
    :crosswise => "v"
    :either => "vv"
  }

  mirror_key = if is_mirrored { "m" } else { "" }
  order_keys = "{wish.length * unit}x{wish.width * unit}{vein_keys}{mirror_key}"

  var names = List<Text>()
  for sketch in sketches { names.push_unique(sketch.block.name) }

  list = Screen.after(order_keys, stock, columns)
  rows = List
    .filled_by(list.lines.size, row => list.words(row))
    .filter(words => words.size > 1 and words[1].starts_with("stone-"))
  listed = names.filter(name => not suitable_stacks(sketches, name, wish, is_mirrored).is_empty())
  expect rows.map(words => words[0]) == listed

  for position, name in listed {
    stacks = suitable_stacks(sketches, name, wish, is_mirrored)
    numbers = stacks.map(stack => stack.map(sketch => "{sketch.number}").join("+"))
    expect rows[position][6..].join(" ") == numbers.join(", ")

    // The selection may have left the top while the order was typed.
    open = Screen.after(order_keys + home + down.repeat(position) + "\r", stock, columns)
    expect open.words(4)[1..4] == ["Block", "{name},", "stone-{name}:"]
    expect open.words(4)[4] == "{stacks.size}"

    ticks = open.ticks()
    halves = if is_mirrored { 2 } else { 1 }
    expect ticks.size == stacks.size * halves
    for at, stack in stacks {
      panels = places(stack, wish)
      marked = List.filled_by(
        halves,
        half => open.read_page(ticks[at * halves + half], stack, half, panels),
      )
      expect marked.first() == marked.last()
    }
  }
}

type Columns = Int where 80 <= it <= 170

test "the list, the numbers and the pictures all agree with the stone" (
  sketches: Sketches,
  wish: Wish,
  is_mirrored: Bool,
  columns: Columns,
) {
  expect_screens(without_repeats(sketches), wish, is_mirrored, columns)
}

// Slabs that are drawn at random seldom make a pair.
test "so do those of consecutive slabs with the same veins" (
  drawn: [Sketch; 4],
  wish: Wish,
  columns: Columns,
) {
  sketches =
    List.filled_by(4, at => Sketch { ..drawn[at], block: :a, number: 4 - at, veins: :horizontal })
  expect_screens(sketches, wish, is_mirrored: true, columns)
}
