// A slow model of a small quarry, which tries every position and looks at each square of stone. It
// keeps the flaws as they were measured, and shares no code with the program.
import ./order { Direction }
import ./stock { Face, Veins }

pub type BlockName = a | b
pub type Number = Int where 1 <= it <= 4
type Place = Int where 0 <= it < 9
type Side = Int where 5 <= it <= 9
type Trim = Int where 0 <= it <= 1
pub type Span = Int where 1 <= it <= 4
pub type Saw = Int where 0 <= it <= 2

type Marks = List<(Place, Place, Span, Span)> where it.size <= 3

pub data Sketch {
  block: BlockName,
  number: Number,
  length: Side,
  height: Side,
  veins: Veins,
  trim: Trim,
  face: Face,
  marks: Marks,
}

pub type Sketches = List<Sketch> where it.size <= 8

pub data Wish { length: Span, width: Span, direction: Direction }

pub data Patch { x: Int, y: Int, across: Int, up: Int }

pub fn Patch.has(self, x: Int, y: Int) -> Bool { @x <= x < @x + @across and @y <= y < @y + @up }

// The marks are moved and cut short so that they lie on the slab.
pub fn Sketch.flaws(self) -> List<Patch> {
  @marks.map(((left, bottom, across, up)) => {
    (x, y) = (left % @length, bottom % @height)
    Patch { x, y, across: min(across, @length - x), up: min(up, @height - y) }
  })
}

// Turns a column that's counted from the left of this face into one from the front's, or back
// again.
pub fn Sketch.turned(self, face: Face, x: Int) -> Int {
  if face is :back { @length - 1 - x } else { x }
}

// From here on, positions are as seen from the front.
pub fn Sketch.is_flawed(self, x: Int, y: Int) -> Bool {
  @flaws().any(flaw => flaw.has(@turned(@face, x), y))
}

pub fn Sketch.is_kept(self, x: Int, y: Int) -> Bool {
  @trim <= x < @length - @trim and @trim <= y < @height - @trim
}

fn Sketch.is_sound_under(self, panel: Patch) -> Bool {
  for x in panel.x..panel.x + panel.across {
    for y in panel.y..panel.y + panel.up {
      if not @is_kept(x, y) or @is_flawed(x, y) { return false }
    }
  }

  true
}

// Returns every panel that could be cut from all of these slabs.
pub fn places(stack: [Sketch], wish: Wish) -> List<Patch> {
  var panels = List<Patch>()
  for is_turned in [false, true] {
    (across, up) = if is_turned { (wish.width, wish.length) } else { (wish.length, wish.width) }
    needed: Veins = if is_turned == (wish.direction == :lengthwise) {
      :vertical
    } else {
      :horizontal
    }

    if wish.direction != :either and stack.any(sketch => sketch.veins != needed) { continue }
    for x in 0..9 {
      for y in 0..9 {
        panel = Patch { x, y, across, up }
        if stack.all(sketch => sketch.is_sound_under(panel)) { panels.push(panel) }
      }
    }
  }

  panels
}

fn Patch.transposed(self) -> Patch { Patch { x: @y, y: @x, across: @up, up: @across } }

fn is_in_rows(panels: [Patch], saw: Int) -> Bool {
  for at, panel in panels {
    for other in panels[..at] {
      is_apart = if panel.y == other.y {
        (panel.x - other.x).abs() - panel.across >= saw
      } else {
        (panel.y - other.y).abs() - panel.up >= saw
      }

      if not is_apart or panel.across != other.across { return false }
    }
  }

  true
}

// Whether a bridge saw could cut all of these panels from one slab.
pub fn is_layout(panels: [Patch], saw: Int) -> Bool {
  is_in_rows(panels, saw) or is_in_rows(panels.map(panel => panel.transposed()), saw)
}

// Tries each line from this one on, both with what it holds and without.
fn most_from(line: Int, holds: [Int], pitch: Int) -> Int {
  if line >= holds.size { return 0 }
  max(most_from(line + 1, holds, pitch), holds[line] + most_from(line + pitch, holds, pitch))
}

fn most_in_rows(allowed: [Patch], shape: Patch, saw: Int) -> Int {
  rows = List.filled_by(9, y => {
    most_from(
      0,
      List.filled_by(9, x => Int(allowed.has(Patch { ..shape, x, y }))),
      shape.across + saw,
    )
  })

  most_from(0, rows, shape.up + saw)
}

// The most of these panels that could all be cut, lying the same way round, in rows or in columns.
pub fn most_panels(allowed: [Patch], saw: Int) -> Int {
  var shapes = List<Patch>(), most = 0
  for panel in allowed { shapes.push_unique(Patch { ..panel, x: 0, y: 0 }) }
  for shape in shapes {
    in_columns = most_in_rows(allowed.map(panel => panel.transposed()), shape.transposed(), saw)
    most = max(most, max(most_in_rows(allowed, shape, saw), in_columns))
  }

  most
}

// Tries every set of slabs or pairs, given what the one that starts at each place can give. Returns
// the places of the best plan, each with what it gives.
pub fn best_plan(can_give: [Int], is_mirrored: Bool, quantity: Int) -> List<(Int, Int)> {
  var choices: List<List<Int>> = [[]]
  for at in 0..can_give.size {
    free = choices.filter(choice => not (is_mirrored and choice.has(at - 1)))
    choices.append(free.map(choice => choice + [at]))
  }

  best = choices.min_by(choice => {
    (-min(choice.sum(at => can_give[at]), quantity), choice.size, choice[..])
  }) else panic("there's always the empty choice")

  var plan = List<(Int, Int)>()
  for at in best {
    plan.push((at, min(can_give[at], quantity - plan.sum(part => part.1))))
  }

  plan
}

// Keeps the first of any sketches that have the same block and number.
pub fn without_repeats(sketches: [Sketch]) -> List<Sketch> {
  var kept = List<Sketch>()
  for sketch in sketches {
    if not kept.any(other => other.block == sketch.block and other.number == sketch.number) {
      kept.push(sketch)
    }
  }

  kept
}

// Returns the cells of a stock file, with its header, in which a square is `unit` millimetres.
pub fn table_of(sketches: [Sketch], unit: Int = 1) -> List<List<Text>> {
  var table: List<List<Text>> = [
    ["block", "stone", "slab", "length", "height", "veins", "trim", "face", "flaws"],
  ]
  for sketch in sketches {
    flaws = sketch.flaws().map(flaw => {
      [flaw.x, flaw.y, flaw.across, flaw.up].map(squares => "{squares * unit}").join(" ")
    })

    table.push([
      sketch.block.name,
      "stone-{sketch.block.name}",
      "{sketch.number}",
      "{sketch.length * unit}",
      "{sketch.height * unit}",
      sketch.veins.name,
      "{sketch.trim * unit}",
      sketch.face.name,
      flaws.join(";"),
    ])
  }

  table
}

pub fn file_of(sketches: [Sketch], unit: Int = 1) -> Text {
  table_of(sketches, unit).map(cells => cells.join(",")).join("\n")
}
