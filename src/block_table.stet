// What the list's rows say, and how its columns share the screen's width.
import extra/tui { display_width }
import ./listing { Match, matches_for }
import ./order { Order }
import ./plan { total }
import ./search { Stack }
import ./stock { Block }
import ./wording

// The list's rows, for one stock and one order. Its columns are sized for all of them, and not just
// those in view. That would be too slow for every frame, so what they need is kept with the rows.
pub data BlockTable { matches: List<Match>, column_needs: ColumnNeeds }

pub fn BlockTable.new(blocks: [Block], order: Order?) -> BlockTable {
  matches = matches_for(blocks, order)
  BlockTable { column_needs: column_needs_of(blocks, matches, order), matches }
}

// The answer is a block's suitable or planned slabs, and whether it falls short.
pub type Column = name | stone | slabs | largest | answer

pub fn Column.title(self, order: Order?) -> Text {
  match self {
    :name => "Block"
    :stone => "Stone"
    :slabs => "Slabs"
    :largest => "Largest"
    :answer => order.map(wording.offers_title) else ""
  }
}

// A column of no width is left out.
pub data Widths { name: Int, stone: Int = 0, slabs: Int = 0, largest: Int = 0, answer: Int }

pub fn Widths.of_column(self, column: Column) -> Int {
  match column {
    :name => @name
    :stone => @stone
    :slabs => @slabs
    :largest => @largest
    :answer => @answer
  }
}

// An answer needs `wanted.answer` to keep its slabs on one line, and can wrap down to
// `least_answer`.
pub data ColumnNeeds { wanted: Widths, least_answer: Int }

const widest_stone = 20

// A column that's cut keeps room for its title.
const narrowest_cut = 5

pub fn column_needs_of(blocks: [Block], matches: [Match], order: Order?) -> ColumnNeeds {
  var wanted = Widths {
    name: Column.name.title(order).size,
    stone: Column.stone.title(order).size,
    slabs: Column.slabs.title(order).size,
    largest: Column.largest.title(order).size,
    answer: Column.answer.title(order).size,
  }

  var least_answer = 0
  for found in matches {
    block = blocks[found.block]
    wanted.name = max(wanted.name, display_width(block.name))
    wanted.stone = max(wanted.stone, min(display_width(block.stone), widest_stone))
    wanted.slabs = max(wanted.slabs, "{block.slabs.size}".size)
    wanted.largest = max(wanted.largest, wording.largest_size(block).char_count())

    stacks = found.stacks()
    first = wording.stack_numbers(stacks.first() else continue, block).size
    rest = if stacks.size > 1 { wording.more(stacks.size - 1).size } else { 0 }
    mark = mark_of(found, order)?.size else 0
    wanted.answer = max(wanted.answer, max(mark, first + Int(rest > 0) + rest))
    least_answer = max(least_answer, max(mark, max(first, rest)))
  }

  ColumnNeeds { wanted, least_answer }
}

// Shares out the room, with a gap between each two columns. Stone gives way first, and then Largest
// and Slabs. Then the answer wraps, and only then is the name cut.
pub fn ColumnNeeds.fitted(self, room: Int) -> Widths {
  Widths { name, stone, slabs, largest, answer } = @wanted
  beside_name = room - name - 1
  beside_slabs = beside_name - slabs - 1
  beside_largest = beside_slabs - largest - 1
  cut_stone = min(stone, beside_largest - answer - 1)

  if cut_stone >= narrowest_cut {
    return Widths { name, stone: cut_stone, slabs, largest, answer: beside_largest - cut_stone - 1 }
  }

  if beside_largest >= answer {
    return Widths { name, slabs, largest, answer: beside_largest }
  }

  if beside_slabs >= answer { return Widths { name, slabs, answer: beside_slabs } }
  if beside_name >= @least_answer { return Widths { name, answer: beside_name } }

  cut_name = max(room - @least_answer - 1, narrowest_cut)
  Widths { name: cut_name, answer: room - cut_name - 1 }
}

fn mark_of(found: Match, order: Order?) -> Text? {
  wanted = try order
  :plan(plan) = found.answer else return none
  if found.falls_short(wanted) { wording.shortfall(total(plan), wanted) } else { none }
}

// Takes as many lines as it needs to give any shortfall, name the first slab or pair, and account
// for the others. It has none until there's an order.
pub fn answer_lines(block: Block, found: Match, order: Order?, columns: Int) -> List<Text> {
  stacks = found.stacks()
  mark = mark_of(found, order) else return stack_lines(stacks, block, columns)
  if wording.stack_list(stacks, block, columns - mark.size - 2) is some(beside) {
    return ["{mark}: {beside}"]
  }

  [mark] + stack_lines(stacks, block, columns)
}

fn stack_lines(stacks: [Stack], block: Block, columns: Int) -> List<Text> {
  first = wording.stack_numbers(stacks.first() else return [], block)
  if wording.stack_list(stacks, block, columns) is some(line) { return [line] }

  // A pair's two numbers may be too long for one line.
  var lines: List<Text> = [first]
  if first.size > columns and first.cut('+') is (earlier, some(later)) {
    lines = ["{earlier}+", later]
  }

  if stacks.size > 1 { lines.push(wording.more(stacks.size - 1)) }
  lines
}
