// The list of blocks: what its rows say, how its columns share the width, and how it's paged.
import extra/term_ui as ui
import extra/tui { Style, display_width }
import ./listing { Match, matches_for }
import ./order { Order }
import ./search { Stack }
import ./stock { Block }
import ./wording

const short = Style { color: :yellow }

// The list, for one stock and one order. Its heading and its columns' widths depend on every row,
// and not just those in view. That's too slow for each frame, so they're worked out once.
pub type BlockTable { pub readonly matches: List<Match>, heading: Text, column_needs: ColumnNeeds }

pub fn BlockTable.new(blocks: [Block], order: Order?) -> BlockTable {
  claim result.matches == matches_for(blocks, order)

  matches = matches_for(blocks, order)
  BlockTable {
    heading: heading_of(blocks, matches, order),
    column_needs: column_needs_of(blocks, matches, order),
    matches,
  }
}

fn heading_of(blocks: [Block], matches: [Match], order: Order?) -> Text {
  in_stock = blocks.size.with_noun("block", "blocks")
  wanted = order else return "In stock: {in_stock}"
  "Suitable: {matches.count(found => not found.falls_short(wanted))} of {in_stock}"
}

// `blocks` and `order` are those that it was made for.
pub fn BlockTable.show(self, edit selected: Size, blocks: [Block], order: Order?) {
  ui.panel(@heading, height: :fill, padding: (1, 0), () => {
    if blocks.is_empty() { return ui.text("The stock file has no slabs.") }
    if @matches.is_empty() {
      return ui.text("No block can fill this order. Try a smaller size, or other veins.")
    }

    ui.with_size((columns, rows) => @show_rows(edit selected, blocks, order, columns, rows))
  })
}

fn BlockTable.show_rows(
  self,
  edit selected: Size,
  blocks: [Block],
  order: Order?,
  columns: Size,
  rows: Size,
) {
  widths = @column_needs.fitted(columns - 1)  // The last column is the scrollbar's.

  // The widget would move by as many blocks as the last page had, which may not fit on the next.
  ui.intercept_keys(event => {
    step = match event {
      :key(:page_down, :plain) => 1
      :key(:page_up, :plain) => -1
      else => return false
    }

    // The first row has the titles.
    selected = @page_away(selected, step, rows - 1, found => {
      max(AnswerCell.new(blocks[found.block], found, order).lines(widths.answer).size, 1)
    })

    true
  })

  shown = Column.all.filter(column => widths.of_column(column) > 0)
  titles = shown.map(column => column.title(order))
  selected = ui.table_list(
    "blocks",
    List.filled_by(shown.size, at => ui.TableColumn {
      title: titles[at],
      width: :fixed(widths.of_column(shown[at])),
    }),
    @matches.size,
    selected,
    (row, at) => {
      found = @matches[row]
      block_cell(blocks[found.block], found, order, shown[at], widths)
    },
  )
}

// Returns the furthest block in this direction that fits in these rows together with the selected
// one, or else just the next. So when it's scrolled into view, so are all those on the way.
fn BlockTable.page_away(
  self,
  selected: Size,
  step: Int,
  rows: Int,
  height: fn(Match) -> Int,
) -> Size {
  var reached = selected, at: Int = selected, used = 0
  while @matches.get(at) is some(found) {
    used += height(found)
    if used > rows and reached != selected { break }
    reached = at
    at += step
  }

  reached
}

fn block_cell(block: Block, found: Match, order: Order?, column: Column, widths: Widths) {
  match column {
    :name => ui.label(block.name)
    :stone => ui.label(block.stone)
    :slabs => ui.label("{block.slabs.size}")
    :largest => ui.label(wording.largest_size(block))
    :answer => {
      cell = AnswerCell.new(block, found, order)
      style = if cell.shortfall is none { Style {} } else { short }
      for line in cell.lines(widths.answer) { ui.label(line, style) }
    }
  }
}

// The answer is a block's suitable or planned slabs, and whether it falls short.
type Column = name | stone | slabs | largest | answer

fn Column.title(self, order: Order?) -> Text {
  match self {
    :name => "Block"
    :stone => "Stone"
    :slabs => "Slabs"
    :largest => "Largest"
    :answer => order.map(wording.offers_title) else ""
  }
}

// A column of no width is left out.
data Widths { name: Int, stone: Int = 0, slabs: Int = 0, largest: Int = 0, answer: Int }

fn Widths.of_column(self, column: Column) -> Int {
  match column {
    :name => @name
    :stone => @stone
    :slabs => @slabs
    :largest => @largest
    :answer => @answer
  }
}

// An answer needs `wanted.answer` to keep its slabs on one line, and can wrap down to
// `least_answer`.
data ColumnNeeds { wanted: Widths, least_answer: Int }

const widest_stone = 20

// A column that's cut keeps room for its title.
const narrowest_cut = 5

fn column_needs_of(blocks: [Block], matches: [Match], order: Order?) -> ColumnNeeds {
  var wanted = Widths {
    name: Column.name.title(order).size,
    stone: Column.stone.title(order).size,
    slabs: Column.slabs.title(order).size,
    largest: Column.largest.title(order).size,
    answer: Column.answer.title(order).size,
  }

  var least_answer = 0
  for found in matches {
    block = blocks[found.block]
    wanted.name = max(wanted.name, display_width(block.name))
    wanted.stone = max(wanted.stone, min(display_width(block.stone), widest_stone))
    wanted.slabs = max(wanted.slabs, "{block.slabs.size}".size)
    wanted.largest = max(wanted.largest, wording.largest_size(block).char_count())

    // A shortfall may always take a line of its own.
    cell = AnswerCell.new(block, found, order)
    shortfall = cell.shortfall?.size else 0
    phrases = cell.fewest_words()
    wanted.answer = max(wanted.answer, max(shortfall, phrases.join(" ").size))
    least_answer = max(least_answer, shortfall)
    for phrase in phrases { least_answer = max(least_answer, phrase.size) }
  }

  ColumnNeeds { wanted, least_answer }
}

// Shares out the room, with a gap between each two columns. Stone gives way first, and then Largest
// and Slabs. Then the answer wraps, and only then is the name cut.
fn ColumnNeeds.fitted(self, room: Int) -> Widths {
  Widths { name, stone, slabs, largest, answer } = @wanted
  beside_name = room - name - 1
  beside_slabs = beside_name - slabs - 1
  beside_largest = beside_slabs - largest - 1
  cut_stone = min(stone, beside_largest - answer - 1)

  if cut_stone >= narrowest_cut {
    return Widths { name, stone: cut_stone, slabs, largest, answer: beside_largest - cut_stone - 1 }
  }

  if beside_largest >= answer {
    return Widths { name, slabs, largest, answer: beside_largest }
  }

  if beside_slabs >= answer { return Widths { name, slabs, answer: beside_slabs } }
  if beside_name >= @least_answer { return Widths { name, answer: beside_name } }

  cut_name = max(room - @least_answer - 1, narrowest_cut)
  Widths { name: cut_name, answer: room - cut_name - 1 }
}

// What a row says in its last column, which is nothing until there's an order.
data AnswerCell { block: read Block, stacks: List<Stack>, shortfall: Text? }

fn AnswerCell.new(block: Block, found: Match, order: Order?) -> AnswerCell {
  shortfall = if found.answer is :plan(plan) and order is some(wanted) {
    wording.shortfall(plan, wanted)
  } else {
    none
  }

  AnswerCell { block, stacks: found.stacks(), shortfall }
}

// Takes as many lines as it needs to give any shortfall, name the first slab or pair, and account
// for the others.
fn AnswerCell.lines(self, columns: Int) -> List<Text> {
  shortfall = @shortfall else return @stack_lines(columns)
  lead = "{shortfall}: "
  if wording.stack_list(@stacks, @block, columns - lead.size) is some(beside) {
    return [lead + beside]
  }

  [shortfall] + @stack_lines(columns)
}

fn AnswerCell.stack_lines(self, columns: Int) -> List<Text> {
  if @stacks.is_empty() { return [] }
  if wording.stack_list(@stacks, @block, columns) is some(line) { return [line] }

  // A pair's two numbers may be too long for one line.
  var lines = List<Text>()
  for phrase in take @fewest_words() {
    if phrase.size > columns and phrase.cut('+') is (earlier, some(later)) {
      lines.append(["{earlier}+", later])
    } else {
      lines.push(phrase)
    }
  }

  lines
}

// The least that a row may say of its slabs or pairs, in phrases that can each take a line.
fn AnswerCell.fewest_words(self) -> List<Text> {
  first = @stacks.first() else return []
  wording.with_more(wording.stack_numbers(first, @block), @stacks.size - 1)
}
