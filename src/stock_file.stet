// Reads the stock from CSV, with a row for each slab. README.md describes the columns.
//
// A guess here could sell flawed stone, so one mistake refuses the whole file.
import csv
import unicode
import ./geometry { Distance, Rect, max_millimetres }
import ./stock { Block, Face, Slab, SlabNumber, Veins }
import ./stock_format {
  Row, are_the_columns, are_whole, is_blank, is_stock_in, is_stock_of, lists_flaws, marks_flaw,
}

const required_columns: List<Text> = ["block", "slab", "length", "height", "veins", "trim", "flaws"]
const optional_columns: List<Text> = ["stone", "face"]

pub data Mistake { line: Size, message: Text }

// A block whose rows are still being read. They may come in any order.
data PartialBlock { stone: Text, slabs: Map<SlabNumber, Slab> = Map() }

type PartialStock {
  blocks: Map<Text, PartialBlock> = Map(),
  names_by_key: Map<Text, Text> = Map(),
  rows: ProofOnly<List<Row>> = proof_only([]),  // those that have been read
}
  claim holds_rows(@blocks, @rows)
  claim every name, _ in @blocks { @names_by_key.get(key_of(name)) == name }

// Whether the blocks hold just the slabs that the rows describe.
spec fn holds_rows(blocks: Map<Text, PartialBlock>, rows: [Row]) -> Bool {
  every row in rows {
    row.is_blank() or any name, block in blocks {
      any _, slab in block.slabs { row.is_for(name, block.stone, slab) }
    }
  }
    and every name, block in blocks {
      every _, slab in block.slabs {
        any row in rows { row.is_for(name, block.stone, slab) }
      }
    }
}

// Returns the blocks in the order that they first appear.
pub fn parse(text: Str) -> List<Block> {
  claim if succeeds { is_stock_in(result, text, separator_of(text)) }

  read_blocks(text, separator_of(text)) catch csv.ParseError(problem) {
    fail Mistake { line: problem.line, message: "{problem.kind.message()}" }
  }
}

// Only the header shows the separator, since a list of flaws has semicolons of its own.
fn separator_of(text: Str) -> csv.Separator {
  (header, _) = text.trim_prefix("\u{feff}").trim_start().cut('\n')
  csv.guess_separator(header)
}

fn read_blocks(text: Str, separator: csv.Separator) -> List<Block> {
  claim if succeeds { is_stock_in(result, text, separator) }

  var reader = csv.named_reader(text, separator)

  // The header is the table's first row, and the reader has the others left.
  proof csv.table_splits_at_first_record(reader.names, csv.without_bom(text, true), separator)
  spec table = csv.table_of(csv.without_bom(text, true), separator)
  spec written = reader.names
  reader.rename_columns(name => name.trim().lower_ascii())
  check_columns(reader)
  prove written == table[0]
  prove reader.names == written.map(name => name.trim().lower_ascii())
  prove are_the_columns(reader.names)
  prove rows_left(reader) == table[1..].map(cells => Row { columns: reader.names, cells })
  read_rows(edit reader)
}

// Whether the reader has read the header, and skips empty lines.
spec fn has_header(reader: csv.Reader) -> Bool { reader.names.size > 0 and not reader.is_exact() }

spec fn rows_left(reader: csv.Reader) -> [Row] {
  csv.table_of(reader.remaining(), reader.separator_byte())
    .map(cells => Row { columns: reader.names, cells })
}

fn read_rows(edit reader: csv.Reader) -> List<Block> {
  proved require has_header(reader)
  claim if succeeds {
    are_whole(rows_left(old reader)) and is_stock_of(result, rows_left(old reader))
  }

  var stock = PartialStock {}
  while next_row(edit reader) {
    invariant has_header(reader) and stock.rows + rows_left(reader) == rows_left(old reader)

    stock.add_row(reader)
  }

  stock.finished()
}

fn next_row(edit reader: csv.Reader) -> Bool {
  proved require has_header(reader)
  claim has_header(reader)
  claim if succeeds and result {
    rows_left(old reader) == [row_at(reader)] + rows_left(reader)
      and reader.row.size == reader.names.size
  }

  claim if succeeds and not result { rows_left(old reader).size == 0 }

  reader.next()
}

fn PartialStock.finished(self) -> List<Block> {
  claim is_stock_of(result, @rows) by {
    // Names that are equal once they're lowered have the same key, and a key has just one name.
    prove every later in 0..result.size {
      every earlier in 0..later {
        result[earlier].name.lower_ascii() != result[later].name.lower_ascii()
      }
    }
  }

  @blocks.map((name, partial) => Block {
    name,
    stone: partial.stone,
    slabs: partial.slabs.values().sorted_by(slab => slab.number),
  })
}

// An unknown column is refused too, since it might hold more flaws.
fn check_columns(reader: csv.Reader) {
  for name in required_columns {
    if not reader.names.has(name) { fail mistake(reader, "the column \"{name}\" is missing") }
  }

  known = required_columns + optional_columns
  for name in reader.names {
    if not known.has(name) {
      fail mistake(reader, "the column \"{name}\" isn't one of {known.join(", ")}")
    }
  }
}

fn PartialStock.add_row(edit self, reader: csv.Reader) {
  claim if succeeds { @rows == old @rows + [row_at(reader)] }

  if reader.row.all(content => content.is_blank()) {
    @rows = proof_only(@rows + [row_at(reader)])
    return
  }

  name = read_name(reader, "block")
  check_name(edit @names_by_key, name, reader)
  stone = read_name(reader, "stone")
  slab = read_slab(reader)

  edit partial = @blocks.get_or_insert(name, PartialBlock { stone })
  if partial.stone != stone {
    fail mistake(reader, "block {name} is \"{stone}\" here, but was \"{partial.stone}\" above")
  }

  if partial.slabs.has(slab.number) {
    fail mistake(reader, "block {name} already has a slab {slab.number}")
  }

  partial.slabs[slab.number] = slab
  @rows = proof_only(@rows + [row_at(reader)])
}

// Two names that read the same would split a block, with little on the screen to show why.
fn check_name(edit names_by_key: Map<Text, Text>, name: Str, reader: csv.Reader) {
  claim if succeeds { names_by_key.get(key_of(name)) == name }
  claim every key, earlier in old names_by_key { names_by_key.get(key) == earlier }

  key = key_of(name)
  if key.is_empty() { fail mistake(reader, "the block has no name") }
  earlier = names_by_key.get_or_insert(key, name)
  if earlier != name {
    slip = difference(name, earlier)
    fail mistake(reader, "block \"{name}\" differs from \"{earlier}\" above only in {slip}")
  }
}

// Folding covers A to Z too, but lowering them first lets that be proved without Unicode's tables.
fn key_of(name: Str) -> Text { unicode.fold_simple(look_of(name.lower_ascii())) }

// Says what sets apart two names that have the same key.
fn difference(name: Str, other: Str) -> Str {
  if look_of(name) == look_of(other) { return "spacing or hidden characters" }
  if unicode.equals_no_case(name, other) { return "upper and lower case" }
  "case, and in spacing or hidden characters"
}

// Returns what a reader sees of a name: its words, however their accents were typed.
fn look_of(name: Str) -> Text {
  var visible = ""
  for character in name.chars {
    if not unicode.is_default_ignorable(character) { visible.push_char(character) }
  }

  unicode.nfd(unicode.words(visible).join(" "))
}

// Two stray quotes, such as ditto marks, make one cell of all that's between them. In any other
// column that's unreadable, but a name could hide whole rows.
fn read_name(reader: csv.Reader, column: Str) -> Text {
  claim if succeeds { result == row_at(reader).cell(column) }

  if reader.get(column) is some(written) and written.has('\n') {
    fail mistake(reader, "{column} runs on into the next line, so look for a stray quote")
  }

  cell(reader, column)
}

fn read_slab(reader: csv.Reader) -> Slab {
  claim if succeeds { row_at(reader).describes(result) }

  number = cell(reader, "slab").parse_digits(10)
    else fail mistake(reader, "slab has to be a whole number, for its place in the sawing order")
  veins = Veins.from_name(cell(reader, "veins").lower_ascii())
    else fail mistake(reader, "veins has to be horizontal, vertical, diagonal or undirected")
  length = millimetres(reader, "length", least: 1)
  height = millimetres(reader, "height", least: 1)
  trim = millimetres(reader, "trim", least: 0)

  bare = Slab { number, length, height, veins, trim, flaws: [], measured_on: read_face(reader) }
  Slab { ..bare, flaws: read_flaws(reader, cell(reader, "flaws"), bare) }
}

// Returns the flaws as they're seen from the front.
fn read_flaws(reader: csv.Reader, entries: Str, slab: Slab) -> List<Rect> {
  claim if succeeds { lists_flaws(entries, slab.length, slab.measured_on, result) }

  var flaws = List<Rect>()
  spec all = entries.parts(';')
  for entry in entries.split(';') {
    invariant _rest.remaining().size <= all.size
      and _rest.remaining() == all[all.size - _rest.remaining().size..]
    invariant every at in 0..all.size - _rest.remaining().size {
      is_blank(all[at])
        or any flaw in flaws { marks_flaw(all[at], slab.length, slab.measured_on, flaw) }
    }

    if not entry.is_blank() { flaws.push(read_flaw(reader, entry, slab)) }
  }

  flaws
}

fn read_face(reader: csv.Reader) -> Face {
  name = cell(reader, "face").lower_ascii()
  if name.is_empty() { return :front }
  Face.from_name(name) else fail mistake(reader, "face has to be front or back")
}

fn read_flaw(reader: csv.Reader, written: Str, slab: Slab) -> Rect {
  claim if succeeds { marks_flaw(written, slab.length, slab.measured_on, result) }

  entry = written.trim()
  [some(left), some(bottom), some(length), some(height)] = distances(entry) else fail mistake(
    reader,
    "the flaw \"{entry}\" isn't four whole numbers: left bottom length height",
  )

  if length == 0 or height == 0 {
    fail mistake(reader, "the flaw \"{entry}\" has to be at least 1 mm each way")
  }

  flaw = Rect.between(left, bottom, left + length, bottom + height)
  if flaw is some(marked) and slab.outline().contains(marked) {
    return if slab.measured_on is :back { marked.mirrored(slab.length) } else { marked }
  }

  fail mistake(reader, "the flaw \"{entry}\" reaches outside its slab")
}

fn distances(entry: Str) -> List<Distance?> {
  claim result.size == entry.word_list().size
  claim every at, word in entry.word_list() {
    if result[at] is some(number) { parsed_int(word) == number }
  }

  entry.words().map(distance)
}

fn millimetres(reader: csv.Reader, column: Str, least: Distance) -> Distance {
  if distance(cell(reader, column)) is some(number) and number >= least { return number }
  range = "{least} to {max_millimetres.with_commas()}"
  fail mistake(reader, "{column} has to be a whole number of millimetres, from {range}")
}

fn distance(digits: Str) -> Distance? {
  claim if result is some(number) { parsed_int(digits) == number }

  Distance.of(try digits.parse_digits(10))
}

// An optional column that's left out reads as blank.
fn cell(reader: csv.Reader, column: Str) -> Text {
  claim result == row_at(reader).cell(column)

  (reader.get(column) else "").trim()
}

spec fn row_at(reader: csv.Reader) -> Row { Row { columns: reader.names, cells: reader.row } }

fn mistake(reader: csv.Reader, message: Str) -> Mistake { Mistake { line: reader.line, message } }
