import unicode
import ./fixtures { rect, slab_with }
import ./model { Sketch, Sketches, file_of, table_of, without_repeats }

const header = "block,slab,length,height,veins,trim,flaws\n"

fn complaint(text: Str) -> Text {
  _ = parse(text) catch e { return "{e.line}: {e.message}" }
  "none"
}

test "a row becomes a slab" {
  blocks = parse(header + "A,7,3000,1800,horizontal,50,100 200 30 40; 2990 0 10 1800\n")
  slab = slab_with([rect(100, 200, 130, 240), rect(2990, 0, 3000, 1800)], 7)
  expect blocks == [Block { name: "A", stone: "", slabs: [slab] }]
}

test "rows are gathered by block, and put in sawing order" {
  rows = ["B,10", "A,2", "B,9", "C,11", "A,1"].map(start => "{start},9,9,vertical,0,\n")
  numbers = parse(header + rows.join(""))
    .map(block => { "{block.name}{block.slabs.map(slab => slab.number)}" })
  expect numbers == ["B[9, 10]", "A[1, 2]", "C[11]"]
}

test "a spreadsheet's habits are accepted" {
  text = "\u{feff}Flaws; Stone;Block;Slab;Length;Height;Veins;Trim\r\n"
    + "\"1 2 3 4;5 6 7 8;\";Carrara; A ;1;3000;1800;Horizontal;50\r\n;;;;;;;\r\n"
  slab = slab_with([rect(1, 2, 4, 6), rect(5, 6, 12, 14)])
  expect parse(text) == [Block { name: "A", stone: "Carrara", slabs: [slab] }]
}

test "the separator is found after a byte-order mark and empty lines" {
  rows = header + "A,1,9,9,vertical,0,\n"
  start = each("", "\u{feff}") + each("", "\n", "\r\n\r\n")
  expect parse(start + rows.replace(",", each(",", ";", "\t", "|"))) == parse(rows)
}

test "a flaw that was measured on the back is moved to its place in the stone" {
  rows = ["back,A,1", "front,A,2", ",A,3"].map(start => "{start},100,50,vertical,0,10 5 20 1\n")
  flaws = parse("face," + header + rows.join(""))[0].slabs.map(slab => slab.flaws[0])
  expect flaws == [rect(70, 5, 90, 6), rect(10, 5, 30, 6), rect(10, 5, 30, 6)]
  expect complaint("face," + header + "rear,A,1,9,9,vertical,0,")
    == "2: face has to be front or back"
}

test "a file may have no slabs, but needs its columns" {
  expect parse(header).is_empty()
  expect complaint("") == `1: the column "block" is missing`
  expect complaint(header.replace("flaws", "flaw")) == `1: the column "flaws" is missing`
  expect complaint("cracks," + header).starts_with(`1: the column "cracks" isn't one of block, `)
}

test "a flaw that can't be read is never skipped" {
  flaw = each("1 2 3", "1 2 3 4 5 6 7 8", "1 2 3 4.5", "-1 2 3 4", "crack", "1 2 3 99999999999")
  expect complaint(header + "A,1,100,50,vertical,0,1 1 1 1; {flaw}")
    == "2: the flaw \"{flaw}\" isn't four whole numbers: left bottom length height"
}

test "a flaw has an area, and lies on its slab" {
  row = header + "A,1,100,50,vertical,0,"
  expect complaint(row + each("5 5 0 9", "5 5 9 0")).ends_with("has to be at least 1 mm each way")
  expect complaint(row + each("91 0 10 1", "0 41 1 10", "1000000000 0 1000000000 1"))
    .ends_with("reaches outside its slab")
}

test "a bad cell is reported with its line" {
  (row, start) = each(
    (",2,9,9,vertical,0,", "the block has no name"),
    ("A,2b,9,9,vertical,0,", "slab has to be a whole number"),
    ("A,1,9,9,vertical,0,", "block A already has a slab 1"),
    ("A,2,0,9,vertical,0,", "length has to be a whole number of millimetres, from 1 to"),
    ("A,2,9,1.8,vertical,0,", "height has to be"),
    ("A,2,9,9,vertical,,", "trim has to be a whole number of millimetres, from 0 to"),
    ("A,2,9,9,sideways,0,", "veins has to be"),
  )
  expect complaint(header + "A,1,9,9,vertical,0,\n" + row).starts_with("3: {start}")
}

test "a row with a cell too few or too many is refused" {
  row = each("A,1,9,9,vertical,0", "A,1,9,9,vertical,0,1 1 1 1,2 2 2 2")
  expect parse(header + row) fails Mistake { line: 2, .. }
}

test "two stones can't share a block's name" {
  text = "stone," + header + "Carrara,A,1,9,9,vertical,0,\nNero,A,2,9,9,vertical,0,\n"
  expect complaint(text) == `3: block A is "Nero" here, but was "Carrara" above`
}

test "any flaws that are written are read back" (flaws: List<Rect>) {
  entries = flaws.map(flaw => {
    "{flaw.left} {flaw.bottom} {flaw.extent().width} {flaw.extent().height}"
  })

  row = "A,1,{max_millimetres},{max_millimetres},diagonal,0,{entries.join(";")}"
  expect parse(header + row)[0].slabs[0].flaws == flaws
}

fn expect_slab(slab: Slab, sketch: Sketch) {
  expect slab.number == sketch.number
    and slab.length == sketch.length
    and slab.height == sketch.height
  expect slab.veins == sketch.veins and slab.trim == sketch.trim and slab.measured_on == sketch.face
  expect slab.flaws.size == sketch.marks.size
  for x in 0..sketch.length {
    for y in 0..sketch.height {
      is_flawed =
        slab.flaws.any(flaw => flaw.left <= x < flaw.right and flaw.bottom <= y < flaw.top)
      expect is_flawed == sketch.is_flawed(x, y)
    }
  }
}

type Separator = comma | semicolon | tab | bar

// The claims would still hold if every file were refused.
test "any stock is accepted, with its rows and columns in any order" (
  drawn: Sketches,
  ranks: [u8; 9],
  separator: Separator,
) {
  sketches = without_repeats(drawn)
  columns = List.filled_by(9, at => at).sorted_by(at => ranks[at])
  lines = table_of(sketches).map(cells => {
    columns.map(at => "\"{cells[at]}\"").join([",", ";", "\t", "|"][Int(separator)])
  })

  var names = List<Text>()
  for sketch in sketches { names.push_unique(sketch.block.name) }

  blocks = parse(lines.join("\n"))
  expect blocks.map(block => block.name) == names
  for block in blocks {
    sawn =
      sketches.filter(sketch => sketch.block.name == block.name).sorted_by(sketch => sketch.number)
    expect block.stone == "stone-{block.name}" and block.slabs.size == sawn.size
    for at, slab in block.slabs { expect_slab(slab, sawn[at]) }
  }
}

test "a slab that's given twice is refused, even if the rows agree" (
  sketch: Sketch,
  others: Sketches,
) {
  sketches = without_repeats([sketch] + others)
  expect complaint(file_of(sketches + [sketch]))
    == "{sketches.size + 2}: block {sketch.block.name} already has a slab {sketch.number}"
}

test "a second column of flaws is refused, however it's spelled" {
  text = each("flaws,", " Flaws,") + header + "1 1 1 1,A,1,9,9,vertical,0,"
  expect parse(text) fails Mistake { line: 1, .. }
}

test "no text makes it panic" (text: Text) {
  _ = complaint(each("", header, header + "A,1,9,9,vertical,0,") + text)
}

test "ditto marks don't join two rows into one" {
  (column, rows) = each(
    ("stone", "B,\",1,9,9,vertical,0,4 0 1 9\nC,\",1,9,9,vertical,0,\n"),
    ("block", "\",Nero,2,9,9,vertical,0,\n\",Nero,3,9,9,vertical,0,\n"),
  )
  text = header.replace("block,", "block,stone,") + "A,Nero,1,9,9,vertical,0,\n" + rows
  expect complaint(text) == "3: {column} runs on into the next line, so look for a stray quote"
}

test "a cell may have a flaw on each of its lines" {
  blocks = parse(header + "A,1,3000,1800,horizontal,50,\"1 2 3 4;\n5 6 7 8\"\n")
  expect blocks[0].slabs == [slab_with([rect(1, 2, 4, 6), rect(5, 6, 12, 14)])]
}

type Slip = ditto | opening_quote | closing_quote | no_slip

test "with stray quotes in any column, a file is refused or has a slab for each line" (
  sketches: [Sketch; 3],
  slips: [Slip; 3],
) {
  column = each(0..9)
  var table = table_of(without_repeats(sketches))
  for row in 1..table.size {
    edit written = table[row][column]
    written = match slips[row - 1] {
      :ditto => "\""
      :opening_quote => "\"{written}"
      :closing_quote => "{written}\""
      :no_slip => written
    }
  }

  blocks = parse(table.map(cells => cells.join(",")).join("\n")) catch _ { return }
  expect blocks.sum(block => block.slabs.size) == table.size - 1
}

test "a name that only looks like an earlier one doesn't start another block" {
  name = each("é 1\u{a0}", "\u{3000}é 1", "é\u{a0}1", "é  1", "é 1\u{200b}", "e\u{301} 1")
  number = each(1, 2)
  text = header + "é 1,1,9,9,vertical,0,4 0 1 9\n{name},{number},9,9,vertical,0,\n"
  expect complaint(text)
    == "3: block \"{name}\" differs from \"é 1\" above only in spacing or hidden characters"
}

test "a name that can't be seen is no name" {
  name = each("\u{a0}", "\u{200b}", "\u{200e} \u{ad}")
  expect complaint(header + "{name},1,9,9,vertical,0,") == "2: the block has no name"
}

// Has slabs 1 and 2, under these names for their block.
fn two_rows(first: Str, second: Str) -> Text {
  header + "{first},1,9,9,vertical,0,\n{second},2,9,9,vertical,0,\n"
}

test "no character that can't be seen splits a block" {
  (before, after) = each(("", "A 1"), ("A", " 1"), ("A 1", ""))
  for code in 0..=0x10ffff {
    hidden = Char.of(u32(code)) else continue
    if not hidden.is_space() and not unicode.is_default_ignorable(hidden) { continue }
    blocks = parse(two_rows("A 1", "{before}{hidden}{after}")) catch _ { continue }
    expect blocks.size == 1
  }
}

test "names that can be told apart are different blocks" {
  expect parse(two_rows("A 1", each("A1", "A-1", "Á 1", "A ¹", "A 01"))).size == 2
  expect parse(two_rows("Maße", "Masse")).size == 2
}

test "a name in the wrong case doesn't start another block" {
  cracked = "ca-1,{each(1, 2)},3000,1800,horizontal,30,1500 0 40 1800\n"
  expect complaint(header + "CA-1,1,3000,1800,horizontal,30,\n" + cracked)
    == `3: block "ca-1" differs from "CA-1" above only in upper and lower case`
}

// The claims cover only A to Z.
test "no letter's case splits a block" {
  for code in 0..=0x1ffff {
    capital = Char.of(u32(code)) else continue
    small = unicode.lower_char(capital)
    if small == capital or unicode.upper_char(small) != capital { continue }
    expect complaint(two_rows("A{capital}1", "A{small}1")).starts_with("3: block ")
  }
}

test "nor does its case together with a slip that can't be seen" {
  (first, second) = each(
    ("CA 1", "ca  1"),
    ("É", "e\u{301}"),
    ("J\u{30c}", "\u{1f0}"),
    ("\u{3aa}\u{301}", "\u{390}"),
  )
  expect complaint(two_rows(first, second))
    == "3: block \"{second}\" differs from \"{first}\" above only in case, and in spacing or "
      + "hidden characters"
}
