// What an open block shows for an order of several: its title, its plan and its other slabs.
import ./lots { Columns, Lot, Quantity, file_of_lots, order_keys }
import ./reading { answers, heading, lines }
import ./session { frame_of, screen_after }
import ./stocks { block_file, long_names, sample }

const tall = (80, 120)

// The titles and what's under them, without the pictures, for a block that's opened after the keys.
fn captions(stock: Str, keys: Str, size: (Int, Int) = tall) -> List<Text> {
  words = ["Slab", "–", "spare", "Flaws", "Too small", "veins would", "neighbouring", "partner"]
  lines(frame_of(stock, keys + "\r", size))[5..]
    .filter(line => words.any(word => line.contains(word)))
}

test "a plan comes first, with its panels numbered through it, and the other slabs are spare" {
  slabs = [1000, 3010, 2005, 3010, 999].map(length => "{length},600,horizontal,0,,front")
  stock = block_file(slabs, "Nero")
  expect heading(frame_of(stock, "1000x600\t5\r")).contains("Block A, Nero: 5 panels from 2 slabs")
  expect captions(stock, "1000x600\t5") == [
    "✓ Slab 2, front, 3010 × 600 ✓ Slab 3, front, 2005 × 600",
    "1: 0–1000 from left, 0–600 up 4: 0–1000 from left, 0–600 up",
    "2: 1005–2005 from left, 0–600 up 5: 1005–2005 from left, 0–600 up",
    "3: 2010–3010 from left, 0–600 up",
    "Slab 1, front, 1000 × 600 Slab 4, front, 3010 × 600",
    "spare spare",
    "✗ Slab 5, front, 999 × 600",
    "Too small once it's trimmed",
  ]
  expect captions(stock, "1000x600\t2").join(" ").count("spare") == 3
  expect heading(frame_of(stock, "1000x600\t10\r")).contains("only 9 of 10 panels from 4 slabs")
}

fn flawed_at_both_ends() -> Text {
  block_file([
    "3010,600,horizontal,0,2005 0 1005 600,front",
    "3010,600,horizontal,0,,front",
    "3010,600,horizontal,0,,front",
    "3010,600,horizontal,0,2005 0 1005 600,back",
  ])
}

test "a pair's halves share their numbers, and each is measured on its own face" {
  expect captions(flawed_at_both_ends(), "1000x600m\t" + each("4", "5")) == [
    "✓ Slab 1, back, 3010 × 600 ✓ Slab 2, front, 3010 × 600",
    "1: 0–1000 from right, 0–600 up 1: 0–1000 from left, 0–600 up",
    "2: 1005–2005 from right, 0–600 up 2: 1005–2005 from left, 0–600 up",
    "✓ Slab 3, back, 3010 × 600 ✓ Slab 4, front, 3010 × 600",
    "3: 1005–2005 from right, 0–600 up 3: 1005–2005 from left, 0–600 up",
    "4: 2010–3010 from right, 0–600 up 4: 2010–3010 from left, 0–600 up",
  ]
}

const partner = "Its partner is in the plan"

test "a slab isn't spare if its only partner is in the plan, before it or after" {
  expect captions(flawed_at_both_ends(), "1000x600m\t3")[4..]
    == ["✗ Slab 1, front, 3010 × 600", partner, "✗ Slab 4, back, 3010 × 600", partner]
}

fn three_plain_slabs() -> List<Text> { List.filled(3, "3010,600,horizontal,0,,front") }

// The columns that are highlighted in the picture of a slab that's alone on its shelf, counted from
// the slab's left edge.
fn highlighted(stock: Str, keys: Str, slab: Int) -> List<Int> {
  drawn = screen_after(keys + "\r", tall, stock).lines()
  title = drawn.find_where(line => line.contains("Slab {slab},")) else panic("it isn't shown")
  var columns = List<Int>()
  for line in drawn[title + 2..] {
    if line.contains("Slab") or line.contains("usable") { break }
    for column, glyph in line.char_list()[3..] {
      if glyph == '·' { columns.push_unique(column) }
    }
  }

  columns.sorted()
}

test "the third of three slabs has lost its partner to a mirrored plan, but is spare otherwise" {
  stock = block_file(three_plain_slabs())
  expect answers(frame_of(stock, "1000x600m\t3")) == ["A 1+2"]
  expect captions(stock, "1000x600m\t3")[4..] == ["✗ Slab 3, front, 3010 × 600", partner]
  expect highlighted(stock, "1000x600m\t3", slab: 3).is_empty()

  expect answers(frame_of(stock, "1000x600\t3")) == ["A 1"]
  expect captions(stock, "1000x600\t3").join(" ").count("spare") == 2
}

test "three slabs in a row are each spare, though they can't all be sold as pairs" {
  stock = block_file(List.filled(5, "3010,600,horizontal,0,,front"))
  expect answers(frame_of(stock, "m1000x600\t3")) == ["A 1+2"]
  expect heading(frame_of(stock, "m1000x600\t3\r")).contains("Block A: 3 pairs from 2 slabs ")
  expect captions(stock, "m1000x600\t3")[4..]
    == [3, 4, 5].flat_map(number => ["Slab {number}, front, 3010 × 600", "spare"])
}

test "only the stone of a pair outside the plan is highlighted" {
  stock = block_file(three_plain_slabs() + ["3010,600,horizontal,0,0 0 2010 600,front"])
  expect captions(stock, "1000x600m\t3")[4..]
    == ["Slab 3, front, 3010 × 600", "spare", "Slab 4, front, 3010 × 600", "spare"]

  // The slab is 35 cells long, and the 24th has the flaw's end.
  expect highlighted(stock, "1000x600m\t3", slab: 3) == List.filled_by(12, at => 23 + at)
  expect highlighted(stock, "1000x600m\t3", slab: 4) == List.filled_by(11, at => 24 + at)
}

test "with a millimetre more of flaw, neither slab is spare, and each has its own reason" {
  stock = block_file(three_plain_slabs() + ["3010,600,horizontal,0,0 0 2011 600,front"])
  expect captions(stock, "1000x600m\t3")[4..] == [
    "✗ Slab 3, front, 3010 × 600",
    partner,
    "✗ Slab 4, front, 3010 × 600",
    "Flaws are in the way",
  ]
  expect highlighted(stock, "1000x600m\t3", slab: each(3, 4)).is_empty()
}

test "a slab that gives no pair has its reason, and a block that gives none stays open" {
  stock = block_file(["1000,600,horizontal,0,,front", "1000,600,vertical,0,,front"])
    + "A,,9,1000,600,horizontal,0,,front"
  open = frame_of(stock, "\r1000x600m\t2", tall)
  expect heading(open).contains("none of 2 pairs")
  expect lines(open).count(line => line == "The veins would run the wrong way") == 2
  expect lines(open).count(line => line == "No neighbouring slab in stock") == 1
}

test "measurements are never broken inside a range" {
  columns = each(24, 31, 40, 47, 50, 56, 63, 70)
  words = lines(frame_of(flawed_at_both_ends(), "1000x600m\t4\r", (columns, 120))).join(" ").words()
  ranges = words.filter(word => word.contains("–"))
  expect ranges.size == 16 and ranges.count(range => range == "0–600") == 8
  expect ranges.count(range => range == "1005–2005") == 4
    and ranges.count(range => range == "2010–3010") == 2
}

test "the sample's pairs give four, three and one" {
  shown = captions(sample, "1200x600\t12c8m")
  expect shown.map(line => line.cut_text(", back").0.cut(':').0)
    == ["✓ Slab 1", "1", "2", "3", "4", "✓ Slab 3", "5", "6", "7", "✓ Slab 5", "8"]
}

test "a long name doesn't push the shortfall out of an open block's title" {
  open = frame_of(long_names(), "m2400x900\t7\r", (each(80, 60, 40), 24))
  expect lines(open)
    .any(line => line.contains("Block Cava Gioia") and line.contains(": only 6 of 7"))
}

test "at any width from 40 columns, an open block says if it's short" (
  lot: Lot,
  columns: Columns,
  quantity: Quantity,
  is_mirrored: Bool,
) {
  open = frame_of(file_of_lots([lot]), order_keys(quantity, is_mirrored) + "\r", (columns, 12))
  title = lines(open).first_where(line => line.contains("Block L0-")) else panic("it isn't open")
  expect title.contains("only {lot.can_give(is_mirrored)} of {quantity}")
    == (lot.can_give(is_mirrored) < quantity)
}
