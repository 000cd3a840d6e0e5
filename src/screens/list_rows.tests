// What the list's heading and rows say, and what gives way when they're short of room.
import extra/tui { Frame }
import ./lots { Columns, Lot, Quantity, file_of_lots, order_keys }
import ./reading { answers, heading, lines, rows }
import ./session { frame_of, screen_after }
import ./stocks { block_file, block_rows, header, long_names, plain_block, sample, three_blocks }

test "it says so when there's nothing to list" {
  expect screen_after("9000x600").contains("No block can fill this order")
  expect screen_after("", stock: three_blocks.lines()[0]).contains("has no slabs")
}

test "Largest goes by area, whichever slabs suit the order" {
  stock = block_file(["3000,1000,horizontal,0,,front", "2000,1600,horizontal,0,,front"])
  expect rows(frame_of(stock, "")) == ["A 2 2000 × 1600"]
  expect rows(frame_of(stock, "2500x900")) == ["A 2 2000 × 1600 1"]
}

test "the list has the blocks that fill the order, and then those that fall short" {
  list = frame_of(sample, "1200x600\t12")
  expect heading(list).contains("Suitable: 4 of 8 blocks")
  expect answers(list) == [
    "CA-114 1, 2, 3, 4",
    "CA-131 1, 2, 3, 4",
    "ST-207 4, 7",
    "PA-402 1, 2, 4",
    "ST-212 only 7 of 12: 1, 3, 5",
    "NM-340 only 7 of 12: 11, 12, 13, 14",
  ]
}

test "a mirrored order counts pairs" {
  list = frame_of(sample, "1200x600\t12c8m")
  expect lines(list)[2].starts_with("8 mirrored pairs of 1200 × 600 mm")
  expect heading(list).contains("Suitable: 2 of 8 blocks")
  expect answers(list) == [
    "CA-114 1+2, 3+4, 5+6",
    "ST-207 3+4, 7+8",
    "PA-402 only 7 of 8: 1+2, 3+4",
    "CA-131 only 6 of 8: 1+2, 3+4",
    "NM-340 only 3 of 8: 11+12, 13+14",
  ]
}

test "a wider saw can leave a block short, and then the heading doesn't count it" {
  stock = block_file(["2005,600,horizontal,0,,front"])
  expect answers(frame_of(stock, "1000x600\t2")) == ["A 1"]
  list = frame_of(stock, "1000x600\t2\t6")
  expect heading(list).contains("Suitable: 0 of 1 block") and answers(list) == ["A only 1 of 2: 1"]
}

test "a block is short if it could fill the order only with flat and upright panels on one slab" {
  stock = block_file(["3000,1800,horizontal,0,,front"])
  list = frame_of(stock, "vv1200x550\t7")
  expect heading(list).contains("Suitable: 0 of 1 block") and answers(list) == ["A only 6 of 7: 1"]
  expect heading(frame_of(stock, "vv1200x550\t7\r"))
    .contains("Block A: only 6 of 7 panels from 1 slab ")
}

test "a slab that's recorded on its side is half of a pair only if the veins may run either way" {
  stock = block_file(["3000,1800,horizontal,30,,front", "1800,3000,vertical,30,,front"])
  expect lines(frame_of(stock, "m1200x600"))[5].starts_with("No block can fill this order")
  expect answers(frame_of(stock, "m1200x600vv")) == ["A 1+2"]
}

// The answer in the row of a block with this many slabs, each of which gives one panel of 1000x600.
fn offered(keys: Str, columns: Int, slabs: Int) -> Text {
  stock = block_file(List.filled(slabs, "1000,600,horizontal,0,,front"), "Carrara")
  answers(frame_of(stock, keys, (columns, 12)))[0].strip_prefix("A ") else panic("it isn't listed")
}

test "a row counts the slabs or pairs that it has no room to name" {
  expect offered("1000x600", 80, slabs: 11) == "1, 2, 3, 4, 5, 6, 7, 8, 9, 10, 11"
  expect offered("1000x600", 80, slabs: 20) == "1, 2, 3, 4, 5, 6, 7, 8, 9, 10, 11 and 9 more"
  expect offered("1000x600m", 80, slabs: 20) == "1+2, 2+3, 3+4, 4+5, 5+6, 6+7 and 13 more"
}

test "at any width, those that are named and those that are counted add up" {
  (named, rest) = offered("1000x600", each(50..=80), slabs: 12).cut_text("and ")
  counted = (rest else "0").trim_suffix(" more").to_int() else panic("the count is cut short")
  numbers = List.filled_by(12 - counted, at => "{at + 1}")
  expect named.trim() == numbers.join(", ")
}

test "long names push out neither the shortfall nor the count of slabs" {
  slabs: List<Text> = List.filled(50, "1000,600,horizontal,0,,front")
  stock = header + block_rows("A".repeat(20), slabs, stone: "B".repeat(20), first: 0)
  expect rows(frame_of(stock, "1000x600\t99"))[0].ends_with("only 50 of 99 / 0, 1 and 48 more")
}

// The list's rows, whichever lines their words are on.
fn unwrapped_rows(frame: Frame) -> List<Text> { rows(frame).map(row => row.replace(" / ", " ")) }

test "long names are shown whole, with the first pair and any shortfall" {
  (keys, answer) = each(("", " 101+102 and 10 more"), ("\t7", " only 6 of 7 101+102 and 5 more"))
  listed = unwrapped_rows(frame_of(long_names(), "m2400x900" + keys, (each(80, 60, 40), 24)))
  expect listed.size == 2
  for at, row in listed {
    expect row.starts_with("Cava Gioia 2026 lot {17 + at} ") and row.ends_with(answer)
  }
}

test "as the screen narrows, Stone is cut and then left out, and then Largest goes" {
  stock = header + plain_block("CA-1", 3, "Calacatta Borghini Extra Select")
  (columns, titles, cells) = each(
    (80, "Stone Slabs Largest", "Calacatta Borghini … 3 3000 × 1800"),
    (49, "Stone Slabs Largest", "Cala… 3 3000 × 1800"),
    (48, "Slabs Largest", "3 3000 × 1800"),
    (43, "Slabs Largest", "3 3000 × 1800"),
    (42, "Slabs", "3"),
  )
  list = frame_of(stock, "1200x600", (columns, 24))
  expect lines(list).has("Block {titles} Suitable slabs")
  expect rows(list) == ["CA-1 {cells} 1, 2, 3"]
}

test "on a narrow screen, each row has its first pair and any shortfall" {
  listed = unwrapped_rows(frame_of(sample, "1200x600\t8m", (each(40, 50), 24)))
  wanted = [
    ("CA-114", " 1+2"),
    ("ST-207", " 3+4"),
    ("PA-402", " only 7 of 8 1+2"),
    ("CA-131", " only 6 of 8 1+2"),
    ("NM-340", " only 3 of 8 11+12"),
  ]
  expect listed.size == wanted.size
  for at, (name, answer) in wanted {
    expect listed[at].starts_with(name) and listed[at].replace(":", "").contains(answer)
    expect listed[at].contains("only") == answer.contains("only")
  }
}

// Checks that the row names its first slab or pair, and names or counts each of the others.
fn expect_stacks(row: Str, lot: Lot, quantity: Int, is_mirrored: Bool) {
  first = lot.first_number()
  stack = if is_mirrored { "{first}+{first + 1}" } else { "{first}" }
  words = row.replace("+ ", "+").words().list()
  named_end = words.find("and") else words.size
  at = words[..named_end].find_last_where(word => word.trim_suffix(",") == stack)
    else panic("{row} lacks {stack}")
  stacks = if quantity == 1 {
    lot.slabs - Int(is_mirrored)
  } else {
    min(quantity, lot.can_give(is_mirrored)).ceil_div(4)
  }

  named = named_end - at
  expect words[named_end..].join(" ")
    == if named == stacks { "" } else { "and {stacks - named} more" }
}

test "at any width from 40 columns, a row has its answer, and its name is the last to give way" (
  lots: [Lot; 3],
  columns: Columns,
  quantity: Quantity,
  is_mirrored: Bool,
) {
  list = frame_of(file_of_lots(lots), order_keys(quantity, is_mirrored), (columns, 30))
  expect rows(list).size == lots.size
  for at, lot in lots {
    row = unwrapped_rows(list).first_where(words => words.starts_with("L{at}-"))
      else panic("it isn't listed")
    expect_stacks(row, lot, quantity, is_mirrored)
    expect row.contains("only {lot.can_give(is_mirrored)} of {quantity}")
      == (lot.can_give(is_mirrored) < quantity)

    if not row.starts_with("{lot.name(at)} ") {
      expect columns < 80 or tui.display_width(lot.name(at)) > 30
      expect not ["Stone", "Slabs", "Largest"].any(title => list.text().contains(title))
    }
  }
}
