// Typing the order, and how the screen follows it.
import ./keys { backspace }
import ./reading { answers, heading, lines, rows }
import ./session { frame_of, screen_after }
import ./stocks { block_file, sample, three_blocks }

fn rows_after(keys: Str) -> List<Text> { rows(frame_of(three_blocks, keys)) }

test "every block is listed until there's a size" {
  keys = each("", "2000x")
  expect screen_after(keys).contains("In stock: 3 blocks")
  expect rows_after(keys)
    == ["A Carrara 4 3000 × 1800", "B Nero 2 2500 × 1500", "C Verde 1 2200 × 1400"]
}

test "typing a size narrows the blocks" {
  expect screen_after("2000x600").contains("Suitable: 2 of 3 blocks")
  expect screen_after("2000x600")
    .contains("One panel of 2000 × 600 mm, veins along the 2000 mm side")
  expect rows_after("2000x600") == ["A Carrara 4 3000 × 1800 1, 2, 3, 5", "C Verde 1 2200 × 1400 7"]
}

test "m asks for a mirrored pair, and then for one panel again" {
  expect rows_after("2000x600m") == ["A Carrara 4 3000 × 1800 2+3"]
  expect screen_after("2000x600mm") == screen_after("2000x600")
}

test "v goes through the vein directions" {
  expect screen_after("2000x600v").contains("veins along the 600 mm side")
  expect rows_after("2000x600v") == ["B Nero 2 2500 × 1500 1, 2"]
  expect rows_after("2000x600vv").size == 3
  expect screen_after("2000x600vvv") == screen_after("2000x600")
}

test "lengthwise is along the side that's typed first, even if it's the shorter one" {
  stock = block_file(["3000,1800,horizontal,30,,front"])
  (keys, veins, cut) = each(
    ("600x1200", "veins along the 600 mm side", "30–630 from left, 30–1230 up"),
    ("600x1200v", "veins along the 1200 mm side", "30–1230 from left, 30–630 up"),
  )
  expect lines(frame_of(stock, keys))[2].ends_with(veins)
  expect lines(frame_of(stock, keys + "\r"))[6] == cut
}

test "the size can be corrected, cleared or pasted" {
  keys = each("2000x6009{backspace}", "5x5c2000x600", "\x1b[200~2000x600\r\x1b[201~")
  expect screen_after(keys) == screen_after("2000x600")
}

test "a size in metres is refused, and not read as millimetres" {
  expect screen_after("2.4x1.2").contains("Type two whole numbers of mm")
  expect not screen_after("2.4x1.2").contains("Suitable")
}

test "a size with a stray key is refused, and not read as its digits" {
  screen = screen_after(each("96\"x36\"", "24OOx9OO", "8ft x 3ft", "2400x900/30", "2000-2400x900"))
  expect screen.contains("Type two whole numbers of mm") and not screen.contains("Suitable")
}

test "every character that isn't a command goes into the size" {
  key = each(
    List.filled_by(95, at => Char(u8(32 + at))) + ['×', '½', '\u{2033}', '’', '–', '٢', 'é']
  )
  if key is 'c' | 'v' | 'm' | 'r' | 'q' { return }
  expect screen_after("24{key}0", size: (80, 8)).contains("Size 24{key}0_")
}

test "the key help fits in one row of 80 columns" {
  shared = "tab field  c clear  v veins  m mirror  r reread  q quit"
  expect screen_after("").lines()[23].trim() == "↑↓ choose  enter open  {shared}"
  expect screen_after("\r").lines()[23].trim() == "↑↓←→ move  escape back  {shared}"
}

test "Backspace works on a terminal that sends it as Ctrl-H" {
  expect screen_after("2000x6009\x08") == screen_after("2000x600")
}

test "Tab goes round the fields, and typing, Backspace and c act on just the current one" {
  open = each("", "\r")
  fields_after = screen_after(open + "20x10\t129{backspace}\t7c3\t0").lines()[1].words().list()
  expect fields_after[1..7] == ["Size", "20x100_", "Quantity", "12", "Saw", "3"]
  expect screen_after(open + "20x10\t\x1b[200~12\x1b[201~").contains("12 panels of 20 × 10 mm")
  expect screen_after(open + "20x10\t12c\t\t") == screen_after(open + "20x10")
}

test "the screen says what the empty fields mean, and the longest usual order fits" {
  expect screen_after("").contains("an empty Quantity is 1, and an empty Saw is 5 mm")
  expect screen_after("2400x1200\t999\t50m").lines()[1].contains("Cut mirrored pair")
}

test "on a narrow screen, the order takes another row and nothing in it is cut short" {
  screen = screen_after("2400x1200\t999\t50m", size: (each(44, 60, 79), 24))
  for setting in [
    "Size 2400x1200", "Quantity 999", "Saw 50_", "Veins lengthwise", "Cut mirrored pair",
  ] {
    expect screen.contains(setting)
  }
}

test "a bad quantity or saw is named, and no block is called suitable" {
  (keys, name) = each(("\t0", "Quantity"), ("\t2x", "Quantity"), ("\t\t51", "Saw"))
  expect screen_after("2000x600{keys}").contains("{name}: Type a whole number")
  expect screen_after("2000x600{keys}").contains("In stock: 3 blocks")
  expect rows_after("2000x600{keys}") == rows_after("")
}

test "a bad quantity or saw lists the whole sample" {
  (keys, name) = each(
    ("\t0", "Quantity"),
    ("\t1000", "Quantity"),
    ("\t2x", "Quantity"),
    ("\t\t51", "Saw"),
    ("\t\t3.5", "Saw"),
  )
  list = frame_of(sample, "1200x600{keys}")
  expect lines(list)[2].starts_with("{name}: ") and heading(list).contains("In stock: 8 blocks")
  expect answers(list).size == 8
}

test "an order for one has no plan, and the saw changes none of its cuts" {
  expect answers(frame_of(sample, "1200x600\t0\t51c\t\tc"))[0] == "CA-114 1, 2, 3, 4, 5, 6"
  open = lines(frame_of(sample, "1200x600\r", (80, 80)))
  expect lines(frame_of(sample, "1200x600\r" + each("\t\t50", "\t1"), (80, 80)))[2..] == open[2..]
}
