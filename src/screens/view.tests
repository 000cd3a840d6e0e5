import extra/term_ui as ui
import extra/tui { Frame }
import ./keys { backspace, down, end, escape, left, right }
import ./reading { rows }
import ./session { frame_of, screen_after }
import ./stocks { block_file, three_blocks }

fn rows_after(keys: Str) -> List<Text> { rows(frame_of(three_blocks, keys)) }

test "every block is listed until there's a size" {
  keys = each("", "2000x")
  expect screen_after(keys).contains("In stock: 3 blocks")
  expect rows_after(keys)
    == ["A Carrara 4 3000 × 1800", "B Nero 2 2500 × 1500", "C Verde 1 2200 × 1400"]
}

test "typing a size narrows the blocks" {
  expect screen_after("2000x600").contains("Suitable: 2 of 3 blocks")
  expect screen_after("2000x600")
    .contains("One panel of 2000 × 600 mm, veins along the 2000 mm side")
  expect rows_after("2000x600") == ["A Carrara 4 3000 × 1800 1, 2, 3, 5", "C Verde 1 2200 × 1400 7"]
}

test "m asks for a mirrored pair, and then for one panel again" {
  expect rows_after("2000x600m") == ["A Carrara 4 3000 × 1800 2+3"]
  expect screen_after("2000x600mm") == screen_after("2000x600")
}

test "v goes through the vein directions" {
  expect screen_after("2000x600v").contains("veins along the 600 mm side")
  expect rows_after("2000x600v") == ["B Nero 2 2500 × 1500 1, 2"]
  expect rows_after("2000x600vv").size == 3
  expect screen_after("2000x600vvv") == screen_after("2000x600")
}

test "the size can be corrected, cleared or pasted" {
  keys = each("2000x6009{backspace}", "5x5c2000x600", "\x1b[200~2000x600\r\x1b[201~")
  expect screen_after(keys) == screen_after("2000x600")
}

test "a size in metres is refused, and not read as millimetres" {
  expect screen_after("2.4x1.2").contains("Type two whole numbers of mm")
  expect not screen_after("2.4x1.2").contains("Suitable")
}

test "a size with a stray key is refused, and not read as its digits" {
  screen = screen_after(each("96\"x36\"", "24OOx9OO", "8ft x 3ft", "2400x900/30", "2000-2400x900"))
  expect screen.contains("Type two whole numbers of mm") and not screen.contains("Suitable")
}

test "every character that isn't a command goes into the size" {
  key = each(
    List.filled_by(95, at => Char(u8(32 + at))) + ['×', '½', '\u{2033}', '’', '–', '٢', 'é']
  )
  if key is 'c' | 'v' | 'm' | 'r' | 'q' { return }
  expect screen_after("24{key}0", size: (80, 8)).contains("Size 24{key}0_")
}

test "the key help fits in one row of 80 columns" {
  shared = "tab field  c clear  v veins  m mirror  r reread  q quit"
  expect screen_after("").lines()[23].trim() == "↑↓ choose  enter open  {shared}"
  expect screen_after("\r").lines()[23].trim() == "↑↓←→ move  escape back  {shared}"
}

test "Backspace works on a terminal that sends it as Ctrl-H" {
  expect screen_after("2000x6009\x08") == screen_after("2000x600")
}

test "Tab goes round the fields, and typing, Backspace and c act on just the current one" {
  open = each("", "\r")
  fields_after = screen_after(open + "20x10\t129{backspace}\t7c3\t0").lines()[1].words().list()
  expect fields_after[1..7] == ["Size", "20x100_", "Quantity", "12", "Saw", "3"]
  expect screen_after(open + "20x10\t\x1b[200~12\x1b[201~").contains("12 panels of 20 × 10 mm")
  expect screen_after(open + "20x10\t12c\t\t") == screen_after(open + "20x10")
}

test "the screen says what the empty fields mean, and the longest usual order fits" {
  expect screen_after("").contains("an empty Quantity is 1, and an empty Saw is 5 mm")
  expect screen_after("2400x1200\t999\t50m").lines()[1].contains("Cut mirrored pair")
}

test "on a narrow screen, the order takes another row and nothing in it is cut short" {
  screen = screen_after("2400x1200\t999\t50m", size: (each(44, 60, 79), 24))
  for setting in [
    "Size 2400x1200", "Quantity 999", "Saw 50_", "Veins lengthwise", "Cut mirrored pair",
  ] {
    expect screen.contains(setting)
  }
}

test "a bad quantity or saw is named, and no block is called suitable" {
  (keys, name) = each(("\t0", "Quantity"), ("\t2x", "Quantity"), ("\t\t51", "Saw"))
  expect screen_after("2000x600{keys}").contains("{name}: Type a whole number")
  expect screen_after("2000x600{keys}").contains("In stock: 3 blocks")
  expect rows_after("2000x600{keys}") == rows_after("")
}

test "an open block draws each slab, with where to cut it" {
  screen = screen_after("2000x600\r", size: (80, 50))
  for number in [1, 2, 3, 5] {
    expect screen.contains("✓ Slab {number}, front, 3000 × 1800")
  }

  expect screen.contains("910–2910 from left, 50–650 up")
  expect screen.contains("50–2050 from left, 50–650 up")
}

test "a block can be looked at before there's an order" {
  screen = screen_after("m\r")
  expect screen.contains("Block A, Carrara: 4 slabs")
    and screen.contains("1 flaw, horizontal veins")
  expect screen.count("═") == 2  // These are in the legend.
}

test "a pair is opened like a book, with its panels mirrored about the spine" {
  drawn = screen_after("2000x600m\r").lines()
  expect drawn[5].contains("✓ Slab 2, back, 3000 × 1800 ✓ Slab 3, front, 3000 × 1800")
  expect drawn[6].contains("50–2050 from right, 50–650 up 50–2050 from left, 50–650 up")

  spine = 39
  panel_rows = drawn.filter(line => line.contains("═══")).map(line => line.char_list())
  expect panel_rows.size >= 3
  for cells in panel_rows {
    for step in 1..=37 {
      expect (cells[spine - step] == '═') == (cells[spine + step] == '═')
    }
  }
}

test "the pairs and slabs that don't suit are further down, with their reasons" {
  screen = screen_after("2000x600m\r", size: (80, 60))
  expect screen.contains("✗ Slab 1, back") and screen.contains("Flaws are in the way")
  expect screen_after("2000x600m\r{end}").contains("No neighbouring slab in stock")
}

test "an open block follows the order as it changes, from the top" {
  expect screen_after("2000x600\r{end}m") == screen_after("2000x600m\r")
  expect screen_after("2000x600\rv").contains("Block A, Carrara: 0 suitable slabs")
}

test "a slab that was measured on its back is shown from the back" {
  stock = block_file(["3000,1800,horizontal,50,2500 0 500 1800,back"])
  screen = screen_after("2000x600\r", stock: stock)
  expect screen.contains("Slab 1, back") and screen.contains("500–2500 from right")
  expect screen.contains("══╳╳")
}

type Side = Int where 0 <= it <= 90
type Press = Int where 0 <= it < 17

test "no keys or screen size make it panic" (presses: List<Press>, columns: Side, rows: Side) {
  keys = ["1", "600", "x", "2000x600", "c", "v", "m", "\r", escape, backspace, down, end][..]
    + ["\t", right, left, "2000x600\t12\r", "90x60\t999\r"]
  _ = screen_after(presses.first_items(12).map(press => keys[press]).join(""), (columns, rows / 3))
}

test "scrolling reaches every slab of a large block" {
  set_time_limit(120s)
  (mirror_key, face) = each(("", "front"), ("m", "back"))

  // Slab 12 suits no order, and comes last, in a row of its own.
  stock = block_file(List.filled(10, "3000,1800,horizontal,50,,front"))
    + "A,,12,100,100,horizontal,0,,front"
  var seen = ""
  for presses in 0..=160 by 8 {
    seen.add(screen_after("2000x600{mirror_key}\r{down.repeat(presses)}", stock: stock))
  }

  for number in 1..=9 { expect seen.contains("✓ Slab {number}, {face}") }
  expect seen.contains("✓ Slab 10, front") and seen.contains("✗ Slab 12, front")
}

test "on a narrow screen, the numbers wrap and none is cut short" {
  words = screen_after("2000x600\r", size: (each(24, 30, 40, 50, 60), 40))
    .replace("–", " ")
    .words()
    .map(word => "{word}")
  for word in ["910", "2910", "left,", "50", "650", "up"] { expect words.has(word) }
}
