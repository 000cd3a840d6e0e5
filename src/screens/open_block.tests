// What an open block shows for an order of one panel or pair, or before there's an order.
import ./keys { end }
import ./session { screen_after }
import ./stocks { block_file }

test "a block can be looked at before there's an order" {
  screen = screen_after("m\r")
  expect screen.contains("Block A, Carrara: 4 slabs")
    and screen.contains("1 flaw, horizontal veins")
  expect screen.count("═") == 2  // These are in the legend.
}

test "an open block draws each slab, with where to cut it" {
  screen = screen_after("2000x600\r", size: (80, 50))
  for number in [1, 2, 3, 5] {
    expect screen.contains("✓ Slab {number}, front, 3000 × 1800")
  }

  expect screen.contains("910–2910 from left, 50–650 up")
  expect screen.contains("50–2050 from left, 50–650 up")
}

test "a pair is opened like a book, with its panels mirrored about the spine" {
  drawn = screen_after("2000x600m\r").lines()
  expect drawn[5].contains("✓ Slab 2, back, 3000 × 1800 ✓ Slab 3, front, 3000 × 1800")
  expect drawn[6].contains("50–2050 from right, 50–650 up 50–2050 from left, 50–650 up")

  spine = 39
  panel_rows = drawn.filter(line => line.contains("═══")).map(line => line.char_list())
  expect panel_rows.size >= 3
  for cells in panel_rows {
    for step in 1..=37 {
      expect (cells[spine - step] == '═') == (cells[spine + step] == '═')
    }
  }
}

test "the pairs and slabs that don't suit are further down, with their reasons" {
  screen = screen_after("2000x600m\r", size: (80, 60))
  expect screen.contains("✗ Slab 1, back") and screen.contains("Flaws are in the way")
  expect screen_after("2000x600m\r{end}").contains("No neighbouring slab in stock")
}

test "a slab that was measured on its back is shown from the back" {
  stock = block_file(["3000,1800,horizontal,50,2500 0 500 1800,back"])
  screen = screen_after("2000x600\r", stock: stock)
  expect screen.contains("Slab 1, back") and screen.contains("500–2500 from right")
  expect screen.contains("══╳╳")
}

test "on a narrow screen, the numbers wrap and none is cut short" {
  words = screen_after("2000x600\r", size: (each(24, 30, 40, 50, 60), 40))
    .replace("–", " ")
    .words()
    .map(word => "{word}")
  for word in ["910", "2910", "left,", "50", "650", "up"] { expect words.has(word) }
}
