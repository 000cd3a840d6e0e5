// Scrolling through an open block, by the keys and the wheel, and its scrollbar.
import ./keys { down, end, escape, page_down, page_up, up }
import ./reading { heading, lines }
import ./session { frame_of, screen_after }
import ./stocks { block_file, sample }

test "scrolling reaches every slab of a large block" {
  set_time_limit(120s)
  (mirror_key, face) = each(("", "front"), ("m", "back"))

  // Slab 12 suits no order, and comes last, in a row of its own.
  stock = block_file(List.filled(10, "3000,1800,horizontal,50,,front"))
    + "A,,12,100,100,horizontal,0,,front"
  var seen = ""
  for presses in 0..=160 by 8 {
    seen.add(screen_after("2000x600{mirror_key}\r{down.repeat(presses)}", stock: stock))
  }

  for number in 1..=9 { expect seen.contains("✓ Slab {number}, {face}") }
  expect seen.contains("✓ Slab 10, front") and seen.contains("✗ Slab 12, front")
}

test "a page is all but one of the rows in view, as far as either end" {
  (keys, same) = each(
    (page_down, down.repeat(15)),
    (end + page_up, end + up.repeat(15)),
    (page_down.repeat(9) + up, end + up),
    (down + page_up + down, down),
  )
  expect frame_of(sample, "\r" + keys).text() == frame_of(sample, "\r" + same).text()
}

// The wheel turns over a picture, or over the scrollbar.
fn wheel(button: Int) -> Text { "\x1b[<{button};{each(10, 78)};12M" }

test "the wheel moves three rows" {
  turned = frame_of(sample, "\r" + wheel(65).repeat(2) + wheel(64))
  expect turned.text() == frame_of(sample, "\r" + down.repeat(3)).text()
}

fn thumb(keys: Str, rows: Int = 24) -> List<Int> {
  drawn = frame_of(sample, "\r" + keys, (80, rows)).text().lines()
  List.filled_by(drawn.size, at => at).filter(at => drawn[at].contains("┃"))
}

test "the scrollbar shows how far it's scrolled, unless everything fits" {
  expect thumb("") == [5, 6, 7, 8, 9] and thumb(page_down) == [10, 11, 12, 13, 14]
  expect thumb(end) == [16, 17, 18, 19, 20] and thumb("", rows: 70).is_empty()
}

test "a block opens at its top, wherever it or another was scrolled to" {
  (keys, name) = each(("", "CA-114"), (down, "CA-131"))
  open = frame_of(sample, "1200x600\r{end}{escape}{keys}\r")
  expect heading(open).contains("Block {name},") and lines(open)[5].starts_with("✓ Slab 1, front")
}

test "an open block follows the order as it changes, from the top" {
  expect screen_after("2000x600\r{end}m") == screen_after("2000x600m\r")
  expect screen_after("2000x600\rv").contains("Block A, Carrara: 0 suitable slabs")
}
