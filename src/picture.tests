import ./fixtures { block_of, one_panel, plain_slab, rect, slab_with }
import ./model { Sketch, Wish, file_of, places }
import ./layout { best_layout }
import ./order { Order }
import ./stock_file
import ./survey { survey }

fn lines_of(slab: Slab, order: Order?, scale: Scale, face: Face) -> List<Text> {
  outcome = survey(block_of([slab]), order)[0].outcome
  draw(slab, outcome, scale, face).text().lines().map(line => "{line}")
}

fn cracked_slab() -> Slab { slab_with([rect(2200, 800, 2201, 1800)]) }

test "a slab is drawn with its trim, flaw, usable stone and panel" {
  expect lines_of(cracked_slab(), one_panel(1200, 600), 200, :front) == [
    "░░░░░░░░░░░░╳░░░░",
    "░···········╳ ~~░",
    "░···········╳   ░",
    "░···········╳~~ ░",
    "░···············░",
    "░══════·········░",
    "░░░░░░░░░░░░░░░░░",
  ]
}

test "a flaw that touches the panel doesn't bite into its picture" {
  flaws = [rect(900, 0, 1000, 180), rect(2450, 700, 2460, 1800), rect(0, 500, 50, 600)]
  lines = lines_of(slab_with(flaws), one_panel(2400, 900), each(40, 86, 130), :front)
  widths = lines.map(line => line.count("═")).filter(width => width > 0)
  expect widths.size >= 3 and widths.min() == widths.max()
}

test "a panel that's smaller than a cell is still drawn" {
  expect lines_of(cracked_slab(), one_panel(10, 10), 200, :front).join("").count("═") == 1
}

test "the back is the mirror image of the front" {
  front = lines_of(cracked_slab(), one_panel(1200, 600), 70, :front)
  back = lines_of(cracked_slab(), one_panel(1200, 600), 70, :back)
  expect back.map(line => line.char_list()) == front.map(line => line.char_list().reversed())
}

test "diagonal veins meet in a V when the slab is turned over" {
  slab = Slab { ..slab_with([]), veins: :diagonal }
  expect lines_of(slab, none, 100, :front).any(line => line.contains("/"))
  expect lines_of(slab, none, 100, :back).any(line => line.contains("\\"))
}

test "a slab with no trim is drawn with none, and one that's all trim with nothing else" {
  expect not lines_of(Slab { ..slab_with([]), trim: 0 }, none, 100, :front).join("").contains("░")
  ruined = lines_of(Slab { ..slab_with([]), trim: 900 }, none, 100, :front)
  expect ruined.join("").replace("░", "").is_blank()
}

type Room = Int where 3 <= it <= 60

test "any slab fits its room, and shows its smallest flaw" (
  shape: Slab,
  order: Order?,
  columns: Room,
  rows: Room,
  face: Face,
) {
  corner = rect(shape.length - 1, shape.height - 1, shape.length, shape.height)
  slab = Slab { ..shape, flaws: [corner] }
  scale = scale_to_fit([slab], columns, rows)
  size = size_of(slab, scale)
  expect size.0 <= columns and size.1 <= rows
  expect lines_of(slab, order, scale, face).join("").count("╳") == 1
}

type Coarseness = Int where 1 <= it <= 3

// The squares of kept stone that a cell shows. The first row and column are the margin.
fn squares_in(sketch: Sketch, scale: Scale, column: Int, row: Int) -> List<(Int, Int)> {
  var squares = List<(Int, Int)>()
  for x in (column - 1) * scale..column * scale {
    for y in (row - 1) * 2 * scale..row * 2 * scale {
      if sketch.is_kept(x, y) { squares.push((x, y)) }
    }
  }

  squares
}

test "each cell shows what's in its stone" (
  sketch: Sketch,
  wish: Wish,
  scale: Coarseness,
  face: Face,
) {
  block = stock_file.parse(file_of([sketch]))[0]
  order = one_panel(wish.length, wish.width, wish.direction)
  panels = places([sketch], wish)
  proposed = if survey(block, order)[0].outcome is :fits(cut, _) {
    cut.panel
  } else {
    rect(90, 90, 91, 91)
  }

  frame = draw(block.slabs[0], survey(block, order)[0].outcome, scale, face)
  lines = frame.text().lines().map(line => "{line}")
  for row in 0..frame.rows {
    // Blank cells at the ends are left out of the text.
    glyphs = (lines.get(frame.rows - 1 - row) else "").pad_end(frame.columns).char_list()
    for column in 0..frame.columns {
      glyph = glyphs[if face is :back { frame.columns - 1 - column } else { column }]
      squares = squares_in(sketch, scale, column, row)
      is_panel = glyph is '═' | '║' | '#'
      if squares.is_empty() {
        expect glyph is '░' | '╳' | ' '
        continue
      }

      is_flawed = squares.any(((x, y)) => sketch.is_flawed(x, y))
      is_usable = squares.any(((x, y)) => panels.any(panel => panel.has(x, y)))
      in_panel = squares.count(((x, y)) => proposed.overlaps(rect(x, y, x + 1, y + 1)))
      expect glyph != '░' and (glyph == '╳') == is_flawed
      expect (is_panel or glyph == '·') == (is_usable and not is_flawed)
      expect if is_panel { in_panel > 0 } else { in_panel < squares.size }
    }
  }
}

fn plan_lines(slab: Slab, order: Order, first_number: Int, scale: Scale, face: Face) -> List<Text> {
  panels = best_layout([slab], order).panels(order, order.quantity)
  outcome = Outcome.planned(first_number, panels, [slab.outline()])
  draw(slab, outcome, scale, face)
    .text()
    .lines()
    .map(line => "{line.trim()}")
    .filter(line => not line.is_empty())
}

test "a plan's panels are numbered, and read forward from either face" {
  order = Order { ..one_panel(1000, 600), quantity: 3 }
  expect plan_lines(plain_slab(3500, 600), order, 9, 100, :front) == [
    "══════════·═════════·═════════·····", "════9═════·═══10════·═══11════·····",
    "══════════·═════════·═════════·····",
  ]
  expect plan_lines(plain_slab(3500, 600), order, 9, 100, :back)[1]
    == "·····════11═══·════10═══·═════9════"
}

test "panels with no cell between them look different" {
  order = Order { ..one_panel(400, 400), quantity: 5, saw: 0 }
  expect plan_lines(plain_slab(1200, 800), order, 1, 100, :front) == [
    "────════····",
    "─4──═5══····",
    "════────════",
    "═1══─2──═3══",
  ]
}

test "a number is left out if it would be cut short, or run into another" {
  order = Order { ..one_panel(100, 200), quantity: 5, saw: 0 }
  expect plan_lines(plain_slab(500, 200), order, 6, 100, :front) == ["6─8─═"]
}

test "a spare slab shows its usable stone, and no panel" {
  text = draw(plain_slab(400, 200), :spare([rect(0, 0, 200, 200)]), 100, :front).text()
  expect text.count("·") == 2 and not text.contains("═")
}

type CellsWide = Int where 10 <= it <= 45
type SawWidth = Int where 0 <= it <= 12

test "panels as large as a cell are all drawn, and none looks like its neighbour" (
  length: CellsWide,
  half_width: CellsWide,
  saw: SawWidth,
  cracks: [(CellsWide, CellsWide); 2],
) {
  flaws = cracks.map(((x, y)) => rect(3 * x, 3 * y, 3 * x + 1, 3 * y + 9))
  slab = Slab { ..plain_slab(160, 200), flaws }
  order = Order { ..one_panel(length, 2 * half_width), quantity: 999, saw }
  panels = best_layout([slab], order).panels(order, order.quantity)
  tiles = paint_slab(slab, :planned(1, panels, []), 10, :front).tiles
  expect Set.of(tiles.map((_, tile) => tile.number)).size == panels.size
  for (column, row), tile in tiles {
    for cell in [(column + 1, row), (column, row + 1)] {
      other = tiles.get(cell) else continue
      expect other.number == tile.number or other.look != tile.look
    }
  }
}
