// Draws a slab in a terminal's cells.
//
// A flaw takes every cell that it touches, so that even a hairline crack is seen. The panel takes
// only whole cells, so that a flaw beside it doesn't seem to bite into it. Each kind of stone has
// its own glyph, for terminals with no color.
import extra/tui { Frame, Style }
import ./geometry { Distance, Length, Rect }
import ./stock { Face, Slab, Veins }
import ./survey { Outcome }

pub type Paint = trim | stone | usable | panel | flaw

pub table style_of(paint: Paint) -> Style {
  :trim   => Style { color: :numbered(245), background: :numbered(239) }
  :stone  => Style { color: :numbered(245), background: :numbered(253) }
  :usable => Style { color: :numbered(71), background: :numbered(151) }
  :panel  => Style { color: :numbered(77), background: :numbered(22) }
  :flaw   => Style { color: :numbered(224), background: :numbered(160) }
}

pub table glyph_of(paint: Paint, veins: Veins) -> Char {
  :trim   | _           => '░'
  :usable | _           => '·'
  :flaw   | _           => '╳'
  :stone  | :horizontal => '~'
  :stone  | :vertical   => '¦'
  :stone  | :diagonal   => '/'
  :stone  | :undirected => ','
  :panel  | _           => Look.double.glyph(veins)
}

// Panels that touch in a picture get different looks. The first is the usual one. Their glyphs are
// for horizontal veins, vertical ones and any others.
table Look | glyphs: [Char; 3] | background: u8 {
  double   | ['═', '║', '#']   | 22
  thin     | ['─', '│', '+']   | 28
  thick    | ['━', '┃', '%']   | 23
  dashed   | ['╌', '╎', '*']   | 58
}

fn Look.glyph(self, veins: Veins) -> Char {
  @glyphs[
    match veins {
      :horizontal => 0
      :vertical => 1
      :diagonal | :undirected => 2
    }
  ]
}

// Millimetres in a cell's width. A cell is about twice as tall as it's wide.
pub type Scale = Length

// The trim is usually thinner than a cell, so the picture has one to spare on each side for it.
const margin = 1

// Returns the finest scale at which all these slabs fit. At worst, a slab is one cell.
pub fn scale_to_fit(slabs: [Slab], columns: Int, rows: Int) -> Scale {
  inner_columns = max(columns - 2 * margin, 1)
  inner_rows = max(rows - 2 * margin, 1)
  var scale: Scale = 1
  for slab in slabs {
    scale =
      max(scale, max(slab.length.ceil_div(inner_columns), slab.height.ceil_div(2 * inner_rows)))
  }

  scale
}

// Returns the columns and rows of a slab's picture.
pub fn size_of(slab: Slab, scale: Scale) -> (Int, Int) {
  (slab.length.ceil_div(scale) + 2 * margin, slab.height.ceil_div(2 * scale) + 2 * margin)
}

// One direction of a picture: the slab's size that way, its trim, and the size of a cell.
data Axis { size: Length, trim: Distance, cell: Int } where cell >= 1

// Returns the cell that shows a millimetre. Trim is pushed outward, so that it never shares a cell
// with the stone that's kept.
fn Axis.cell_at(self, millimetre: Int) -> Int {
  cell = millimetre.floor_div(@cell)
  if millimetre < @trim { return margin + min(cell, @trim / @cell - 1) }
  if millimetre >= @size - @trim { return margin + max(cell, (@size - @trim).ceil_div(@cell)) }
  margin + cell
}

// A run of cells, which excludes `end`.
data Span { start: Int, end: Int }

fn Axis.cells_touched(self, from: Distance, to: Distance) -> Span {
  Span { start: @cell_at(from), end: @cell_at(to - 1) + 1 }
}

// Returns the cells that show nothing else, or if there are none, those that it touches.
fn Axis.cells_filled(self, from: Distance, to: Distance) -> Span {
  filled = Span { start: @cell_at(from - 1) + 1, end: @cell_at(to) }
  if filled.start < filled.end { filled } else { @cells_touched(from, to) }
}

// Returns the cells that show nothing else, or if there are none, the one at its middle. So panels
// that are as large as a cell never share one.
fn Axis.cells_owned(self, from: Distance, to: Distance) -> Span {
  filled = Span { start: @cell_at(from - 1) + 1, end: @cell_at(to) }
  middle = @cell_at((from + to) / 2)
  if filled.start < filled.end { filled } else { Span { start: middle, end: middle + 1 } }
}

// A cell's part of a numbered panel.
data Tile { number: Int, look: Look, digit: Char? = none }

fn Tile.style(self) -> Style {
  style = Style { ..style_of(:panel), background: :numbered(@look.background) }
  if @digit is none { style } else { Style { ..style, color: :numbered(231), bold: true } }
}

// The paint of each cell as seen from the front, by row from the bottom, and then by column. A
// plan's panels have tiles too, by column and row.
type Grid { across: Axis, up: Axis, rows: List<List<Paint?>>, tiles: Map<(Int, Int), Tile> = Map() }

fn Grid.new(slab: Slab, scale: Scale) -> Grid {
  (columns, rows) = size_of(slab, scale)
  Grid {
    across: Axis { size: slab.length, trim: slab.trim, cell: scale },
    up: Axis { size: slab.height, trim: slab.trim, cell: 2 * scale },
    rows: List.filled(rows, List.filled<Paint?>(columns, none)),
  }
}

fn Grid.fill(edit self, columns: Span, rows: Span, paint: Paint) {
  for row in rows.start..rows.end {
    for column in columns.start..columns.end { @rows[row][column] = paint }
  }
}

fn Grid.cover(edit self, rect: Rect, paint: Paint) {
  columns = @across.cells_touched(rect.left, rect.right)
  @fill(columns, @up.cells_touched(rect.bottom, rect.top), paint)
}

fn Grid.fill_inside(edit self, rect: Rect, paint: Paint) {
  columns = @across.cells_filled(rect.left, rect.right)
  @fill(columns, @up.cells_filled(rect.bottom, rect.top), paint)
}

fn Grid.cells_owned(self, panel: Rect) -> (Span, Span) {
  (@across.cells_owned(panel.left, panel.right), @up.cells_owned(panel.bottom, panel.top))
}

fn Grid.add_panel(edit self, panel: Rect, number: Int) {
  (columns, rows) = @cells_owned(panel)
  var around = List<(Int, Int)>()
  for row in rows.start..rows.end {
    around.extend([(columns.start - 1, row), (columns.end, row)])
  }

  for column in columns.start..columns.end {
    around.extend([(column, rows.start - 1), (column, rows.end)])
  }

  // The looks only run out where panels are smaller than cells.
  taken = around.filter_map(cell => @tiles.get(cell)?.look)
  look = Look.all.first_where(each_look => not taken.has(each_look)) else Look.double
  @fill(columns, rows, :panel)
  for row in rows.start..rows.end {
    for column in columns.start..columns.end { @tiles[(column, row)] = Tile { number, look } }
  }
}

// Writes the number in the panel's middle, if it can be read there whole and apart from any other.
fn Grid.write_number(edit self, panel: Rect, number: Int, face: Face) {
  (columns, rows) = @cells_owned(panel)
  var digits = "{number}".char_list()
  if face is :back { digits.reverse() }  // The picture will be mirrored.
  row = (rows.start + rows.end - 1) / 2
  start = (columns.start + columns.end - digits.size) / 2
  end = start + digits.size
  for column in start..end {
    if @tiles.get((column, row))?.number != number or @rows[row][column] is not some(:panel) {
      return
    }
  }

  if [start - 1, end].any(column => @tiles.get((column, row))?.digit is not none) { return }
  for at, digit in digits { @tiles[(start + at, row)].digit = digit }
}

fn paint_slab(slab: Slab, outcome: Outcome, scale: Scale, face: Face) -> Grid {
  var grid = Grid.new(slab, scale)
  grid.cover(slab.outline(), :trim)
  if slab.trimmed() is some(trimmed) { grid.cover(trimmed, :stone) }
  if outcome is :fits(_, usable) | :planned(_, _, usable) | :spare(usable) {
    for area in usable { grid.cover(area, :usable) }
  }

  if outcome is :fits(cut, _) { grid.fill_inside(cut.panel, :panel) }
  if outcome is :planned(first_number, panels, _) {
    for at, panel in panels { grid.add_panel(panel, first_number + at) }
  }

  for flaw in slab.flaws { grid.cover(flaw, :flaw) }
  if outcome is :planned(first_number, panels, _) {
    for at, panel in panels { grid.write_number(panel, first_number + at, face) }
  }

  grid
}

// The back is the front's mirror image, cell for cell, except that numbers read forward.
pub fn draw(slab: Slab, outcome: Outcome, scale: Scale, face: Face) -> Frame {
  var frame = Frame.new(size_of(slab, scale))
  grid = paint_slab(slab, outcome, scale, face)
  for row, paints in grid.rows {
    for column, cell in paints {
      paint = cell else continue
      (glyph, style) = if paint is :panel and grid.tiles.get((column, row)) is some(tile) {
        (tile.digit else tile.look.glyph(slab.veins), tile.style())
      } else if paint is :stone and not has_vein(slab.veins, column, row) {
        (' ', style_of(paint))
      } else {
        (glyph_of(paint, slab.veins), style_of(paint))
      }

      (shown_column, shown_glyph) = match face {
        :front => (column, glyph)
        :back => (frame.columns - 1 - column, if glyph == '/' { '\\' } else { glyph })
      }

      frame.put(shown_column, frame.rows - 1 - row, "{shown_glyph}", style)
    }
  }

  frame
}

// Broken streaks suggest the direction of the veins.
fn has_vein(veins: Veins, column: Size, row: Size) -> Bool {
  match veins {
    :horizontal => (column + 5 * row) % 13 < 4
    :vertical => column % 4 == 2 and (column / 4 + row) % 4 != 0
    :diagonal => (column + 5 * row) % 6 == 0
    :undirected => (column * column + 7 * row) % 11 == 3
  }
}
