// Draws a slab in a terminal's cells.
//
// Every shape fills all the cells that it touches, and flaws are drawn last, so that even a
// hairline crack is seen. Each kind of stone has its own glyph, for terminals with no color.
import extra/tui { Frame, Style }
import ./geometry { Length, Rect }
import ./stock { Face, Slab, Veins }
import ./survey { Outcome }

pub type Paint = trim | stone | usable | panel | flaw

pub table style_of(paint: Paint) -> Style {
  :trim   => Style { color: :numbered(245), background: :numbered(239) }
  :stone  => Style { color: :numbered(245), background: :numbered(253) }
  :usable => Style { color: :numbered(71), background: :numbered(151) }
  :panel  => Style { color: :numbered(77), background: :numbered(22) }
  :flaw   => Style { color: :numbered(224), background: :numbered(160) }
}

pub table glyph_of(paint: Paint, veins: Veins) -> Char {
  :trim   | _           => '░'
  :usable | _           => '·'
  :flaw   | _           => '╳'
  :stone  | :horizontal => '~'
  :stone  | :vertical   => '¦'
  :stone  | :diagonal   => '/'
  :stone  | :undirected => ','
  :panel  | :horizontal => '═'
  :panel  | :vertical   => '║'
  :panel  | _           => '#'
}

// Millimetres in a cell's width. A cell is about twice as tall as it's wide.
pub type Scale = Length

// The trim is usually thinner than a cell, so the picture has one to spare on each side for it.
const margin = 1

// Returns the finest scale at which all these slabs fit. At worst, a slab is one cell.
pub fn scale_to_fit(slabs: [Slab], columns: Int, rows: Int) -> Scale {
  inner_columns = max(columns - 2 * margin, 1)
  inner_rows = max(rows - 2 * margin, 1)
  var scale: Scale = 1
  for slab in slabs {
    scale =
      max(scale, max(slab.length.ceil_div(inner_columns), slab.height.ceil_div(2 * inner_rows)))
  }

  scale
}

// Returns the columns and rows of a slab's picture.
pub fn size_of(slab: Slab, scale: Scale) -> (Int, Int) {
  outline = cells_of(slab.outline(), scale)
  (outline.right + margin, outline.top + margin)
}

// A block of cells, with rows counted from the bottom. It excludes `right` and `top`.
data Cells { left: Int, bottom: Int, right: Int, top: Int }

fn cells_of(rect: Rect, scale: Scale) -> Cells {
  Cells {
    left: margin + rect.left / scale,
    bottom: margin + rect.bottom / (2 * scale),
    right: margin + rect.right.ceil_div(scale),
    top: margin + rect.top.ceil_div(2 * scale),
  }
}

fn Cells.with_margin(self) -> Cells {
  Cells {
    left: @left - margin,
    bottom: @bottom - margin,
    right: @right + margin,
    top: @top + margin,
  }
}

// The paint of each cell as seen from the front, by row and then column.
type Grid { rows: List<List<Paint?>> }

fn Grid.fill(edit self, cells: Cells, paint: Paint) {
  for row in cells.bottom..cells.top {
    for column in cells.left..cells.right { @rows[row][column] = paint }
  }
}

fn paint_slab(slab: Slab, outcome: Outcome, scale: Scale) -> Grid {
  (columns, rows) = size_of(slab, scale)
  var grid = Grid { rows: List.filled(rows, List.filled<Paint?>(columns, none)) }

  grid.fill(cells_of(slab.outline(), scale), :trim)
  if slab.trimmed() is some(trimmed) {
    if slab.trim > 0 { grid.fill(cells_of(trimmed, scale).with_margin(), :trim) }
    grid.fill(cells_of(trimmed, scale), :stone)
  }

  if outcome is :fits(cut, usable) {
    for area in usable { grid.fill(cells_of(area, scale), :usable) }
    grid.fill(cells_of(cut.panel, scale), :panel)
  }

  for flaw in slab.flaws { grid.fill(cells_of(flaw, scale), :flaw) }
  grid
}

// The back is the front's mirror image, cell for cell.
pub fn draw(slab: Slab, outcome: Outcome, scale: Scale, face: Face) -> Frame {
  var frame = Frame.new(size_of(slab, scale))
  for row, paints in paint_slab(slab, outcome, scale).rows {
    for column, cell in paints {
      paint = cell else continue
      glyph = if paint is :stone and not has_vein(slab.veins, column, row) {
        ' '
      } else {
        glyph_of(paint, slab.veins)
      }

      (shown_column, shown_glyph) = match face {
        :front => (column, glyph)
        :back => (frame.columns - 1 - column, if glyph == '/' { '\\' } else { glyph })
      }

      frame.put(shown_column, frame.rows - 1 - row, "{shown_glyph}", style_of(paint))
    }
  }

  frame
}

// Broken streaks suggest the direction of the veins.
fn has_vein(veins: Veins, column: Size, row: Size) -> Bool {
  match veins {
    :horizontal => (column + 5 * row) % 13 < 4
    :vertical => column % 4 == 2 and (column / 4 + row) % 4 != 0
    :diagonal => (column + 5 * row) % 6 == 0
    :undirected => (column * column + 7 * row) % 11 == 3
  }
}
