// The screen for an open block, which draws each slab, or each pair as an open book.
import bytes { Bytes, encode_to, try_decode }
import extra/term_ui as ui
import extra/tui { Run, Style }
import ./cutting { can_cut }
import ./open_block { is_safe_to_cut }
import ./order { Lay, Order }
import ./page { Page, pages_of, shows_face }
import ./picture { Paint, Scale }
import ./scrolling { Place, Stroke }
import ./stock { Block, Face, Slab }
import ./survey { Finding, Outcome }
import ./wording

// Slabs are drawn two abreast, and a wide screen has two more for each of these widths.
const columns_for_two = 76

// A title, the verdict, and a blank row under the picture.
const caption_rows = 3

// A panel's title has a corner and a space on each side.
const around_title = 4

// The finding that Right or Left last brought to the top, which a shelf starts with, and the row
// that's there now.
data Position { jumped_to: Size? = none, top: Place = Place {} }
Position is Bytes

// Whether one of the findings has this outcome, and is shown by this face of this slab.
spec fn is_found(
  block: Block,
  findings: [Finding],
  slab: Slab,
  face: Face,
  outcome: Outcome,
) -> Bool {
  any finding in findings {
    finding.outcome == outcome and shows_face(block, finding.stack, slab, face)
  }
}

pub fn show(block: Block, findings: [Finding], order: Order?) {
  proved require every finding in findings { is_safe_to_cut(finding, block, order) }

  // The harm that must never happen: the cutter is given numbers that don't suit the slab that's
  // named with them.
  claim before caption(page, _) {
    if page.outcome is :fits(cut, _) {
      order is some(wanted) and can_cut(page.slab, wanted, cut.lay, cut.panel)
    }
  }

  claim before caption(page, _) {
    if page.outcome is :planned(_, panels, _) {
      order is some(wanted) and every panel in panels {
        any lay: Lay { can_cut(page.slab, wanted, lay, panel) }
      }
    }
  }

  // No slab is captioned or drawn with another's cut, or from the wrong side.
  claim before caption(page, _) {
    is_found(block, findings, page.slab, page.face, page.outcome)
  }

  claim before picture.draw(slab, outcome, _, face) {
    is_found(block, findings, slab, face, outcome)
  }

  ui.with_size((width, _) => {
    title = wording.block_title(block, findings, order, width - around_title)
    ui.panel(title, height: :fill, padding: (1, 0), () => {
      shows_pairs = order?.is_mirrored else false
      ui.with_size((columns, rows) => gallery(block, findings, shows_pairs, columns, rows))
      legend()
    })
  })
}

fn gallery(block: Block, findings: [Finding], shows_pairs: Bool, columns: Size, rows: Size) {
  pages_abreast = 2 * max(columns / columns_for_two, 1)
  abreast = if shows_pairs { pages_abreast / 2 } else { pages_abreast }
  page_width = max(columns / pages_abreast - 1, 1)  // This leaves gaps, and room for a scrollbar.
  scale = picture.scale_to_fit(block.slabs, page_width, rows - rows_for_caption(findings, rows))

  ui.with_state("slabs", "", Position {}, try_decode<Position>, encode_to<Position>, (edit at) => {
    shelves = Shelves.starting_one_at(at.jumped_to else 0, abreast, findings.size)

    // After a jump, the last shelf fills the screen, so that any of them can be at the top.
    padding = if at.jumped_to is none { 0 } else { rows - caption_rows }
    var heights = Map<Int, Int>()
    first_seen = scrolling.show(
      edit at.top,
      shelves.count(),
      rows,
      position => heights.get_or_insert_by(position, () => {
        least_rows = if position == shelves.count() - 1 { padding } else { 0 }
        shelf_height(pages_on(block, findings, shelves, position), page_width, scale, least_rows)
      }),
      position => shelf(pages_on(block, findings, shelves, position), page_width, scale),
    )

    if jump_key() is some(step) {
      // A screen of a row or two may show nothing at all.
      next = first_seen.map(seen => seen + step) else shelves.start(at.top.item)
      to = next.clamp(0, findings.size - 1)
      item = Shelves.starting_one_at(to, abreast, findings.size).holding(to)
      at = Position { jumped_to: to, top: Place { item } }
    }
  })
}

fn jump_key() -> Int? {
  if ui.is_pressed(:right) { 1 } else if ui.is_pressed(:left) { -1 } else { none }
}

// A plan has a line for each panel. Its pictures make room for those, but only for a few.
fn rows_for_caption(findings: [Finding], rows: Size) -> Int {
  lines =
    findings.map(finding => if finding.outcome is :planned(_, panels, _) { panels.size } else { 1 })
  caption_rows + min((lines.max() else 1) - 1, rows / 8)
}

// How findings are put on shelves. The first shelf has `missing` fewer than the others.
data Shelves { abreast: Int, missing: Int, findings: Size }

fn Shelves.starting_one_at(finding: Int, abreast: Int, findings: Size) -> Shelves {
  Shelves { abreast, missing: (-finding).floor_mod(abreast), findings }
}

fn Shelves.start(self, position: Int) -> Int {
  (position * @abreast - @missing).clamp(0, @findings)
}

fn Shelves.holding(self, finding: Int) -> Int { (finding + @missing).floor_div(@abreast) }
fn Shelves.count(self) -> Int { @holding(@findings - 1) + 1 }

// Each page of this shelf, with the position of its finding.
fn pages_on(
  block: Block,
  findings: [Finding],
  shelves: Shelves,
  position: Int,
) -> List<(Int, Page)> {
  claim every (_, page) in result {
    is_found(block, findings, page.slab, page.face, page.outcome)
  }

  var pages = List<(Int, Page)>()
  for finding in shelves.start(position)..shelves.start(position + 1) {
    for page in pages_of(block, findings[finding]) { pages.push((finding, page)) }
  }

  pages
}

// A shelf has its captions, its pictures in at least `least_rows`, and a blank row.
fn shelf_height(pages: [(Int, Page)], page_width: Size, scale: Scale, least_rows: Int) -> Int {
  var captions = 0
  for (_, page) in pages { captions = max(captions, caption(page, page_width).size) }
  captions + max(tallest_picture(pages, scale), least_rows) + 1
}

fn tallest_picture(pages: [(Int, Page)], scale: Scale) -> Int {
  pages.map(((_, page)) => picture.size_of(page.slab, scale).1).max()
    else panic("a shelf isn't empty")
}

// Draws pages side by side, with their bottom edges in line. A blank row gets no stroke.
fn shelf(pages: [(Int, Page)], page_width: Size, scale: Scale) -> List<Stroke> {
  var strokes = List<Stroke>(), captions = 0
  for position, (owner, page) in pages {
    for row, runs in take caption(page, page_width) {
      column = left_edge(page, position, tui.row_width(runs), page_width)
      strokes.push(Stroke { owner, column, row, runs })
      captions = max(captions, row + 1)
    }
  }

  floor = captions + tallest_picture(pages, scale)
  for position, (owner, page) in pages {
    drawn = picture.draw(page.slab, page.outcome, scale, page.face)
    column = left_edge(page, position, drawn.columns, page_width)
    for row, runs in take drawn.runs() {
      if not runs.is_empty() {
        strokes.push(Stroke { owner, column, row: floor - drawn.rows + row, runs })
      }
    }
  }

  strokes
}

// Where something this wide starts, on the page at this position in its shelf.
fn left_edge(page: Page, position: Int, width: Int, page_width: Size) -> Int {
  position * (page_width + 1) + if page.is_left_page { max(page_width - width, 0) } else { 0 }
}

// Returns the rows above a picture.
fn caption(page: Page, columns: Size) -> List<List<Run>> {
  claim before tui.truncate(content, _) { content.ends_with(page.title()) }
  claim before wrapped(content, _, _) {
    any line in page.verdicts() {
      content
        == if page.outcome is :planned(_, _, _) { wording.folded(line, columns) } else { line }
    }
  }

  (mark, style) = match page.outcome {
    :no_order | :spare(_) => ("", Style {})
    :fits(_, _) | :planned(_, _, _) => ("✓ ", Style { color: :green })
    :misfit(_) => ("✗ ", Style { color: :red })
  }

  title = Run { text: tui.truncate("{mark}{page.title()}", columns), style: Style { bold: true } }
  var rows: List<List<Run>> = [[title]]
  for line in page.verdicts() {
    is_planned = page.outcome is :planned(_, _, _)
    rows.append(
      wrapped(if is_planned { wording.folded(line, columns) } else { line }, style, columns)
    )
  }

  rows
}

fn wrapped(text: Str, style: Style, columns: Size) -> List<List<Run>> {
  var rows = tui.wrap([Run { text, style }], columns)
  for edit row in rows { tui.trim_row_end(edit row) }
  rows
}

fn legend() {
  var runs = List<Run>()
  for paint in Paint.all {
    swatch = "{picture.glyph_of(paint, :horizontal)}".repeat(2)
    runs.push(Run { text: swatch, style: picture.style_of(paint) })
    runs.push(Run { text: " {paint.name}  " })
  }

  ui.styled_text(runs, wraps: false)
}
