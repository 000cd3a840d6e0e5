// The screen for an open block, which draws each slab, or each pair as an open book.
import bytes { encode_to, try_decode }
import extra/term_ui as ui
import extra/tui { Run, Style }
import ./cutting { can_cut }
import ./order { Lay, Order }
import ./page { Page, pages_of, shows_face }
import ./picture { Paint, Scale }
import ./plan_survey { is_safe_to_cut }
import ./stock { Block, Face, Slab }
import ./survey { Finding, Outcome }
import ./wording

// Slabs are drawn two abreast, and a wide screen has two more for each of these widths.
const columns_for_two = 76

// A title, the verdict, and a blank row under the picture.
const caption_rows = 3

// A panel's title has a corner and a space on each side.
const around_title = 4

// Whether one of the findings has this outcome, and is shown by this face of this slab.
spec fn is_found(
  block: Block,
  findings: [Finding],
  slab: Slab,
  face: Face,
  outcome: Outcome,
) -> Bool {
  any finding in findings {
    finding.outcome == outcome and shows_face(block, finding.stack, slab, face)
  }
}

pub fn show(block: Block, findings: [Finding], order: Order?) {
  proved require every finding in findings { is_safe_to_cut(finding, block, order) }

  // The harm that must never happen: the cutter is given numbers that don't suit the slab that's
  // named with them.
  claim before caption(page, _) {
    if page.outcome is :fits(cut, _) {
      order is some(wanted) and can_cut(page.slab, wanted, cut.lay, cut.panel)
    }
  }

  claim before caption(page, _) {
    if page.outcome is :planned(_, panels, _) {
      order is some(wanted) and every panel in panels {
        any lay: Lay { can_cut(page.slab, wanted, lay, panel) }
      }
    }
  }

  // No slab is captioned or drawn with another's cut, or from the wrong side.
  claim before caption(page, _) {
    is_found(block, findings, page.slab, page.face, page.outcome)
  }

  claim before picture.draw(slab, outcome, _, face) {
    is_found(block, findings, slab, face, outcome)
  }

  ui.with_size((width, _) => {
    title = wording.block_title(block, findings, order, width - around_title)
    ui.panel(title, height: :fill, padding: (1, 0), () => {
      shows_pairs = order?.is_mirrored else false
      ui.with_size((columns, rows) => gallery(block, findings, shows_pairs, columns, rows))
      legend()
    })
  })
}

fn gallery(block: Block, findings: [Finding], shows_pairs: Bool, columns: Size, rows: Size) {
  pages_abreast = 2 * max(columns / columns_for_two, 1)
  abreast = if shows_pairs { pages_abreast / 2 } else { pages_abreast }
  page_width = max(columns / pages_abreast - 1, 1)  // This leaves gaps, and room for a scrollbar.
  scale = picture.scale_to_fit(block.slabs, page_width, rows - rows_for_caption(findings, rows))

  // The state is the finding that Right or Left last brought to the top. A shelf starts with it.
  ui.with_state<Size?>("jump", "", none, try_decode<Size?>, encode_to<Size?>, (edit jumped_to) => {
    shelves = Shelves.starting_one_at(jumped_to else 0, abreast)
    count = shelves.holding(findings.size - 1) + 1
    ui.scroll_list("slabs", count, position => {
      end = min(shelves.start(position + 1), findings.size)
      var pages = List<Page>()
      for finding in findings[shelves.start(position)..end] {
        pages.append(pages_of(block, finding))
      }

      // After a jump, the last shelf fills the screen, so that any of them can be at the top.
      is_padded = jumped_to is not none and position == count - 1
      shelf(pages, page_width, scale, if is_padded { rows } else { 0 })
    })

    if jump_key() is some(step) {
      to = (shelves.start(ui.visible_items("slabs").0) + step).clamp(0, findings.size - 1)
      jumped_to = to
      ui.scroll_to("slabs", Shelves.starting_one_at(to, abreast).holding(to))
    }
  })
}

fn jump_key() -> Int? {
  if ui.is_pressed(:right) { 1 } else if ui.is_pressed(:left) { -1 } else { none }
}

// A plan has a line for each panel. Its pictures make room for those, but only for a few.
fn rows_for_caption(findings: [Finding], rows: Size) -> Int {
  lines =
    findings.map(finding => if finding.outcome is :planned(_, panels, _) { panels.size } else { 1 })
  caption_rows + min((lines.max() else 1) - 1, rows / 8)
}

// How findings are put on shelves. The first shelf has `missing` fewer than the others.
data Shelves { abreast: Int, missing: Int }

fn Shelves.starting_one_at(finding: Int, abreast: Int) -> Shelves {
  Shelves { abreast, missing: (-finding).floor_mod(abreast) }
}

fn Shelves.start(self, position: Int) -> Int { max(position * @abreast - @missing, 0) }
fn Shelves.holding(self, finding: Int) -> Int { (finding + @missing).floor_div(@abreast) }

// Draws pages side by side, with their bottom edges in line.
fn shelf(pages: [Page], page_width: Size, scale: Scale, least_rows: Size) {
  ui.row(gap: 1, () => {
    for page in pages {
      ui.column(width: :fixed(page_width), () => caption(page, page_width))
    }
  })

  rows =
    pages.map(page => picture.size_of(page.slab, scale).1).max() else panic("a shelf isn't empty")
  ui.canvas(height: :fixed(1 + max(rows, least_rows - caption_rows)), (edit frame) => {
    for position, page in pages {
      drawn = picture.draw(page.slab, page.outcome, scale, page.face)
      indent = if page.is_left_page { max(page_width - drawn.columns, 0) } else { 0 }
      frame.put_frame(position * (page_width + 1) + indent, rows - drawn.rows, drawn)
    }
  })
}

fn caption(page: Page, columns: Size) {
  claim before ui.label(content, _, _, _, _) { content.ends_with(page.title()) }
  claim before ui.text(content, _, _, _) {
    any line in page.verdicts() {
      content
        == if page.outcome is :planned(_, _, _) { wording.folded(line, columns) } else { line }
    }
  }

  (mark, style) = match page.outcome {
    :no_order | :spare(_) => ("", Style {})
    :fits(_, _) | :planned(_, _, _) => ("✓ ", Style { color: :green })
    :misfit(_) => ("✗ ", Style { color: :red })
  }

  align: ui.Align = if page.is_left_page { :right } else { :left }
  ui.label("{mark}{page.title()}", Style { bold: true }, align)
  for line in page.verdicts() {
    is_planned = page.outcome is :planned(_, _, _)
    ui.text(if is_planned { wording.folded(line, columns) } else { line }, style, align)
  }
}

fn legend() {
  var runs = List<Run>()
  for paint in Paint.all {
    swatch = "{picture.glyph_of(paint, :horizontal)}".repeat(2)
    runs.push(Run { text: swatch, style: picture.style_of(paint) })
    runs.push(Run { text: " {paint.name}  " })
  }

  ui.styled_text(runs, wraps: false)
}
