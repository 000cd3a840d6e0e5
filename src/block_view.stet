// The screen for an open block, which draws each slab, or each pair as an open book.
import extra/term_ui as ui
import extra/tui { Run, Style }
import ./order { Order }
import ./picture { Paint, Scale }
import ./stock { Block, Face, Slab }
import ./survey { Finding, Outcome }
import ./wording

// Slabs are drawn two abreast, and a wide screen has two more for each of these widths.
const columns_for_two = 76

// A title, the verdict, and a blank row under the picture.
const caption_rows = 3

// One face of a slab. A book's left page is pushed against the spine.
data Page { slab: read Slab, outcome: read Outcome, face: Face, is_left_page: Bool = false }

pub fn show(block: Block, findings: [Finding], order: Order?) {
  ui.panel(wording.block_title(block, findings, order), height: :fill, padding: (1, 0), () => {
    shows_pairs = order?.is_mirrored else false
    ui.with_size((columns, rows) => gallery(block, findings, shows_pairs, columns, rows))
    legend()
  })
}

fn gallery(block: Block, findings: [Finding], shows_pairs: Bool, columns: Size, rows: Size) {
  pages_abreast = 2 * max(columns / columns_for_two, 1)
  findings_abreast = if shows_pairs { pages_abreast / 2 } else { pages_abreast }
  page_width = max(columns / pages_abreast - 1, 1)  // This leaves gaps, and room for a scrollbar.
  scale = picture.scale_to_fit(block.slabs, page_width, rows - caption_rows)

  ui.scroll_list("slabs", findings.size.ceil_div(findings_abreast), position => {
    shown = findings[position * findings_abreast..].first_items(findings_abreast)
    var pages = List<Page>()
    for finding in shown { pages.append(pages_of(block, finding)) }
    shelf(pages, page_width, scale)
  })
}

// The saw passed between the first slab's back and the second one's front, so those are the faces
// that mirror each other. A slab by itself is shown as it was measured.
fn pages_of(block: Block, finding: Finding) -> List<Page> {
  first = Page { slab: block.slabs[finding.stack.first], outcome: finding.outcome, face: :back }
  if finding.stack.last == finding.stack.first {
    return [Page { ..first, face: first.slab.measured_on }]
  }

  second = Page { slab: block.slabs[finding.stack.last], outcome: finding.outcome, face: :front }
  [Page { ..first, is_left_page: true }, second]
}

// Draws pages side by side, with their bottom edges in line.
fn shelf(pages: [Page], page_width: Size, scale: Scale) {
  ui.row(gap: 1, () => {
    for page in pages { ui.column(width: :fixed(page_width), () => caption(page)) }
  })

  rows =
    pages.map(page => picture.size_of(page.slab, scale).1).max() else panic("a shelf isn't empty")
  ui.canvas(height: :fixed(rows + 1), (edit frame) => {
    for position, page in pages {
      drawn = picture.draw(page.slab, page.outcome, scale, page.face)
      indent = if page.is_left_page { max(page_width - drawn.columns, 0) } else { 0 }
      frame.put_frame(position * (page_width + 1) + indent, rows - drawn.rows, drawn)
    }
  })
}

fn caption(page: Page) {
  (mark, verdict, style) = match page.outcome {
    :no_order => ("", wording.slab_summary(page.slab), Style {})
    :fits(cut, _) => ("✓ ", wording.position(cut.panel, page.face), Style { color: :green })
    :misfit(reason) => ("✗ ", "{reason.message}", Style { color: :red })
  }

  align: ui.Align = if page.is_left_page { :right } else { :left }
  ui.label("{mark}{wording.slab_title(page.slab, page.face)}", Style { bold: true }, align)
  ui.text(verdict, style, align)
}

fn legend() {
  var runs = List<Run>()
  for paint in Paint.all {
    swatch = "{picture.glyph_of(paint, :horizontal)}".repeat(2)
    runs.push(Run { text: swatch, style: picture.style_of(paint) })
    runs.push(Run { text: " {paint.name}  " })
  }

  ui.styled_text(runs, wraps: false)
}
