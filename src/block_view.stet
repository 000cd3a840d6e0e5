// The screen for an open block, which draws each slab, or each pair as an open book.
import extra/term_ui as ui
import extra/tui { Run, Style }
import ./cutting { can_cut }
import ./order { Order }
import ./page { Page, pages_of, shows_face }
import ./picture { Paint, Scale }
import ./stock { Block, Face, Slab }
import ./survey { Finding, Outcome, is_survey }
import ./wording

// Slabs are drawn two abreast, and a wide screen has two more for each of these widths.
const columns_for_two = 76

// A title, the verdict, and a blank row under the picture.
const caption_rows = 3

// Whether one of the findings has this outcome, and is shown by this face of this slab.
spec fn is_found(
  block: Block,
  findings: [Finding],
  slab: Slab,
  face: Face,
  outcome: Outcome,
) -> Bool {
  any finding in findings {
    finding.outcome == outcome and shows_face(block, finding.stack, slab, face)
  }
}

pub fn show(block: Block, findings: [Finding], order: Order?) {
  proved require is_survey(findings, block, order)

  // The harm that must never happen: the cutter is given numbers that don't suit the slab that's
  // named with them.
  claim before caption(page, _) {
    if page.outcome is :fits(cut, _) {
      order is some(wanted) and can_cut(page.slab, wanted, cut.lay, cut.panel)
    }
  }

  // No slab is captioned or drawn with another's cut, or from the wrong side.
  claim before caption(page, _) {
    is_found(block, findings, page.slab, page.face, page.outcome)
  }

  claim before picture.draw(slab, outcome, _, face) {
    is_found(block, findings, slab, face, outcome)
  }

  ui.panel(wording.block_title(block, findings, order), height: :fill, padding: (1, 0), () => {
    shows_pairs = order?.is_mirrored else false
    ui.with_size((columns, rows) => gallery(block, findings, shows_pairs, columns, rows))
    legend()
  })
}

fn gallery(block: Block, findings: [Finding], shows_pairs: Bool, columns: Size, rows: Size) {
  pages_abreast = 2 * max(columns / columns_for_two, 1)
  findings_abreast = if shows_pairs { pages_abreast / 2 } else { pages_abreast }
  page_width = max(columns / pages_abreast - 1, 1)  // This leaves gaps, and room for a scrollbar.
  scale = picture.scale_to_fit(block.slabs, page_width, rows - caption_rows)

  ui.scroll_list("slabs", findings.size.ceil_div(findings_abreast), position => {
    shown = findings[position * findings_abreast..].first_items(findings_abreast)
    var pages = List<Page>()
    for finding in shown { pages.append(pages_of(block, finding)) }
    shelf(pages, page_width, scale)
  })
}

// Draws pages side by side, with their bottom edges in line.
fn shelf(pages: [Page], page_width: Size, scale: Scale) {
  ui.row(gap: 1, () => {
    for page in pages {
      ui.column(width: :fixed(page_width), () => caption(page, page_width))
    }
  })

  rows =
    pages.map(page => picture.size_of(page.slab, scale).1).max() else panic("a shelf isn't empty")
  ui.canvas(height: :fixed(rows + 1), (edit frame) => {
    for position, page in pages {
      drawn = picture.draw(page.slab, page.outcome, scale, page.face)
      indent = if page.is_left_page { max(page_width - drawn.columns, 0) } else { 0 }
      frame.put_frame(position * (page_width + 1) + indent, rows - drawn.rows, drawn)
    }
  })
}

fn caption(page: Page, columns: Size) {
  claim before ui.label(content, _, _, _, _) { content.ends_with(page.title()) }
  claim before ui.text(content, _, _, _) {
    any line in page.verdicts() {
      content
        == if page.outcome is :planned(_, _, _) { wording.folded(line, columns) } else { line }
    }
  }

  (mark, style) = match page.outcome {
    :no_order | :spare(_) => ("", Style {})
    :fits(_, _) | :planned(_, _, _) => ("✓ ", Style { color: :green })
    :misfit(_) => ("✗ ", Style { color: :red })
  }

  align: ui.Align = if page.is_left_page { :right } else { :left }
  ui.label("{mark}{page.title()}", Style { bold: true }, align)
  for line in page.verdicts() {
    is_planned = page.outcome is :planned(_, _, _)
    ui.text(if is_planned { wording.folded(line, columns) } else { line }, style, align)
  }
}

fn legend() {
  var runs = List<Run>()
  for paint in Paint.all {
    swatch = "{picture.glyph_of(paint, :horizontal)}".repeat(2)
    runs.push(Run { text: swatch, style: picture.style_of(paint) })
    runs.push(Run { text: " {paint.name}  " })
  }

  ui.styled_text(runs, wraps: false)
}
