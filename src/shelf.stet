// Pages that stand side by side in an open block, each with a caption above its picture.
import extra/tui { Run, Style }
import ./page { Page, is_found, pages_of }
import ./picture { Scale }
import ./scrolling { Stroke }
import ./stock { Block }
import ./survey { Finding }
import ./wording

// What all the shelves of a block have in common.
pub data Sizing { page_width: Size, scale: Scale }

// A page, with the position of the finding that it shows, and its caption's rows.
pub data Captioned { finding: Int, page: Page, caption: List<List<Run>> }

// A shelf is laid out once, so that its height and its drawing come from the same rows.
pub type Shelf {
  pub readonly pages: List<Captioned>,
  sizing: Sizing,
  captions_end: Int,  // the row under the longest caption
  floor: Int,         // the row under every picture, since their bottom edges are in line
}

// Lays out the findings from `start` up to `end`.
pub fn Shelf.new(block: Block, findings: [Finding], start: Int, end: Int, sizing: Sizing) -> Shelf {
  require start < end
  claim every shown in result.pages {
    is_found(block, findings, shown.page.slab, shown.page.face, shown.page.outcome)
  }

  var pages = List<Captioned>(), captions_end = 0, tallest = 0
  for finding in start..end {
    for page in pages_of(block, findings[finding]) {
      rows = caption(page, sizing.page_width)
      (_, picture_rows) = picture.size_of(page.slab, sizing.scale)
      captions_end = max(captions_end, rows.size)
      tallest = max(tallest, picture_rows)
      pages.push(Captioned { finding, page, caption: rows })
    }
  }

  Shelf { pages, sizing, captions_end, floor: captions_end + tallest }
}

// A shelf has its captions, its pictures in at least `least_rows`, and a blank row.
pub fn Shelf.height(self, least_rows: Int) -> Int { max(@floor, @captions_end + least_rows) + 1 }

// A blank row gets no stroke.
pub fn Shelf.strokes(take self) -> List<Stroke> {
  Shelf { pages, sizing, floor, .. } = take self
  var strokes = List<Stroke>()
  for position, shown in take pages {
    Captioned { finding: owner, page, caption: rows } = take shown
    for row, runs in take rows {
      column = left_edge(page, position, tui.row_width(runs), sizing.page_width)
      strokes.push(Stroke { owner, column, row, runs })
    }

    drawn = picture.draw(page.slab, page.outcome, sizing.scale, page.face)
    column = left_edge(page, position, drawn.columns, sizing.page_width)
    for row, runs in take drawn.runs() {
      if not runs.is_empty() {
        strokes.push(Stroke { owner, column, row: floor - drawn.rows + row, runs })
      }
    }
  }

  strokes
}

// Where something this wide starts, on the page at this position in its shelf.
fn left_edge(page: Page, position: Int, width: Int, page_width: Size) -> Int {
  position * (page_width + 1) + if page.is_left_page { max(page_width - width, 0) } else { 0 }
}

// Returns the rows above a picture.
pub fn caption(page: Page, columns: Size) -> List<List<Run>> {
  claim before tui.truncate(content, _) { content.ends_with(page.title()) }
  claim before wrapped(content, _, _) {
    any line in page.verdicts() {
      content
        == if page.outcome is :planned(_, _, _) { wording.folded(line, columns) } else { line }
    }
  }

  (mark, style) = match page.outcome {
    :no_order | :spare(_) => ("", Style {})
    :fits(_, _) | :planned(_, _, _) => ("✓ ", Style { color: :green })
    :misfit(_) => ("✗ ", Style { color: :red })
  }

  title = Run { text: tui.truncate("{mark}{page.title()}", columns), style: Style { bold: true } }
  var rows: List<List<Run>> = [[title]]
  for line in page.verdicts() {
    is_planned = page.outcome is :planned(_, _, _)
    rows.append(
      wrapped(if is_planned { wording.folded(line, columns) } else { line }, style, columns)
    )
  }

  rows
}

fn wrapped(text: Str, style: Style, columns: Size) -> List<List<Run>> {
  var rows = tui.wrap([Run { text, style }], columns)
  for edit row in rows { tui.trim_row_end(edit row) }
  rows
}
