// The screen for an open block, which draws each slab, or each pair as an open book.
import extra/term_ui as ui
import extra/tui { Run }
import ./cutting { can_cut }
import ./gallery { Position }
import ./open_block { OpenBlock, is_safe_to_cut }
import ./order { Lay, Order }
import ./page { is_found }
import ./picture { Paint }
import ./shelf { caption }
import ./stock { Block }
import ./wording

// A panel's title has a corner and a space on each side.
const around_title = 4

pub fn show(edit position: Position, block: Block, open: OpenBlock, order: Order?) {
  proved require every finding in open.findings { is_safe_to_cut(finding, block, order) }

  // The harm that must never happen: the cutter is given numbers that don't suit the slab that's
  // named with them.
  claim before caption(page, _) {
    if page.outcome is :fits(cut, _) {
      order is some(wanted) and can_cut(page.slab, wanted, cut.lay, cut.panel)
    }
  }

  claim before caption(page, _) {
    if page.outcome is :planned(_, panels, _) {
      order is some(wanted) and every panel in panels {
        any lay: Lay { can_cut(page.slab, wanted, lay, panel) }
      }
    }
  }

  // No slab is captioned or drawn with another's cut, or from the wrong side.
  claim before caption(page, _) {
    is_found(block, open.findings, page.slab, page.face, page.outcome)
  }

  claim before picture.draw(slab, outcome, _, face) {
    is_found(block, open.findings, slab, face, outcome)
  }

  ui.with_size((width, _) => {
    title = wording.block_title(block, open, order, width - around_title)
    ui.panel(title, height: :fill, padding: (1, 0), () => {
      shows_pairs = order?.is_mirrored else false
      ui.with_size((columns, rows) => {
        gallery.show(edit position, block, open.findings, shows_pairs, columns, rows)
      })

      legend()
    })
  })
}

fn legend() {
  var runs = List<Run>()
  for paint in Paint.all {
    swatch = "{picture.glyph_of(paint, :horizontal)}".repeat(2)
    runs.push(Run { text: swatch, style: picture.style_of(paint) })
    runs.push(Run { text: " {paint.name}  " })
  }

  ui.styled_text(runs, wraps: false)
}
