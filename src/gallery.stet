// Puts an open block's slabs or pairs on shelves, and scrolls or jumps through those.
import extra/term_ui as ui
import ./picture
import ./scrolling { Place }
import ./shelf { Shelf, Sizing }
import ./stock { Block }
import ./survey { Finding }

// Slabs are drawn two abreast, and a wide screen has two more for each of these widths.
const columns_for_two = 76

// A title, the verdict, and a blank row under the picture.
const caption_rows = 3

// How far an open block has been moved from its start.
pub data Position {
  jumped_to: Size? = none,  // the finding that Right or Left last brought to the top left
  top: Place = Place {},    // the shelf that's at the top now, and the row of it
}

pub fn show(
  edit at: Position,
  block: Block,
  findings: [Finding],
  shows_pairs: Bool,
  columns: Size,
  rows: Size,
) {
  pages_abreast = 2 * max(columns / columns_for_two, 1)
  abreast = if shows_pairs { pages_abreast / 2 } else { pages_abreast }
  sizing = sizing_for(block, findings, columns / pages_abreast, rows)
  shelves = Shelves.starting_one_at(at.jumped_to else 0, abreast, findings.size)

  first_seen = show_shelves(edit at, block, findings, shelves, sizing, rows)
  if jump_key() is some(step) { at = at.after_jump(step, first_seen, shelves) }
}

// One scale suits all the block's slabs, when each has these columns.
fn sizing_for(block: Block, findings: [Finding], columns: Int, rows: Size) -> Sizing {
  page_width = max(columns - 1, 1)  // This leaves gaps, and room for a scrollbar.
  picture_rows = rows - rows_for_caption(findings, rows)
  Sizing { page_width, scale: picture.scale_to_fit(block.slabs, page_width, picture_rows) }
}

// A plan has a line for each panel. Its pictures make room for those, but only for a few.
fn rows_for_caption(findings: [Finding], rows: Size) -> Int {
  lines =
    findings.map(finding => if finding.outcome is :planned(_, panels, _) { panels.size } else { 1 })
  caption_rows + min((lines.max() else 1) - 1, rows / 8)
}

// Returns the first finding of which anything can be seen.
fn show_shelves(
  edit at: Position,
  block: Block,
  findings: [Finding],
  shelves: Shelves,
  sizing: Sizing,
  rows: Size,
) -> Int? {
  // After a jump, the last shelf fills the screen, so that any of them can be at the top.
  padding = if at.jumped_to is none { 0 } else { rows - caption_rows }
  var heights = Map<Int, Int>()
  scrolling.show(
    edit at.top,
    shelves.count(),
    rows,
    item => heights.get_or_insert_by(item, () => {
      least_rows = if item == shelves.count() - 1 { padding } else { 0 }
      shelves.lay_out(item, block, findings, sizing).height(least_rows)
    }),
    item => shelves.lay_out(item, block, findings, sizing).strokes(),
  )
}

fn jump_key() -> Int? {
  if ui.is_pressed(:right) { 1 } else if ui.is_pressed(:left) { -1 } else { none }
}

// Brings the finding that's a step from the first in view to the top left. A screen of a row or two
// may show none at all.
fn Position.after_jump(self, step: Int, first_seen: Int?, shelves: Shelves) -> Position {
  next = first_seen.map(seen => seen + step) else shelves.start(@top.item)
  to = next.clamp(0, shelves.findings - 1)
  item = Shelves.starting_one_at(to, shelves.abreast, shelves.findings).holding(to)
  Position { jumped_to: to, top: Place { item } }
}

// How findings are put on shelves. The first shelf has `missing` fewer than the others.
data Shelves { abreast: Int, missing: Int, findings: Size }

fn Shelves.starting_one_at(finding: Int, abreast: Int, findings: Size) -> Shelves {
  Shelves { abreast, missing: (-finding).floor_mod(abreast), findings }
}

fn Shelves.start(self, item: Int) -> Int { (item * @abreast - @missing).clamp(0, @findings) }
fn Shelves.holding(self, finding: Int) -> Int { (finding + @missing).floor_div(@abreast) }
fn Shelves.count(self) -> Int { @holding(@findings - 1) + 1 }

fn Shelves.lay_out(self, item: Int, block: Block, findings: [Finding], sizing: Sizing) -> Shelf {
  Shelf.new(block, findings, @start(item), @start(item + 1), sizing)
}
