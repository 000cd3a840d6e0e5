// Which face of which slab is shown for a finding, and what's written above its picture.
import ./geometry { Rect, covers }
import ./search { Stack }
import ./stock { Block, Face, Slab, in_stone }
import ./survey { Finding, Outcome }
import ./wording

// One face of a slab. A book's left page is pushed against the spine.
pub data Page { slab: read Slab, outcome: read Outcome, face: Face, is_left_page: Bool = false }

// The saw passed between the first slab's back and the second one's front, so those are the faces
// that mirror each other. A slab by itself is shown as it was measured.
pub spec fn shows_face(block: Block, stack: Stack, slab: Slab, face: Face) -> Bool {
  if stack.last >= block.slabs.size { return false }
  if stack.first == stack.last {
    return slab == block.slabs[stack.first] and face == slab.measured_on
  }

  slab == block.slabs[if face is :back { stack.first } else { stack.last }]
}

// Whether one of the findings has this outcome, and is shown by this face of this slab.
pub spec fn is_found(
  block: Block,
  findings: [Finding],
  slab: Slab,
  face: Face,
  outcome: Outcome,
) -> Bool {
  any finding in findings {
    finding.outcome == outcome and shows_face(block, finding.stack, slab, face)
  }
}

pub fn pages_of(block: Block, finding: Finding) -> List<Page> {
  claim every page in result {
    page.outcome == finding.outcome and shows_face(block, finding.stack, page.slab, page.face)
  }

  claim if finding.stack.first == finding.stack.last {
    result.size == 1
  } else {
    result is [left, right] and left.face is :back and right.face is :front
  }

  first = Page { slab: block.slabs[finding.stack.first], outcome: finding.outcome, face: :back }
  if finding.stack.last == finding.stack.first {
    return [Page { ..first, face: first.slab.measured_on }]
  }

  second = Page { slab: block.slabs[finding.stack.last], outcome: finding.outcome, face: :front }
  [Page { ..first, is_left_page: true }, second]
}

pub fn Page.title(self) -> Text {
  claim result.starts_with("Slab {@slab.number}, {@face.name}, ")

  "Slab {@slab.number}, {@face.name}, {@slab.length} × {@slab.height}"
}

// Says where to cut each panel, a line for each, or why there's none.
pub fn Page.verdicts(self) -> List<Text> {
  claim if @outcome is :fits(cut, _) {
    result is [line] and directs_to(line, @slab, @face, cut.panel)
  }

  claim if @outcome is :planned(first_number, panels, _) {
    result.size == panels.size and every at, panel in panels {
      is_numbered(result[at], first_number + at, @slab, @face, panel)
    }
  }

  match @outcome {
    :no_order => [wording.slab_summary(@slab)]
    :fits(cut, _) => [position(cut.panel, @face)]
    :planned(first_number, panels, _) =>
      List.filled_by(panels.size, at => numbered(first_number + at, panels[at], @face))
    :spare(_) => ["spare"]
    :misfit(reason) => [reason.message]
  }
}

fn numbered(number: Int, panel: Rect, face: Face) -> Text {
  claim every slab: Slab { is_numbered(result, number, slab, face, panel) }

  "{number}: " + position(panel, face)
}

spec fn is_numbered(line: [u8], number: Int, slab: Slab, face: Face, panel: Rect) -> Bool {
  label = "{number}: "
  line.starts_with(label) and directs_to(line[label.size..], slab, face, panel)
}

// Where to mark the panel on this face, from the untrimmed edges. The edge that's on the left from
// the front is on the right from the back.
fn position(panel: Rect, face: Face) -> Text {
  claim every slab: Slab { directs_to(result, slab, face, panel) }

  Rect { left, bottom, right, top } = panel
  edge = if face is :front { "left" } else { "right" }
  text = "{left}–{right} from {edge}, {bottom}–{top} up"
  prove spells(text, Marks {
    is_from_left: face is :front,
    near: left,
    far: right,
    low: bottom,
    high: top,
  })

  text
}

// What a cutter reads: the edge to hook the tape on, two distances from it, and two from the
// bottom.
spec data Marks { is_from_left: Bool, near: Int, far: Int, low: Int, high: Int }

spec fn spells(text: [u8], marks: Marks) -> Bool {
  edge = if marks.is_from_left { "left" } else { "right" }
  text == "{marks.near}–{marks.far} from {edge}, {marks.low}–{marks.high} up"
}

// Whether this square millimetre of a face, counted from the cutter's left, is between the marks.
spec fn is_marked(marks: Marks, slab: Slab, across: Int, up: Int) -> Bool {
  on_tape = if marks.is_from_left { across } else { slab.length - 1 - across }
  marks.near <= on_tape < marks.far and marks.low <= up < marks.high
}

// Whether a cutter who stands at this face, and does as the text says, marks just the panel.
pub spec fn directs_to(text: [u8], slab: Slab, face: Face, panel: Rect) -> Bool {
  any marks: Marks {
    spells(text, marks) and every across: Int, up: Int {
      is_marked(marks, slab, across, up) == covers(panel, in_stone(slab.length, face, across), up)
    }
  }
}
