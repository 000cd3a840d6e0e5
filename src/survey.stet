// What becomes of each slab or pair in one block, including those that don't suit the order.
import ./cutting { Cut, can_cut_all, propose_cut, usable_areas }
import ./geometry { Rect, covers }
import ./order { Lay, Order }
import ./search { Offer, Stack, fills, is_sound, offer_from, stack_from }
import ./stock { Block, Slab }

pub table Misfit | message: Str {
  no_neighbour   | "No neighbouring slab in stock"
  too_small      | "Too small once it's trimmed"
  wrong_veins    | "The veins would run the wrong way"
  flawed         | "Flaws are in the way"
}

pub type Outcome = no_order | fits(cut: Cut, usable: List<Rect>) | misfit(Misfit)

pub data Finding { stack: Stack, outcome: Outcome }

// Whether the areas cover just the stone that the order could be cut from, millimetre by
// millimetre.
pub spec fn is_usable_stone(areas: [Rect], block: Block, order: Order, stack: Stack) -> Bool {
  every x: Int, y: Int {
    (any area in areas { covers(area, x, y) }) == any lay: Lay, panel: Rect {
      fills(block, order, stack.first, stack.last, lay, panel) and covers(panel, x, y)
    }
  }
}

// Whether all that a finding tells the salesperson is true.
pub spec fn is_right(finding: Finding, block: Block, order: Order?) -> Bool {
  opaque
  if finding.outcome is :fits(cut, usable) {
    order is some(wanted)
      and is_sound(Offer { stack: finding.stack, cut }, block, wanted)
      and is_usable_stone(usable, block, wanted, finding.stack)
  }
}

pub spec fn shows_as_suitable(findings: [Finding], first: Int, last: Int) -> Bool {
  any finding in findings {
    finding.stack.first == first and finding.stack.last == last and finding.outcome is :fits(_, _)
  }
}

// Whether each finding is right, and each slab or pair that can fill the order is shown as
// suitable.
pub spec fn is_survey(findings: [Finding], block: Block, order: Order?) -> Bool {
  every finding in findings { is_right(finding, block, order) }
    and every first: Int, last: Int, lay: Lay, panel: Rect {
      if order is some(wanted) and fills(block, wanted, first, last, lay, panel) {
        shows_as_suitable(findings, first, last)
      }
    }
}

// Every slab is in at least one finding. Those that suit the order come first.
pub fn survey(block: Block, order: Order?) -> List<Finding> {
  claim is_survey(result, block, order)

  var suitable = List<Finding>(), others = List<Finding>()
  for first in 0..block.slabs.size {
    finding = finding_from(block, first, order) else continue
    if finding.outcome is :fits(_, _) { suitable.push(finding) } else { others.push(finding) }
  }

  suitable + others
}

// Returns none for a slab that's only shown as the second half of a pair.
fn finding_from(block: Block, first: Size, order: Order?) -> Finding? {
  require first < block.slabs.size
  claim if result is some(finding) {
    finding.stack.first == first and is_right(finding, block, order)
  }

  claim every last: Int, lay: Lay, panel: Rect {
    if order is some(wanted) and fills(block, wanted, first, last, lay, panel) {
      result is some(finding) and finding.stack.last == last and finding.outcome is :fits(_, _)
    }
  }

  alone = Stack { first, last: first }
  wanted = order else return Finding { stack: alone, outcome: :no_order }
  if offer_from(block, first, wanted) is some(offer) {
    usable = all_usable_areas(offer.stack.slabs(block), wanted)
    return Finding { stack: offer.stack, outcome: :fits(offer.cut, usable) }
  }

  if stack_from(block, first, wanted.is_mirrored) is some(stack) {
    return Finding { stack, outcome: :misfit(why_not(stack.slabs(block), wanted)) }
  }

  if ends_a_pair(block, first) { return none }
  Finding { stack: alone, outcome: :misfit(:no_neighbour) }
}

fn ends_a_pair(block: Block, position: Size) -> Bool {
  position > 0 and stack_from(block, position - 1, is_mirrored: true) is not none
}

fn all_usable_areas(stack: [Slab], order: Order) -> List<Rect> {
  require not stack.is_empty()
  claim every x: Int, y: Int {
    (any area in result { covers(area, x, y) }) == any lay: Lay, panel: Rect {
      can_cut_all(stack, order, lay, panel) and covers(panel, x, y)
    }
  }

  usable_areas(stack, order, :flat) + usable_areas(stack, order, :upright)
}

// Finds the reason by asking again, as if there were no flaws, and then no veins either.
fn why_not(stack: [Slab], order: Order) -> Misfit {
  flawless = stack.map(slab => Slab { ..slab, flaws: [] })
  if propose_cut(flawless, order) is not none { return :flawed }
  if propose_cut(flawless, Order { ..order, direction: :either }) is not none {
    return :wrong_veins
  }

  :too_small
}
