// What becomes of each slab or pair in one block, including those that don't suit the order.
import ./cutting { Cut, can_cut_all, is_first_choice, is_inside_trim, propose_cut, usable_areas }
import ./geometry { Rect, covers }
import ./order { Lay, Order, allows }
import ./search { Offer, Stack, fills, is_sound, offer_from, stack_from }
import ./stock { Block, Slab }

pub table Misfit  | message: Str {
  no_neighbour    | "No neighbouring slab in stock"
  too_small       | "Too small once it's trimmed"
  wrong_veins     | "The veins would run the wrong way"
  flawed          | "Flaws are in the way"
  partner_planned | "Its partner is in the plan"
}

// Only an order for one `fits`. For several, a slab that suits is either planned or spare.
pub type Outcome =
  | no_order
  | fits(cut: Cut, usable: List<Rect>)
  | planned(first_number: Int, panels: List<Rect>, usable: List<Rect>)
  | spare(usable: List<Rect>)
  | misfit(Misfit)

pub data Finding { stack: Stack, outcome: Outcome }

// Whether the areas cover just the stone that the order could be cut from, millimetre by
// millimetre.
pub spec fn is_usable_stone(areas: [Rect], block: Block, order: Order, stack: Stack) -> Bool {
  every x: Int, y: Int {
    (any area in areas { covers(area, x, y) }) == any lay: Lay, panel: Rect {
      fills(block, order, stack.first, stack.last, lay, panel) and covers(panel, x, y)
    }
  }
}

// Whether the trimmed slabs are big enough for the panel when it's laid this way.
spec fn has_room(stack: [Slab], order: Order, lay: Lay) -> Bool {
  any panel: Rect {
    panel.extent() == order.extent(lay) and every slab in stack { is_inside_trim(panel, slab) }
  }
}

// Whether the panel could be cut if there were no flaws.
spec fn suits_but_for_flaws(stack: [Slab], order: Order) -> Bool {
  any lay: Lay {
    has_room(stack, order, lay) and every slab in stack { allows(order.direction, slab.veins, lay) }
  }
}

pub spec fn explains(reason: Misfit, stack: [Slab], order: Order) -> Bool {
  is_big_enough = any lay: Lay { has_room(stack, order, lay) }
  match reason {
    :no_neighbour | :partner_planned => false
    :too_small => not is_big_enough
    :wrong_veins => is_big_enough and not suits_but_for_flaws(stack, order)
    :flawed => suits_but_for_flaws(stack, order)
  }
}

// Whether all that a finding tells the salesperson is true.
pub spec fn is_right(finding: Finding, block: Block, order: Order?) -> Bool {
  opaque
  Stack { first, last } = finding.stack
  if last >= block.slabs.size { return false }
  number = block.slabs[first].number
  wanted = order else return finding.outcome is :no_order and first == last
  match finding.outcome {
    :no_order | :planned(_, _, _) | :spare(_) => false
    :fits(cut, usable) => {
      is_sound(Offer { stack: finding.stack, cut }, block, wanted)
        and is_first_choice(cut, block.slabs[first..last + 1], wanted)
        and is_usable_stone(usable, block, wanted, finding.stack)
    }
    :misfit(:no_neighbour) => {
      wanted.is_mirrored
        and first == last
        and every other in block.slabs { other.number != number - 1 and other.number != number + 1 }
    }
    :misfit(reason) => {
      block.slabs[last].number == number + Int(wanted.is_mirrored)
        and explains(reason, block.slabs[first..last + 1], wanted)
        and every lay: Lay, panel: Rect { not fills(block, wanted, first, last, lay, panel) }
    }
  }
}

pub spec fn shows_as_suitable(findings: [Finding], first: Int, last: Int) -> Bool {
  any finding in findings {
    finding.stack.first == first and finding.stack.last == last and finding.outcome is :fits(_, _)
  }
}

// Whether each finding is right and in its place, no slab is left out, and each slab or pair that
// can fill the order is shown as suitable.
pub spec fn is_survey(findings: [Finding], block: Block, order: Order?) -> Bool {
  every finding in findings { is_right(finding, block, order) }
    and are_in_order(findings)
    and every at in 0..block.slabs.size { shows_slab(findings, at) }
    and every first: Int, last: Int, lay: Lay, panel: Rect {
      if order is some(wanted) and fills(block, wanted, first, last, lay, panel) {
        shows_as_suitable(findings, first, last)
      }
    }
}

// Those that suit the order come first. Each group is in sawing order, so nothing is shown twice.
spec fn comes_before(finding: Finding, other: Finding) -> Bool {
  suits = finding.outcome is :fits(_, _)
  if suits == (other.outcome is :fits(_, _)) {
    finding.stack.first < other.stack.first
  } else {
    suits
  }
}

spec fn are_in_order(findings: [Finding]) -> Bool {
  every later in 0..findings.size {
    every earlier in 0..later { comes_before(findings[earlier], findings[later]) }
  }
}

spec fn shows_slab(findings: [Finding], at: Int) -> Bool {
  any finding in findings { finding.stack.first == at or finding.stack.last == at }
}

// Whether this slab is the second half of a pair that the order might take.
spec fn is_second_half(block: Block, at: Int, order: Order?) -> Bool {
  order is some(wanted)
    and wanted.is_mirrored
    and 0 < at < block.slabs.size
    and block.slabs[at].number == block.slabs[at - 1].number + 1
}

pub fn survey(block: Block, order: Order?) -> List<Finding> {
  claim is_survey(result, block, order)

  var suitable = List<Finding>(), others = List<Finding>()
  for first in 0..block.slabs.size {
    invariant every at in 0..=first {
      if at < first or is_second_half(block, at, order) {
        shows_slab(suitable, at) or shows_slab(others, at)
      }
    }

    invariant every finding in suitable {
      finding.stack.first < first and finding.outcome is :fits(_, _)
    }

    invariant every finding in others {
      finding.stack.first < first and finding.outcome is not :fits(_, _)
    }

    invariant every start: Int, last: Int, lay: Lay, panel: Rect {
      if start < first and order is some(wanted) and fills(block, wanted, start, last, lay, panel) {
        shows_as_suitable(suitable, start, last)
      }
    }

    finding = finding_from(block, first, order) else continue
    if finding.outcome is :fits(_, _) { suitable.push(finding) } else { others.push(finding) }
  }

  suitable + others
}

// Returns none for a slab that's only shown as the second half of a pair.
fn finding_from(block: Block, first: Size, order: Order?) -> Finding? {
  require first < block.slabs.size
  claim if result is some(finding) {
    finding.stack.first == first and is_right(finding, block, order)
  }

  claim every last: Int, lay: Lay, panel: Rect {
    if order is some(wanted) and fills(block, wanted, first, last, lay, panel) {
      result is some(finding) and finding.stack.last == last and finding.outcome is :fits(_, _)
    }
  }

  claim if result is none { is_second_half(block, first, order) }
  claim if is_second_half(block, first + 1, order) { result?.stack.last == first + 1 }

  alone = Stack { first, last: first }
  wanted = order else return Finding { stack: alone, outcome: :no_order }
  if offer_from(block, first, wanted) is some(offer) {
    usable = all_usable_areas(offer.stack.slabs(block), wanted)
    return Finding { stack: offer.stack, outcome: :fits(offer.cut, usable) }
  }

  if stack_from(block, first, wanted.is_mirrored) is some(stack) {
    return Finding { stack, outcome: :misfit(why_not(stack.slabs(block), wanted)) }
  }

  if ends_a_pair(block, first) { return none }
  Finding { stack: alone, outcome: :misfit(:no_neighbour) }
}

fn ends_a_pair(block: Block, position: Size) -> Bool {
  position > 0 and stack_from(block, position - 1, is_mirrored: true) is not none
}

pub fn all_usable_areas(stack: [Slab], order: Order) -> List<Rect> {
  require not stack.is_empty()
  claim every x: Int, y: Int {
    (any area in result { covers(area, x, y) }) == any lay: Lay, panel: Rect {
      can_cut_all(stack, order, lay, panel) and covers(panel, x, y)
    }
  }

  usable_areas(stack, order, :flat) + usable_areas(stack, order, :upright)
}

// Finds the reason by asking again, as if there were no flaws, and then no veins either.
pub fn why_not(stack: [Slab], order: Order) -> Misfit {
  require not stack.is_empty()
  claim explains(result, stack, order)

  flawless = stack.map(slab => Slab { ..slab, flaws: [] })
  if propose_cut(flawless, order) is not none { return :flawed }
  if propose_cut(flawless, Order { ..order, direction: :either }) is not none {
    return :wrong_veins
  }

  :too_small
}
