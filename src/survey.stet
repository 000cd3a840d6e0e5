// What becomes of each slab or pair in one block, including those that don't suit the order.
import ./cutting { Cut, propose_cut, usable_areas }
import ./geometry { Rect }
import ./order { Order }
import ./search { Offer, Stack, is_sound, offer_from, stack_from }
import ./stock { Block, Slab }

pub table Misfit | message: Str {
  no_neighbour   | "No neighbouring slab in stock"
  too_small      | "Too small once it's trimmed"
  wrong_veins    | "The veins would run the wrong way"
  flawed         | "Flaws are in the way"
}

pub type Outcome = no_order | fits(cut: Cut, usable: List<Rect>) | misfit(Misfit)

pub data Finding { stack: Stack, outcome: Outcome }

// Every slab is in at least one finding. Those that suit the order come first.
pub fn survey(block: Block, order: Order?) -> List<Finding> {
  claim every finding in result {
    if finding.outcome is :fits(cut, _) {
      order is some(wanted) and is_sound(Offer { stack: finding.stack, cut }, block, wanted)
    }
  }

  var suitable = List<Finding>(), others = List<Finding>()
  for first in 0..block.slabs.size {
    alone = Stack { first, last: first }
    wanted = order else {
      others.push(Finding { stack: alone, outcome: :no_order })
      continue
    }

    if offer_from(block, first, wanted) is some(offer) {
      usable = all_usable_areas(offer.stack.slabs(block), wanted)
      suitable.push(Finding { stack: offer.stack, outcome: :fits(offer.cut, usable) })
    } else if stack_from(block, first, wanted.is_mirrored) is some(stack) {
      others.push(Finding { stack, outcome: :misfit(why_not(stack.slabs(block), wanted)) })
    } else if not ends_a_pair(block, first) {
      others.push(Finding { stack: alone, outcome: :misfit(:no_neighbour) })
    }
  }

  suitable + others
}

fn ends_a_pair(block: Block, position: Size) -> Bool {
  position > 0 and stack_from(block, position - 1, is_mirrored: true) is not none
}

fn all_usable_areas(stack: [Slab], order: Order) -> List<Rect> {
  usable_areas(stack, order, :flat) + usable_areas(stack, order, :upright)
}

// Finds the reason by asking again, as if there were no flaws, and then no veins either.
fn why_not(stack: [Slab], order: Order) -> Misfit {
  flawless = stack.map(slab => Slab { ..slab, flaws: [] })
  if propose_cut(flawless, order) is not none { return :flawed }
  if propose_cut(flawless, Order { ..order, direction: :either }) is not none {
    return :wrong_veins
  }

  :too_small
}
