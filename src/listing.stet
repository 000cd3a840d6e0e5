// Which blocks are listed for an order, and what each of them can do for it.
import ./geometry { Rect }
import ./order { Lay, Order }
import ./plan {
  Batch, Share, can_cut_batches, falls_short, given_by, is_best_plan, is_sound_plan, panels_in,
  plan_for, total,
}
import ./search { Offer, Stack, fills, is_sound, offers_in }
import ./stock { Block }

// What a block can do for the order.
pub type Answer =
  | no_order
  | offers(List<Offer>)  // for an order of one, where any of them would do
  | plan(List<Share>)    // for an order of several, where all of it is cut

// A block that's listed, by its position in the stock.
pub data Match { block: Size, answer: Answer }

pub fn Match.stacks(self) -> List<Stack> {
  match @answer {
    :no_order => []
    :offers(offers) => offers.map(offer => offer.stack)
    :plan(plan) => plan.map(share => share.stack)
  }
}

pub fn Match.falls_short(self, order: Order) -> Bool {
  claim result == (@answer is :plan(plan) and given_by(plan) < order.quantity)

  @answer is :plan(plan) and falls_short(plan, order)
}

// How many panels or pairs the list has planned from this block.
pub spec fn promised_by(found: Match) -> Int {
  if found.answer is :plan(plan) { given_by(plan) } else { 0 }
}

pub spec fn is_listing(matches: [Match], blocks: [Block], order: Order?) -> Bool {
  wanted = order else return true
  if wanted.needs_plan() {
    is_plan_list(matches, blocks, wanted)
  } else {
    is_shortlist(matches, blocks, wanted)
  }
}

// Until there's an order, every block is listed.
pub fn matches_for(blocks: [Block], order: Order?) -> List<Match> {
  wanted =
    order else return List.filled_by(blocks.size, block => Match { block, answer: :no_order })
  if wanted.needs_plan() { planned_blocks(blocks, wanted) } else { shortlist(blocks, wanted) }
}

pub spec fn lists(matches: [Match], at: Int, first: Int, last: Int) -> Bool {
  any found in matches {
    found.block == at
      and found.answer is :offers(offers)
      and any offer in offers { offer.stack.first == first and offer.stack.last == last }
  }
}

// Whether these are just the blocks that can fill the order, with every slab or pair that can.
spec fn is_shortlist(matches: [Match], blocks: [Block], order: Order) -> Bool {
  every found in matches {
    found.block < blocks.size
      and found.answer is :offers(offers)
      and not offers.is_empty()
      and every offer in offers { is_sound(offer, blocks[found.block], order) }
  }
    and every at: Size, first: Int, last: Int, lay: Lay, panel: Rect {
      if at < blocks.size and fills(blocks[at], order, first, last, lay, panel) {
        lists(matches, at, first, last)
      }
    }
}

fn shortlist(blocks: [Block], order: Order) -> List<Match> {
  claim is_shortlist(result, blocks, order)

  var matches = List<Match>()
  for at, block in blocks {
    offers = offers_in(block, order)
    if not offers.is_empty() { matches.push(Match { block: at, answer: :offers(offers) }) }
  }

  matches
}

// Returns the plan that the list has for the block at this position. It's empty if there's none.
pub fn listed_plan(matches: [Match], block: Size) -> [Share] {
  found = matches.first_where(each_match => each_match.block == block) else return []
  :plan(plan) = found.answer else return []
  plan
}

spec fn is_plan_of(found: Match, blocks: [Block], order: Order) -> Bool {
  opaque
  found.block < blocks.size
    and found.answer is :plan(plan)
    and not plan.is_empty()
    and is_sound_plan(plan, blocks[found.block], order)
    and is_best_plan(plan, blocks[found.block], order)
}

spec fn comes_before(found: Match, other: Match) -> Bool {
  promised_by(found) > promised_by(other)
    or (promised_by(found) == promised_by(other) and found.block < other.block)
}

// Whether these are just the blocks that give anything, in order, each once and with its best plan.
spec fn is_plan_list(matches: [Match], blocks: [Block], order: Order) -> Bool {
  every found in matches { is_plan_of(found, blocks, order) }
    and every at, block in blocks {
      is_best_plan([], block, order) or any found in matches { found.block == at }
    }
    and every later in 0..matches.size {
      every earlier in 0..later {
        comes_before(matches[earlier], matches[later])
          and matches[earlier].block != matches[later].block
      }
    }
}

// Returns each block that gives anything, with its plan. Those that give most come first, and ties
// stay in the file's order.
fn planned_blocks(blocks: [Block], order: Order) -> List<Match> {
  claim is_plan_list(result, blocks, order)

  var listed = List<(Size, Match)>()
  for at, block in blocks {
    invariant every item in listed {
      item.1.block < at and item.0 == promised_by(item.1) and is_plan_of(item.1, blocks, order)
    }

    invariant every later in 0..listed.size {
      every earlier in 0..later { listed[earlier].1.block < listed[later].1.block }
    }

    invariant every done in 0..at {
      is_best_plan([], blocks[done], order) or any item in listed { item.1.block == done }
    }

    plan = plan_for(block, order)
    if not plan.is_empty() {
      listed.push((total(plan), Match { block: at, answer: :plan(plan) }))
    }
  }

  listed.sort_by_int(((given, _)) => -given)
  listed.map(((_, found)) => found)
}

// The harm that must never happen: a sale is lost, because a block that could fill the order is
// called short or isn't listed.
pub proof fn no_block_is_wrongly_short(
  matches: [Match],
  blocks: [Block],
  order: Order,
  at: Size,
  batches: List<Batch>,
) {
  require is_plan_list(matches, blocks, order), at < blocks.size
  require can_cut_batches(batches, blocks[at], order), panels_in(batches) >= order.quantity
  claim any found in matches { found.block == at and promised_by(found) == order.quantity }

  // The block's plan is as good as these batches, and gives no more than was ordered.
  prove every found in matches {
    if found.block == at { promised_by(found) == order.quantity }
  }
}
