// Which slabs or pairs of a block are cut for an order of several panels, and which blocks are
// listed for it.
import ./layout { best_layout }
import ./order { Order }
import ./search { Match, Share, stack_from }
import ./selection { select }
import ./stock { Block }

// How many panels a plan gives, or pairs if it's mirrored.
pub fn total(plan: [Share]) -> Int { plan.sum(share => share.count) }

pub fn falls_short(found: Match, order: Order) -> Bool {
  order.needs_plan() and total(found.plan) < order.quantity
}

// Returns all that the slab or pair at this position can give to the order.
fn share_from(block: Block, first: Size, order: Order) -> Share? {
  require first < block.slabs.size

  stack = try stack_from(block, first, order.is_mirrored)
  layout = best_layout(stack.slabs(block), order)
  Share { stack, count: min(layout.size(), order.quantity), layout }
}

// Returns the plan that fills the order, or else gives the most that the block can, in sawing
// order.
pub fn plan_for(block: Block, order: Order) -> List<Share> {
  shares = List.filled_by(block.slabs.size, first => share_from(block, first, order))
  yields = shares.map(share => share?.count else 0)
  select(yields, if order.is_mirrored { 2 } else { 1 }, order.quantity).map(pick => {
    share = shares[pick.at] else panic("a pick yields something")
    Share { ..share, count: pick.count }
  })
}

// Returns each block that gives anything, with its plan. Those that give most come first, and ties
// stay in the file's order.
pub fn planned_blocks(blocks: [Block], order: Order) -> List<Match> {
  var matches = List<Match>()
  for at, block in blocks {
    plan = plan_for(block, order)
    if not plan.is_empty() { matches.push(Match { block: at, offers: [], plan }) }
  }

  matches.sort_by_int(found => -total(found.plan))
  matches
}
