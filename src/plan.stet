// Which slabs or pairs of a block are cut for an order of several panels.
import ./geometry { Rect }
import ./layout { Layout, best_layout, can_cut_together, is_made_for }
import ./order { Order }
import ./search { Stack, stack_from }
import ./slab_choice { Pick, choose, is_choice, is_no_later, sum_of }
import ./stock { Block }

// What one slab or pair gives to a plan, which is the first `count` panels of its layout.
pub data Share { stack: Stack, layout: Layout, count: Size }

// Whether it's one slab of the block, or two consecutive ones if the order is mirrored.
pub spec fn is_stack_for(stack: Stack, block: Block, order: Order) -> Bool {
  stack.last < block.slabs.size
    and block.slabs[stack.last].number - block.slabs[stack.first].number == Int(order.is_mirrored)
}

// Panels that someone might mark on a slab or a pair, for claims to compare a plan with.
pub data Batch { stack: Stack, panels: List<Rect> }

pub spec fn can_cut_batch(stack: Stack, panels: [Rect], block: Block, order: Order) -> Bool {
  is_stack_for(stack, block, order)
    and can_cut_together(panels, block.slabs[stack.first..stack.last + 1], order)
}

// The rule for cutting several slabs or pairs of a block, which are given in sawing order.
pub spec fn can_cut_batches(batches: [Batch], block: Block, order: Order) -> Bool {
  every batch in batches { can_cut_batch(batch.stack, batch.panels, block, order) }
    and every later in 0..batches.size {
      every earlier in 0..later { batches[earlier].stack.last < batches[later].stack.first }
    }
}

pub spec fn panels_in(batches: [Batch]) -> Int { batches.sum(batch => batch.panels.size) }
pub spec fn given_by(plan: [Share]) -> Int { plan.sum(share => Int(share.count)) }

pub spec fn is_share(share: Share, block: Block, order: Order) -> Bool {
  is_stack_for(share.stack, block, order)
    and is_made_for(share.layout, block.slabs[share.stack.first..share.stack.last + 1], order)
    and share.count <= share.layout.size()
}

spec fn gives_all_it_can(share: Share, block: Block, order: Order) -> Bool {
  every panels: List<Rect> {
    if can_cut_batch(share.stack, panels, block, order) {
      min(panels.size, order.quantity) <= share.count
    }
  }
}

// Whether each share can be cut, no slab is used twice, and no more is cut than was ordered.
pub spec fn is_sound_plan(plan: [Share], block: Block, order: Order) -> Bool {
  given_by(plan) <= order.quantity
    and every share in plan { share.count > 0 and is_share(share, block, order) }
    and every later in 0..plan.size {
      every earlier in 0..later { plan[earlier].stack.last < plan[later].stack.first }
    }
}

// Whether the plan gives more of the order, or as much from fewer slabs, or from no later ones.
spec fn is_as_good_as(plan: [Share], rival: [Batch], order: Order) -> Bool {
  min(panels_in(rival), order.quantity) <= given_by(plan)
    and if panels_in(rival) >= given_by(plan) {
      plan.size < rival.size
        or (plan.size == rival.size and every place in 0..plan.size {
          if every same in 0..place { plan[same].stack.first == rival[same].stack.first } {
            plan[place].stack.first <= rival[place].stack.first
          }
        })
    }
}

pub spec fn is_best_plan(plan: [Share], block: Block, order: Order) -> Bool {
  opaque
  every place in 0..plan.size - 1 { gives_all_it_can(plan[place], block, order) }
    and every rival: List<Batch> {
      if can_cut_batches(rival, block, order) { is_as_good_as(plan, rival, order) }
    }
}

// How many panels a plan gives, or pairs if it's mirrored.
pub fn total(plan: [Share]) -> Int {
  claim result == given_by(plan)

  plan.sum(share => share.count)
}

pub fn falls_short(plan: [Share], order: Order) -> Bool {
  claim result == (given_by(plan) < order.quantity)

  total(plan) < order.quantity
}

spec fn is_share_at(found: Share?, first: Size, block: Block, order: Order) -> Bool {
  share = found else return every stack: Stack {
    stack.first != first or not is_stack_for(stack, block, order)
  }

  share.stack.first == first
    and share.stack.last == first + Int(order.is_mirrored)
    and is_share(share, block, order)
    and gives_all_it_can(share, block, order)
}

// Returns all that the slab or pair at this position can give to the order.
fn share_from(block: Block, first: Size, order: Order) -> Share? {
  require first < block.slabs.size
  claim is_share_at(result, first, block, order)

  stack = try stack_from(block, first, order.is_mirrored)
  layout = best_layout(stack.slabs(block), order)
  Share { stack, count: min(layout.size(), order.quantity), layout }
}

// Returns the plan that fills the order, or else gives the most that the block can, in sawing
// order.
pub fn plan_for(block: Block, order: Order) -> List<Share> {
  claim is_sound_plan(result, block, order) and is_best_plan(result, block, order)

  shares = List.filled_by(block.slabs.size, first => share_from(block, first, order))
  yields = shares.map(share => share?.count else 0)
  stride = if order.is_mirrored { 2 } else { 1 }
  picks = choose(yields, stride, order.quantity)
  plan = picks.map(pick => {
    share = shares[pick.at] else panic("a pick yields something")
    Share { ..share, count: pick.count }
  })

  prove every place in 0..plan.size { plan[place].stack.first == picks[place].at }
  prove every rival: List<Batch> {
    if can_cut_batches(rival, block, order) { is_as_good_as(plan, rival, order) }
  } by {
    spec others = rival.map(batch => Pick { at: batch.stack.first, count: batch.panels.size })

    prove is_choice(others, yields, stride, order.quantity)
    prove sum_of(others) == panels_in(rival)
    prove if sum_of(others) >= sum_of(picks) and picks.size == others.size {
      is_no_later(picks, others)
    }
  }

  plan
}
