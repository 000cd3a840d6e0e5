// What becomes of each slab of one block when a plan is cut from it.
import ./order { Order }
import ./search { Share, Stack, stack_from }
import ./stock { Block }
import ./survey { Finding, Outcome, all_usable_areas, why_not }

// Returns the plan's slabs or pairs, and then each other slab by itself.
pub fn survey_plan(block: Block, order: Order, plan: [Share]) -> List<Finding> {
  var findings = List<Finding>(), number = 1
  for share in plan {
    findings.push(planned(block, order, share, number))
    number += share.count
  }

  for at in 0..block.slabs.size {
    if plan.any(share => share.stack.first == at or share.stack.last == at) { continue }
    alone = Stack { first: at, last: at }
    findings.push(Finding { stack: alone, outcome: left_over(block, order, at) })
  }

  findings
}

fn planned(block: Block, order: Order, share: Share, first_number: Int) -> Finding {
  panels = share.layout.panels(order, share.count)
  usable = all_usable_areas(share.stack.slabs(block), order)
  Finding { stack: share.stack, outcome: :planned(first_number, panels, usable) }
}

fn left_over(block: Block, order: Order, at: Size) -> Outcome {
  require at < block.slabs.size

  stacks = stacks_with(block, at, order.is_mirrored)
  first = stacks.first() else return :misfit(:no_neighbour)
  usable = stacks.flat_map(stack => all_usable_areas(stack.slabs(block), order))
  if usable.is_empty() { :misfit(why_not(first.slabs(block), order)) } else { :spare(usable) }
}

// Returns this slab, or each pair that it's in.
fn stacks_with(block: Block, at: Size, is_mirrored: Bool) -> List<Stack> {
  require at < block.slabs.size

  var stacks = List<Stack>()
  if is_mirrored and at > 0 and stack_from(block, at - 1, is_mirrored) is some(stack) {
    stacks.push(stack)
  }

  if stack_from(block, at, is_mirrored) is some(stack) { stacks.push(stack) }
  stacks
}
