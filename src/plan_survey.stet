// What becomes of each slab of one block when a plan is cut from it.
import ./geometry { Rect, covers }
import ./order { Lay, Order }
import ./plan { Share, can_cut_batch, given_by, is_share, is_sound_plan, is_stack_for }
import ./search { Stack, fills, stack_from }
import ./stock { Block }
import ./survey { Finding, Outcome, all_usable_areas, explains, is_usable_stone, why_not }

spec fn includes(stack: Stack, at: Int) -> Bool { stack.first == at or stack.last == at }

// Whether the panel could be cut from this slab, or from it and a neighbour for a mirrored order.
spec fn could_give(block: Block, order: Order, at: Int, panel: Rect) -> Bool {
  any stack: Stack, lay: Lay {
    includes(stack, at) and fills(block, order, stack.first, stack.last, lay, panel)
  }
}

// The same, from slabs that the plan doesn't use.
spec fn could_spare(block: Block, order: Order, plan: [Share], at: Int, panel: Rect) -> Bool {
  any stack: Stack, lay: Lay {
    includes(stack, at)
      and not is_used(plan, stack.first)
      and not is_used(plan, stack.last)
      and fills(block, order, stack.first, stack.last, lay, panel)
  }
}

// Whether all that's said of a slab outside the plan is true.
spec fn is_left_over(outcome: Outcome, block: Block, order: Order, plan: [Share], at: Int) -> Bool {
  opaque
  suits = any panel: Rect { could_give(block, order, at, panel) }
  is_spare = any panel: Rect { could_spare(block, order, plan, at, panel) }
  match outcome {
    :spare(usable) => is_spare and every x: Int, y: Int {
      (any area in usable { covers(area, x, y) }) == any panel: Rect {
        could_spare(block, order, plan, at, panel) and covers(panel, x, y)
      }
    }
    :misfit(:partner_planned) => suits and not is_spare
    :misfit(:no_neighbour) => every stack: Stack {
      not (includes(stack, at) and is_stack_for(stack, block, order))
    }
    :misfit(reason) => not suits and any stack: Stack {
      includes(stack, at)
        and is_stack_for(stack, block, order)
        and explains(reason, block.slabs[stack.first..stack.last + 1], order)
    }
    :no_order | :fits(_, _) | :planned(_, _, _) => false
  }
}

// Whether each panel keeps the rules for a single panel or pair.
pub spec fn are_sound(panels: [Rect], stack: Stack, block: Block, order: Order) -> Bool {
  every panel in panels {
    any lay: Lay { fills(block, order, stack.first, stack.last, lay, panel) }
  }
}

// Whether it shows just this share's panels, numbered from here on, and they can all be cut.
spec fn shows_share(
  finding: Finding,
  share: Share,
  number: Int,
  block: Block,
  order: Order,
) -> Bool {
  opaque
  :planned(first_number, panels, usable) = finding.outcome else return false
  finding.stack == share.stack
    and first_number == number
    and panels.size == share.count
    and can_cut_batch(share.stack, panels, block, order)
    and are_sound(panels, share.stack, block, order)
    and is_usable_stone(usable, block, order, share.stack)
}

spec fn is_used(plan: [Share], at: Int) -> Bool {
  any share in plan { includes(share.stack, at) }
}

spec fn shows_shares(findings: [Finding], plan: [Share], block: Block, order: Order) -> Bool {
  findings.size == plan.size and every place in 0..plan.size {
    shows_share(findings[place], plan[place], 1 + given_by(plan[..place]), block, order)
  }
}

// Whether they're just the slabs before `end` that the plan doesn't use, once each and in order.
spec fn shows_others(
  findings: [Finding],
  plan: [Share],
  block: Block,
  order: Order,
  end: Int,
) -> Bool {
  every finding in findings {
    at = finding.stack.first
    at == finding.stack.last
      and at < end
      and not is_used(plan, at)
      and is_left_over(finding.outcome, block, order, plan, at)
  }
    and every at in 0..end {
      is_used(plan, at) or any finding in findings { finding.stack.first == at }
    }
    and every later in 0..findings.size {
      every earlier in 0..later { findings[earlier].stack.first < findings[later].stack.first }
    }
}

// Whether the plan comes first, every other slab follows, and all that's said of them is true.
pub spec fn is_plan_survey(findings: [Finding], block: Block, order: Order, plan: [Share]) -> Bool {
  opaque
  plan.size <= findings.size
    and shows_shares(findings[..plan.size], plan, block, order)
    and shows_others(findings[plan.size..], plan, block, order, block.slabs.size)
}

// Returns the plan's slabs or pairs, and then each other slab by itself.
pub fn survey_plan(block: Block, order: Order, plan: [Share]) -> List<Finding> {
  proved require is_sound_plan(plan, block, order)
  claim is_plan_survey(result, block, order, plan)

  var shares = List<Finding>(), number = 1
  for place, share in plan {
    invariant number == 1 + given_by(plan[..place])
      and shows_shares(shares, plan[..place], block, order)

    shares.push(planned(block, order, share, number))
    number += share.count
  }

  is_planned = planned_slabs(block, plan)
  var others = List<Finding>()
  for at in 0..block.slabs.size {
    invariant shows_others(others, plan, block, order, at)

    if is_planned[at] { continue }
    alone = Stack { first: at, last: at }
    others.push(Finding {
      stack: alone,
      outcome: left_over(block, order, is_planned, at, proof_only(plan)),
    })
  }

  shares + others
}

fn planned(block: Block, order: Order, share: Share, first_number: Int) -> Finding {
  proved require is_share(share, block, order)
  claim shows_share(result, share, first_number, block, order)

  panels = share.layout.panels(order, share.count)
  usable = usable_stone(block, order, share.stack)
  Finding { stack: share.stack, outcome: :planned(first_number, panels, usable) }
}

spec fn marks_plan(is_planned: [Bool], block: Block, plan: [Share]) -> Bool {
  is_planned.size == block.slabs.size
    and every at in 0..block.slabs.size { is_planned[at] == is_used(plan, at) }
}

// Returns, for each slab of the block, whether the plan uses it.
fn planned_slabs(block: Block, plan: [Share]) -> List<Bool> {
  claim marks_plan(result, block, plan)

  var is_planned = List.filled(block.slabs.size, false)
  for share in plan {
    is_planned[share.stack.first] = true
    is_planned[share.stack.last] = true
  }

  is_planned
}

fn left_over(
  block: Block,
  order: Order,
  is_planned: [Bool],
  at: Size,
  plan: ProofOnly<List<Share>>,
) -> Outcome {
  require at < block.slabs.size
  proved require marks_plan(is_planned, block, plan)
  claim is_left_over(result, block, order, plan, at)

  stacks = stacks_with(block, order, at)
  first = stacks.first() else return :misfit(:no_neighbour)
  var usable = List<Rect>(), suits = false
  for done, stack in stacks {
    // `usable` has the stone of just those that are clear of the plan.
    invariant every x: Int, y: Int {
      (any area in usable { covers(area, x, y) }) == any each_stack in stacks[..done] {
        not is_used(plan, each_stack.first)
          and not is_used(plan, each_stack.last)
          and any lay: Lay, panel: Rect {
            fills(block, order, each_stack.first, each_stack.last, lay, panel)
              and covers(panel, x, y)
          }
      }
    }

    invariant if suits {
      any panel: Rect { could_give(block, order, at, panel) }
    }

    // `suits` is false only if none of them so far has a place for the panel.
    invariant suits or every each_stack in stacks[..done] {
      every lay: Lay, panel: Rect {
        not fills(block, order, each_stack.first, each_stack.last, lay, panel)
      }
    }

    areas = usable_stone(block, order, stack)
    prove every lay: Lay, panel: Rect {
      if fills(block, order, stack.first, stack.last, lay, panel) { not areas.is_empty() }
    } by {
      prove covers(panel, panel.left, panel.bottom)
    }

    if areas.is_empty() { continue }
    prove covers(areas[0], areas[0].left, areas[0].bottom)
    suits = true
    if not is_planned[stack.first] and not is_planned[stack.last] { usable.append(areas) }
  }

  prove every x: Int, y: Int {
    (any area in usable { covers(area, x, y) }) == any panel: Rect {
      could_spare(block, order, plan, at, panel) and covers(panel, x, y)
    }
  }

  prove every panel: Rect {
    if could_spare(block, order, plan, at, panel) { not usable.is_empty() }
  } by {
    prove covers(panel, panel.left, panel.bottom)  // Any panel covers its own corner.
  }

  // An area's corner is usable stone, so there's a panel to spare.
  prove if usable.first() is some(area) { covers(area, area.left, area.bottom) }
  if not usable.is_empty() { return :spare(usable) }
  :misfit(if suits { :partner_planned } else { why_not(first.slabs(block), order) })
}

fn usable_stone(block: Block, order: Order, stack: Stack) -> List<Rect> {
  proved require is_stack_for(stack, block, order)
  claim is_usable_stone(result, block, order, stack)

  all_usable_areas(stack.slabs(block), order)
}

// Returns this slab, or each pair that it's in.
fn stacks_with(block: Block, order: Order, at: Size) -> List<Stack> {
  require at < block.slabs.size
  claim every stack: Stack {
    result.has(stack) == (includes(stack, at) and is_stack_for(stack, block, order))
  }

  is_mirrored = order.is_mirrored
  var stacks = List<Stack>()
  if is_mirrored and at > 0 and stack_from(block, at - 1, is_mirrored) is some(stack) {
    stacks.push(stack)
  }

  if stack_from(block, at, is_mirrored) is some(stack) { stacks.push(stack) }
  stacks
}

spec fn panels_of(finding: Finding) -> Int {
  if finding.outcome is :planned(_, panels, _) { panels.size } else { 0 }
}

pub spec fn panels_shown(findings: [Finding]) -> Int { findings.sum(finding => panels_of(finding)) }

pub proof fn each_panel_is_shown(findings: [Finding], block: Block, order: Order, plan: [Share]) {
  require is_plan_survey(findings, block, order, plan)
  claim panels_shown(findings) == given_by(plan)

  prove every place in 0..plan.size { panels_of(findings[place]) == plan[place].count }
}

spec fn is_cut_up(findings: [Finding], at: Int) -> Bool {
  any finding in findings {
    finding.outcome is :planned(_, _, _) and finding.stack.first <= at <= finding.stack.last
  }
}

// The harm that must never happen: a customer is promised a spare slab, and once the panels on the
// screen have been cut, it or its partner is gone.
pub proof fn a_spare_slab_can_be_sold(
  findings: [Finding],
  block: Block,
  order: Order,
  plan: [Share],
  spare: Finding,
) {
  require is_plan_survey(findings, block, order, plan)
  require findings.has(spare), spare.outcome is :spare(_)
  claim any first: Int, last: Int, lay: Lay, panel: Rect {
    (spare.stack.first == first or spare.stack.first == last)
      and fills(block, order, first, last, lay, panel)
      and not is_cut_up(findings, first)
      and not is_cut_up(findings, last)
  }
}
