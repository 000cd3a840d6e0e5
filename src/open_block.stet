// What's found when a block is opened, and the rules for that, whatever the order.
import ./listing { Match, is_listing, listed_plan }
import ./order { Order }
import ./plan { Share }
import ./plan_survey { are_sound, is_plan_survey, survey_plan }
import ./search { Stack, fills }
import ./stock { Block }
import ./survey { Finding, is_survey, survey }

// For an order of several, `plan` is the one that the findings show. It's empty if the block isn't
// listed.
pub data OpenBlock { block: Size, findings: List<Finding>, plan: List<Share>? = none }

// Whether the findings are right for the order, and for the plan that the list has if it needs one.
pub spec fn is_opened(findings: [Finding], block: Block, order: Order?, plan: [Share]) -> Bool {
  if order is some(wanted) and wanted.needs_plan() {
    is_plan_survey(findings, block, wanted, plan)
  } else {
    is_survey(findings, block, order)
  }
}

// Whether whatever it tells a cutter to cut keeps the rules.
pub spec fn is_safe_to_cut(finding: Finding, block: Block, order: Order?) -> Bool {
  Stack { first, last } = finding.stack
  match finding.outcome {
    :fits(cut, _) => order is some(wanted) and fills(block, wanted, first, last, cut.lay, cut.panel)
    :planned(_, panels, _) =>
      order is some(wanted) and are_sound(panels, finding.stack, block, wanted)
    :no_order | :spare(_) | :misfit(_) => true
  }
}

pub proof fn an_open_block_is_safe_to_cut(
  findings: [Finding],
  block: Block,
  order: Order?,
  plan: [Share],
) {
  require is_opened(findings, block, order, plan)
  claim every finding in findings { is_safe_to_cut(finding, block, order) }
}

pub fn open_block(blocks: [Block], matches: [Match], block: Size, order: Order?) -> OpenBlock {
  proved require is_listing(matches, blocks, order)
  claim result.block == block
    and is_opened(result.findings, blocks[block], order, listed_plan(matches, block))
  claim every finding in result.findings { is_safe_to_cut(finding, blocks[block], order) } by {
    // This follows from the claim above.
    an_open_block_is_safe_to_cut(result.findings, blocks[block], order, listed_plan(matches, block))
  }

  if order is some(wanted) and wanted.needs_plan() {
    plan = listed_plan(matches, block)
    return OpenBlock { block, findings: survey_plan(blocks[block], wanted, plan), plan }
  }

  OpenBlock { block, findings: survey(blocks[block], order) }
}
