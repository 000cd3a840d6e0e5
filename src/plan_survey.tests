import ./fixtures { block_of, mirrored_pair, plain_slab, rect }
import ./plan { plan_for }
import ./stock { Slab }

test "a slab between a planned neighbour and a free one has just the free pair's stone" {
  block = block_of([
    plain_slab(3010, 600, 1),
    plain_slab(3010, 600, 2),
    plain_slab(3010, 600, 3),
    Slab { ..plain_slab(3010, 600, 4), flaws: [rect(0, 0, 2010, 600)] },
  ])
  order = Order { ..mirrored_pair(1000, 600), quantity: 3 }
  spare = Outcome.spare([rect(2010, 0, 3010, 600)])
  findings = survey_plan(block, order, plan_for(block, order))
  expect findings[1..].map(finding => finding.outcome) == [spare, spare]
}
