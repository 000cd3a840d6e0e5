import ./fixtures { block_of, block_with, mirrored_pair, one_panel, plain_slab, rect }
import ./stock { Slab }
import ./wording { stack_numbers }

fn summary(block: Block, order: Order) -> List<Text> {
  plan_for(block, order).map(share => "{share.count} from {stack_numbers(share.stack, block)}")
}

fn panels(quantity: Int) -> Order { Order { ..one_panel(1000, 600), quantity } }
fn pairs(quantity: Int) -> Order { Order { ..mirrored_pair(1000, 600), quantity } }

test "a plan has the fewest slabs, and then the earliest" {
  block = block_with([1000, 3010, 2005, 3010])
  expect summary(block, panels(2)) == ["2 from 2"]
  expect summary(block, panels(4)) == ["1 from 1", "3 from 2"]
  expect summary(block, panels(5)) == ["3 from 2", "2 from 3"]
  expect summary(block, panels(6)) == ["3 from 2", "3 from 4"]
  expect summary(block, panels(10)) == ["1 from 1", "3 from 2", "2 from 3", "3 from 4"]
}

test "no slab is in two pairs of a plan" {
  block = block_of([
    Slab { ..plain_slab(3010, 600, 1), flaws: [rect(2005, 0, 3010, 600)] },
    plain_slab(3010, 600, 2),
    plain_slab(3010, 600, 3),
    Slab { ..plain_slab(3010, 600, 4), flaws: [rect(0, 0, 1005, 600)] },
  ])
  expect summary(block, pairs(3)) == ["3 from 2+3"]
  expect summary(block, pairs(each(4, 5))) == ["2 from 1+2", "2 from 3+4"]
}

test "a plan's pair doesn't reach across a slab that was sold" {
  block = block_of([1, 3, 4, 6].map(number => plain_slab(1000, 600, number)))
  expect summary(block, pairs(2)) == ["1 from 3+4"]
}
