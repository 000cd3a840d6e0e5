import ./fixtures { block_with, flawless_block, mirrored_pair, one_panel }

test "a pair doesn't reach into the next block" {
  expect shortlist([flawless_block([1]), flawless_block([2])], mirrored_pair(10, 10)).is_empty()
}

test "only the blocks that can fill the order remain" {
  blocks = [flawless_block([]), flawless_block([4, 5]), flawless_block([1, 3])]
  expect shortlist(blocks, mirrored_pair(10, 10)).map(found => found.block) == [1]
  expect shortlist(blocks, one_panel(10, 10)).map(found => found.block) == [1, 2]
}

test "blocks that fill the order come first, then those that give most, and ties keep their order" {
  stock: List<List<Int>> = [[1000], [2005], [3010], [999], [1000, 1000], [3010, 3010], []]
  blocks = stock.map(lengths => block_with(lengths))
  order = Order { ..one_panel(1000, 600), quantity: 3 }
  expect planned_blocks(blocks, order).map(found => found.block) == [2, 5, 1, 4, 0]
}
