import ./model { best_plan }

fn picked(yields: [Int], stride: Stride, wanted: Quantity) -> List<(Int, Int)> {
  choose(yields.map(count => Size(count)), stride, wanted)
    .map(pick => (Int(pick.at), Int(pick.count)))
}

test "the fewest slabs are used, and of those the earliest" {
  yields = [1, 3, 2, 3]
  expect picked(yields, 1, 2) == [(1, 2)]
  expect picked(yields, 1, 4) == [(0, 1), (1, 3)]
  expect picked(yields, 1, 5) == [(1, 3), (2, 2)]
  expect picked(yields, 1, 6) == [(1, 3), (3, 3)]
  expect picked(yields, 1, 10) == [(0, 1), (1, 3), (2, 2), (3, 3)]
}

test "the best pair is passed over if it spoils two that give more" {
  expect picked([2, 3, 2, 0], 2, 3) == [(1, 3)]
  expect picked([2, 3, 2, 0], 2, each(4, 5)) == [(0, 2), (2, 2)]
}

test "nothing is picked if nothing yields" {
  expect picked([0, 0].first_items(each(0, 2)), each(1, 2), 7).is_empty()
}

type Yield = Int where 0 <= it <= 5
type Wanted = Int where 1 <= it <= 25

test "the picks are those that trying every choice finds" (
  drawn: [Yield; 7],
  stride: Stride,
  wanted: Wanted,
) {
  yields = drawn.map(count => Int(count))
  expect picked(yields, stride, wanted) == best_plan(yields, stride == 2, wanted)
}
