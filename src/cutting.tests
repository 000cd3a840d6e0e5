import ./fixtures { one_panel, rect, slab_with }

fn panel_from(stack: [Slab], order: Order) -> Rect? { propose_cut(stack, order)?.panel }

test "a panel may fill the trimmed slab, but not pass it" {
  stack = [slab_with([])]
  expect panel_from(stack, one_panel(2900, 1700)) == rect(50, 50, 2950, 1750)
  expect panel_from(stack, each(one_panel(2901, 1700), one_panel(2900, 1701))) is none
}

test "a slab that's all trim gives nothing" {
  expect panel_from([Slab { ..slab_with([]), trim: each(900, 5000) }], one_panel(1, 1)) is none
}

test "the panel goes as far left as it can, and then as low" {
  stack = [slab_with([rect(0, 0, 400, 1800), rect(400, 0, 600, 300)])]
  expect panel_from(stack, one_panel(1000, 500)) == rect(400, 300, 1400, 800)
}

test "the panel is turned to follow the veins" {
  stack = [Slab { ..slab_with([]), veins: :vertical }]
  expect panel_from(stack, one_panel(1200, 600, :lengthwise)) == rect(50, 50, 650, 1250)
  expect panel_from(stack, one_panel(1200, 600, :crosswise)) == rect(50, 50, 1250, 650)
}

test "a panel that only fits against the veins is refused" {
  stack = [Slab { ..slab_with([]), veins: :vertical }]
  expect panel_from(stack, one_panel(2400, 600, :lengthwise)) is none
  expect panel_from(stack, one_panel(2400, 600, :either)) == rect(50, 50, 2450, 650)
}

test "a square is still turned to follow the veins" {
  expect propose_cut([slab_with([])], one_panel(600, 600, :crosswise))?.lay == :upright
}

test "diagonal and undirected veins only suit an order with no direction" {
  stack = [Slab { ..slab_with([]), veins: each(:diagonal, :undirected) }]
  expect panel_from(stack, one_panel(10, 10, each(:lengthwise, :crosswise))) is none
  expect panel_from(stack, one_panel(10, 10, :either)) is not none
}

test "two slabs that each have room may have none in common" {
  first = slab_with([rect(900, 0, 910, 1800)])
  second = slab_with([rect(2100, 0, 2110, 1800)])
  expect panel_from([each(first, second)], one_panel(2000, 600)) is not none
  expect panel_from([first, second], one_panel(2000, 600)) is none
  expect panel_from([first, second], one_panel(1190, 600)) == rect(910, 50, 2100, 650)
}

test "a stack is limited by its smaller slab and its wider trim" {
  stack = [Slab { ..slab_with([]), trim: 100 }, Slab { ..slab_with([]), length: 2000 }]
  expect usable_areas(stack, one_panel(10, 10), :flat) == [rect(100, 100, 1950, 1700)]
}
