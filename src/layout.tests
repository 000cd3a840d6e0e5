import ./fixtures { one_panel, plain_slab, rect }
import ./model { Patch, Saw, Sketch, Wish, file_of, is_layout, most_panels, places }
import ./stock_file

fn panels_from(slab: Slab, order: Order) -> List<Rect> {
  best_layout([slab], order).panels(order, order.quantity)
}

test "panels are the saw's width apart, but may touch the edge" {
  order = Order { ..one_panel(1000, 600), quantity: 2 }
  expect panels_from(plain_slab(2005, 600), order)
    == [rect(0, 0, 1000, 600), rect(1005, 0, 2005, 600)]
  expect panels_from(plain_slab(2005, 600), Order { ..order, saw: 6 }).size == 1
}

test "panels stand in columns if rows would give fewer" {
  slab = Slab {
    ..plain_slab(2005, 1000),
    flaws: [rect(0, 0, 1000, 195), rect(1005, 805, 2005, 1000)],
  }

  expect panels_from(slab, Order { ..one_panel(1000, 400), quantity: 4 }) == [
    rect(0, 195, 1000, 595),
    rect(0, 600, 1000, 1000),
    rect(1005, 0, 2005, 400),
    rect(1005, 405, 2005, 805),
  ]
}

test "panels stand in rows if columns would give fewer" {
  slab = Slab {
    ..plain_slab(1000, 2005),
    flaws: [rect(0, 0, 195, 1000), rect(805, 1005, 1000, 2005)],
  }

  expect panels_from(slab, Order { ..one_panel(1000, 400, :crosswise), quantity: 4 }) == [
    rect(195, 0, 595, 1000),
    rect(600, 0, 1000, 1000),
    rect(0, 1005, 400, 2005),
    rect(405, 1005, 805, 2005),
  ]
}

test "panels are turned to give more, but only if the veins allow" {
  order = Order { ..one_panel(1000, 600), quantity: 3 }
  expect panels_from(plain_slab(1810, 1000), order).size == 1
  expect panels_from(plain_slab(1810, 1000), Order { ..order, direction: :either })
    == [rect(0, 0, 600, 1000), rect(605, 0, 1205, 1000), rect(1210, 0, 1810, 1000)]
}

type Wanted = Int where 1 <= it <= 40

test "a slab or a pair gives as many panels as the model finds" (
  drawn: [Sketch; 2],
  is_pair: Bool,
  wish: Wish,
  saw: Saw,
  quantity: Wanted,
) {
  sketches = List.filled_by(if is_pair { 2 } else { 1 }, at => Sketch {
    ..drawn[at],
    block: :a,
    number: at + 1,
  })

  order = Order { ..one_panel(wish.length, wish.width, wish.direction), quantity, saw }
  panels = best_layout(stock_file.parse(file_of(sketches))[0].slabs, order)
    .panels(order, quantity)
    .map(panel => {
      Patch {
        x: panel.left,
        y: panel.bottom,
        across: panel.extent().width,
        up: panel.extent().height,
      }
    })

  allowed = places(sketches, wish)
  expect panels.size == min(most_panels(allowed, saw), quantity)
  expect panels.all(panel => allowed.has(panel)) and is_layout(panels, saw)
}
