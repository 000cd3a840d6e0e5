import ./fixtures { rect }

test "a poor row is left out if it's in the way of a better one" {
  packing = pack([rect(0, 0, 1, 1), rect(0, 4, 11, 5)], Pitch { across: 10, up: 5 }, 9)
  expect packing.points(9) == [Point { x: 0, y: 4 }, Point { x: 10, y: 4 }]
}

test "the largest area takes no longer than a small one" {
  packing = pack([rect(0, 0, max_millimetres, max_millimetres)], Pitch { across: 1, up: 1 }, 999)
  expect packing.size == max_millimetres * max_millimetres
  expect packing.points(2) == [Point { x: 0, y: 0 }, Point { x: 1, y: 0 }]
}

test "a row may be at the very top" {
  top_edge = rect(0, max_millimetres - 1, 1, max_millimetres)
  expect pack([top_edge], Pitch { across: 9, up: 9 }, 2).size == 1
}

const side = 24

type Place = Int where 0 <= it < 16
type Span = Int where 1 <= it <= 8
type Wanted = Int where 1 <= it <= 200

// The greatest total of weights that are at least a step apart.
fn model_best(weights: [Int], step: Int) -> Int {
  var best = List.filled(weights.size + step, 0)
  for at in reverse 0..weights.size { best[at] = max(best[at + 1], weights[at] + best[at + step]) }
  best[0]
}

test "a packing has as many points as trying every place finds" (
  marks: [(Place, Place, Span, Span); 7],
  across: Span,
  up: Span,
  wanted: Wanted,
) {
  spots = marks.first_items(each(0, 2, 7)).map(((x, y, w, h)) => rect(x, y, x + w, y + h))
  rows = List.filled_by(side, y => {
    row = List.filled_by(side, x => Int(spots.any(spot => spot.contains(rect(x, y, x + 1, y + 1)))))
    model_best(row, across)
  })

  packing = pack(spots, Pitch { across, up }, wanted)
  points = packing.points(wanted)
  expect points.size == min(model_best(rows, up), wanted)
    and points.size == min(packing.size, wanted)
  for at, point in points {
    expect spots.any(spot => spot.contains(rect(point.x, point.y, point.x + 1, point.y + 1)))
    for other in points[..at] {
      expect if point.y == other.y { point.x - other.x >= across } else { point.y - other.y >= up }
    }
  }
}
