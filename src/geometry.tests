import ./fixtures { rect }

test "rectangles that only touch don't overlap" {
  expect not rect(0, 0, 5, 5).overlaps(each(rect(5, 0, 9, 5), rect(0, 5, 5, 9), rect(5, 5, 9, 9)))
  expect rect(0, 0, 5, 5).overlaps(rect(4, 4, 9, 9))
}

test "an exact fit between two obstacles is found, and one millimetre more isn't" {
  bounds = rect(0, 0, 100, 50)
  obstacles = [rect(10, 20, 20, 21), rect(80, 20, 90, 21)]
  expect clear_areas(bounds, obstacles, Extent { width: 60, height: 50 }) == [rect(20, 0, 80, 50)]
  expect clear_areas(bounds, obstacles, Extent { width: 61, height: 50 }).is_empty()
}

type Place = Int where 0 <= it < 10
type Span = Int where 1 <= it <= 4

test "each clear position is in exactly one area, and no other is in any" (
  marks: List<(Place, Place, Span, Span)>,
  width: Span,
  height: Span,
) {
  obstacles = marks.first_items(6).map(((x, y, w, h)) => rect(x, y, x + w, y + h))
  areas = clear_areas(rect(1, 1, 11, 11), obstacles, Extent { width, height })
  for x in 0..12 {
    for y in 0..12 {
      place = rect(x, y, x + width, y + height)
      is_free = rect(1, 1, 11, 11).contains(place) and not obstacles.any(it => it.overlaps(place))
      expect areas.count(area => area.contains(place)) == if is_free { 1 } else { 0 }
    }
  }
}
