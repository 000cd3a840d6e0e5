// Rectangles, and the search for room between them. All lengths are in millimetres.

// This is a thousand kilometres. It's only here to keep the arithmetic from overflowing.
pub const max_millimetres = 1_000_000_000

pub type Distance = Int where 0 <= it <= max_millimetres
pub type Length = Int where 1 <= it <= max_millimetres

pub data Extent { width: Length, height: Length }

// A rectangle includes its left and bottom edges but not the other two, so rectangles that only
// touch don't overlap.
pub data Rect { left: Distance, bottom: Distance, right: Distance, top: Distance }
  where left < right and bottom < top

// Returns none if the edges enclose nothing, or are out of range.
pub fn Rect.between(left: Int, bottom: Int, right: Int, top: Int) -> Rect? {
  if 0 <= left < right <= max_millimetres and 0 <= bottom < top <= max_millimetres {
    Rect { left, bottom, right, top }
  } else {
    none
  }
}

pub fn Rect.extent(self) -> Extent { Extent { width: @right - @left, height: @top - @bottom } }

pub fn Rect.overlaps(self, other: Rect) -> Bool {
  @left < other.right and other.left < @right and @bottom < other.top and other.bottom < @top
}

pub fn Rect.contains(self, inner: Rect) -> Bool {
  @left <= inner.left and inner.right <= @right and @bottom <= inner.bottom and inner.top <= @top
}

pub fn Rect.has_room_for(self, extent: Extent) -> Bool {
  @right - @left >= extent.width and @top - @bottom >= extent.height
}

// Returns this rectangle as it's seen from the other side of a sheet that's `span` wide.
pub fn Rect.mirrored(self, span: Length) -> Rect {
  require @right <= span
  claim result.extent() == @extent() and result.bottom == @bottom
  claim span - result.right == @left

  Rect { ..self, left: span - @right, right: span - @left }
}

// Whether the square millimetre with this bottom left corner is part of `rect`.
pub spec fn covers(rect: Rect, x: Int, y: Int) -> Bool {
  rect.left <= x < rect.right and rect.bottom <= y < rect.top
}

// Whether `rect` lies within `bounds` and touches no obstacle, other than along an edge.
pub spec fn is_clear(rect: Rect, bounds: Rect, obstacles: [Rect]) -> Bool {
  bounds.contains(rect) and every obstacle in obstacles { not rect.overlaps(obstacle) }
}

pub spec fn is_within_any(areas: [Rect], rect: Rect) -> Bool {
  any area in areas { area.contains(rect) }
}

// Returns areas that together cover every clear place for a rectangle of this extent, and nothing
// else. They may overlap.
pub fn clear_areas(bounds: Rect, obstacles: [Rect], extent: Extent) -> List<Rect> {
  claim every area in result {
    area.has_room_for(extent) and is_clear(area, bounds, obstacles)
  }

  claim every rect: Rect {
    if rect.extent() == extent and is_clear(rect, bounds, obstacles) { is_within_any(result, rect) }
  }

  if not bounds.has_room_for(extent) { return [] }
  carve(bounds, obstacles.sorted_by(obstacle => (obstacle.left, obstacle.bottom)), extent)
}

// Splits the area around one obstacle, and then each part around those that reach into it. If
// they're sorted, the middle one shares out the others about evenly.
fn carve(area: Rect, obstacles: [Rect], extent: Extent) -> List<Rect> {
  require area.has_room_for(extent)
  claim every piece in result {
    piece.has_room_for(extent) and is_clear(piece, area, obstacles)
  }

  claim every rect: Rect {
    if rect.extent() == extent and is_clear(rect, area, obstacles) { is_within_any(result, rect) }
  }

  inside = obstacles.filter(obstacle => area.overlaps(obstacle))
  middle = inside.get(inside.size / 2) else return [area]
  parts = parts_around(area, middle, extent)
  var pieces = List<Rect>()
  for at, part in parts {
    invariant every rect: Rect {
      if rect.extent() == extent and is_clear(rect, area, inside) {
        is_within_any(pieces, rect) or is_within_any(parts[at..], rect)
      }
    }

    pieces.append(carve(part, inside, extent))
  }

  pieces
}

// Returns the parts of `area` to the left of the obstacle, to its right, below it and above it.
fn parts_around(area: Rect, obstacle: Rect, extent: Extent) -> List<Rect> {
  require area.overlaps(obstacle)
  claim every part in result {
    part.has_room_for(extent) and not part.overlaps(obstacle) and area.contains(part)
  }

  claim every rect: Rect {
    if rect.extent() == extent and not rect.overlaps(obstacle) and area.contains(rect) {
      is_within_any(result, rect)
    }
  }

  // The parts below and above are too narrow to hold a rectangle that's wholly to one side of the
  // obstacle. So no position belongs to two parts, which keeps the areas from multiplying.
  left = max(area.left, obstacle.left - extent.width + 1)
  right = min(area.right, obstacle.right + extent.width - 1)

  var parts = List<Rect>()
  add_if_roomy(edit parts, Rect.between(area.left, area.bottom, obstacle.left, area.top), extent)
  add_if_roomy(edit parts, Rect.between(obstacle.right, area.bottom, area.right, area.top), extent)
  add_if_roomy(edit parts, Rect.between(left, area.bottom, right, obstacle.bottom), extent)
  add_if_roomy(edit parts, Rect.between(left, obstacle.top, right, area.top), extent)
  parts
}

fn add_if_roomy(edit parts: List<Rect>, candidate: Rect?, extent: Extent) {
  if candidate is some(part) and part.has_room_for(extent) { parts.push(part) }
}

// Whether each millimetre of the area is under some rectangle of this extent that stays inside it.
pub spec fn is_tiled_by(area: Rect, extent: Extent) -> Bool {
  every x: Int, y: Int {
    if covers(area, x, y) {
      any rect: Rect {
        rect.extent() == extent and area.contains(rect) and covers(rect, x, y)
      }
    }
  }
}

pub proof fn room_can_be_tiled(area: Rect, extent: Extent) {
  require area.has_room_for(extent)
  claim is_tiled_by(area, extent)

  prove every x: Int, y: Int {
    if covers(area, x, y) {
      any rect: Rect {
        rect.extent() == extent and area.contains(rect) and covers(rect, x, y)
      }
    }
  } by {
    spec left = min(x, area.right - extent.width)
    spec bottom = min(y, area.top - extent.height)
    spec tile = Rect { left, bottom, right: left + extent.width, top: bottom + extent.height }
    prove tile.extent() == extent and area.contains(tile) and covers(tile, x, y)
  }
}
