// Where several panels can be cut from one slab, or from both slabs of a pair.
import ./cutting { usable_areas }
import ./geometry { Extent, Rect }
import ./order { Lay, Order }
import ./packing { Packing, Pitch, Point, pack }
import ./stock { Slab }

// A bridge saw cuts straight across, so panels share a bottom edge, or else a left edge.
type Lines = rows | columns

// The packing's points are the panels' bottom left corners. For columns, x and y are swapped.
pub type Layout { lay: Lay, lines: Lines, packing: Packing }

pub fn Layout.size(self) -> Int { @packing.size }

// Returns a layout with the most panels, or with at least as many as were ordered. A tie goes to
// flat panels, and then to rows.
pub fn best_layout(stack: [Slab], order: Order) -> Layout {
  require not stack.is_empty()

  better(order, layout_with_lay(stack, order, :flat), layout_with_lay(stack, order, :upright))
}

fn better(order: Order, take first: Layout, take second: Layout) -> Layout {
  if first.size() >= min(second.size(), order.quantity) { first } else { second }
}

fn layout_with_lay(stack: [Slab], order: Order, lay: Lay) -> Layout {
  require not stack.is_empty()

  areas = usable_areas(stack, order, lay)
  better(order, layout_in(areas, order, lay, :rows), layout_in(areas, order, lay, :columns))
}

fn layout_in(areas: [Rect], order: Order, lay: Lay, lines: Lines) -> Layout {
  spots = areas.map(area => corners_in(area, order.extent(lay), lines))
  Layout { lay, lines, packing: pack(spots, pitch_of(order, lay, lines), order.quantity) }
}

// Returns every place for the corner of a panel that's inside the area.
fn corners_in(area: Rect, extent: Extent, lines: Lines) -> Rect {
  (right, top) = (area.right - extent.width + 1, area.top - extent.height + 1)
  match lines {
    :rows => Rect { ..area, right, top }
    :columns => Rect { left: area.bottom, bottom: area.left, right: top, top: right }
  }
}

fn pitch_of(order: Order, lay: Lay, lines: Lines) -> Pitch {
  Extent { width, height } = order.extent(lay)
  match lines {
    :rows => Pitch { across: width + order.saw, up: height + order.saw }
    :columns => Pitch { across: height + order.saw, up: width + order.saw }
  }
}

// Returns the first panels, a row or a column at a time, from the bottom left.
pub fn Layout.panels(self, order: Order, count: Size) -> List<Rect> {
  @packing.points(count).map(corner => panel_at(corner, order.extent(@lay), @lines))
}

fn panel_at(corner: Point, extent: Extent, lines: Lines) -> Rect {
  (left, bottom) = if lines is :rows { (corner.x, corner.y) } else { (corner.y, corner.x) }
  Rect { left, bottom, right: left + extent.width, top: bottom + extent.height }
}
