// Where several panels can be cut from one slab, or from both slabs of a pair.
import ./cutting { can_cut_all, usable_areas }
import ./geometry { Extent, Rect, covers, is_within_any }
import ./order { Lay, Order }
import ./packing { Packing, Pitch, Point, is_in_any, is_packed, pack }
import ./stock { Slab }

// A bridge saw cuts straight across, so panels share a bottom edge, or else a left edge.
type Lines = rows | columns

// Whether two panels are in one line or in two, and the saw can pass between them.
spec fn are_sawn_apart(panel: Rect, other: Rect, lines: Lines, saw: Int) -> Bool {
  is_beside = panel.right + saw <= other.left or other.right + saw <= panel.left
  is_above = panel.top + saw <= other.bottom or other.top + saw <= panel.bottom
  match lines {
    :rows => if panel.bottom == other.bottom { is_beside } else { is_above }
    :columns => if panel.left == other.left { is_above } else { is_beside }
  }
}

spec fn stand_in(panels: [Rect], lines: Lines, saw: Int) -> Bool {
  every later in 0..panels.size {
    every earlier in 0..later { are_sawn_apart(panels[earlier], panels[later], lines, saw) }
  }
}

spec fn are_laid(panels: [Rect], stack: [Slab], order: Order, lay: Lay, lines: Lines) -> Bool {
  stand_in(panels, lines, order.saw)
    and every panel in panels { can_cut_all(stack, order, lay, panel) }
}

// The rule for cutting several panels from a slab or a pair.
pub spec fn can_cut_together(panels: [Rect], stack: [Slab], order: Order) -> Bool {
  opaque
  any lay: Lay, lines: Lines { are_laid(panels, stack, order, lay, lines) }
}

// The packing's points are the panels' bottom left corners. For columns, x and y are swapped.
pub type Layout { lay: Lay, lines: Lines, packing: Packing }

pub fn Layout.size(self) -> Int { @packing.size }

spec fn corner_of(panel: Rect, lines: Lines) -> Point {
  if lines is :rows {
    Point { x: panel.left, y: panel.bottom }
  } else {
    Point { x: panel.bottom, y: panel.left }
  }
}

// Whether the layout was made for these slabs and this order.
pub spec fn is_made_for(layout: Layout, stack: [Slab], order: Order) -> Bool {
  opaque
  layout.packing.pitch == pitch_of(order, layout.lay, layout.lines) and every panel: Rect {
    if panel.extent() == order.extent(layout.lay)
        and is_in_any(layout.packing.spots, corner_of(panel, layout.lines)) {
      can_cut_all(stack, order, layout.lay, panel)
    }
  }
}

// Returns a layout with the most panels, or with at least as many as were ordered. A tie goes to
// flat panels, and then to rows.
pub fn best_layout(stack: [Slab], order: Order) -> Layout {
  require not stack.is_empty()
  claim is_made_for(result, stack, order) and result.size() >= 0
  claim every panels: List<Rect> {
    if can_cut_together(panels, stack, order) { result.size() >= min(panels.size, order.quantity) }
  }

  better(order, layout_with_lay(stack, order, :flat), layout_with_lay(stack, order, :upright))
}

fn better(order: Order, take first: Layout, take second: Layout) -> Layout {
  if first.size() >= min(second.size(), order.quantity) { first } else { second }
}

fn layout_with_lay(stack: [Slab], order: Order, lay: Lay) -> Layout {
  require not stack.is_empty()
  claim is_made_for(result, stack, order) and result.size() >= 0
  claim every panels: List<Rect>, lines: Lines {
    if are_laid(panels, stack, order, lay, lines) {
      result.size() >= min(panels.size, order.quantity)
    }
  }

  areas = usable_areas(stack, order, lay)
  better(order, layout_in(areas, order, lay, :rows), layout_in(areas, order, lay, :columns))
}

spec fn fit_in(panels: [Rect], areas: [Rect], order: Order, lay: Lay, lines: Lines) -> Bool {
  stand_in(panels, lines, order.saw) and every panel in panels {
    panel.extent() == order.extent(lay) and is_within_any(areas, panel)
  }
}

fn layout_in(areas: [Rect], order: Order, lay: Lay, lines: Lines) -> Layout {
  claim result.lay == lay and result.lines == lines and result.size() >= 0
  claim result.packing.pitch == pitch_of(order, lay, lines)
  claim every panel: Rect {
    if panel.extent() == order.extent(lay) {
      is_in_any(result.packing.spots, corner_of(panel, lines)) == is_within_any(areas, panel)
    }
  }

  claim every panels: List<Rect> {
    if fit_in(panels, areas, order, lay, lines) {
      result.size() >= min(panels.size, order.quantity)
    }
  }

  spots = areas.map(area => corners_in(area, order.extent(lay), lines))

  prove every panels: List<Rect> {
    if fit_in(panels, areas, order, lay, lines) {
      is_packed(panels.map(panel => corner_of(panel, lines)), spots, pitch_of(order, lay, lines))
    }
  }

  Layout { lay, lines, packing: pack(spots, pitch_of(order, lay, lines), order.quantity) }
}

// Returns every place for the corner of a panel that's inside the area.
fn corners_in(area: Rect, extent: Extent, lines: Lines) -> Rect {
  (right, top) = (area.right - extent.width + 1, area.top - extent.height + 1)
  match lines {
    :rows => Rect { ..area, right, top }
    :columns => Rect { left: area.bottom, bottom: area.left, right: top, top: right }
  }
}

fn pitch_of(order: Order, lay: Lay, lines: Lines) -> Pitch {
  Extent { width, height } = order.extent(lay)
  match lines {
    :rows => Pitch { across: width + order.saw, up: height + order.saw }
    :columns => Pitch { across: height + order.saw, up: width + order.saw }
  }
}

// Returns the first panels, a row or a column at a time, from the bottom left.
pub fn Layout.panels(self, order: Order, count: Size) -> List<Rect> {
  claim result.size == min(count, @size())
  claim every stack: List<Slab> {
    if is_made_for(self, stack, order) { can_cut_together(result, stack, order) }
  }

  panels = @packing.points(count).map(corner => panel_at(corner, order.extent(@lay), @lines))
  prove every stack: List<Slab> {
    if is_made_for(self, stack, order) { are_laid(panels, stack, order, @lay, @lines) }
  }

  panels
}

fn panel_at(corner: Point, extent: Extent, lines: Lines) -> Rect {
  (left, bottom) = if lines is :rows { (corner.x, corner.y) } else { (corner.y, corner.x) }
  Rect { left, bottom, right: left + extent.width, top: bottom + extent.height }
}

// The harm that must never happen: the blade can't pass between two panels without taking stone
// from one of them.
pub proof fn the_blade_spoils_no_panel(
  panels: [Rect],
  stack: [Slab],
  order: Order,
  one: Size,
  other: Size,
) {
  require can_cut_together(panels, stack, order),
    one < panels.size,
    other < panels.size,
    one != other
  claim every x: Int, y: Int, across: Int, up: Int {
    if covers(panels[one], x, y) and covers(panels[other], x + across, y + up) {
      max(max(across, -across), max(up, -up)) > order.saw
    }
  }
}
