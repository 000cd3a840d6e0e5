// Where a panel can be cut. Each function takes a stack of slabs, which is one slab or the two of a
// pair, and looks for a place that's good in all of them.
import ./geometry {
  Rect, clear_areas, covers, is_tiled_by, is_within_any, max_millimetres, room_can_be_tiled,
}
import ./order { Lay, Order, allows }
import ./stock { Slab }

pub spec fn is_inside_trim(rect: Rect, slab: Slab) -> Bool {
  slab.trim <= rect.left
    and rect.right <= slab.length - slab.trim
    and slab.trim <= rect.bottom
    and rect.top <= slab.height - slab.trim
}

// The rule for cutting `panel` from one slab.
pub spec fn can_cut(slab: Slab, order: Order, lay: Lay, panel: Rect) -> Bool {
  panel.extent() == order.extent(lay)
    and allows(order.direction, slab.veins, lay)
    and is_inside_trim(panel, slab)
    and every flaw in slab.flaws { not panel.overlaps(flaw) }
}

pub spec fn can_cut_all(stack: [Slab], order: Order, lay: Lay, panel: Rect) -> Bool {
  every slab in stack { can_cut(slab, order, lay, panel) }
}

pub data Cut { lay: Lay, panel: Rect }

spec fn is_no_further(panel: Rect, other: Rect) -> Bool {
  panel.left < other.left or (panel.left == other.left and panel.bottom <= other.bottom)
}

// Whether it lies flat if it can, and no other place for it is further left, or as far left and
// lower.
pub spec fn is_first_choice(cut: Cut, stack: [Slab], order: Order) -> Bool {
  opaque
  every panel: Rect {
    (cut.lay is :flat or not can_cut_all(stack, order, :flat, panel))
      and if can_cut_all(stack, order, cut.lay, panel) { is_no_further(cut.panel, panel) }
  }
}

// Proposes a place for the panel. It's the one that's furthest left, and then lowest, so that the
// offcut tends to stay in one piece.
pub fn propose_cut(stack: [Slab], order: Order) -> Cut? {
  require not stack.is_empty()
  claim if result is some(cut) { can_cut_all(stack, order, cut.lay, cut.panel) }
  claim if result is none {
    every lay: Lay {
      every panel: Rect { not can_cut_all(stack, order, lay, panel) }
    }
  }

  claim if result is some(cut) { is_first_choice(cut, stack, order) }

  cut_with_lay(stack, order, :flat) else cut_with_lay(stack, order, :upright)
}

fn cut_with_lay(stack: [Slab], order: Order, lay: Lay) -> Cut? {
  require not stack.is_empty()
  claim if result is some(cut) { can_cut_all(stack, order, cut.lay, cut.panel) }
  claim if result is none {
    every panel: Rect { not can_cut_all(stack, order, lay, panel) }
  }

  claim every panel: Rect {
    if result is some(cut) {
      cut.lay == lay
        and if can_cut_all(stack, order, lay, panel) { is_no_further(cut.panel, panel) }
    }
  }

  areas = usable_areas(stack, order, lay)
  area = try areas.min_by(each_area => (each_area.left, each_area.bottom))
  extent = order.extent(lay)
  panel = Rect { ..area, right: area.left + extent.width, top: area.bottom + extent.height }
  Cut { lay, panel }
}

// Returns areas that cover all the stone that the panel could be cut from, and no other stone.
pub fn usable_areas(stack: [Slab], order: Order, lay: Lay) -> List<Rect> {
  require not stack.is_empty()
  claim every area in result { area.has_room_for(order.extent(lay)) }
  claim every panel: Rect {
    if panel.extent() == order.extent(lay) {
      is_within_any(result, panel) == can_cut_all(stack, order, lay, panel)
    }
  }

  // No area has a sliver that the panel couldn't reach.
  claim every area in result {
    every x: Int, y: Int {
      if covers(area, x, y) {
        any panel: Rect {
          can_cut_all(stack, order, lay, panel) and covers(panel, x, y)
        }
      }
    }
  }

  if not stack.all(slab => allows(order.direction, slab.veins, lay)) { return [] }
  bounds = shared_bounds(stack) else return []
  areas = clear_areas(bounds, all_flaws(stack), order.extent(lay))
  prove every area in areas { is_tiled_by(area, order.extent(lay)) } by {
    room_can_be_tiled(area, order.extent(lay))
  }

  areas
}

// Returns the stone that's left in every slab after trimming.
fn shared_bounds(stack: [Slab]) -> Rect? {
  require not stack.is_empty()
  claim every rect: Rect {
    (result is some(bounds) and bounds.contains(rect))
      == every slab in stack { is_inside_trim(rect, slab) }
  }

  var margin = 0, right = max_millimetres, top = max_millimetres
  for slab in stack {
    margin = max(margin, slab.trim)
    right = min(right, slab.length - slab.trim)
    top = min(top, slab.height - slab.trim)
  }

  Rect.between(margin, margin, right, top)
}

fn all_flaws(stack: [Slab]) -> List<Rect> { stack.flat_map(slab => slab.flaws) }

// Whether this square millimetre is on the slab, and isn't flawed or trimmed away.
spec fn is_sound_at(slab: Slab, x: Int, y: Int) -> Bool {
  min(min(x, slab.length - 1 - x), min(y, slab.height - 1 - y)) >= slab.trim
    and every flaw in slab.flaws { not covers(flaw, x, y) }
}

// The harm that must never happen, in words that share nothing with `can_cut`: no square millimetre
// of a proposed panel is flawed, trimmed away or off the slab.
pub proof fn every_millimetre_is_sound(stack: [Slab], order: Order, slab: Slab, x: Int, y: Int) {
  require stack.has(slab)
  claim if propose_cut(stack, order) is some(cut) and covers(cut.panel, x, y) {
    is_sound_at(slab, x, y)
  }
}

// Whether the panel measures `along` in the direction of the slab's veins, and `across` the other
// way.
spec fn follows_veins(panel: Rect, slab: Slab, along: Int, across: Int) -> Bool {
  sides = (panel.right - panel.left, panel.top - panel.bottom)
  match slab.veins {
    :horizontal => sides == (along, across)
    :vertical => sides == (across, along)
    :diagonal | :undirected => false
  }
}

spec fn is_as_ordered(panel: Rect, slab: Slab, order: Order) -> Bool {
  sides = (panel.right - panel.left, panel.top - panel.bottom)
  match order.direction {
    :lengthwise => follows_veins(panel, slab, order.length, order.width)
    :crosswise => follows_veins(panel, slab, order.width, order.length)
    :either => sides == (order.length, order.width) or sides == (order.width, order.length)
  }
}

// Nor does the customer get another size, or veins that run the wrong way.
pub proof fn the_panel_is_as_ordered(stack: [Slab], order: Order, slab: Slab) {
  require stack.has(slab)
  claim if propose_cut(stack, order) is some(cut) { is_as_ordered(cut.panel, slab, order) }
}

// Nor is a sale lost because `can_cut` asks too much. It allows just the panels that the customer
// would accept, so the claims that nothing is missed can be read in those words too.
pub proof fn the_rule_is_exact(slab: Slab, order: Order, panel: Rect) {
  claim (any lay: Lay { can_cut(slab, order, lay, panel) })
    == (is_as_ordered(panel, slab, order) and every x: Int, y: Int {
      if covers(panel, x, y) { is_sound_at(slab, x, y) }
    })

  if every x: Int, y: Int {
    if covers(panel, x, y) { is_sound_at(slab, x, y) }
  } {
    prove is_sound_at(slab, panel.left, panel.bottom)
      and is_sound_at(slab, panel.right - 1, panel.top - 1)
    prove every flaw in slab.flaws { not panel.overlaps(flaw) } by {
      spec x = max(panel.left, flaw.left)
      spec y = max(panel.bottom, flaw.bottom)
      prove if covers(panel, x, y) { is_sound_at(slab, x, y) }
    }
  }
}
