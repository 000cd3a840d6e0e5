// What the customer asks for.
import ./geometry { Extent, Length }
import ./stock { Veins }

// How the veins have to run in the panel. Lengthwise is along its `length`.
pub type Direction = lengthwise | crosswise | either

pub data Order { length: Length, width: Length, direction: Direction, is_mirrored: Bool }

// How a panel lies on its slab. A flat one has its length along the slab's bottom edge.
pub type Lay = flat | upright

pub fn Order.extent(self, lay: Lay) -> Extent {
  match lay {
    :flat => Extent { width: @length, height: @width }
    :upright => Extent { width: @width, height: @length }
  }
}

pub table allows(direction: Direction, veins: Veins, lay: Lay) -> Bool {
  :either     | _           | _        => true
  :lengthwise | :horizontal | :flat    => true
  :lengthwise | :vertical   | :upright => true
  :crosswise  | :horizontal | :upright => true
  :crosswise  | :vertical   | :flat    => true
  _           | _           | _        => false
}
