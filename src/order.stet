// What the customer asks for.
import ./geometry { Extent, Length }
import ./stock { Veins }

// How the veins have to run in the panel. Lengthwise is along its `length`.
pub type Direction = lengthwise | crosswise | either

pub type Quantity = Int where 1 <= it <= 999
pub type SawWidth = Int where 0 <= it <= 50

pub const usual_quantity = 1
pub const usual_saw = 5

pub data Order {
  length: Length,
  width: Length,
  direction: Direction,
  is_mirrored: Bool,
  quantity: Quantity = usual_quantity,  // of panels, or of pairs if it's mirrored
  saw: SawWidth = usual_saw,            // the least gap between two panels
}

// An order for several is planned. One for a single panel or pair is offered alternatives.
pub fn Order.needs_plan(self) -> Bool { @quantity > 1 }

// How a panel lies on its slab. A flat one has its length along the slab's bottom edge.
pub type Lay = flat | upright

pub fn Order.extent(self, lay: Lay) -> Extent {
  match lay {
    :flat => Extent { width: @length, height: @width }
    :upright => Extent { width: @width, height: @length }
  }
}

pub table allows(direction: Direction, veins: Veins, lay: Lay) -> Bool {
  :either     | _           | _        => true
  :lengthwise | :horizontal | :flat    => true
  :lengthwise | :vertical   | :upright => true
  :crosswise  | :horizontal | :upright => true
  :crosswise  | :vertical   | :flat    => true
  _           | _           | _        => false
}
