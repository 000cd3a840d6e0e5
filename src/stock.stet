// The slabs that a quarry has, and the blocks that they were sawn from.
//
// Every position is measured from the bottom left corner of the block, as seen from the front,
// which is the side where the sawing began. So equal rectangles are at the same place in the stone.
import ./geometry { Distance, Length, Rect }

// How the veins run across a slab that's standing on its bottom edge.
pub type Veins = horizontal | vertical | diagonal | undirected

pub type Face = front | back

// A slab's place in the sawing order.
pub type SlabNumber = Int where it >= 0

pub data Slab {
  number: SlabNumber,
  length: Length,
  height: Length,
  veins: Veins,
  trim: Distance,     // how much comes off each of the four edges
  flaws: List<Rect>,  // as seen from the front, whichever face they were measured on
  measured_on: Face = :front,
}

pub fn Slab.outline(self) -> Rect { Rect { left: 0, bottom: 0, right: @length, top: @height } }

// Where a column of millimetres lies in the stone, if it's `across` from the left for someone who's
// looking at this face of a slab that's `span` long.
pub spec fn in_stone(span: Int, face: Face, across: Int) -> Int {
  if face is :front { across } else { span - 1 - across }
}

// Returns what's left after trimming, if anything is.
pub fn Slab.trimmed(self) -> Rect? { Rect.between(@trim, @trim, @length - @trim, @height - @trim) }

// The slabs are in sawing order. Those that have been sold leave gaps in the numbers.
pub data Block { name: Text, stone: Text, slabs: List<Slab> } where is_in_sawing_order(slabs)

spec fn numbers_rise(slabs: [Slab]) -> Bool {
  every later in 0..slabs.size {
    every earlier in 0..later { slabs[earlier].number < slabs[later].number }
  }
}

// This runs for each block that's loaded, so it compares just the neighbours.
fn is_in_sawing_order(slabs: [Slab]) -> Bool {
  claim if result { numbers_rise(slabs) }

  for at in 0..slabs.size {
    if at > 0 and slabs[at - 1].number >= slabs[at].number { return false }
  }

  true
}
