// Values that several modules' tests build.
import ./geometry { Length, Rect }
import ./order { Direction, Order }
import ./stock { Block, Slab, SlabNumber }

pub fn rect(left: Int, bottom: Int, right: Int, top: Int) -> Rect {
  Rect.between(left, bottom, right, top) else panic("that's an empty rectangle")
}

// A slab of 3000 by 1800 with horizontal veins, which is 2900 by 1700 once it's trimmed.
pub fn slab_with(flaws: [Rect], number: SlabNumber = 1) -> Slab {
  Slab { number, length: 3000, height: 1800, veins: :horizontal, trim: 50, flaws }
}

// A slab with horizontal veins, no trim and no flaws.
pub fn plain_slab(length: Length, height: Length, number: SlabNumber = 1) -> Slab {
  Slab { number, length, height, veins: :horizontal, trim: 0, flaws: [] }
}

pub fn one_panel(length: Length, width: Length, direction: Direction = :lengthwise) -> Order {
  Order { length, width, direction, is_mirrored: false }
}

pub fn mirrored_pair(length: Length, width: Length) -> Order {
  Order { length, width, direction: :lengthwise, is_mirrored: true }
}

pub fn block_of(slabs: [Slab]) -> Block { Block { name: "A", stone: "Carrara", slabs } }

pub fn flawless_block(numbers: [Int]) -> Block {
  block_of(numbers.map(number => slab_with([], number)))
}

// A block of plain slabs that are 600 high, numbered from 1.
pub fn block_with(lengths: [Int]) -> Block {
  block_of(List.filled_by(lengths.size, at => plain_slab(lengths[at], 600, at + 1)))
}
