import ./fixtures { block_of, flawless_block, mirrored_pair, one_panel, rect, slab_with }
import ./order { Direction }
import ./stock { Veins }

fn numbers_offered(block: Block, order: Order) -> List<List<Int>> {
  offers_in(block, order).map(offer => offer.stack.slabs(block).map(slab => Int(slab.number)))
}

test "a pair doesn't reach across a slab that was sold" {
  block = flawless_block([1, 2, 3, 5, 7, 8])
  expect numbers_offered(block, mirrored_pair(2000, 600)) == [[1, 2], [2, 3], [7, 8]]
  expect numbers_offered(block, one_panel(2000, 600)).size == 6
}

test "a pair doesn't reach across a slab that's flawed" {
  ruined = slab_with([rect(0, 0, 3000, 1800)], 2)
  block = block_of([slab_with([], 1), ruined, slab_with([], 3)])
  expect numbers_offered(block, mirrored_pair(2000, 600)).is_empty()
  expect numbers_offered(block, one_panel(2000, 600)) == [[1], [3]]
}

test "the largest numbers can be paired" {
  last = Int.max_value()
  block = flawless_block([0, last - 1, last])
  expect numbers_offered(block, mirrored_pair(10, 10)) == [[last - 1, last]]
}

type Place = Int where 0 <= it < 8
type Side = Int where 5 <= it <= 8
type Span = Int where 1 <= it <= 4
type Trim = Int where 0 <= it <= 1

data SmallSlab {
  follows_gap: Bool,
  length: Side,
  height: Side,
  veins: Veins,
  trim: Trim,
  flaws: [(Place, Place, Span); 2],
}

fn small_block(sketches: [SmallSlab]) -> Block {
  var slabs = List<Slab>(), number = 0
  for sketch in sketches.first_items(4) {
    number += if sketch.follows_gap { 2 } else { 1 }
    SmallSlab { length, height, veins, trim, .. } = sketch
    flaws = sketch.flaws.map(((x, y, width)) => rect(x, y, x + width, y + 1))
    slabs.push(Slab { ..slab_with(flaws, number), length, height, veins, trim })
  }

  block_of(slabs)
}

// The model tries every position, and looks at every square millimetre under the panel.
fn model_is_sound(slab: Slab, left: Int, bottom: Int, across: Int, up: Int) -> Bool {
  for x in left..left + across {
    for y in bottom..bottom + up {
      if x < slab.trim or y < slab.trim { return false }
      if x + slab.trim >= slab.length or y + slab.trim >= slab.height { return false }
      if slab.flaws.any(flaw => flaw.left <= x < flaw.right and flaw.bottom <= y < flaw.top) {
        return false
      }
    }
  }

  true
}

fn model_fits(slabs: [Slab], order: Order) -> Bool {
  for is_turned in [false, true] {
    (across, up) = if is_turned { (order.width, order.length) } else { (order.length, order.width) }
    is_vein_upright = is_turned == (order.direction == :lengthwise)
    needed: Veins = if is_vein_upright { :vertical } else { :horizontal }
    if order.direction != :either and slabs.any(slab => slab.veins != needed) { continue }
    for x in 0..8 {
      for y in 0..8 {
        if slabs.all(slab => model_is_sound(slab, x, y, across, up)) { return true }
      }
    }
  }

  false
}

test "the offers agree with trying every position" (
  sketches: List<SmallSlab>,
  length: Span,
  width: Span,
  direction: Direction,
  is_mirrored: Bool,
) {
  block = small_block(sketches)
  order = Order { length, width, direction, is_mirrored }
  var expected = List<List<Int>>()
  for slab in block.slabs {
    if not is_mirrored and model_fits([slab], order) { expected.push([slab.number]) }
    for other in block.slabs {
      if is_mirrored and other.number == slab.number + 1 and model_fits([slab, other], order) {
        expected.push([slab.number, other.number])
      }
    }
  }

  expect numbers_offered(block, order) == expected
}
