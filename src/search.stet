// Which slabs or pairs of a block can fill an order for one.
import ./cutting { Cut, can_cut, can_cut_all, is_first_choice, propose_cut }
import ./geometry { Rect }
import ./order { Lay, Order }
import ./stock { Block, Slab }

// A run of a block's slabs, by their positions in its list. For one slab, the two are equal.
pub data Stack { first: Size, last: Size } where first <= last

pub fn Stack.slabs(self, block: Block) -> [Slab] { block.slabs[@first..@last + 1] }

// A mirrored pair has one cut, so both panels are at the same place in the stone.
pub data Offer { stack: Stack, cut: Cut }

// The rule for filling an order from the slabs at two positions in a block.
pub spec fn fills(
  block: Block,
  order: Order,
  first: Int,
  last: Int,
  lay: Lay,
  panel: Rect,
) -> Bool {
  0 <= first < block.slabs.size
    and 0 <= last < block.slabs.size
    and block.slabs[last].number - block.slabs[first].number
      == if order.is_mirrored { 1 } else { 0 }
    and can_cut(block.slabs[first], order, lay, panel)
    and can_cut(block.slabs[last], order, lay, panel)
}

pub spec fn is_sound(offer: Offer, block: Block, order: Order) -> Bool {
  fills(block, order, offer.stack.first, offer.stack.last, offer.cut.lay, offer.cut.panel)
}

// Returns the slabs that an order would take, starting at `first`. It's none if the order is for a
// pair, and the next slab to be sawn isn't in stock.
pub fn stack_from(block: Block, first: Size, is_mirrored: Bool) -> Stack? {
  require first < block.slabs.size

  if not is_mirrored { return Stack { first, last: first } }
  next = try block.slabs.get(first + 1)
  if next.number - block.slabs[first].number == 1 { Stack { first, last: first + 1 } } else { none }
}

pub fn offer_from(block: Block, first: Size, order: Order) -> Offer? {
  require first < block.slabs.size
  claim if result is some(offer) { offer.stack.first == first and is_sound(offer, block, order) }
  claim if result is some(offer) { is_first_choice(offer.cut, offer.stack.slabs(block), order) }
  claim if result is none {
    every last: Int {
      every lay: Lay {
        every panel: Rect { not fills(block, order, first, last, lay, panel) }
      }
    }
  }

  stack = try stack_from(block, first, order.is_mirrored)
  Offer { stack, cut: try propose_cut(stack.slabs(block), order) }
}

// Returns an offer for each slab or pair that can fill the order, in sawing order. Pairs are
// alternatives, so two of them may share a slab.
pub fn offers_in(block: Block, order: Order) -> List<Offer> {
  claim every offer in result { is_sound(offer, block, order) }
  claim every first: Int, last: Int, lay: Lay, panel: Rect {
    if fills(block, order, first, last, lay, panel) {
      any offer in result { offer.stack.first == first and offer.stack.last == last }
    }
  }

  var offers = List<Offer>()
  for first in 0..block.slabs.size {
    if offer_from(block, first, order) is some(offer) { offers.push(offer) }
  }

  offers
}

// The harm that must never happen: the two halves of a pair are one slab, or there's room in the
// sawing order for another between them, so that their veins wouldn't meet.
pub proof fn nothing_was_sawn_between(block: Block, order: Order, first: Size, between: Int) {
  require order.is_mirrored, first < block.slabs.size
  claim if offer_from(block, first, order) is some(offer) {
    halves = offer.stack.slabs(block)
    halves.size == 2
      and halves[0].number < halves[1].number
      and not (halves[0].number < between < halves[1].number)
  }
}
