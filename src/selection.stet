// Chooses the slabs or pairs of a plan, given how many panels each could yield.
import ./order { Quantity }

// How many positions a pick takes up: one for a slab, or two for a pair.
pub type Stride = Int where 1 <= it <= 2

pub data Pick { at: Size, count: Size }

// For each position, the most that some number of picks can yield from there on, or all that's
// wanted if that's less. A large block has many of these, so the numbers are kept small.
type Reach = List<u16>

// Returns the fewest picks that yield what's wanted, or else the most that can be had. Of those,
// it's the earliest. Each gives all it can, but the last gives just what's still needed.
pub fn select(yields: [Int], stride: Stride, wanted: Quantity) -> List<Pick> {
  reaches = all_reaches(yields, stride, wanted)
  var needed = Int(reaches[reaches.size - 1][0])
  var allowed = reaches.find_where(reach => reach[0] == needed) else panic("the last one does")
  var picks = List<Pick>(), at = 0
  while needed > 0 {
    if yields[at] + reaches[allowed - 1][at + stride] >= needed {
      count = min(yields[at], needed)
      picks.push(Pick { at, count })
      needed -= count
      allowed -= 1
      at += stride
    } else {
      at += 1
    }
  }

  picks
}

// Returns the reach of no picks, of one, of two and so on, until more picks wouldn't help.
fn all_reaches(yields: [Int], stride: Stride, wanted: Quantity) -> List<Reach> {
  var reaches: List<Reach> = [List.filled(yields.size + stride, u16(0))]
  loop {
    last = reaches[reaches.size - 1]
    if last[0] == wanted { return reaches }
    next = with_one_more(last, yields, stride, wanted)
    if next == last { return reaches }
    reaches.push(next)
  }
}

fn with_one_more(fewer: [u16], yields: [Int], stride: Stride, wanted: Quantity) -> Reach {
  var reach = List.filled(yields.size + stride, u16(0))
  for at in reverse 0..yields.size {
    reach[at] = max(reach[at + 1], u16(min(yields[at] + fewer[at + stride], wanted)))
  }

  reach
}
