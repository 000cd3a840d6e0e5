// Chooses the slabs or pairs of a plan, given how many panels each could yield.
part proofs/slab_choice

import ./order { Quantity }

// How many positions a pick takes up: one for a slab, or two for a pair.
pub type Stride = Int where 1 <= it <= 2

pub data Pick { at: Size, count: Size }

pub spec fn sum_of(picks: [Pick]) -> Int { picks.sum(pick => Int(pick.count)) }

// Whether the picks are in order and don't overlap, and each yields its count or all that's wanted.
pub spec fn is_choice(picks: [Pick], yields: [Size], stride: Stride, wanted: Quantity) -> Bool {
  every pick in picks {
    pick.at < yields.size and min(pick.count, wanted) <= yields[pick.at]
  }
    and every later in 0..picks.size {
      every earlier in 0..later { picks[earlier].at + stride <= picks[later].at }
    }
}

// Whether the first place where they differ, if any, is earlier in `picks`.
pub spec fn is_no_later(picks: [Pick], rival: [Pick]) -> Bool {
  every place in 0..min(picks.size, rival.size) {
    if every same in 0..place { picks[same].at == rival[same].at } {
      picks[place].at <= rival[place].at
    }
  }
}

// For each position, the most that some number of picks can yield from there on, or all that's
// wanted if that's less. A large block has many of these, so the numbers are kept small.
type Reach = List<u16>

// Returns the fewest picks that yield what's wanted, or else the most that can be had. Of those,
// it's the earliest. Each gives all it can, but the last gives just what's still needed.
pub fn choose(yields: [Size], stride: Stride, wanted: Quantity) -> List<Pick> {
  claim is_choice(result, yields, stride, wanted) and sum_of(result) <= wanted
  claim every place, pick in result {
    0 < pick.count <= yields[pick.at]
      and (pick.count == yields[pick.at] or place == result.size - 1)
  }

  claim every rival: List<Pick> {
    if is_choice(rival, yields, stride, wanted) { min(sum_of(rival), wanted) <= sum_of(result) }
  }

  claim every rival: List<Pick> {
    if is_choice(rival, yields, stride, wanted) and sum_of(rival) >= sum_of(result) {
      result.size < rival.size or (result.size == rival.size and is_no_later(result, rival))
    }
  }

  reaches = all_reaches(yields, stride, wanted)
  var needed = Int(reaches[reaches.size - 1][0])
  var allowed =
    reaches.find_where(each_reach => each_reach[0] == needed) else panic("the last one does")
  var picks = List<Pick>(), at: Size = 0
  spec problem = Problem { yields, stride, wanted }
  spec target = needed
  spec fewest = allowed
  while needed > 0 {
    invariant needed >= 0 and sum_of(picks) + needed == target and picks.size + allowed == fewest
    invariant allowed >= 0 and needed <= reach(problem, at, allowed)
    invariant allowed == 0 or reach(problem, at, allowed - 1) < needed
    invariant every pick in picks { pick.at + stride <= at }
    invariant every place, pick in picks {
      0 < pick.count <= yields[pick.at]
        and (pick.count == yields[pick.at] or (place == picks.size - 1 and needed == 0))
    }

    invariant every place in 0..picks.size {
      skips_nothing(problem, picks[..place], picks[place].at, target, fewest)
    }

    invariant skips_nothing(problem, picks, at, target, fewest)

    if yields[at] + reaches[allowed - 1][at + stride] >= needed {
      count = min(yields[at], needed)
      picks.push(Pick { at, count })
      needed -= count
      allowed -= 1
      at += stride
    } else {
      at += 1
    }
  }

  prove every rival: List<Pick> {
    if is_choice(rival, yields, stride, wanted) {
      min(sum_of(rival), wanted) <= reach(problem, 0, rival.size)
    }
  } by {
    no_choice_reaches_further(problem, rival, 0)
  }

  prove every rival: List<Pick> {
    if is_choice(rival, yields, stride, wanted)
        and sum_of(rival) >= target
        and rival.size == picks.size {
      is_no_later(picks, rival)
    }
  } by {
    none_is_earlier(problem, picks, rival, target)
  }

  picks
}

// Returns the reach of no picks, of one, of two and so on, until more picks wouldn't help.
fn all_reaches(yields: [Size], stride: Stride, wanted: Quantity) -> List<Reach> {
  spec problem = Problem { yields, stride, wanted }
  claim result.size > 0
    and every count, each_reach in result { is_reach(each_reach, problem, count) }
  claim every count: Size {
    reach(problem, 0, count) <= reach(problem, 0, result.size - 1)
  }

  var reaches: List<Reach> = [List.filled(yields.size + stride, u16(0))]
  loop {
    last = reaches[reaches.size - 1]
    if last[0] == wanted { return reaches }
    next = with_one_more(last, yields, stride, wanted, proof_only(reaches.size - 1))
    if next == last {
      prove every count: Size {
        reach(problem, 0, count) <= reach(problem, 0, reaches.size - 1)
      } by {
        more_picks_wouldnt_help(problem, reaches.size - 1, 0, count)
      }

      return reaches
    }

    reaches.push(next)
  }
}

fn with_one_more(
  fewer: [u16],
  yields: [Size],
  stride: Stride,
  wanted: Quantity,
  count: ProofOnly<Size>,
) -> Reach {
  spec problem = Problem { yields, stride, wanted }
  proved require is_reach(fewer, problem, count)
  claim is_reach(result, problem, count + 1)

  var more = List.filled(yields.size + stride, u16(0))
  for at in reverse 0..yields.size {
    more[at] = max(more[at + 1], u16(min(yields[at] + fewer[at + stride], wanted)))
  }

  more
}
