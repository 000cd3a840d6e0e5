// Why nothing beats a packing. It's compared with a search that tries every height, and that's
// compared with any other choice of points.
part of packing

// How many points a row takes from `next` on, if each goes as far left as it can.
spec fn row_size(spots: [Rect], y: Int, step: Step, next: Int) -> Int {
  decreases (spots.size, max(max_millimetres - next, 0))
  claim result >= 0

  spot = spots.first() else return 0
  x = max(next, spot.left)
  if covers(spot, x, y) {
    1 + row_size(spots, y, step, x + step)
  } else {
    row_size(spots[1..], y, step, next)
  }
}

// The most points from this height up, by trying each height with a row and without.
spec fn most_from(spots: [Rect], pitch: Pitch, y: Int) -> Int {
  decreases max(max_millimetres - y, 0)
  claim result >= 0

  if y >= max_millimetres { return 0 }
  with_row = row_size(spots, y, pitch.across, 0) + most_from(spots, pitch, y + pitch.up)
  max(with_row, most_from(spots, pitch, y + 1))
}

spec fn are_sorted(spots: [Rect]) -> Bool {
  every later in 0..spots.size {
    every earlier in 0..later { spots[earlier].left <= spots[later].left }
  }
}

// Whether every row from `low` to just under `high` takes this many points.
spec fn is_level(spots: [Rect], step: Step, low: Int, high: Int, per_row: Int) -> Bool {
  per_row >= 0 and every y in low..high { row_size(spots, y, step, 0) == per_row }
}

spec fn is_band(band: Band, spots: [Rect], step: Step) -> Bool {
  band.low < band.high <= max_millimetres
    and is_level(spots, step, band.low, band.high, band.per_row)
}

spec fn tier_end(tier: Tier, pitch: Pitch) -> Int { tier.bottom + tier.rows * pitch.up }

spec fn tier_size(tier: Tier, spots: [Rect], pitch: Pitch) -> Int {
  tier.rows * row_size(spots, tier.bottom, pitch.across, 0)
}

spec fn is_even(tier: Tier, spots: [Rect], pitch: Pitch) -> Bool {
  per_row = row_size(spots, tier.bottom, pitch.across, 0)
  is_level(spots, pitch.across, tier.bottom, tier_end(tier, pitch) - pitch.up + 1, per_row)
}

// Whether the tiers keep out of each other's way, and hold this many points.
spec fn are_stacked(tiers: [Tier], size: Int, spots: [Rect], pitch: Pitch) -> Bool {
  size >= 0
    and size == tiers.sum(tier => tier_size(tier, spots, pitch))
    and every tier in tiers { is_even(tier, spots, pitch) }
    and every later in 0..tiers.size {
      every earlier in 0..later { tier_end(tiers[earlier], pitch) <= tiers[later].bottom }
    }
}

spec fn is_pile(pile: Pile, spots: [Rect], pitch: Pitch) -> Bool {
  opaque
  are_stacked(pile.tiers, pile.size, spots, pitch)
    and every tier in pile.tiers { tier_end(tier, pitch) <= pile.next }
}

// The most that a pile can grow to, with more rows from this height up.
spec fn promise(pile: Pile, spots: [Rect], pitch: Pitch, height: Int) -> Int {
  pile.size + most_from(spots, pitch, max(pile.next, height))
}

// Whether the piles include one that's free from this height, and one that can still be the best.
spec fn is_frontier(piles: [Pile], spots: [Rect], pitch: Pitch, height: Int) -> Bool {
  every pile in piles { pile.size >= 0 and is_pile(pile, spots, pitch) }
    and any pile in piles { pile.next <= height }
    and any pile in piles {
      promise(pile, spots, pitch, height) >= most_from(spots, pitch, 0)
    }
}

proof fn a_run_is_counted(spots: [Rect], y: Int, step: Step, next: Int, count: Int) {
  require not spots.is_empty(), count >= 1

  spec left = max(next, spots[0].left)

  require covers(spots[0], left + (count - 1) * step, y), spots[0].right <= left + count * step

  claim row_size(spots, y, step, next) == count + row_size(spots[1..], y, step, left + count * step)

  decreases count

  if count > 1 { a_run_is_counted(spots, y, step, left + step, count - 1) }
}

proof fn lower_is_no_worse(spots: [Rect], pitch: Pitch, low: Int, high: Int) {
  require low <= high
  claim most_from(spots, pitch, low) >= most_from(spots, pitch, high)
  decreases high - low

  if low < high { lower_is_no_worse(spots, pitch, low + 1, high) }
}

// Within a pitch, there's either one row, which may as well be the lowest, or none.
proof fn one_row_or_none(spots: [Rect], pitch: Pitch, band: Band, low: Int, high: Int) {
  require is_band(band, spots, pitch.across),
    band.low <= low <= high <= band.high,
    high <= low + pitch.up
  claim most_from(spots, pitch, low)
    <= max(most_from(spots, pitch, high), band.per_row + most_from(spots, pitch, low + pitch.up))
  decreases high - low

  if low < high { one_row_or_none(spots, pitch, band, low + 1, high) }
}

proof fn tight_rows_lose_nothing(spots: [Rect], pitch: Pitch, band: Band, low: Int, rows: Int) {
  require is_band(band, spots, pitch.across),
    rows >= 0,
    band.low <= low,
    low + rows * pitch.up <= band.high
  claim most_from(spots, pitch, low)
    <= rows * band.per_row + most_from(spots, pitch, low + rows * pitch.up)
  decreases rows

  if rows > 0 {
    one_row_or_none(spots, pitch, band, low, low + pitch.up)
    tight_rows_lose_nothing(spots, pitch, band, low + pitch.up, rows - 1)
  }
}

// It's best either to take the rows that leave the next band free, or to take all that fit.
proof fn one_way_through_is_best(
  spots: [Rect],
  pitch: Pitch,
  band: Band,
  low: Int,
  free: Int,
  all: Int,
) {
  require is_band(band, spots, pitch.across), band.low <= low
  require free == max(band.high - low, 0) / pitch.up,
    all == max(band.high - low, 0).ceil_div(pitch.up)

  spec most = most_from(spots, pitch, low)
  claim most <= all * band.per_row + most_from(spots, pitch, max(low + all * pitch.up, band.high))
    or (low <= band.high and most <= free * band.per_row + most_from(spots, pitch, band.high))

  if low < band.high {
    tight_rows_lose_nothing(spots, pitch, band, low, free)
    one_row_or_none(spots, pitch, band, low + free * pitch.up, band.high)
  }
}

spec fn count_above(points: [Point], y: Int) -> Int { points.count(point => point.y >= y) }

spec fn count_in_row(points: [Point], y: Int, x: Int) -> Int {
  points.count(point => point.y == y and point.x >= x)
}

proof fn one_point_in_a_step(points: [Point], pitch: Pitch, y: Int, from: Int, x: Int) {
  require are_in_rows(points, pitch), from <= x
  require every point in points { point.y != y or point.x < from or point.x >= x }
  claim count_in_row(points, y, from)
    <= count_in_row(points, y, x + pitch.across)
      + Int(any point in points { point.y == y and x <= point.x < x + pitch.across })
  decreases points.size

  if not points.is_empty() {
    one_point_in_a_step(points[..points.size - 1], pitch, y, from, x)
  }
}

proof fn no_row_is_fuller(points: [Point], spots: [Rect], pitch: Pitch, y: Int, next: Int) {
  require are_in_rows(points, pitch), are_sorted(spots)
  require every point in points {
    if point.y == y and point.x >= next { is_in_any(spots, point) }
  }

  claim count_in_row(points, y, next) <= row_size(spots, y, pitch.across, next)
  decreases (spots.size, max(max_millimetres - next, 0))

  if spots.is_empty() { return }
  spec x = max(next, spots[0].left)
  if covers(spots[0], x, y) {
    one_point_in_a_step(points, pitch, y, next, x)
    no_row_is_fuller(points, spots, pitch, y, x + pitch.across)
  } else {
    no_row_is_fuller(points, spots[1..], pitch, y, next)
  }
}

proof fn nothing_beats_the_search(points: [Point], spots: [Rect], pitch: Pitch, y: Int) {
  require is_packed(points, spots, pitch), are_sorted(spots)
  claim count_above(points, y) <= most_from(spots, pitch, y)
  decreases max(max_millimetres - y, 0)

  if y >= max_millimetres { return }
  if points.any(point => point.y == y) {
    prove count_above(points, y) == count_in_row(points, y, 0) + count_above(points, y + pitch.up)
    no_row_is_fuller(points, spots, pitch, y, 0)
    nothing_beats_the_search(points, spots, pitch, y + pitch.up)
  } else {
    nothing_beats_the_search(points, spots, pitch, y + 1)
  }
}
