// Picks as many points as possible from some rectangles, in rows. Points in a row have to be a
// pitch apart, and so do the rows.
//
// The work depends on the number of rectangles, and not on how many points they hold.
part proofs/packing

import ./geometry { Rect, covers, max_millimetres }

pub data Point { x: Int, y: Int }

pub type Step = Int where it >= 1
pub data Pitch { across: Step, up: Step }

pub spec fn is_in_any(spots: [Rect], point: Point) -> Bool {
  any spot in spots { covers(spot, point.x, point.y) }
}

pub spec fn are_apart(point: Point, other: Point, pitch: Pitch) -> Bool {
  if point.y == other.y {
    point.x + pitch.across <= other.x or other.x + pitch.across <= point.x
  } else {
    point.y + pitch.up <= other.y or other.y + pitch.up <= point.y
  }
}

pub spec fn are_in_rows(points: [Point], pitch: Pitch) -> Bool {
  every later in 0..points.size {
    every earlier in 0..later { are_apart(points[earlier], points[later], pitch) }
  }
}

// The rule for picking points.
pub spec fn is_packed(points: [Point], spots: [Rect], pitch: Pitch) -> Bool {
  are_in_rows(points, pitch) and every point in points { is_in_any(spots, point) }
}

// Heights at which the same spots are crossed, and how many points a row holds at any of them. It
// includes `low` but not `high`.
data Band { low: Int, high: Int, per_row: Int }

// Full rows that are exactly a pitch apart.
data Tier { bottom: Int, rows: Size }

data Pile {
  tiers: List<Tier> = [],  // from the bottom up
  size: Int = 0,
  next: Int = 0,  // the lowest that another row may be
}

pub type Packing {
  pub readonly spots: List<Rect>,  // sorted by their left edges
  pub readonly pitch: Pitch,
  pub readonly size: Int,
  tiers: List<Tier>,
}
  claim are_stacked(@tiers, @size, @spots, @pitch)

// Returns a packing with the most points. It stops early if it has as many as are wanted.
pub fn pack(take spots: List<Rect>, pitch: Pitch, wanted: Int) -> Packing {
  claim result.pitch == pitch and result.size >= 0
  claim every point: Point {
    is_in_any(result.spots, point) == is_in_any(old spots, point)
  }

  claim every points: List<Point> {
    if is_packed(points, old spots, pitch) { result.size >= min(points.size, wanted) }
  }

  spots.sort_by(spot => spot.left)
  var piles: List<Pile> = [Pile {}], low = 0
  while low < max_millimetres and piles.all(pile => pile.size < wanted) {
    invariant low <= max_millimetres and is_frontier(piles, spots, pitch, low)

    band = band_from(spots, low, pitch.across)
    build_through(edit piles, band, pitch, proof_only(spots))
    low = band.high
  }

  best = piles.max_by(pile => pile.size) else panic("there's always a pile")

  // Unless it stopped early, the best pile matches the slow search, and nothing beats that.
  prove best.size >= wanted or best.size >= most_from(spots, pitch, 0)
  prove every points: List<Point> {
    if is_packed(points, old spots, pitch) { points.size <= most_from(spots, pitch, 0) }
  } by {
    nothing_beats_the_search(points, spots, pitch, 0)
  }

  Packing { spots, pitch, size: best.size, tiers: best.tiers }
}

// Each point of a row goes as far left as it can.
fn band_from(spots: [Rect], low: Int, step: Step) -> Band {
  require low < max_millimetres
  claim result.low == low and is_band(result, spots, step)

  var high = max_millimetres, per_row = 0, next = 0
  for at, spot in spots {
    invariant every y in low..high {
      row_size(spots, y, step, 0) == per_row + row_size(spots[at..], y, step, next)
    }

    if low < spot.bottom {
      high = min(high, spot.bottom)
    } else if low < spot.top {
      high = min(high, spot.top)
      left = max(next, spot.left)
      if left < spot.right {
        count = (spot.right - left).ceil_div(step)
        prove every y in low..high {
          row_size(spots[at..], y, step, next)
            == count + row_size(spots[at + 1..], y, step, left + count * step)
        } by {
          a_run_is_counted(spots[at..], y, step, next, count)
        }

        per_row += count
        next = left + count * step
      }
    }
  }

  Band { low, high, per_row }
}

// Builds on each pile through one more band. A row near the band's top keeps others out of the
// next one, which may be a better place for them. So the best pile that has no such row is kept
// too, and any other has to beat it.
fn build_through(edit piles: List<Pile>, band: Band, pitch: Pitch, spots: ProofOnly<List<Rect>>) {
  proved require is_band(band, spots, pitch.across), is_frontier(piles, spots, pitch, band.low)
  claim is_frontier(piles, spots, pitch, band.high)

  spec before = piles
  var settled = copy piles.max_by(pile => pile.settled_size(band, pitch.up) else -1)
    else panic("there's always a pile")
  settled.add_rows(band, settled.rows_below(band, pitch.up), pitch, spots)
  prove settled.next <= band.high and settled.size >= 0
  prove every pile in before {
    if pile.next <= band.high {
      pile.size + pile.rows_below(band, pitch.up) * band.per_row <= settled.size
    }
  }

  spec floor = promise(settled, spots, pitch, band.high)
  for at, edit pile in piles {
    invariant every i in 0..at { piles[i].size >= 0 and is_pile(piles[i], spots, pitch) }
    invariant every i in 0..at {
      promise(before[i], spots, pitch, band.low)
        <= max(floor, promise(piles[i], spots, pitch, band.high))
    }

    rows = pile.rows_in(band, pitch.up)
    spec end = max(pile.start_in(band) + rows * pitch.up, band.high)
    proof one_way_through_is_best(
      spots,
      pitch,
      band,
      pile.start_in(band),
      pile.rows_below(band, pitch.up),
      rows,
    )
    pile.add_rows(band, rows, pitch, spots)
    proof lower_is_no_worse(spots, pitch, max(pile.next, band.high), end)
  }

  prove every pile in piles {
    if pile.size <= settled.size { promise(pile, spots, pitch, band.high) <= floor }
  } by {
    lower_is_no_worse(spots, pitch, band.high, max(pile.next, band.high))
  }

  piles.retain(pile => pile.size > settled.size)
  piles.push(settled)
}

fn Pile.start_in(self, band: Band) -> Int { max(@next, band.low) }

// How many more rows fit in the band.
fn Pile.rows_in(self, band: Band, step: Step) -> Size {
  max(band.high - @start_in(band), 0).ceil_div(step)
}

// How many of those leave the next band free.
fn Pile.rows_below(self, band: Band, step: Step) -> Size {
  max(band.high - @start_in(band), 0) / step
}

// Its size with those rows, or none if it's already in the next band's way.
fn Pile.settled_size(self, band: Band, step: Step) -> Int? {
  if @next <= band.high { @size + @rows_below(band, step) * band.per_row } else { none }
}

fn Pile.add_rows(edit self, band: Band, rows: Size, pitch: Pitch, spots: ProofOnly<List<Rect>>) {
  proved require is_band(band, spots, pitch.across), is_pile(self, spots, pitch)
  proved require rows == 0 or @start_in(band) + (rows - 1) * pitch.up < band.high
  claim is_pile(self, spots, pitch) and @size == old @size + rows * band.per_row and @size >= 0
  claim @next <= max(old @next, band.low) + rows * pitch.up

  if rows == 0 or band.per_row == 0 { return }
  bottom = @start_in(band)
  @tiers.push(Tier { bottom, rows })
  @size += rows * band.per_row
  @next = bottom + rows * pitch.up
}

// Returns the first points, from the bottom row up, and from left to right.
pub fn Packing.points(self, count: Size) -> List<Point> {
  claim result.size == min(count, @size) and is_packed(result, @spots, @pitch)

  var points = List<Point>()
  for at, tier in @tiers {
    invariant points.size == min(count, @tiers[..at].sum(done => tier_size(done, @spots, @pitch)))
    invariant every point in points {
      every later in @tiers[at..] { point.y + @pitch.up <= later.bottom }
    }

    for row in 0..tier.rows {
      invariant points.size == min(
        count,
        @tiers[..at].sum(done => tier_size(done, @spots, @pitch))
          + row * row_size(@spots, tier.bottom, @pitch.across, 0),
      )
      invariant every point in points { point.y + @pitch.up <= tier.bottom + row * @pitch.up }

      if points.size == count { return points }
      points.append(
        row_at(@spots, tier.bottom + row * @pitch.up, @pitch.across, count - points.size)
      )
    }
  }

  points
}

// Returns the first points of those that `band_from` counts.
fn row_at(spots: [Rect], y: Int, step: Step, count: Size) -> List<Point> {
  claim result.size == min(count, row_size(spots, y, step, 0))
  claim every point in result { point.y == y and is_in_any(spots, point) }
  claim every later in 0..result.size {
    every earlier in 0..later { result[earlier].x + step <= result[later].x }
  }

  var points = List<Point>(), next = 0
  for at, spot in spots {
    invariant row_size(spots, y, step, 0) == points.size + row_size(spots[at..], y, step, next)
    invariant every point in points { point.x + step <= next }

    if y < spot.bottom or y >= spot.top { continue }
    while max(next, spot.left) < spot.right {
      invariant row_size(spots, y, step, 0) == points.size + row_size(spots[at..], y, step, next)

      if points.size == count { return points }
      x = max(next, spot.left)
      points.push(Point { x, y })
      next = x + step
    }
  }

  points
}
