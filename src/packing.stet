// Picks as many points as possible from some rectangles, in rows. Points in a row have to be a
// pitch apart, and so do the rows.
//
// The work depends on the number of rectangles, and not on how many points they hold.
import ./geometry { Rect, max_millimetres }

pub data Point { x: Int, y: Int }

pub type Step = Int where it >= 1
pub data Pitch { across: Step, up: Step }

// Heights at which the same spots are crossed, and how many points a row holds at any of them. It
// includes `low` but not `high`.
data Band { low: Int, high: Int, per_row: Int }

// Full rows that are exactly a pitch apart.
data Tier { bottom: Int, rows: Size }

data Pile {
  tiers: List<Tier> = [],  // from the bottom up
  size: Int = 0,
  next: Int = 0,  // the lowest that another row may be
}

pub type Packing {
  spots: List<Rect>,  // sorted by their left edges
  pub readonly pitch: Pitch,
  pub readonly size: Int,
  tiers: List<Tier>,
}

// Returns a packing with the most points. It stops early if it has as many as are wanted.
pub fn pack(take spots: List<Rect>, pitch: Pitch, wanted: Int) -> Packing {
  spots.sort_by(spot => spot.left)
  var piles: List<Pile> = [Pile {}], low = 0
  while low < max_millimetres and piles.all(pile => pile.size < wanted) {
    band = band_from(spots, low, pitch.across)
    build_through(edit piles, band, pitch.up)
    low = band.high
  }

  best = piles.max_by(pile => pile.size) else panic("there's always a pile")
  Packing { spots, pitch, size: best.size, tiers: best.tiers }
}

// Each point of a row goes as far left as it can.
fn band_from(spots: [Rect], low: Int, step: Step) -> Band {
  var high = max_millimetres, per_row = 0, next = 0
  for spot in spots {
    if low < spot.bottom {
      high = min(high, spot.bottom)
    } else if low < spot.top {
      high = min(high, spot.top)
      left = max(next, spot.left)
      if left < spot.right {
        count = (spot.right - left).ceil_div(step)
        per_row += count
        next = left + count * step
      }
    }
  }

  Band { low, high, per_row }
}

// Builds on each pile through one more band. A row near the band's top keeps others out of the
// next one, which may be a better place for them. So the best pile that has no such row is kept
// too, and any other has to beat it.
fn build_through(edit piles: List<Pile>, band: Band, step: Step) {
  var settled = copy piles.max_by(pile => pile.settled_size(band, step) else -1)
    else panic("there's always a pile")
  settled.add_rows(band, settled.rows_below(band, step), step)
  for edit pile in piles { pile.add_rows(band, pile.rows_in(band, step), step) }
  piles.retain(pile => pile.size > settled.size)
  piles.push(settled)
}

fn Pile.start_in(self, band: Band) -> Int { max(@next, band.low) }

// How many more rows fit in the band.
fn Pile.rows_in(self, band: Band, step: Step) -> Size {
  max(band.high - @start_in(band), 0).ceil_div(step)
}

// How many of those leave the next band free.
fn Pile.rows_below(self, band: Band, step: Step) -> Size {
  max(band.high - @start_in(band), 0) / step
}

// Its size with those rows, or none if it's already in the next band's way.
fn Pile.settled_size(self, band: Band, step: Step) -> Int? {
  if @next <= band.high { @size + @rows_below(band, step) * band.per_row } else { none }
}

fn Pile.add_rows(edit self, band: Band, rows: Size, step: Step) {
  if rows == 0 or band.per_row == 0 { return }
  bottom = @start_in(band)
  @tiers.push(Tier { bottom, rows })
  @size += rows * band.per_row
  @next = bottom + rows * step
}

// Returns the first points, from the bottom row up, and from left to right.
pub fn Packing.points(self, count: Size) -> List<Point> {
  var points = List<Point>()
  for tier in @tiers {
    for row in 0..tier.rows {
      if points.size == count { return points }
      points.append(
        row_at(@spots, tier.bottom + row * @pitch.up, @pitch.across, count - points.size)
      )
    }
  }

  points
}

// Returns the first points of those that `band_from` counts.
fn row_at(spots: [Rect], y: Int, step: Step, count: Size) -> List<Point> {
  var points = List<Point>(), next = 0
  for spot in spots {
    if y < spot.bottom or y >= spot.top { continue }
    while max(next, spot.left) < spot.right {
      if points.size == count { return points }
      x = max(next, spot.left)
      points.push(Point { x, y })
      next = x + step
    }
  }

  points
}
