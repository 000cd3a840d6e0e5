// Picks as many points as possible from some rectangles, in rows. Points in a row have to be a
// pitch apart, and so do the rows.
//
// The work depends on the number of rectangles, and not on how many points they hold.
import ./geometry { Rect, max_millimetres }

pub data Point { x: Int, y: Int }

pub type Step = Int where it >= 1
pub data Pitch { across: Step, up: Step }

// Points of one row that are exactly a pitch apart.
data Run { left: Int, count: Size }

// Heights at which the same rectangles are crossed, and the fullest row that fits at any of them.
// It includes `low` but not `high`.
data Band { low: Int, high: Int, runs: List<Run>, size: Int }

// Copies of a band's row that are exactly a pitch apart.
data Tier { band: Frozen<Band>, bottom: Int, rows: Size }

// Rows of points, from the bottom up.
pub type Pile {
  pub readonly pitch: Pitch,
  pub readonly size: Int = 0,
  tiers: List<Tier> = [],
  next: Int = 0,  // the lowest that another row may be
}

// Returns a pile with the most points. It stops early if it has as many as are wanted.
pub fn pack(spots: [Rect], pitch: Pitch, wanted: Int) -> Pile {
  sorted = spots.sorted_by(spot => spot.left)
  var piles: List<Pile> = [Pile { pitch }], low = 0
  loop {
    best = piles.max_by(pile => pile.size) else panic("there's always a pile")
    if best.size >= wanted or low == max_millimetres { return best }
    band = Frozen.of(band_from(sorted, low, pitch.across))
    piles = raised(piles, band)
    low = band.high
  }
}

// The spots have to be sorted by their left edges, so that each point goes as far left as it can.
fn band_from(spots: [Rect], low: Int, step: Step) -> Band {
  var band = Band { low, high: max_millimetres, runs: [], size: 0 }, next = 0
  for spot in spots {
    if low < spot.bottom {
      band.high = min(band.high, spot.bottom)
    } else if low < spot.top {
      band.high = min(band.high, spot.top)
      left = max(next, spot.left)
      if left < spot.right {
        count = (spot.right - left).ceil_div(step)
        band.runs.push(Run { left, count })
        band.size += count
        next = left + count * step
      }
    }
  }

  band
}

// Builds on each pile through one more band. A row near the band's top keeps others out of the
// next one, which may be a better place for them. So the best pile that has no such row is kept
// too, and any other has to beat it.
fn raised(take piles: List<Pile>, band: Frozen<Band>) -> List<Pile> {
  var settled = copy piles.max_by(pile => pile.settled_size(band.value) else -1)
    else panic("there's always a pile")
  settled.add_rows(band, settled.rows_below(band.value))

  var kept = List<Pile>()
  for pile in take piles {
    var taller = pile
    taller.add_rows(band, taller.rows_in(band.value))
    if taller.size > settled.size { kept.push(taller) }
  }

  kept.push(settled)
  kept
}

fn Pile.start_in(self, band: Band) -> Int { max(@next, band.low) }

// How many more rows fit in the band.
fn Pile.rows_in(self, band: Band) -> Size {
  max(band.high - @start_in(band), 0).ceil_div(@pitch.up)
}

// How many of those leave the next band free.
fn Pile.rows_below(self, band: Band) -> Size { max(band.high - @start_in(band), 0) / @pitch.up }

// Its size with those rows, or none if it's already in the next band's way.
fn Pile.settled_size(self, band: Band) -> Int? {
  if @next <= band.high { @size + @rows_below(band) * band.size } else { none }
}

fn Pile.add_rows(edit self, band: Frozen<Band>, rows: Size) {
  if rows == 0 or band.size == 0 { return }
  bottom = @start_in(band.value)
  @tiers.push(Tier { band, bottom, rows })
  @size += rows * band.size
  @next = bottom + rows * @pitch.up
}

// Returns the first points, from the bottom row up, and from left to right.
pub fn Pile.points(self, count: Size) -> List<Point> {
  var points = List<Point>()
  for tier in @tiers {
    for row in 0..tier.rows {
      if points.size == count { return points }
      y = tier.bottom + row * @pitch.up
      lefts = lefts_of(tier.band.runs, @pitch.across, count - points.size)
      points.append(lefts.map(x => Point { x, y }))
    }
  }

  points
}

fn lefts_of(runs: [Run], step: Step, count: Size) -> List<Int> {
  var lefts = List<Int>()
  for run in runs {
    for at in 0..run.count {
      if lefts.size == count { return lefts }
      lefts.push(run.left + at * step)
    }
  }

  lefts
}
