// Answers the report's questions about the spread exactly, without holding on to every future.
//
// The first few thousand futures show roughly where each percentile is. After that, only the
// futures in a window around it are kept, and those below are counted. The windows narrow as more
// are played (Munro and Paterson, 1980). If a percentile slips out of its window, the sieve says
// that it doesn't know, so luck can cost time but can't change an answer.
import masks
import sorted/numbers
import ./exact { greater, lesser }
import ./lanes { Column }
import ./routes { Lanes, RowCount, count_lanes, has_lane, max_rows, width }
import ./spread { Landmark, Ranking, Sorted, band_width, error_from, rank_of, tail_percent }

// A window reaches this many standard deviations each way, and so misses once in 150,000 times.
const reach = 4.5

// The futures that keep from `low` to `high`. Those at its ends are only counted, since half of a
// case's futures may keep the very same amount.
type Window {
  low: Int,
  high: Int,
  below: Int = 0,
  at_low: Int = 0,
  inside: List<Int> = [],  // sorted, between rounds
  at_high: Int = 0,        // which is 0 if `high` is `low`
}

inline fn Window.add(edit self, kept: Int) {
  if @low < kept < @high {
    @inside.push(kept)
  } else {
    @below += Int(kept < @low)
    @at_low += Int(kept == @low)
    @at_high += Int((kept == @high) & (kept != @low))
  }
}

fn Window.emptied(self) -> Window { Window { low: @low, high: @high } }

fn Window.merge(edit self, other: Window) {
  @below += other.below
  @at_low += other.at_low
  @inside.extend(other.inside)
  @at_high += other.at_high
}

// How many futures are in the window or below it.
fn Window.end(self) -> Int { @below + @at_low + @inside.size + @at_high }

fn Window.at_rank(self, rank: Int) -> Int? {
  if not @below <= rank < @end() { return none }
  if rank < @below + @at_low { return @low }
  @inside.get(rank - @below - @at_low) else @high
}

fn Window.count_below(self, amount: Int) -> Int? {
  if amount == @low { return @below }
  if amount == @high + 1 { return @end() }
  if not @low < amount <= @high { return none }
  @below + @at_low + @inside.partition_point(kept => kept < amount)
}

// The part of this window from `low` to `high`.
fn Window.part(self, low: Int, high: Int) -> Window {
  require @low <= low <= high <= @high

  [below, through_low, below_high, through_high] = [low, low + 1, high, high + 1].map(amount => {
    @count_below(amount) else panic("these are in the window")
  }) else panic("there are four")

  if low == high {
    return Window { low, high, below, at_low: through_low - below }
  }

  skipped = @below + @at_low
  Window {
    low,
    high,
    below,
    at_low: through_low - below,
    inside: copy @inside[through_low - skipped..below_high - skipped],
    at_high: through_high - below_high,
  }
}

// The part in which a percentile of all the futures is likely to be, when `played` have been.
fn Window.narrowed(self, percent: Int, played: Int, futures: Int) -> Window {
  variance = F64(played * percent * (100 - percent)) / 1e4 * (1.0 - F64(played) / F64(futures))
  margin = (reach * variance.sqrt()).to_int_clamped(0, played) + 2
  rank = rank_of(percent, played)
  @part(@at_rank(rank - margin) else @low, @at_rank(rank + margin) else @high)
}

// Counts futures in bins whose edges include those of any bands that the chart is likely to use.
// The first and the last bin are open.
type Bins { start: Int, step: Int, counts: List<u32> }

const max_bins = 1 << 14

// For a chart whose ends will be somewhere in these two windows.
fn Bins.new(low_end: Window, high_end: Window) -> Bins {
  narrowest = band_width(low_end.high, max(low_end.high, high_end.low))
  widest = band_width(low_end.low, high_end.high)
  step = 10.pow("{narrowest}".size - 1)
  first = (low_end.low - widest).floor_div(step) - 1
  last = (high_end.high + widest).floor_div(step) + 1
  Bins { start: first * step, step, counts: List.filled(min(last - first + 1, max_bins), 0) }
}

fn Bins.count_below(self, amount: Int) -> Int? {
  edge = (amount - @start).floor_div(@step)
  if amount % @step != 0 or not 0 < edge < @counts.size { return none }
  @counts[..edge].sum(count => Int(count))
}

const percents = [tail_percent, 10, 25, 50, 75, 90, 100 - tail_percent]

expect Landmark.all.all(
  landmark => landmark.percentile % 100 == 0 or percents.has(landmark.percentile)
)

pub type Sieve {
  windows: List<Window>,  // one for each of `percents`, and then one for what settling leaves
  bins: Bins,
  center: Int,
  played: Int = 0,
  least: Int = Int.max_value(),
  most: Int = Int.min_value(),
  offsets: i128 = 0,   // the sum of the futures' distances from `center`
  squares: F64 = 0.0,  // and of their squares
}

// Starts from a sample of the first of `futures` futures.
pub fn Sieve.new(sample: Sorted, settled: Int, futures: Int) -> Sieve {
  require sample.keeps.size > 0

  keeps = sample.keeps
  (least, center, most) = (keeps[0], keeps[keeps.size / 2], keeps[keeps.size - 1])
  whole = Window { low: min(least, settled) - 1, high: max(most, settled) + 1, inside: keeps }
  seen = whole.part(least, most)
  var windows = percents.map(percent => seen.narrowed(percent, keeps.size, futures))
  var bins = Bins(windows[0], windows[percents.size - 1])
  windows.push(whole.part(settled, settled))

  var offsets = 0, squares = 0.0
  for kept in keeps {
    bins.counts[((kept - bins.start) / bins.step).clamp(0, bins.counts.size - 1)] += 1
    offsets += kept - center
    squares += F64(kept - center) * F64(kept - center)
  }

  Sieve { windows, bins, center, played: keeps.size, least, most, offsets, squares }
}

// A sieve for one core to fill, and then to merge into this one.
pub fn Sieve.emptied(self) -> Sieve {
  Sieve {
    windows: @windows.map(window => window.emptied()),
    bins: Bins { start: @bins.start, step: @bins.step, counts: List.filled(@bins.counts.size, 0) },
    center: @center,
  }
}

// Takes in a round of futures, and narrows the windows for the next.
pub fn Sieve.merge(edit self, parts: [Sieve], futures: Int) {
  for part in parts {
    for at, count in part.bins.counts { @bins.counts[at] += count }
    @played += part.played
    (@least, @most) = (min(@least, part.least), max(@most, part.most))
    @offsets += part.offsets
    @squares += part.squares
  }

  played = @played
  @windows.parallel_each((at, edit window) => {
    for part in parts { window.merge(part.windows[at]) }
    numbers.sort_ints(edit window.inside)
    if percents.get(at) is some(percent) { window = window.narrowed(percent, played, futures) }
  })
}

inline fn lanes_where(playing: Lanes, rows: RowCount, test: fn(Int, Int) -> Bool) -> Lanes {
  var lanes = [u16(0); max_rows]
  for row in 0..rows { lanes[row] = masks.bitmask_x16(k => test(row, k)) }
  for row in 0..max_rows { lanes[row] &= playing[row] }
  lanes
}

// Rounding to an F32 never swaps two amounts, so `rough` rules out most lanes at half the cost.
inline fn Window.sift(
  edit self,
  keeps: Column,
  rough: [[F32; width]; max_rows],
  playing: Lanes,
  rows: RowCount,
) {
  (low, high) = (F64(@low), F64(@high))
  if @low == @high {
    @below += count_lanes(lanes_where(playing, rows, (row, k) => keeps[row][k] < low))
    @at_low += count_lanes(lanes_where(playing, rows, (row, k) => keeps[row][k] == low))
    return
  }

  under = lanes_where(playing, rows, (row, k) => rough[row][k] < F32(low))
  var near = lanes_where(playing, rows, (row, k) => rough[row][k] <= F32(high))
  for row in 0..max_rows { near[row] &= ~under[row] }
  @below += count_lanes(under)
  routes.each_lane(near, (row, k) => @add(exact.whole(keeps[row][k])))
}

// Adds what the client keeps in each of the lanes that are playing.
pub simd fn Sieve.add(edit self, keeps: Column, playing: Lanes, rows: RowCount) {
  center = F64(@center)

  // The half keeps a product that should be whole from being rounded to just below.
  (origin, per_step) = (F64(@bins.start) - 0.5, 1.0 / F64(@bins.step))
  last_bin = F64(@bins.counts.size - 1)
  var rough = [[F32(0); width]; max_rows], bins = [[i32(0); width]; max_rows]
  var least = [F64.infinity(); width], most = [-F64.infinity(); width]
  var offsets = [0.0; width], squares = [0.0; width]
  for row in 0..rows {
    mask = playing[row]
    for k in 0..width {
      kept = keeps[row][k]
      rough[row][k] = F32(kept)
      bins[row][k] = i32(lesser((kept - origin) * per_step, last_bin).to_int_clamped(0, max_bins))
      least[k] = if has_lane(mask, k) { lesser(least[k], kept) } else { least[k] }
      most[k] = if has_lane(mask, k) { greater(most[k], kept) } else { most[k] }
      offset = if has_lane(mask, k) { kept - center } else { 0.0 }
      offsets[k] += offset
      squares[k] = offset.mul_add(offset, squares[k])
    }
  }

  count = count_lanes(playing)
  edit counts = @bins.counts[..]
  for row in 0..count / width {
    for k in 0..width { counts[bins[row][k]] +%= 1 }
  }

  for k in 0..count % width { counts[bins[count / width][k]] +%= 1 }

  var lowest = least[0], highest = most[0], offset = 0, square = 0.0
  for k in 0..width {
    (lowest, highest) = (lesser(lowest, least[k]), greater(highest, most[k]))
    offset += exact.whole(offsets[k])
    square += squares[k]
  }

  @played += count
  (@least, @most) = (min(@least, exact.whole(lowest)), max(@most, exact.whole(highest)))
  @offsets += offset
  @squares += square
  for edit window in @windows { window.sift(keeps, rough, playing, rows) }
}

pub Sieve is Ranking {
  fn futures(self) -> Int { @played }

  fn percentile(self, percent: Int) -> Int? {
    if percent == 0 { return @least }
    if percent == 100 { return @most }
    @windows[try percents.find(percent)].at_rank(rank_of(percent, @played))
  }

  fn count_below(self, amount: Int) -> Int? {
    for window in @windows {
      if window.count_below(amount) is some(count) { return count }
    }

    @bins.count_below(amount)
  }

  // The sorted list adds its squares in another order. The two sums differ by no more than a
  // rounding for each term, so if that can't change the answer, it's the same.
  fn sampling_error(self, average: Int) -> Int? {
    (count, shift) = (F64(@played), F64(average - @center))
    shifted = count * shift * shift
    squares = @squares - 2.0 * shift * F64(@offsets) + shifted
    doubt = (count + 64.0) * F64.epsilon() * (@squares + shifted)
    error = error_from(squares + doubt, @played)
    if error_from(greater(squares - doubt, 0.0), @played) == error { error } else { none }
  }
}
