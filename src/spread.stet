// What the report says about the spread of what the client keeps.
import sorted/numbers

pub type Side = below | above

// One with a side speaks of its tail, which is the futures at it or on that side of it.
pub table Landmark | percentile: Int | side: Side? | title: Str {
  worst            | 0               | none        | "Worst future played"
  low              | 10              | :below      | "1 in 10 is at or below"
  lower_quarter    | 25              | :below      | "1 in 4 is at or below"
  middle           | 50              | none        | "The middle future"
  upper_quarter    | 75              | :above      | "1 in 4 is at or above"
  high             | 90              | :above      | "1 in 10 is at or above"
  best             | 100             | none        | "Best future played"
}

// The futures that keep at least `from` and less than `to`. The outer bands may be open.
pub data Band { from: Int?, to: Int?, futures: Int }

pub fn Band.holds(self, amount: Int) -> Bool {
  (@from else Int.min_value()) <= amount < (@to else Int.max_value())
}

pub data Spread {
  landmarks: List<Int>,       // by Landmark
  tails: Map<Landmark, Int>,  // how many futures are in each
  bands: List<Band>,
  below_settling: Int,
  above_settling: Int,
  // how far the average may be from that of endless futures, 19 times out of 20
  sampling_error: Int,
}

// Answers questions about what the client keeps in each future. None means that it doesn't know.
pub trait Ranking {
  futures(self) -> Int

  // The least amount that this percentage of futures don't exceed.
  percentile(self, percent: Int) -> Int?
  count_below(self, amount: Int) -> Int?
  sampling_error(self, average: Int) -> Int?
}

// The position of a percentile among the futures, from least to most.
pub fn rank_of(percent: Int, futures: Int) -> Int {
  require 0 <= percent <= 100

  max((futures * percent).ceil_div(100) - 1, 0)
}

// `squares` is the sum of the squares of the futures' distances from their average.
pub fn error_from(squares: F64, futures: Int) -> Int {
  count = F64(futures)
  (1.96 * (squares / (count - 1.0) / count).sqrt()).ceil().to_int()
    else panic("amounts are limited")
}

// The plain Ranking, which holds every future and knows every answer.
pub type Sorted { pub readonly keeps: List<Int> }

pub fn Sorted.new(take keeps: List<Int>) -> Sorted {
  var sorted = Sorted { keeps }
  numbers.sort_ints(edit sorted.keeps)
  sorted
}

pub Sorted is Ranking {
  fn futures(self) -> Int { @keeps.size }
  fn percentile(self, percent: Int) -> Int? { @keeps[rank_of(percent, @keeps.size)] }
  fn count_below(self, amount: Int) -> Int? { @keeps.partition_point(kept => kept < amount) }

  fn sampling_error(self, average: Int) -> Int? {
    var squares = 0.0
    for kept in @keeps { squares += F64(kept - average).powi(2) }
    error_from(squares, @keeps.size)
  }
}

const most_bands = 18

// Up to this percentage of the futures at each end go in an open band, since a long tail would
// otherwise squeeze the rest into a few.
pub const tail_percent = 1

// The narrowest band of 1, 2 or 5 dollars times a power of ten that doesn't need too many.
pub fn band_width(low: Int, high: Int) -> Int {
  for exponent in 2..18 {
    power = 10.pow(exponent)
    for width in [power, 2 * power, 5 * power] {
      if high.floor_div(width) - low.floor_div(width) < most_bands { return width }
    }
  }

  panic("amounts are limited")
}

// Bands start at multiples of their width, so that zero is an edge.
fn bands<T: Ranking>(ranking: T) -> List<Band>? {
  (low, high) = (try ranking.percentile(tail_percent), try ranking.percentile(100 - tail_percent))
  width = band_width(low, high)
  (first, last) = (low.floor_div(width), high.floor_div(width))

  var found = List<Band>(), counted = try ranking.count_below(first * width)
  if counted > 0 {
    found.push(Band { from: none, to: first * width, futures: counted })
  }

  for index in first..=last {
    (from, to) = (index * width, (index + 1) * width)
    below = try ranking.count_below(to)
    found.push(Band { from, to, futures: below - counted })
    counted = below
  }

  above = ranking.futures() - counted
  if above > 0 {
    found.push(Band { from: (last + 1) * width, to: none, futures: above })
  }

  found
}

pub fn Spread.of<T: Ranking>(ranking: T, average: Int, settled: Int) -> Spread? {
  var landmarks = List<Int>(), tails = Map<Landmark, Int>()
  for landmark in Landmark.all {
    kept = try ranking.percentile(landmark.percentile)
    landmarks.push(kept)
    side = landmark.side else continue
    tails[landmark] = match side {
      :below => try ranking.count_below(kept + 1)
      :above => ranking.futures() - (try ranking.count_below(kept))
    }
  }

  Spread {
    landmarks,
    tails,
    bands: try bands(ranking),
    below_settling: try ranking.count_below(settled),
    above_settling: ranking.futures() - (try ranking.count_below(settled + 1)),
    sampling_error: try ranking.sampling_error(average),
  }
}
