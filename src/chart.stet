// Draws the spread of what the client keeps as bars of text.
import ./figures { dollars, frequency }
import ./summary { Summary }

const most_bands = 18
const longest_bar = 30

// The narrowest band of 1, 2 or 5 dollars times a power of ten that doesn't need too many.
fn band_width(low: Int, high: Int) -> Int {
  for exponent in 2..18 {
    power = 10.pow(exponent)
    for width in [power, 2 * power, 5 * power] {
      if high.floor_div(width) - low.floor_div(width) < most_bands { return width }
    }
  }

  panic("amounts are limited")
}

// The futures that keep at least `from` and less than `to`. The outer bands may be open.
data Band { from: Int?, to: Int?, futures: Int }

// Bands start at multiples of their width, so that zero is an edge. Up to 1% of the futures at each
// end go in an open band, since a long tail would otherwise squeeze the rest into a few.
fn bands(summary: Summary) -> List<Band> {
  (low, high) = (summary.percentile(1), summary.percentile(99))
  width = band_width(low, high)
  (first, last) = (low.floor_div(width), high.floor_div(width))

  var found = List<Band>()
  below = summary.count_below(first * width)
  if below > 0 {
    found.push(Band { from: none, to: first * width, futures: below })
  }

  for index in first..=last {
    (from, to) = (index * width, (index + 1) * width)
    found.push(Band { from, to, futures: summary.count_below(to) - summary.count_below(from) })
  }

  above = summary.keeps.size - summary.count_below((last + 1) * width)
  if above > 0 {
    found.push(Band { from: (last + 1) * width, to: none, futures: above })
  }

  found
}

fn Band.title(self) -> Text {
  match (@from, @to) {
    (some(from), some(to)) => "{dollars(from)} to {dollars(to)}"
    (some(from), none) => "{dollars(from)} or more"
    (none, some(to)) => "below {dollars(to)}"
    (none, none) => panic("a band has at least one edge")
  }
}

fn Band.holds(self, amount: Int) -> Bool {
  (@from else Int.min_value()) <= amount < (@to else Int.max_value())
}

// A row for each band: its title, its share of the futures and its bar.
pub fn rows(summary: Summary, settled: Int) -> List<List<Text>> {
  found = bands(summary)
  tallest = found.map(band => band.futures).max() else panic("there's at least one band")
  found.map(band => {
    bar = "#".repeat((band.futures * longest_bar).ceil_div(tallest))
    mark = if band.holds(settled) { " <- settling" } else { "" }
    [band.title(), frequency(band.futures, summary.keeps.size), "{bar}{mark}"]
  })
}
