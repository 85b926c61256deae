// Draws the spread of what the client keeps as bars of text.
import ./figures { dollars, frequency }
import ./spread { Band }

const longest_bar = 30

fn title(band: Band) -> Text {
  match (band.from, band.to) {
    (some(from), some(to)) => "{dollars(from)} to {dollars(to)}"
    (some(from), none) => "{dollars(from)} or more"
    (none, some(to)) => "below {dollars(to)}"
    (none, none) => panic("a band has at least one edge")
  }
}

// A row for each band: its title, its share of the futures and its bar.
pub fn rows(bands: [Band], settled: Int) -> List<List<Text>> {
  futures = bands.sum(band => band.futures)
  tallest = bands.map(band => band.futures).max() else panic("there's at least one band")
  bands.map(band => {
    bar = "#".repeat((band.futures * longest_bar).ceil_div(tallest))
    mark = if band.holds(settled) { " <- settling" } else { "" }
    [title(band), frequency(band.futures, futures), "{bar}{mark}"]
  })
}
