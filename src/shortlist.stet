// Chooses the percents that are worth surveying, from the futures that have been so far.
//
// This is all guesswork. A bad guess leaves the search without the bounds that it needs, so that it
// has to play the case exactly. That costs time, but can't change an answer.
import ./curve { Curve }
import ./lawsuit { Account, Case }
import ./routes { width }
import ./survey { Readings, SweepReadings, Sum }
import ./tipping { Place }
import ./units

// A forecast allows for this many standard errors, and for this many of a kind of future that's too
// rare to have been seen yet.
const errors_allowed = 4.5
const rarities_allowed = 4.0

// How far a survey has come. `lead` is exact, and is for all of the futures.
pub data Progress { lead: Int, played: Int, futures: Int }

// The average move over all of the futures is likely to be within `margin` of `moved`.
data Forecast { moved: F64, margin: F64 }

// The standard error of the average so far.
fn standard_error(moves: Sum, played: Int) -> F64 {
  mean = moves.sum() / F64(width)
  squares = moves.sum(part => (part - mean) * (part - mean))
  (squares * F64(width) / F64(width - 1)).sqrt() / F64(played)
}

// No future moves by more than `stake`.
fn Progress.forecast(self, moves: Sum, doubt: F64, stake: F64) -> Forecast {
  (played, to_come) = (F64(@played), 1.0 - F64(@played) / F64(@futures))
  luck = errors_allowed * standard_error(moves, @played) * to_come.sqrt()
  Forecast {
    moved: moves.sum() / played,
    margin: luck + (rarities_allowed * stake * to_come + doubt) / played + 1.0,
  }
}

// It's none if that could go either way.
fn Progress.will_reverse(self, forecast: Forecast) -> Bool? {
  expected = F64(@lead) + forecast.moved
  if expected.abs() <= forecast.margin { none } else { (expected > 0.0) != (@lead > 0) }
}

// About the most that one future moves for each percent that an estimate does.
fn stake_per_percent(case: Case, place: Place) -> F64 {
  recovery = F64(case.highest_total(:recovery))
  years = F64(case.highest_total(:delay)) / 120.0
  :step(stage, at) = place else return recovery * years / 100.0
  :add(account, range) = case.stages[stage].steps[at].action else return recovery / 100.0
  if account != :delay { return F64(range.high) / 100.0 }
  recovery * F64(case.yearly_discount) / F64(units.certain) * F64(range.high) / 120.0 / 100.0
}

// The percents from `first` to `last`, going either way.
fn every_percent(first: Int, last: Int) -> List<Int> {
  List.filled_by((last - first).abs() + 1, at => first + at * (last - first).sign())
}

// Percents on the side that could reverse the comparison, from the nearest to the farthest, and
// thinning out on the way.
pub fn first_percents(curve: Curve) -> List<Int> {
  scale = curve.scale
  goes_up = (curve.trend == :falls) == (curve.lead > 0)
  (start, end) = if goes_up { (scale.up_from(), scale.top()) } else { (scale.down_from(), 0) }
  if curve.reverses_at(end) == false { return [] }
  var percents = List<Int>(), distance = 0
  while distance < (end - start).abs() {
    distance = min(distance + max(distance / 3, 1 + Int(distance > 0)), (end - start).abs())
    percents.push(start + distance * (end - start).sign())
  }

  percents
}

// Keeps the percents from the last that won't reverse the comparison to the first that will. The
// trend speaks for the rest.
pub fn keep_percents_near_turn(
  edit readings: Readings,
  case: Case,
  curve: Curve,
  progress: Progress,
) {
  stake = stake_per_percent(case, readings.place)
  answers = List.filled_by(readings.percents.size, at => {
    percents = F64(curve.scale.distance(readings.percents[at]).abs()) / F64(units.one_percent)
    progress.will_reverse(progress.forecast(readings.moves[at], readings.doubt, stake * percents))
  })

  last = answers.find(true) else answers.size - 1
  first = answers[..last + 1].find_last_where(answer => answer == false) else 0
  readings.percents = copy readings.percents[first..last + 1]
  readings.moves = copy readings.moves[first..last + 1]
}

// Fresh readings, with the gaps between their percents filled in.
pub fn filled_in(readings: Readings) -> Readings {
  [first, ..] = readings.percents else panic("there's always a percent")
  Readings(readings.place, every_percent(first, readings.percents[readings.percents.size - 1]))
}

// A lead that wanders by more than this many percents' worth may send the search far from its turn.
const steady = 0.4

// The search tries a few percents on each side of the turn.
const spare_percents = 3.0

// The percents that the search may try on a sweep of a chance are more than the first of these from
// its start, and no more than the second. Its lead isn't known to have a trend, but is close to a
// straight line.
pub fn notches_needed(readings: SweepReadings, case: Case, progress: Progress) -> (Size, Size) {
  stake = F64(Account.all.sum(account => case.highest_total(account)))
  at_end = progress.forecast(readings.moves, readings.doubt, stake)
  length = (readings.sweep.end() - readings.sweep.start).abs()
  will_reverse = progress.will_reverse(at_end) else return (0, length)
  if not will_reverse { return (0, 0) }

  // These are parts of the way to the end.
  (gap, moved) = (F64(progress.lead.abs()), at_end.moved.abs())
  (nearest, farthest) = (gap / (moved + at_end.margin), gap / (moved - at_end.margin))
  played_part = F64(progress.played) / F64(progress.futures)
  noise = standard_error(readings.moves, progress.played) * (played_part * farthest).sqrt()
  if noise / (moved - at_end.margin) * F64(length) > steady { return (0, length) }
  (
    (nearest * F64(length) - spare_percents).to_int_clamped(0, length),
    (farthest * F64(length) + spare_percents).to_int_clamped(0, length),
  )
}
