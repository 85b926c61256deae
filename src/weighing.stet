// Compares going on with settling by worth, for a case that counts hardship.
import ./hardship { Count, highest_count, lowest_count }
import ./lawsuit { Case }
import ./model { futures_of }
import ./spread { error_from }
import ./tipping { true_lead }
import ./trials { Sampling, Trials, average_worth, in_parts, offer_worth, part_bounds }

// `going_on` is an average, and `sampling_error` is how far off that may be.
pub data Weighing { settling: Int, going_on: Int, sampling_error: Int }

pub fn Weighing.lead(self) -> Int { @going_on - @settling }

pub fn Weighing.new(case: Case, sampling: Sampling) -> Weighing {
  spec futures = futures_of(case, sampling.seed)

  claim result.going_on == futures.average_worth(case.hardship(), sampling.futures)
  claim result.going_on - result.settling == true_lead(case, sampling)

  going_on = average_worth(case, sampling)
  Weighing {
    settling: offer_worth(case),
    going_on,
    sampling_error: sampling_error(case, sampling, going_on),
  }
}

// The squares are added up exactly, so how the futures are shared among the cores can't matter.
fn sampling_error(case: Case, sampling: Sampling, average: Int) -> Int {
  (run, hardship) = (Trials(case, sampling), case.hardship())
  parts = in_parts(part_bounds(0, sampling.futures), (first, end) => {
    var squares: i128 = 0
    run.each(first, end - first, (_, _, statement) => {
      distance = i128(statement.worth(hardship) - average)
      squares += distance * distance
    })

    squares
  })

  error_from(F64(parts.sum()), sampling.futures)
}

// Whether going on wins, if an unaffordable dollar counts as this much. A tie counts for settling.
spec fn wins_at(case: Case, sampling: Sampling, count: Count) -> Bool {
  true_lead(Case { ..case, unaffordable_dollar: count }, sampling) > 0
}

fn going_on_wins(case: Case, sampling: Sampling, count: Count) -> Bool {
  claim result == wins_at(case, sampling, count)

  recounted = Case { ..case, unaffordable_dollar: count }
  average_worth(recounted, sampling) > offer_worth(recounted)
}

// The count at which the side that wins at $10 starts to. It's none if that side wins at $1 too.
pub fn turning_point(case: Case, sampling: Sampling) -> Count? {
  spec at_the_top = wins_at(case, sampling, 10_00)

  claim (result is none) == (wins_at(case, sampling, 1_00) == at_the_top)
  claim if result is some(count) {
    count > 1_00
      and wins_at(case, sampling, count) == at_the_top
      and wins_at(case, sampling, count - 1) != at_the_top
  }

  winner = going_on_wins(case, sampling, highest_count)
  if going_on_wins(case, sampling, lowest_count) == winner { return none }
  var low: Count = lowest_count, high: Count = highest_count
  while high - low > 1 {
    // It turns somewhere between the two, even if rounding makes it swing.
    invariant wins_at(case, sampling, low) != winner and wins_at(case, sampling, high) == winner

    middle = (low + high) / 2
    if going_on_wins(case, sampling, middle) == winner { high = middle } else { low = middle }
  }

  high
}
