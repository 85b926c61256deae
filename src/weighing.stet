// Compares going on with settling by worth, for a case that counts hardship.
import ./lawsuit { Case }
import ./spread { error_from }
import ./tipping { true_lead }
import ./trials { Sampling, Trials, average_worth, in_parts, offer_worth, part_bounds }

// `going_on` is an average, and `sampling_error` is how far off that may be.
pub data Weighing { settling: Int, going_on: Int, sampling_error: Int }

pub fn Weighing.lead(self) -> Int { @going_on - @settling }

pub fn Weighing.new(case: Case, sampling: Sampling) -> Weighing {
  claim result.going_on - result.settling == true_lead(case, sampling)

  going_on = average_worth(case, sampling)
  Weighing {
    settling: offer_worth(case),
    going_on,
    sampling_error: sampling_error(case, sampling, going_on),
  }
}

// The squares are added up exactly, so how the futures are shared among the cores can't matter.
fn sampling_error(case: Case, sampling: Sampling, average: Int) -> Int {
  (run, hardship) = (Trials(case, sampling), case.hardship())
  parts = in_parts(part_bounds(0, sampling.futures), (first, end) => {
    var squares: i128 = 0
    run.each(first, end - first, (_, _, statement) => {
      distance = i128(statement.worth(hardship) - average)
      squares += distance * distance
    })

    squares
  })

  error_from(F64(parts.sum()), sampling.futures)
}
