import ./casefile
import ./deductions { Deduction }
import ./generated { any_case, with_lien }
import ./samples { keeps_of, statements_of }
import ./tally { Ending }
import ./trials { average }

const coin_toss = """
  offer $1
  fee 0%
  already paid $7
  can afford to lose $100
  stage trial
    chance 50%
    months 3
    if yes: award $1,100
    costs $100
    if no: end as Lost
  """

fn sorted_keeps(case: Case, sampling: Sampling) -> Sorted {
  play_and_sort(Trials(case, sampling), sampling.futures).1
}

test "a coin toss has two outcomes" {
  (case, sampling) = (casefile.read(coin_toss), Sampling { futures: 10_000 })
  (summary, sorted) = (Summary(case, sampling), sorted_keeps(case, sampling))
  losses = sorted.keeps.count(kept => kept < 0)
  expect 4800 < losses < 5200
  expect summary.tally.endings == [
    Ending {
      futures: 10_000 - losses,
      keeps: (10_000 - losses) * 993_00,
      delay: (10_000 - losses) * 30,
    },
    Ending { futures: losses, keeps: losses * -107_00, delay: losses * 30 },
  ]
  expect [0, 45, 55, 100].map(percent => sorted.percentile(percent))
    == [-107_00, -107_00, 993_00, 993_00]

  // The standard deviation is $550, and 1.96 * $550 / 100 is $10.78.
  expect 10_77 <= summary.spread.sampling_error <= 10_79
}

test "a loss is unaffordable only above the limit, and spent money isn't part of it" {
  at_limit = Summary(casefile.read(coin_toss), Sampling { futures: 100 }).tally
  expect (at_limit.futures_with(:unaffordable_bill), at_limit.largest_bill) == (0, 100_00)
  expect at_limit.futures_with(:bill) == at_limit.endings[1].futures

  dearer = casefile.read(coin_toss.replace("costs $100", "costs $100.01"))
  expect Summary(dearer, Sampling { futures: 100 }).tally.futures_with(:unaffordable_bill)
    == at_limit.futures_with(:bill)
}

test "batches add up to what one future at a time gives" {
  case = casefile.read(coin_toss.replace("costs $100", "costs $50 to $150"))
  sampling = Sampling { futures: batch_size + 65 }
  plainly = Sampling { ..sampling, engine: :plain }
  var tally = Tally(case)
  Trials(case, plainly)
    .each(0, sampling.futures, (_, future, statement) => tally.add(case, future, statement))

  summary = Summary(case, sampling)
  expect summary.tally == tally
  expect sorted_keeps(case, sampling).keeps == keeps_of(case, plainly).sorted()
  expect summary.average.keeps == trials.average_worth(case, sampling)
}

test "the average statement ends at the average, and has spent money in full" (
  size: u8,
  seed: u32,
) {
  case = any_case(size)
  sampling = Sampling { futures: 77, seed }
  summary = Summary(case, sampling)
  expect summary.average.keeps == average(sorted_keeps(case, sampling).keeps.sum(), 77)
  expect summary.average.deductions[Int(Deduction.already_paid)] == case.terms.already_paid
  expect summary.average.deductions.all(amount => amount >= 0)
}

// A sample this small often misjudges where the ends of the chart will be.
test "a sifted summary is the plain one, or none" (size: u8, seed: u32, more: u8) {
  case = any_case(size)
  sampling = Sampling { futures: 101 + 3 * Int(more), seed }
  if sifted_summary(Trials(case, sampling), sampling.futures, 100) is some(summary) {
    expect summary == Summary(case, Sampling { ..sampling, engine: :plain })
  }
}

test "a lien's line is the average of what's paid on it, sifted or not" (size: u8, seed: u32) {
  (case, sampling) = (with_lien(any_case(size)), Sampling { futures: 150, seed, engine: :plain })
  paid = statements_of(case, sampling).sum(statement => statement.lien)
  summary = Summary(case, sampling)
  expect (summary.average.deductions[Int(Deduction.lien)] * 150 - paid).abs() < 150

  lanes = Trials(case, Sampling { ..sampling, engine: :lanes })
  if sifted_summary(lanes, 150, 100) is some(sifted) { expect sifted == summary }
}

test "sifting knows every answer for everyday cases, with or without ties" {
  case = casefile.read(
    each(
      coin_toss,
      coin_toss.replace("$1,100", "$0 to $900,000"),
      coin_toss.replace("costs $100", "costs $0 to $0.03").replace("offer $1", "offer $1,099.99"),
      coin_toss.replace("chance 50%", "chance 0%"),
    )
  )
  sampling = Sampling { futures: 30_001 }
  expect sifted_summary(Trials(case, sampling), 30_001, usual_sample_size)
    == Summary(case, Sampling { ..sampling, engine: :plain })
}

test "a chart that the sample couldn't foresee comes from sorting after all" {
  case = casefile.read("offer $1\nfee 0%\nstage a\nchance 1.2%\nif yes: award $1,000,000,000")
  sampling = Sampling { futures: 20_000 }
  expect sifted_summary(Trials(case, sampling), 20_000, usual_sample_size) is none
  expect Summary(case, sampling) == Summary(case, Sampling { ..sampling, engine: :plain })
}
