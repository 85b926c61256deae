import sim
import ./casefile
import ./generated { any_case, any_hard_case }
import ./samples { keeps_of, rivera_text }
import ./tipping { estimates, lead_at, moved }
import ./trends
import ./trials { Sampling, average_worth, offer_worth }

// Returns the widest of the bounds.
fn expect_bounds_hold(case: Case, sampling: Sampling, choose: fn(Int) -> List<Int>) -> Int {
  sketch = Sketch.of(case, sampling.seed) else panic("its delays are short")
  lead = average_worth(case, sampling) - offer_worth(case)
  var findings = Findings {}, widest = 0
  for estimate in estimates(case) {
    if estimate.place is :odds(stage, odds) {
      for (goes_up, start) in [
        (false, estimate.scale.down_from()),
        (true, estimate.scale.up_from()),
      ] {
        sweep = Sweep { stage, odds, goes_up, start }
        length = (sweep.end() - start).abs()
        last = min(choose(100)[0], length)
        skipped = if goes_up { last / 2 } else { last / 40 }
        findings.sweeps.push(SweepReadings {
          sweep,
          skipped,
          notches: List.filled(last - skipped, Notch {}),
        })
      }
    } else if trends.trend(case, estimate.place) != :stays {
      findings.amounts.push(Readings(estimate.place, choose(estimate.scale.top())))
    }
  }

  // Between its two rounds, each sweep gives up its first notch.
  survey = Survey(case, sketch, findings.sweeps)
  survey.run(0, sampling.futures / 2, edit findings)
  for edit readings in findings.sweeps { readings.keep_notches(readings.skipped + 1, 100) }
  survey.run(sampling.futures / 2, sampling.futures, edit findings)

  checks = findings.amounts.map(
    readings => (readings.place, readings.leads(lead, sampling.futures))
  )
    + findings.sweeps.map(readings => {
      (
        Place.odds(readings.sweep.stage, readings.sweep.odds),
        readings.leads(lead, sampling.futures),
      )
    })

  for (place, leads) in checks {
    for (percent, found) in leads.last_items(2) {
      expect found.low <= lead_at(case, sampling, place, percent) <= found.high
      widest = max(widest, found.high - found.low)
    }
  }

  widest
}

// With so few futures, their errors can't cancel out.
test "the exact lead is within the survey's bounds" (size: u8, seed: u32, futures: u8) {
  sampling = Sampling { futures: 2 + Int(futures) % 3, seed }
  _ = expect_bounds_hold(any_case(size), sampling, top => [
    Sim.below(top + 1),
    sim.one_of([0, top]),
  ])
}

test "the survey's bounds hold near the bends, at any size, and after long waits" (seed: u32) {
  for _ in 0..6 {
    _ = expect_bounds_hold(any_hard_case(), Sampling { futures: 2, seed }, top => [
      sim.one_of([Sim.below(top + 1), 99, top / 3 + 1]),
      sim.one_of([0, top]),
    ])
  }
}

// What the client keeps in each of the first row's futures.
fn row_keeps(case: Case, seed: u32) -> List<Int> {
  keeps_of(case, Sampling { futures: width, seed })
}

// With one row, each place has a sum and a doubt of its own, so no future can borrow another's
// room.
fn expect_each_future_within_its_doubt(case: Case, seed: u32, choose: fn(Int) -> Int) {
  var findings = Findings {}
  for estimate in estimates(case) {
    if estimate.place is :odds(stage, odds) {
      for goes_up in [false, true] {
        start = if goes_up { estimate.scale.up_from() } else { estimate.scale.down_from() }
        findings.sweeps.push(SweepReadings { sweep: Sweep { stage, odds, goes_up, start } })
      }
    } else if trends.trend(case, estimate.place) != :stays {
      findings.amounts.push(Readings(estimate.place, [choose(estimate.scale.top())]))
    }
  }

  sketch = Sketch.of(case, seed) else panic("its delays are short")
  survey = Survey(case, sketch, findings.sweeps)
  plan = survey.plan(findings)
  (sums, written) = (survey.run_part(plan, 0, width).0, row_keeps(case, seed))

  // Each has the row of its moves, and that of their doubts.
  var checks = List<(Place, Int, Size, Size)>()
  for at, readings in findings.amounts {
    job = plan.probes[at]
    checks.push((readings.place, readings.percents[0], job.first, job.first + job.count))
  }

  for at, SweepReadings { sweep, .. } in findings.sweeps {
    first = plan.watches[at].first_sum
    (moves, doubts) = (first + Int(WatchSum.end_moves), first + Int(WatchSum.end_doubts))
    checks.push((:odds(sweep.stage, sweep.odds), sweep.end(), moves, doubts))
  }

  for (place, percent, moves, doubts) in checks {
    for k, kept in row_keeps(moved(case, place, percent), seed) {
      expect (F64(kept - written[k]) - sums[moves][k]).abs() <= sums[doubts][k]
    }
  }
}

fn any_percent(top: Int) -> Int { sim.one_of([0, 99, top, Sim.below(top)]) }

test "each future's move is within its own doubt" (size: u8, seed: u32) {
  expect_each_future_within_its_doubt(any_case(size % 3), seed, any_percent)
  for _ in 0..8 {
    expect_each_future_within_its_doubt(any_hard_case(), seed, any_percent)
  }
}

// An F32 holds these to within a few dollars, so it can't tell which side of the bend it's on.
test "a move is within its doubt where a small line decides if a large award covers its costs" {
  case = casefile.read("""
    offer $1
    fee 0%
    fee is taken {each("before", "after")} costs
    uncovered costs fall on the {each("client", "lawyer")}
    waiting costs 100% a year
    stage a
      award $900,000,000 to $900,000,050
      costs $900,000,000 to $900,000,020
      costs $0 to $10
      owe $0 to $10
      months 24
    """)
  expect_each_future_within_its_doubt(case, 1, top => top)
}

// Each of the small costs is lost in the F32 that holds the large one.
test "a move is within its doubt where many roundings all go one way" {
  case = casefile.read(
    "offer $1\nfee 0%\nstage a\nchance 50%\nif yes: costs $687,194,767.36\n"
      + "if yes: costs $40\n".repeat(40)
  )
  expect_each_future_within_its_doubt(case, 1, top => top)
}

test "the bounds are a few dollars apart on an everyday case, under each agreement" {
  text = rivera_text()
    .replace("fall on the client", "fall on the {each("client", "lawyer")}")
    .replace("offer $85,000", "offer $85,000\nfee is taken {each("before", "after")} costs")
  widest = expect_bounds_hold(casefile.read(text), Sampling { futures: 600 }, top => [
    top / 5,
    top * 2 / 5,
  ])
  expect widest < 10_00
}
