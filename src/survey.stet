// Tries many moves of many estimates in one rough pass over the futures.
import ./balance { Agreement, Baseline, Totals }
import ./closing
import ./curve { Bounds }
import ./lawsuit { Case }
import ./probes { Probe, tiles_per_sum }
import ./routes { block_size, width }
import ./sketch { Drawing, Row, Sketch, tile_rows }
import ./tipping { Place }
import ./trials { in_parts }

// A sum over futures, kept apart by their place in a row. That makes 16 samples of it.
pub type Sum = [F64; width]

// What some futures have shown about moving one estimate to each of `percents`.
pub data Readings {
  place: Place,
  percents: List<Int>,
  moves: List<Sum>,  // how much more the client keeps, for each percent
  doubt: F64 = 0.0,  // the most that any of those totals is off by
}

pub fn Readings.new(place: Place, take percents: List<Int>) -> Readings {
  Readings { place, moves: List.filled(percents.size, [0.0; width]), percents }
}

// The lead, if all of the futures together move by `moved`, give or take `doubt`.
pub fn bounds(lead: Int, futures: Int, moved: F64, doubt: F64) -> Bounds {
  margin = 1.01 * doubt  // The doubts were added up in F32s too.
  Bounds {
    low: lead + closing.whole(((moved - margin) / F64(futures)).floor()),
    high: lead + closing.whole(((moved + margin) / F64(futures)).ceil()),
  }
}

// A probe's sums start at `first`, and its doubt is in the row after them.
type Job { probe: Probe, first: Size, count: Size }

type Plan { agreement: Agreement, jobs: List<Job>, sum_count: Size }

fn Plan.new(case: Case, sketch: Sketch, wanted: [Readings]) -> Plan {
  var jobs = List<Job>(), first: Size = 0
  for readings in wanted {
    probe = Probe(case, sketch, readings.place, readings.percents)
    jobs.push(Job { probe, first, count: readings.percents.size })
    first += readings.percents.size + 1
  }

  agreement = Agreement {
    after_costs: case.terms.fee_base == :after_costs,
    lawyer_bears: case.terms.uncovered_costs == :lawyer,
  }

  Plan { agreement, jobs, sum_count: first }
}

inline fn survey_tile(
  agreement: Agreement,
  plan: Plan,
  sketch: Sketch,
  drawing: Drawing,
  edit base: Baseline,
  edit sums: [Row],
) {
  (recovery, costs, bills) =
    (drawing.total(:recovery), drawing.total(:costs), drawing.total(:bills))
  (delay, share) = (drawing.total(:delay), drawing.total(:share))
  discount = sketch.decay.discounts((row, k) => delay[row][k])
  base.set(agreement, sketch, (row, k) => Totals {
    recovery: recovery[row][k],
    costs: costs[row][k],
    bills: bills[row][k],
    share: share[row][k],
    discount: discount[row][k],
  })

  for job in plan.jobs {
    end = job.first + job.count
    job.probe.run(agreement, sketch, drawing, base, edit sums[job.first..end], edit sums[end])
  }
}

simd fn survey_any_tile(
  plan: Plan,
  sketch: Sketch,
  drawing: Drawing,
  edit base: Baseline,
  edit sums: [Row],
) {
  match (plan.agreement.after_costs, plan.agreement.lawyer_bears) {
    (false, false) => survey_tile(
      Agreement { after_costs: false, lawyer_bears: false },
      plan,
      sketch,
      drawing,
      edit base,
      edit sums,
    )
    (false, true) => survey_tile(
      Agreement { after_costs: false, lawyer_bears: true },
      plan,
      sketch,
      drawing,
      edit base,
      edit sums,
    )
    (true, false) => survey_tile(
      Agreement { after_costs: true, lawyer_bears: false },
      plan,
      sketch,
      drawing,
      edit base,
      edit sums,
    )
    (true, true) => survey_tile(
      Agreement { after_costs: true, lawyer_bears: true },
      plan,
      sketch,
      drawing,
      edit base,
      edit sums,
    )
  }
}

simd fn flush(edit recent: [Row], edit sums: [Sum]) {
  require recent.size == sums.size

  for at in 0..sums.size {
    for k in 0..width {
      (sums[at][k], recent[at][k]) = (sums[at][k] + F64(recent[at][k]), 0.0)
    }
  }
}

const tile_size = tile_rows * width

fn survey_part(plan: Plan, sketch: Sketch, first: Size, end: Size) -> List<Sum> {
  var drawing = Drawing(sketch, sketch.wiring), base = Baseline()
  var recent = List.filled(plan.sum_count, [F32(0); width])
  var sums = List.filled(plan.sum_count, [0.0; width])
  for start in first..end by tile_size {
    tile = (start - first) / tile_size
    first_row = tile * tile_rows % routes.max_rows
    if first_row == 0 {
      drawing.router.run(sketch.wiring, sketch.seed, start, min(block_size, end - start))
    }

    drawing.play(sketch, first_row)
    survey_any_tile(plan, sketch, drawing, edit base, edit recent)
    if (tile + 1) % tiles_per_sum == 0 or start + tile_size >= end { flush(edit recent, edit sums) }
  }

  sums
}

// Adds what the futures from `first` up to `end` show to each of `wanted`.
pub fn survey(case: Case, sketch: Sketch, first: Size, end: Size, edit wanted: [Readings]) {
  plan = Plan(case, sketch, wanted)
  for sums in in_parts(first, end, (from, to) => survey_part(plan, sketch, from, to)) {
    for at, job in plan.jobs {
      edit readings = wanted[at]
      for try_at, edit moves in readings.moves {
        for k in 0..width { moves[k] += sums[job.first + try_at][k] }
      }

      readings.doubt += sums[job.first + job.count].sum()
    }
  }
}
