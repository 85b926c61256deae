// Tries many moves of many estimates in one rough pass over the futures.
import ./balance { Agreement, Baseline, RoughOutcome }
import ./curve { Bounds }
import ./exact
import ./flips { Flip, Flipped, Notch, Sweep, Watch, WatchSum, watch_sums }
import ./lawsuit { Case }
import ./probes { Probe, tiles_per_sum }
import ./routes { Wiring, block_size, width }
import ./sketch { Drawing, Row, Sketch, tile_rows }
import ./tipping { Place }
import ./trials { in_parts, part_bounds }

// A sum over futures, kept apart by their place in a row. That makes 16 samples of it.
pub type Sum = [F64; width]

// What some futures have shown about moving one estimate to each of `percents`.
pub data Readings {
  place: Place,
  percents: List<Int>,
  moves: List<Sum>,  // how much more the client keeps, for each percent
  doubt: F64 = 0.0,  // the most that any of those totals is off by
}

pub fn Readings.new(place: Place, take percents: List<Int>) -> Readings {
  Readings { place, moves: List.filled(percents.size, [0.0; width]), percents }
}

// What some futures have shown about moving a chance one way.
pub data SweepReadings {
  sweep: Sweep,
  moves: Sum = [0.0; width],  // at the sweep's end
  doubt: F64 = 0.0,
  skipped: Size = 0,
  early: Notch = Notch {},    // for the nearest `skipped` percents together
  notches: List<Notch> = [],  // for each of the next few, going outward
}

// Keeps just the notches for the percents that are more than `skipped` from the start, up to
// `last`.
pub fn SweepReadings.keep_notches(edit self, skipped: Size, last: Size) {
  @notches.truncate(max(last - @skipped, 0))
  dropped = (skipped - @skipped).clamp(0, @notches.size)
  for notch in @notches[..dropped] { @early.add(notch) }
  @notches.remove_range(0, dropped)
  @skipped += dropped
  if last == 0 { (@skipped, @early) = (0, Notch {}) }
}

pub data Findings { amounts: List<Readings> = [], sweeps: List<SweepReadings> = [] }

// A case and the flips of some of its stages, laid out for any number of rounds.
pub type Survey { case: read Case, sketch: read Sketch, wiring: Wiring, flips: List<Flip> }

// A stage's sweeps have to be next to each other.
pub fn Survey.new(case: Case, sketch: Sketch, sweeps: [SweepReadings]) -> Survey {
  from case, sketch

  var wiring = copy sketch.wiring, flips = List<Flip>()
  for readings in sweeps {
    if flips.last()?.stage != readings.sweep.stage {
      flips.push(Flip(case, sketch, edit wiring, readings.sweep.stage))
    }
  }

  Survey { case, sketch, wiring, flips }
}

// The lead, if all of the futures together move by `moved`, give or take `doubt`.
fn bounds(lead: Int, futures: Int, moved: F64, doubt: F64) -> Bounds {
  margin = 1.01 * doubt  // The doubts were added up in F32s too.
  Bounds {
    low: lead + exact.whole(((moved - margin) / F64(futures)).floor()),
    high: lead + exact.whole(((moved + margin) / F64(futures)).ceil()),
  }
}

// Each percent with the bounds on its lead, once all of the futures have been surveyed.
pub fn Readings.leads(self, lead: Int, futures: Int) -> List<(Int, Bounds)> {
  List.filled_by(
    @percents.size,
    at => (@percents[at], bounds(lead, futures, @moves[at].sum(), @doubt)),
  )
}

pub fn SweepReadings.leads(self, lead: Int, futures: Int) -> List<(Int, Bounds)> {
  var leads = List<(Int, Bounds)>(), so_far = @early
  for at, notch in @notches {
    so_far.add(notch)
    leads.push(
      (@sweep.percent(@skipped + at + 1), bounds(lead, futures, so_far.moved, so_far.doubt))
    )
  }

  leads.push((@sweep.end(), bounds(lead, futures, @moves.sum(), @doubt)))
  leads
}

// A probe's sums start at `first`, and its doubt is in the row after them.
type ProbeJob { probe: Probe, first: Size, count: Size }

type WatchJob { flip: Size, watch: Watch, first_sum: Size, first_notch: Size, notch_count: Size }

// One round of a survey.
type Plan {
  agreement: Agreement,
  wiring: Wiring,
  probes: List<ProbeJob> = [],
  watches: List<WatchJob> = [],
  sum_count: Size = 0,
  notch_count: Size = 0,
}

fn Survey.plan(self, wanted: Findings) -> Plan {
  agreement = Agreement {
    after_costs: @case.terms.fee_base == :after_costs,
    lawyer_bears: @case.terms.uncovered_costs == :lawyer,
  }

  var plan = Plan { agreement, wiring: @wiring }
  for readings in wanted.amounts {
    probe = Probe(@case, @sketch, readings.place, readings.percents)
    plan.probes.push(ProbeJob { probe, first: plan.sum_count, count: readings.percents.size })
    plan.sum_count += readings.percents.size + 1
  }

  for readings in wanted.sweeps {
    (sweep, notch_count) = (readings.sweep, readings.notches.size)
    flip = @flips.find_where(flip => flip.stage == sweep.stage) else panic("each sweep has a flip")
    watch = @flips[flip].watch(@sketch, edit plan.wiring, sweep, readings.skipped, notch_count)
    plan.watches.push(WatchJob {
      flip,
      watch,
      first_sum: plan.sum_count,
      first_notch: plan.notch_count,
      notch_count,
    })

    plan.sum_count += watch_sums
    plan.notch_count += notch_count
  }

  plan
}

// What one core works on.
type Desk {
  drawing: Drawing,
  base: Baseline,
  flipped: Flipped,
  recent: List<Row>,
  notches: List<Notch>,
}

inline fn Desk.survey_tile(edit self, agreement: Agreement, survey: Survey, plan: Plan) {
  (sketch, drawing) = (survey.sketch, @drawing)
  (recovery, costs, charges) =
    (drawing.total(:recovery), drawing.total(:costs), drawing.total(:charges))
  (delay, share) = (drawing.total(:delay), drawing.total(:share))
  discount = sketch.decay.discounts((row, k) => delay[row][k])
  @base.set(agreement, sketch, (row, k) => RoughOutcome {
    recovery: recovery[row][k],
    costs: costs[row][k],
    charges: charges[row][k],
    share: share[row][k],
    discount: discount[row][k],
  })

  for job in plan.probes {
    end = job.first + job.count
    job.probe.run(
      agreement,
      sketch,
      drawing,
      @base,
      edit @recent[job.first..end],
      edit @recent[end],
    )
  }

  var replayed = -1
  for job in plan.watches {
    flip = survey.flips[job.flip]
    if job.flip != replayed { @flipped.set(agreement, flip, sketch, drawing, @base) }
    replayed = job.flip
    @flipped.add_to(
      flip,
      job.watch,
      drawing,
      edit @recent[job.first_sum..job.first_sum + watch_sums],
      edit @notches[job.first_notch..job.first_notch + job.notch_count],
    )
  }
}

// Each agreement gets its own copy of the code.
simd fn Desk.survey_any_tile(edit self, survey: Survey, plan: Plan) {
  match (plan.agreement.after_costs, plan.agreement.lawyer_bears) {
    (false, false) =>
      @survey_tile(Agreement { after_costs: false, lawyer_bears: false }, survey, plan)
    (false, true) =>
      @survey_tile(Agreement { after_costs: false, lawyer_bears: true }, survey, plan)
    (true, false) =>
      @survey_tile(Agreement { after_costs: true, lawyer_bears: false }, survey, plan)
    (true, true) => @survey_tile(Agreement { after_costs: true, lawyer_bears: true }, survey, plan)
  }
}

simd fn flush(edit recent: [Row], edit sums: [Sum]) {
  require recent.size == sums.size

  for at in 0..sums.size {
    for k in 0..width {
      (sums[at][k], recent[at][k]) = (sums[at][k] + F64(recent[at][k]), 0.0)
    }
  }
}

const tile_size = tile_rows * width

fn Survey.run_part(self, plan: Plan, first: Size, end: Size) -> (List<Sum>, List<Notch>) {
  var sums = List.filled(plan.sum_count, [0.0; width])
  var desk = Desk {
    drawing: Drawing(@sketch, plan.wiring),
    base: Baseline(),
    flipped: Flipped(),
    recent: List.filled(plan.sum_count, [F32(0); width]),
    notches: List.filled(plan.notch_count, Notch {}),
  }

  for start in first..end by tile_size {
    tile = (start - first) / tile_size
    first_row = tile * tile_rows % routes.max_rows
    if first_row == 0 {
      desk.drawing.router.run(plan.wiring, start, min(block_size, end - start))
    }

    desk.drawing.play(@sketch, first_row)
    desk.survey_any_tile(self, plan)
    if (tile + 1) % tiles_per_sum == 0 or start + tile_size >= end {
      flush(edit desk.recent, edit sums)
    }
  }

  (sums, desk.notches)
}

fn add_sum(edit total: Sum, more: Sum) {
  for k in 0..width { total[k] += more[k] }
}

// Adds what the futures from `first` up to `end` show to the findings.
pub fn Survey.run(self, first: Size, end: Size, edit findings: Findings) {
  plan = @plan(findings)
  for (sums, notches) in in_parts(
    part_bounds(first, end),
    (from, to) => @run_part(plan, from, to),
  ) {
    for at, job in plan.probes {
      edit readings = findings.amounts[at]
      for tried, edit moves in readings.moves { add_sum(edit moves, sums[job.first + tried]) }
      readings.doubt += sums[job.first + job.count].sum()
    }

    for at, job in plan.watches {
      edit readings = findings.sweeps[at]
      own = sums[job.first_sum..]
      add_sum(edit readings.moves, own[Int(WatchSum.end_moves)])
      readings.doubt += own[Int(WatchSum.end_doubts)].sum()
      readings.early.add(Notch {
        moved: own[Int(WatchSum.early_moves)].sum(),
        doubt: own[Int(WatchSum.early_doubts)].sum(),
      })

      for distance, edit notch in readings.notches {
        notch.add(notches[job.first_notch + distance])
      }
    }
  }
}
