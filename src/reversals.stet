// Finds the tipping points of all of a case's estimates, with as little playing as it can.
import ./curve { Bounds, Curve, rounding }
import ./exact
import ./flips { Notch, Sweep }
import ./lawsuit { Case }
import ./shortlist { Progress }
import ./sketch { Decay, Sketch }
import ./survey { Findings, Readings, SweepReadings, Survey }
import ./tipping { Estimate, lead_at, tipping_point, true_lead, true_leads }
import ./trends { first_curve, is_fair_start, is_true }
import ./trials { Sampling, round_end }
import ./turns { nearest_turn }
import ./waiting

// How going on comes out as the case was written: how far ahead, and with what recovery on average.
pub data Standing { lead: Int, recovery: Int }

// Bounds on the lead at one percent that were worked out roughly, by hand. It's only tested that
// they hold. All else that the search relies on is proved.
data Hint { percent: Int, lead: Bounds }

spec fn are_true(hints: [Hint], leads: [Int]) -> Bool {
  every hint in hints {
    leads.get(hint.percent) is some(lead) and hint.lead.hold(lead)
  }
}

// A future can't move by more than the part of its recovery that an added delay costs, apart from a
// few cents of rounding. A delay changes no bill, so that's true of its worth too.
fn delay_hints(case: Case, estimate: Estimate, standing: Standing) -> List<Hint> {
  :step(stage, at) = estimate.place else return []
  :add(:delay, range) = case.stages[stage].steps[at].action else return []
  [0, estimate.scale.top()].map(percent => {
    added = range.high * (percent - 100).abs() / 100
    part = min(F64(added) * Decay(case.yearly_discount, 0).per_tenth + 2e-6, 1.0)
    most = exact.whole((part * F64(standing.recovery + 1)).ceil())
    Hint { percent, lead: Bounds.around(standing.lead, most + rounding) }
  })
}

fn hinted_curve(
  case: Case,
  sampling: Sampling,
  estimate: Estimate,
  lead: Int,
  hints: [Hint],
) -> Curve {
  spec is_sound = is_fair_start(case, sampling, estimate, lead)
    and are_true(hints, true_leads(case, sampling, estimate))

  claim if is_sound { is_true(result, case, sampling, estimate) }

  var curve = first_curve(case, sampling, estimate, lead)
  for hint in hints {
    // A true hint can't teach it anything false.
    invariant if is_sound { is_true(curve, case, sampling, estimate) }

    curve.learn(hint.percent, hint.lead)
  }

  curve
}

// A first look at a few percents takes this many futures, and the survey's first round twice that.
const usual_first_look = 2048

// The estimate that each of the Findings is about.
type Owners { amounts: List<Size> = [], sweeps: List<Size> = [] }

fn first_findings(estimates: [Estimate], curves: [Curve]) -> (Findings, Owners) {
  var findings = Findings {}, owners = Owners {}
  for at, estimate in estimates {
    if estimate.place is :odds(stage, odds) {
      for (goes_up, start) in [
        (false, estimate.scale.down_from()),
        (true, estimate.scale.up_from()),
      ] {
        sweep = Sweep { stage, odds, goes_up, start }
        if start == sweep.end() { continue }
        findings.sweeps.push(SweepReadings { sweep })
        owners.sweeps.push(at)
      }
    } else {
      percents = shortlist.first_percents(curves[at])
      if percents.is_empty() { continue }
      findings.amounts.push(Readings(estimate.place, percents))
      owners.amounts.push(at)
    }
  }

  (findings, owners)
}

// Adds hints for each curve, near where it turns. Those come from one pass over the futures, in
// rounds that each try fewer percents than the last.
fn add_survey_hints(
  case: Case,
  sketch: Sketch,
  futures: Size,
  first_look: Size,
  estimates: [Estimate],
  curves: [Curve],
  edit hints: [List<Hint>],
) {
  var (findings, owners) = first_findings(estimates, curves)
  if owners == Owners {} { return }
  (survey, lead) = (Survey(case, sketch, findings.sweeps), curves[0].lead)

  // The first look only chooses the percents, so its futures are played again.
  var progress = Progress { lead, played: min(first_look, futures), futures }
  survey.run(0, progress.played, edit findings)
  for at, edit readings in findings.amounts {
    shortlist.keep_percents_near_turn(edit readings, case, curves[owners.amounts[at]], progress)
    readings = shortlist.filled_in(readings)
  }

  for edit readings in findings.sweeps {
    (skipped, last) = shortlist.notches_needed(readings, case, progress)
    notches = List.filled(last - skipped, Notch {})
    readings = SweepReadings { sweep: readings.sweep, skipped, notches }
  }

  progress.played = 0
  while progress.played < futures {
    end = round_end(max(progress.played, first_look / 2), futures)
    survey.run(progress.played, end, edit findings)
    progress.played = end
    if end == futures { break }
    for at, edit readings in findings.amounts {
      shortlist.keep_percents_near_turn(edit readings, case, curves[owners.amounts[at]], progress)
    }

    for edit readings in findings.sweeps {
      (skipped, last) = shortlist.notches_needed(readings, case, progress)
      readings.keep_notches(skipped, last)
    }
  }

  for at, readings in findings.amounts {
    for (percent, known) in readings.leads(lead, futures) {
      hints[owners.amounts[at]].push(Hint { percent, lead: known })
    }
  }

  for at, readings in findings.sweeps {
    for (percent, known) in readings.leads(lead, futures) {
      hints[owners.sweeps[at]].push(Hint { percent, lead: known })
    }
  }
}

// One pass takes up to this many estimates, which keeps its memory small in a very long case.
const estimates_per_pass = 96

// The hints for each estimate.
fn rough_hints(
  case: Case,
  sampling: Sampling,
  estimates: [Estimate],
  standing: Standing,
  first_look: Size = usual_first_look,
) -> List<List<Hint>> {
  var hints = estimates.map(estimate => delay_hints(case, estimate, standing))

  // The survey knows nothing of hardship, or of a lien.
  if case.hardship().is_possible() or case.terms.owes_lien() { return hints }
  sketch = Sketch.of(case, sampling.seed) else return hints
  for first in 0..estimates.size by estimates_per_pass {
    end = min(first + estimates_per_pass, estimates.size)
    curves = List.filled_by(end - first, at => {
      hinted_curve(case, sampling, estimates[first + at], standing.lead, hints[first + at])
    })

    add_survey_hints(
      case,
      sketch,
      sampling.futures,
      first_look,
      estimates[first..end],
      curves,
      edit hints[first..end],
    )
  }

  hints
}

// Plays the case again at each percent where the hints leave the tipping point in doubt.
fn point_from(
  case: Case,
  sampling: Sampling,
  estimate: Estimate,
  lead: Int,
  hints: [Hint],
) -> Int? {
  spec leads = true_leads(case, sampling, estimate)
  spec is_sound = is_fair_start(case, sampling, estimate, lead) and are_true(hints, leads)

  claim if is_sound { result == nearest_turn(leads, lead, estimate.scale) }

  var curve = hinted_curve(case, sampling, estimate, lead, hints)
  loop {
    invariant if is_sound { is_true(curve, case, sampling, estimate) }

    match curve.tipping_point() {
      :found(point) => return point
      :needs(percent) => {
        known = curve.points[percent]
        if known.low == known.high { panic("an exact lead leaves no doubt") }
        curve.learn(percent, Bounds.exactly(lead_at(case, sampling, estimate.place, percent)))
      }
    }
  }
}

// All that's taken on trust about the fast search for one estimate.
spec fn is_trusted(case: Case, sampling: Sampling, estimate: Estimate, hints: [Hint]) -> Bool {
  are_true(hints, true_leads(case, sampling, estimate))
    and (estimate.place != :discount or waiting.rises_with_the_rate())
}

// The tipping point of each estimate.
pub fn tipping_points(
  case: Case,
  sampling: Sampling,
  estimates: [Estimate],
  standing: Standing,
  first_look: Size = usual_first_look,
) -> List<Int?> {
  proved require standing.lead == true_lead(case, sampling),
    every estimate in estimates { estimate.is_of(case) }
  claim result.size == estimates.size
  claim every at, estimate in estimates {
    if sampling.engine == :plain {
      result[at]
        == nearest_turn(true_leads(case, sampling, estimate), standing.lead, estimate.scale)
    }
  }

  claim if sampling.engine == :lanes
      and rough_hints(case, sampling, estimates, standing, first_look) returns hints {
    every at, estimate in estimates {
      if hints.get(at) is some(own) and is_trusted(case, sampling, estimate, own) {
        result[at]
          == nearest_turn(true_leads(case, sampling, estimate), standing.lead, estimate.scale)
      }
    }
  }

  match sampling.engine {
    :lanes => {
      hints = rough_hints(case, sampling, estimates, standing, first_look)
      List.filled_by(
        estimates.size,
        at => point_from(case, sampling, estimates[at], standing.lead, hints[at]),
      )
    }
    :plain => estimates.map(estimate => tipping_point(case, sampling, estimate, standing.lead))
  }
}
