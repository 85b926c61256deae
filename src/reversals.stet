// Finds the tipping points of all of a case's estimates, with as little playing as it can.
import ./curve { Bounds, Curve, Trend, rounding }
import ./exact
import ./flips { Notch, Side }
import ./lawsuit { Case }
import ./shortlist { Progress }
import ./sketch { Decay, Sketch }
import ./survey { Findings, Readings, SideReadings, Survey }
import ./tipping { Estimate, Place, lead_at, tipping_point }
import ./trials { Sampling, round_end }

// More of a recovery never hurts the client, and more of a bill or of a wait never helps.
pub fn trend(case: Case, place: Place) -> Trend {
  match place {
    :odds(_, _) => :unknown
    :discount => :falls
    :step(stage, at) => match case.stages[stage].steps[at].action {
      :add(:recovery, _) | :keep(_) => :rises
      :add(:delay, _) if case.yearly_discount == 0 => :stays
      :add(_, _) => :falls
      :cap(_) | :set_fee(_) => panic("only estimates are moved")
    }
  }
}

// How going on comes out as the case was written: how far ahead, and with what recovery on average.
pub data Standing { lead: Int, recovery: Int }

// What's known of an estimate without playing anything. A future can't move by more than its pick
// does, or than the part of its recovery that the added delay costs, apart from a few cents of
// rounding.
fn first_curve(case: Case, estimate: Estimate, standing: Standing) -> Curve {
  var curve = Curve(standing.lead, estimate.scale, trend(case, estimate.place))
  :step(stage, at) = estimate.place else return curve
  :add(account, range) = case.stages[stage].steps[at].action else return curve
  for percent in [0, estimate.scale.top()] {
    var most = range.high * (percent - 100).abs() / 100
    if account == :delay {
      part = min(F64(most) * Decay(case.yearly_discount, 0).per_tenth + 2e-6, 1.0)
      most = exact.whole((part * F64(standing.recovery + 1)).ceil())
    }

    curve.learn(percent, Bounds {
      low: standing.lead - most - rounding,
      high: standing.lead + most + rounding,
    })
  }

  curve
}

// A first look at a few percents takes this many futures, and the survey's first round twice that.
const usual_first_look = 2048

// The estimate that each of the Findings is about.
type Owners { amounts: List<Size> = [], sides: List<Size> = [] }

fn first_findings(estimates: [Estimate], curves: [Curve]) -> (Findings, Owners) {
  var findings = Findings {}, owners = Owners {}
  for at, estimate in estimates {
    if estimate.place is :odds(stage, odds) {
      for (goes_up, start) in [
        (false, estimate.scale.down_from()),
        (true, estimate.scale.up_from()),
      ] {
        side = Side { stage, odds, goes_up, start }
        if start == side.end() { continue }
        findings.sides.push(SideReadings { side })
        owners.sides.push(at)
      }
    } else {
      percents = shortlist.first_percents(curves[at])
      if percents.is_empty() { continue }
      findings.amounts.push(Readings(estimate.place, percents))
      owners.amounts.push(at)
    }
  }

  (findings, owners)
}

// Gives each curve bounds near where it turns. Those come from one pass over the futures, in rounds
// that each try fewer percents than the last.
fn bound_curves(
  case: Case,
  sketch: Sketch,
  futures: Size,
  first_look: Size,
  estimates: [Estimate],
  edit curves: [Curve],
) {
  var (findings, owners) = first_findings(estimates, curves)
  if owners == Owners {} { return }
  (survey, lead) = (Survey(case, sketch, findings.sides), curves[0].lead)

  // The first look only chooses the percents, so its futures are played again.
  var progress = Progress { lead, played: min(first_look, futures), futures }
  survey.run(0, progress.played, edit findings)
  for at, edit readings in findings.amounts {
    shortlist.narrow(edit readings, case, curves[owners.amounts[at]], progress)
    readings = shortlist.filled_in(readings)
  }

  for edit readings in findings.sides {
    (skipped, last) = shortlist.notches_needed(readings, case, progress)
    notches = List.filled(last - skipped, Notch {})
    readings = SideReadings { side: readings.side, skipped, notches }
  }

  progress.played = 0
  while progress.played < futures {
    end = round_end(max(progress.played, first_look / 2), futures)
    survey.run(progress.played, end, edit findings)
    progress.played = end
    if end == futures { break }
    for at, edit readings in findings.amounts {
      shortlist.narrow(edit readings, case, curves[owners.amounts[at]], progress)
    }

    for edit readings in findings.sides {
      (skipped, last) = shortlist.notches_needed(readings, case, progress)
      readings.narrow(skipped, last)
    }
  }

  for at, readings in findings.amounts {
    for (percent, known) in readings.leads(lead, futures) {
      curves[owners.amounts[at]].learn(percent, known)
    }
  }

  for at, readings in findings.sides {
    for (percent, known) in readings.leads(lead, futures) {
      curves[owners.sides[at]].learn(percent, known)
    }
  }
}

// Plays the case again at each percent where the curve's bounds leave its tipping point in doubt.
fn settle_curve(case: Case, sampling: Sampling, place: Place, edit curve: Curve) -> Int? {
  loop {
    match curve.tipping_point() {
      :found(point) => return point
      :needs(percent) => {
        known = curve.points[percent]
        if known.low == known.high { panic("an exact lead leaves no doubt") }
        curve.learn(percent, Bounds.exactly(lead_at(case, sampling, place, percent)))
      }
    }
  }
}

// One pass takes up to this many estimates, which keeps its memory small in a very long case.
const estimates_per_pass = 96

fn fast_points(
  case: Case,
  sampling: Sampling,
  estimates: [Estimate],
  standing: Standing,
  first_look: Size = usual_first_look,
) -> List<Int?> {
  sketch = Sketch.of(case, sampling.seed)
  var points = List<Int?>()
  for group in estimates.chunks(estimates_per_pass) {
    var curves = group.map(estimate => first_curve(case, estimate, standing))
    if sketch is some(rough) {
      bound_curves(case, rough, sampling.futures, first_look, group, edit curves)
    }

    for at, edit curve in curves {
      points.push(settle_curve(case, sampling, group[at].place, edit curve))
    }
  }

  points
}

// The tipping point of each estimate.
pub fn tipping_points(
  case: Case,
  sampling: Sampling,
  estimates: [Estimate],
  standing: Standing,
) -> List<Int?> {
  match sampling.engine {
    :lanes => fast_points(case, sampling, estimates, standing)
    :plain => estimates.map(estimate => tipping_point(case, sampling, estimate, standing.lead))
  }
}
