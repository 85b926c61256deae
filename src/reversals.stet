// Finds the tipping points of all of a case's estimates, with as little playing as it can.
import ./curve { Curve, Trend }
import ./lawsuit { Case }
import ./shortlist { Progress }
import ./sketch { Sketch }
import ./survey { Readings, bounds, survey }
import ./tipping { Estimate, Place, lead_at, tipping_point }
import ./trials { Sampling, round_end }

// More of a recovery never hurts the client, and more of a bill or of a wait never helps.
pub fn trend(case: Case, place: Place) -> Trend {
  match place {
    :odds(_, _) => :unknown
    :discount => :falls
    :step(stage, at) => match case.stages[stage].steps[at].action {
      :add(:recovery, _) | :keep(_) => :rises
      :add(:delay, _) if case.yearly_discount == 0 => :stays
      :add(_, _) => :falls
      :cap(_) | :set_fee(_) => panic("only estimates are moved")
    }
  }
}

// A first look at a few percents takes this many futures, and the survey's first round twice that.
const usual_first_look = 2048

// Gives each curve bounds near where it turns. Those come from one pass over the futures, in rounds
// that each try fewer percents than the last.
fn bound_curves(
  case: Case,
  sampling: Sampling,
  sketch: Sketch,
  estimates: [Estimate],
  edit curves: [Curve],
  first_look: Size,
) {
  var wanted = List<Readings>(), owners = List<Size>()
  for at, curve in curves {
    percents = shortlist.first_percents(curve)
    if curve.trend is :rises | :falls and not percents.is_empty() {
      wanted.push(Readings(estimates[at].place, percents))
      owners.push(at)
    }
  }

  if wanted.is_empty() { return }
  (lead, futures) = (curves[0].lead, sampling.futures)
  looked_at = min(first_look, futures)
  survey(case, sketch, 0, looked_at, edit wanted)
  for at, edit readings in wanted {
    shortlist.narrow(edit readings, case, curves[owners[at]], Progress {
      lead,
      played: looked_at,
      futures,
    })

    readings = shortlist.filled_in(readings)
  }

  var played: Size = 0
  while played < futures {
    end = round_end(max(played, first_look / 2), futures)
    survey(case, sketch, played, end, edit wanted)
    played = end
    for at, edit readings in wanted {
      shortlist.narrow(edit readings, case, curves[owners[at]], Progress { lead, played, futures })
    }
  }

  for at, readings in wanted {
    for tried, percent in readings.percents {
      curves[owners[at]].learn(
        percent,
        bounds(lead, futures, readings.moves[tried].sum(), readings.doubt),
      )
    }
  }
}

// One pass takes up to this many estimates, which keeps its memory small in a very long case.
const estimates_per_pass = 96

fn fast_points(
  case: Case,
  sampling: Sampling,
  estimates: [Estimate],
  lead: Int,
  first_look: Size = usual_first_look,
) -> List<Int?> {
  sketch = Sketch.of(case, sampling.seed)
  var points = List<Int?>()
  for group in estimates.chunks(estimates_per_pass) {
    var curves = group.map(estimate => Curve(lead, estimate.scale, trend(case, estimate.place)))
    if sketch is some(rough) {
      bound_curves(case, sampling, rough, group, edit curves, first_look)
    }

    for at, edit curve in curves {
      points.push(curve.tipping_point(percent => lead_at(case, sampling, group[at].place, percent)))
    }
  }

  points
}

// The tipping point of each estimate. `lead` is how far going on comes out ahead as the case was
// written.
pub fn tipping_points(
  case: Case,
  sampling: Sampling,
  estimates: [Estimate],
  lead: Int,
) -> List<Int?> {
  match sampling.engine {
    :lanes => fast_points(case, sampling, estimates, lead)
    :plain => estimates.map(estimate => tipping_point(case, sampling, estimate, lead))
  }
}
