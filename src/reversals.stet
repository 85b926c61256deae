// Finds the tipping points of all of a case's estimates, with as little playing as it can.
import ./curve { Curve, Trend }
import ./lawsuit { Case }
import ./tipping { Estimate, Place, lead_at, tipping_point }
import ./trials { Sampling }

// More of a recovery never hurts the client, and more of a bill or of a wait never helps.
pub fn trend(case: Case, place: Place) -> Trend {
  match place {
    :odds(_, _) => :unknown
    :discount => :falls
    :step(stage, at) => match case.stages[stage].steps[at].action {
      :add(:recovery, _) | :keep(_) => :rises
      :add(:delay, _) if case.yearly_discount == 0 => :stays
      :add(_, _) => :falls
      :cap(_) | :set_fee(_) => panic("only estimates are moved")
    }
  }
}

fn fast_points(case: Case, sampling: Sampling, estimates: [Estimate], lead: Int) -> List<Int?> {
  estimates.map(estimate => {
    var curve = Curve(lead, estimate.scale, trend(case, estimate.place))
    curve.tipping_point(percent => lead_at(case, sampling, estimate.place, percent))
  })
}

// The tipping point of each estimate. `lead` is how far going on comes out ahead as the case was
// written.
pub fn tipping_points(
  case: Case,
  sampling: Sampling,
  estimates: [Estimate],
  lead: Int,
) -> List<Int?> {
  match sampling.engine {
    :lanes => fast_points(case, sampling, estimates, lead)
    :plain => estimates.map(estimate => tipping_point(case, sampling, estimate, lead))
  }
}
