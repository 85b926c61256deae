// Finds how far each estimate would have to move, by itself, to reverse the comparison.
//
// Every try plays the same futures with the same rolls, so a difference between two tries comes
// from the estimate and not from luck.
import ./dice { Range }
import ./lawsuit { Case, Source }
import ./trials { Sampling, average_keeps, offer_statement }
import ./units { Rate, certain, max_stretch, one_percent }

pub type Place = odds(stage: Size, at: Size) | step(stage: Size, at: Size) | discount

// A rate is tried at each whole percent from 0 to 100. A range of amounts is tried at each whole
// percent of what was written, from 0 to 300.
pub type Scale = rate(Rate) | amounts

pub data Estimate { place: Place, scale: Scale, stage_name: Text, source: Source }

// The offer, the fee agreement, a cap and spent money are facts, so they aren't here.
pub fn estimates(case: Case) -> List<Estimate> {
  var found = List<Estimate>()
  for index, stage in case.stages {
    for at, odds in stage.odds {
      found.push(Estimate {
        place: :odds(index, at),
        scale: :rate(odds.chance),
        stage_name: stage.name,
        source: odds.source,
      })
    }

    for at, step in stage.steps {
      scale: Scale = match step.action {
        :add(_, _) => :amounts
        :keep(share) => :rate(share)
        :cap(_) | :set_fee(_) => continue
      }

      found.push(Estimate {
        place: :step(index, at),
        scale,
        stage_name: stage.name,
        source: step.source,
      })
    }
  }

  if case.yearly_discount > 0 {
    found.push(Estimate {
      place: :discount,
      scale: :rate(case.yearly_discount),
      stage_name: "",
      source: case.discount_source,
    })
  }

  found
}

pub fn stretched(range: Range, percent: Int) -> Range {
  Range {
    low: range.low * percent / 100,
    likely: range.likely.map(likely => likely * percent / 100),
    high: range.high * percent / 100,
  }
}

// The case with one estimate moved to `percent` on its scale.
fn moved(case: Case, place: Place, percent: Int) -> Case {
  var changed = copy case
  match place {
    :odds(stage, at) => changed.stages[stage].odds[at].chance = percent * one_percent
    :discount => changed.yearly_discount = percent * one_percent
    :step(stage, at) => {
      changed.stages[stage].steps[at].action = match case.stages[stage].steps[at].action {
        :add(account, range) => :add(account, stretched(range, percent))
        :keep(_) => :keep(percent * one_percent)
        :cap(_) | :set_fee(_) => panic("only estimates are moved")
      }
    }
  }

  changed
}

// How far going on comes out ahead of settling, with one estimate moved.
pub fn lead_at(case: Case, sampling: Sampling, place: Place, percent: Int) -> Int {
  average_keeps(moved(case, place, percent), sampling) - offer_statement(case).keeps
}

// A tie counts for settling, as it does in the break-even offer.
pub fn reverses(lead: Int, moved_lead: Int) -> Bool { (lead > 0) != (moved_lead > 0) }

// The first whole percent from `start` toward `end` at which the comparison reverses, if it does at
// `end`. It's known not to have reversed at `start`, or just past it.
fn search(case: Case, sampling: Sampling, place: Place, lead: Int, start: Int, end: Int) -> Int? {
  claim (result is none) == not reverses(lead, lead_at(case, sampling, place, end))
  claim if result is some(percent) { reverses(lead, lead_at(case, sampling, place, percent)) }

  var near = start, near_lead = lead, far = end, far_lead = lead_at(case, sampling, place, end)
  if not reverses(lead, far_lead) { return none }

  var tries = 0
  while (far - near).abs() > 1 {
    decreases (far - near).abs()

    // The lead is close to a straight line, so a guess along one is usually within a step. Halving
    // takes over where a cap or a floor bends it.
    guess = if tries < 3 {
      near + Int(i128(far - near) * near_lead / (near_lead - far_lead))
    } else {
      (near + far) / 2
    }

    percent = guess.clamp(min(near, far) + 1, max(near, far) - 1)
    moved_lead = lead_at(case, sampling, place, percent)
    if reverses(lead, moved_lead) {
      (far, far_lead) = (percent, moved_lead)
    } else {
      (near, near_lead) = (percent, moved_lead)
    }

    tries += 1
  }

  far
}

// How far `percent` is from what was written, in the units of a Rate.
pub fn Scale.distance(self, percent: Int) -> Int {
  written = if self is :rate(rate) { Int(rate) } else { certain }
  percent * one_percent - written
}

// A rate such as 12.5% starts down from 13 and up from 12, so that both of those get tried.
pub fn Scale.down_from(self) -> Int {
  if self is :rate(rate) { rate.ceil_div(one_percent) } else { 100 }
}

pub fn Scale.up_from(self) -> Int {
  if self is :rate(rate) { rate / one_percent } else { 100 }
}

pub fn Scale.top(self) -> Int {
  if self is :rate(_) { 100 } else { 100 * max_stretch }
}

pub fn Scale.nearer(self, lower: Int?, higher: Int?) -> Int? {
  claim result == lower or result == higher

  (some(down), some(up)) = (lower, higher) else return lower else higher
  if -@distance(down) <= @distance(up) { down } else { up }
}

// The nearest whole percent on the estimate's scale that reverses the comparison. `lead` is how far
// going on comes out ahead as the case was written.
pub fn tipping_point(case: Case, sampling: Sampling, estimate: Estimate, lead: Int) -> Int? {
  claim if result is some(percent) {
    reverses(lead, lead_at(case, sampling, estimate.place, percent))
  }

  scale = estimate.scale
  lower = search(case, sampling, estimate.place, lead, scale.down_from(), 0)
  higher = search(case, sampling, estimate.place, lead, scale.up_from(), scale.top())
  scale.nearer(lower, higher)
}
