// Finds how far each estimate would have to move, by itself, to reverse the comparison.
//
// Every try plays the same futures with the same rolls, so a difference between two tries comes
// from the estimate and not from luck. The comparison is by worth, which is just what the client
// keeps unless the case counts hardship.
import ./dice { Range }
import ./lawsuit { Account, Action, Case, Odds, Source, Stage, Step }
import ./model { Futures, futures_of }
import ./trials { Sampling, average_worth, offer_worth }
import ./turns { narrowed, nearest_turn, turn }
import ./units { Amount, Rate, certain, max_amount, max_stretch, one_percent }

pub type Place = odds(stage: Size, at: Size) | step(stage: Size, at: Size) | discount

// A rate is tried at each whole percent from 0 to 100. A range of amounts is tried at each whole
// percent of what was written, from 0 to 300.
pub type Scale = rate(Rate) | amounts

pub data Estimate { place: Place, scale: Scale, stage_name: Text, source: Source }

// Whether the case has an estimate at that place, on that scale.
pub spec fn Estimate.is_of(self, case: Case) -> Bool {
  match @place {
    :discount => @scale == :rate(case.yearly_discount)
    :odds(index, at) => case.stages.get(index) is some(stage)
      and stage.odds.get(at) is some(odds)
      and @scale == :rate(odds.chance)
    :step(index, at) => case.stages.get(index) is some(stage)
      and stage.steps.get(at) is some(step)
      and match step.action {
        :add(_, _) => @scale == :amounts
        :keep(share) => @scale == :rate(share)
        :cap(_) | :set_fee(_) => false
      }
  }
}

// The offer, the fee agreement, a cap, a lien and spent money are facts, so they aren't here.
pub fn estimates(case: Case) -> List<Estimate> {
  claim every estimate in result { estimate.is_of(case) }

  var found = List<Estimate>()
  for index, stage in case.stages {
    for at, odds in stage.odds {
      found.push(Estimate {
        place: :odds(index, at),
        scale: :rate(odds.chance),
        stage_name: stage.name,
        source: odds.source,
      })
    }

    for at, step in stage.steps {
      scale: Scale = match step.action {
        :add(_, _) => :amounts
        :keep(share) => :rate(share)
        :cap(_) | :set_fee(_) => continue
      }

      found.push(Estimate {
        place: :step(index, at),
        scale,
        stage_name: stage.name,
        source: step.source,
      })
    }
  }

  if case.discount_source is some(source) {
    found.push(Estimate {
      place: :discount,
      scale: :rate(case.yearly_discount),
      stage_name: "",
      source,
    })
  }

  found
}

// Money is rounded down to a cent. A tenth of a month can be a large part of a delay, so that's
// rounded toward what was written.
fn stretched_amount(account: Account, written: Amount, percent: Int) -> Amount {
  require percent >= 0

  // A delay is never moved by more than the report says.
  claim if account == :delay {
    100 * (result - written).abs() <= written * (percent - 100).abs()
  }

  hundredths = written * percent
  if account == :delay and percent < 100 { hundredths.ceil_div(100) } else { hundredths / 100 }
}

pub fn stretched(account: Account, range: Range, percent: Int) -> Range {
  Range {
    low: stretched_amount(account, range.low, percent),
    likely: range.likely.map(likely => stretched_amount(account, likely, percent)),
    high: stretched_amount(account, range.high, percent),
  }
}

// A spec has to have an answer for a percent that's off its scale, but none is ever tried.
pub spec fn rate_at(percent: Int) -> Rate { max(min(percent * one_percent, certain), 0) }

pub spec fn amount_at(account: Account, amount: Amount, percent: Int) -> Amount {
  upward = if account == :delay and percent < 100 { 99 } else { 0 }
  min((amount * max(percent, 0) + upward) / 100, max_amount)
}

pub spec fn moved_action(action: Action, percent: Int) -> Action {
  match action {
    :add(account, range) => :add(account, Range {
      low: amount_at(account, range.low, percent),
      likely: if range.likely is some(likely) { amount_at(account, likely, percent) } else { none },
      high: amount_at(account, range.high, percent),
    })
    :keep(_) => :keep(rate_at(percent))
    :cap(_) | :set_fee(_) => action
  }
}

pub spec fn with_action(futures: Futures, index: Size, at: Size, action: Action) -> Futures {
  require index < futures.stages.size, at < futures.stages[index].steps.size

  stage = futures.stages[index]
  steps = stage.steps.with_item_at(at, Step { ..stage.steps[at], action })
  Futures { ..futures, stages: futures.stages.with_item_at(index, Stage { ..stage, steps }) }
}

// One estimate is changed, and nothing else is.
pub spec fn moved_futures(futures: Futures, place: Place, percent: Int) -> Futures {
  match place {
    :discount => Futures { ..futures, yearly_discount: rate_at(percent) }
    :odds(index, at) => {
      stage = futures.stages.get(index) else return futures
      written = stage.odds.get(at) else return futures
      odds = stage.odds.with_item_at(at, Odds { ..written, chance: rate_at(percent) })
      Futures { ..futures, stages: futures.stages.with_item_at(index, Stage { ..stage, odds }) }
    }
    :step(index, at) => {
      stage = futures.stages.get(index) else return futures
      step = stage.steps.get(at) else return futures
      with_action(futures, index, at, moved_action(step.action, percent))
    }
  }
}

// How far going on comes out ahead of settling, as the case was written.
pub spec fn true_lead(case: Case, sampling: Sampling) -> Int {
  futures_of(case, sampling.seed).average_worth(case.hardship(), sampling.futures)
    - offer_worth(case)
}

// How far going on comes out ahead at each whole percent of an estimate's scale.
pub spec fn true_leads(case: Case, sampling: Sampling, estimate: Estimate) -> [Int] {
  opaque

  claim result.size == estimate.scale.top() + 1
  claim every percent, lead in result {
    lead == true_lead_at(case, sampling, estimate.place, percent)
  }

  range_list(0, estimate.scale.top() + 1)
    .map(percent => { true_lead_at(case, sampling, estimate.place, percent) })
}

pub spec fn true_lead_at(case: Case, sampling: Sampling, place: Place, percent: Int) -> Int {
  opaque
  moved_futures(futures_of(case, sampling.seed), place, percent)
      .average_worth(case.hardship(), sampling.futures)
    - offer_worth(case)
}

// The case with one estimate moved to `percent` on its scale.
pub fn moved(case: Case, place: Place, percent: Int) -> Case {
  claim result.hardship() == case.hardship()
  claim every seed: u32 {
    futures_of(result, seed) == moved_futures(futures_of(case, seed), place, percent)
  }

  var changed = copy case
  match place {
    :odds(stage, at) => changed.stages[stage].odds[at].chance = percent * one_percent
    :discount => changed.yearly_discount = percent * one_percent
    :step(stage, at) => {
      changed.stages[stage].steps[at].action = match case.stages[stage].steps[at].action {
        :add(account, range) => :add(account, stretched(account, range, percent))
        :keep(_) => :keep(percent * one_percent)
        :cap(_) | :set_fee(_) => panic("only estimates are moved")
      }
    }
  }

  changed
}

// How far going on comes out ahead of settling, with one estimate moved.
pub fn lead_at(case: Case, sampling: Sampling, place: Place, percent: Int) -> Int {
  claim result == true_lead_at(case, sampling, place, percent)

  average_worth(moved(case, place, percent), sampling) - offer_worth(case)
}

// A tie counts for settling, as it does in the break-even offer.
pub fn reverses(lead: Int, moved_lead: Int) -> Bool { (lead > 0) != (moved_lead > 0) }

// The first whole percent from `start` toward `end` at which the comparison reverses, if it does at
// `end`. It's known not to have reversed at `start`, or just past it.
fn search(
  case: Case,
  sampling: Sampling,
  estimate: Estimate,
  lead: Int,
  start: Int,
  end: Int,
) -> Int? {
  spec leads = true_leads(case, sampling, estimate)

  require 0 <= start <= estimate.scale.top(), 0 <= end <= estimate.scale.top()
  claim result == turn(leads, lead, start, end)
  claim (result is none) == not reverses(lead, lead_at(case, sampling, estimate.place, end))
  claim if result is some(percent) {
    reverses(lead, lead_at(case, sampling, estimate.place, percent))
  }

  var near = start
  var near_lead = lead
  var far = end
  var far_lead = lead_at(case, sampling, estimate.place, end)
  if not reverses(lead, far_lead) { return none }

  var tries = 0
  while (far - near).abs() > 1 {
    invariant 0 <= near < leads.size and 0 <= far < leads.size and far_lead == leads[far]
    invariant reverses(lead, far_lead) and not reverses(lead, near_lead) and tries >= 0
    invariant narrowed(leads, lead, near, near_lead, far, tries)
      == narrowed(leads, lead, start, lead, end, 0)
    decreases (far - near).abs()

    // The lead is close to a straight line, so a guess along one is usually within a step. Halving
    // takes over where a cap or a floor bends it.
    guess = if tries < 3 {
      near + Int(i128(far - near) * near_lead / (near_lead - far_lead))
    } else {
      (near + far) / 2
    }

    percent = guess.clamp(min(near, far) + 1, max(near, far) - 1)
    prove percent == turns.next_try(near, near_lead, far, far_lead, tries)

    moved_lead = lead_at(case, sampling, estimate.place, percent)
    if reverses(lead, moved_lead) {
      (far, far_lead) = (percent, moved_lead)
    } else {
      (near, near_lead) = (percent, moved_lead)
    }

    tries += 1
  }

  far
}

// How far `percent` is from what was written, in the units of a Rate.
pub fn Scale.distance(self, percent: Int) -> Int {
  written = if self is :rate(rate) { Int(rate) } else { certain }
  percent * one_percent - written
}

// A rate such as 12.5% starts down from 13 and up from 12, so that both of those get tried.
pub fn Scale.down_from(self) -> Int {
  if self is :rate(rate) { rate.ceil_div(one_percent) } else { 100 }
}

pub fn Scale.up_from(self) -> Int {
  if self is :rate(rate) { rate / one_percent } else { 100 }
}

pub fn Scale.top(self) -> Int {
  if self is :rate(_) { 100 } else { 100 * max_stretch }
}

pub fn Scale.nearer(self, lower: Int?, higher: Int?) -> Int? {
  claim result == lower or result == higher

  (some(down), some(up)) = (lower, higher) else return lower else higher
  if -@distance(down) <= @distance(up) { down } else { up }
}

// The nearest whole percent on the estimate's scale that reverses the comparison. `lead` is how far
// going on comes out ahead as the case was written.
pub fn tipping_point(case: Case, sampling: Sampling, estimate: Estimate, lead: Int) -> Int? {
  claim result == nearest_turn(true_leads(case, sampling, estimate), lead, estimate.scale)
  claim if result is some(percent) {
    reverses(lead, lead_at(case, sampling, estimate.place, percent))
  }

  scale = estimate.scale
  lower = search(case, sampling, estimate, lead, scale.down_from(), 0)
  higher = search(case, sampling, estimate, lead, scale.up_from(), scale.top())
  scale.nearer(lower, higher)
}
