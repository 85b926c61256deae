// Finds the tipping point that tipping.search would, from bounds on the lead in place of its
// values. It asks for an exact lead only where the bounds leave the answer in doubt.
import ./tipping { Scale, reverses }
import ./turns { crossing, is_reversed, narrowed, nearest_turn, next_try, size_of, turn }

// The lead is from `low` to `high`.
pub data Bounds { low: Int, high: Int }

pub fn Bounds.exactly(lead: Int) -> Bounds { Bounds { low: lead, high: lead } }

pub fn Bounds.around(lead: Int, margin: Int) -> Bounds {
  Bounds { low: lead - margin, high: lead + margin }
}

pub spec fn Bounds.hold(self, lead: Int) -> Bool { @low <= lead <= @high }

// Whether they say which side is ahead.
spec fn Bounds.are_decisive(self) -> Bool { (@low > 0) == (@high > 0) }

pub const unbounded = Bounds { low: -(1 << 60), high: 1 << 60 }

// What the lead does as an estimate goes up.
pub type Trend = rises | falls | stays | unknown

// A future's picks follow the trend exactly, but its fee and its cost of waiting are rounded. So it
// can go this many cents against the trend.
pub const rounding = 3

// Whether the lead may go from `before` to `after` when the estimate goes up by `change`.
pub spec fn Trend.allows(self, change: Int, before: Int, after: Int) -> Bool {
  if change == 0 { return after == before }
  match self {
    :stays => after == before
    :unknown => true
    :rises => if change > 0 { after >= before - rounding } else { after <= before + rounding }
    :falls => if change > 0 { after <= before + rounding } else { after >= before - rounding }
  }
}

// Whether `leads` all go with the trend, from a lead that's at this distance on the scale.
pub spec fn Trend.spreads(self, scale: Scale, leads: [Int], distance: Int, lead: Int) -> Bool {
  leads.size == scale.top() + 1 and every percent in 0..leads.size {
    @allows(scale.distance(percent) - distance, lead, leads[percent])
  }
}

pub spec fn Trend.is_kept(self, scale: Scale, leads: [Int], lead: Int) -> Bool {
  @spreads(scale, leads, 0, lead) and every percent in 0..leads.size {
    @spreads(scale, leads, scale.distance(percent), leads[percent])
  }
}

// What's known about the lead at each whole percent of one estimate's scale.
pub type Curve {
  pub readonly lead: Int,  // as the case was written
  pub readonly scale: Scale,
  pub readonly trend: Trend,
  pub readonly points: List<Bounds>,
}
  claim @points.size == @scale.top() + 1

// Whether what it knows is true of these leads, which are by percent.
pub spec fn Curve.bounds(self, leads: [Int]) -> Bool {
  leads.size == @points.size and every percent, point in @points { point.hold(leads[percent]) }
}

pub fn Curve.new(lead: Int, scale: Scale, trend: Trend) -> Curve {
  claim result.lead == lead and result.scale == scale and result.trend == trend
  claim every leads: List<Int> {
    if trend.is_kept(scale, leads, lead) and every moved in leads { unbounded.hold(moved) } {
      result.bounds(leads)
    }
  }

  var curve = Curve { lead, scale, trend, points: List.filled(scale.top() + 1, unbounded) }
  curve.learn_at(0, Bounds.exactly(lead))
  curve
}

// What's then known of a lead that's `change` further up the scale than the `known` one.
fn Trend.tighten(self, point: Bounds, change: Int, known: Bounds) -> Bounds {
  claim every before: Int {
    every after: Int {
      if known.hold(before) and point.hold(after) and @allows(change, before, after) {
        result.hold(after)
      }
    }
  }

  if change == 0 or self == :stays {
    Bounds { low: max(point.low, known.low), high: min(point.high, known.high) }
  } else if self == :unknown {
    point
  } else if (self == :rises) == (change > 0) {
    Bounds { ..point, low: max(point.low, known.low - rounding) }
  } else {
    Bounds { ..point, high: min(point.high, known.high + rounding) }
  }
}

// `distance` is from what was written, as in Scale.distance.
fn Curve.learn_at(edit self, distance: Int, known: Bounds) {
  claim @lead == old @lead and @scale == old @scale and @trend == old @trend
  claim every leads: List<Int> {
    every lead: Int {
      if (old self).bounds(leads)
          and known.hold(lead)
          and @trend.spreads(@scale, leads, distance, lead) {
        @bounds(leads)
      }
    }
  }

  for percent, edit point in @points {
    point = @trend.tighten(point, @scale.distance(percent) - distance, known)
    if point.low > point.high { panic("bounds on the same lead never contradict each other") }
  }
}

pub fn Curve.learn(edit self, percent: Int, known: Bounds) {
  require 0 <= percent < @points.size
  claim @lead == old @lead and @scale == old @scale and @trend == old @trend
  claim every leads: List<Int> {
    if (old self).bounds(leads)
        and @trend.is_kept(@scale, leads, @lead)
        and known.hold(leads[percent]) {
      @bounds(leads)
    }
  }

  @learn_at(@scale.distance(percent), known)
}

// It's none if the bounds don't say.
pub fn Curve.reverses_at(self, percent: Int) -> Bool? {
  Bounds { low, high } = @points[percent]
  if (low > 0) == (high > 0) { reverses(@lead, low) } else { none }
}

// Either the search's answer, or a percent at which the exact lead would help.
pub type Finding = found(Int?) | needs(Int)

// The least and the most that a lead's size may be, if it's known which side is ahead.
fn Bounds.sizes(self) -> (Int, Int) {
  claim every lead: Int {
    if @are_decisive() and @hold(lead) { 0 <= result.0 <= size_of(lead) <= result.1 }
  }

  (min(@low.abs(), @high.abs()), max(@low.abs(), @high.abs()))
}

// How far along from `near` to `far` the search's guess may be, at the least and at the most.
fn guesses(steps: Int, near: Bounds, far: Bounds) -> (Int, Int) {
  require steps > 1
  claim every near_lead: Int {
    every far_lead: Int {
      if near.are_decisive()
          and far.are_decisive()
          and near.hold(near_lead)
          and far.hold(far_lead)
          and is_reversed(near_lead, far_lead) {
        result.0 <= crossing(steps, size_of(near_lead), size_of(far_lead)) <= result.1
      }
    }
  } by {
    turns.crossings_are_ordered(
      steps,
      near.sizes().0,
      far.sizes().1,
      size_of(near_lead),
      size_of(far_lead),
    )
    turns.crossings_are_ordered(
      steps,
      size_of(near_lead),
      size_of(far_lead),
      near.sizes().1,
      far.sizes().0,
    )
  }

  ((least_near, most_near), (least_far, most_far)) = (near.sizes(), far.sizes())
  least = Int(i128(steps) * least_near / (least_near + most_far))
  most = Int(i128(steps) * most_near / (most_near + least_far))
  (least.clamp(1, steps - 1), most.clamp(1, steps - 1))
}

// A search that's under way. The comparison has reversed at `far`, and not at `near`.
data Bracket { near: Int, near_lead: Bounds, far: Int, tries: Int }

spec fn Bracket.is_around(self, percent: Int) -> Bool {
  min(@near, @far) < percent < max(@near, @far)
}

// Whether the bounds show that the bracket is one.
spec fn Curve.shows(self, bracket: Bracket) -> Bool {
  0 <= bracket.near < @points.size
    and 0 <= bracket.far < @points.size
    and bracket.near_lead.are_decisive()
    and not is_reversed(@lead, bracket.near_lead.low)
    and @points[bracket.far].are_decisive()
    and is_reversed(@lead, @points[bracket.far].low)
}

// Whether the search ends up at `point`, for any leads that are within the bounds.
spec fn Curve.ends_at(self, bracket: Bracket, point: Int?) -> Bool {
  require @shows(bracket)

  every leads: List<Int> {
    every near_lead: Int {
      if @bounds(leads) and bracket.near_lead.hold(near_lead) {
        point == narrowed(leads, @lead, bracket.near, near_lead, bracket.far, bracket.tries)
      }
    }
  }
}

// The first percent past `near` that reverses the comparison, if all from there to `far` are known
// to, and all before it are known not to. Every way that the search could go then ends there.
fn Curve.only_turn(self, bracket: Bracket) -> Int? {
  proved require @shows(bracket), bracket.near != bracket.far
  claim if result is some(point) { @ends_at(bracket, point) }

  Bracket { near, far, .. } = bracket
  direction = if near < far { 1 } else { -1 }
  var point = far, percent = far
  while percent != near {
    invariant is_between(near, percent, far) and is_between(percent, point, far) and point != near
    invariant every done in 0..@points.size {
      if is_between(percent, done, far) and done != percent {
        @reverses_at(done) == is_between(point, done, far)
      }
    }

    decreases (percent - near).abs()

    if try @reverses_at(percent) {
      if percent != point and percent != point - direction { return none }
      point = percent
    }

    percent -= direction
  }

  point
}

// `middle` may be at either end.
spec fn is_between(one: Int, middle: Int, other: Int) -> Bool {
  one <= middle <= other or other <= middle <= one
}

// Halving this many takes fewer plays than following the search would.
const few_doubts = 7

// Follows each way that the search could go on from here.
fn Curve.follow(self, bracket: Bracket) -> Finding {
  proved require @shows(bracket)
  claim if result is :found(point) { @ends_at(bracket, point) }
  claim terminates
  decreases ((bracket.far - bracket.near).abs(), 1)

  Bracket { near, far, .. } = bracket
  (steps, direction) = ((far - near).abs(), (far - near).sign())
  if steps <= 1 { return :found(far) }
  if @only_turn(bracket) is some(point) { return :found(point) }

  // With a trend, an exact lead also settles the doubts on one side of it.
  between = List.filled_by(steps - 1, at => near + (at + 1) * direction)
  doubts = between.filter(percent => @reverses_at(percent) is none)
  if @trend != :unknown and 0 < doubts.size <= few_doubts { return :needs(doubts[doubts.size / 2]) }

  (first, last) = @next_tries(bracket)
  finding = @follow_from(first, bracket)
  if first == last { return finding }
  if (last - first).abs() == 1 and finding == @follow_from(last, bracket) { return finding }
  :needs(if @points[far].low < @points[far].high { far } else { near })
}

// The percent that the search tries next is from the first of these to the second.
fn Curve.next_tries(self, bracket: Bracket) -> (Int, Int) {
  spec near = bracket.near
  spec far = bracket.far

  proved require @shows(bracket), size_of(far - near) > 1
  claim bracket.is_around(result.0) and bracket.is_around(result.1)
  claim every near_lead: Int {
    every far_lead: Int {
      if bracket.near_lead.hold(near_lead) and @points[far].hold(far_lead) {
        is_between(result.0, next_try(near, near_lead, far, far_lead, bracket.tries), result.1)
      }
    }
  }

  halfway = (bracket.near + bracket.far) / 2
  if bracket.tries >= 3 { return (halfway, halfway) }
  (least, most) =
    guesses((bracket.far - bracket.near).abs(), bracket.near_lead, @points[bracket.far])
  if bracket.near < bracket.far {
    (bracket.near + least, bracket.near + most)
  } else {
    (bracket.near - least, bracket.near - most)
  }
}

fn Curve.follow_from(self, guess: Int, bracket: Bracket) -> Finding {
  proved require @shows(bracket), bracket.is_around(guess)
  claim if result is :found(point) {
    every leads: List<Int> {
      every near_lead: Int {
        if @bounds(leads)
            and bracket.near_lead.hold(near_lead)
            and guess
              == next_try(bracket.near, near_lead, bracket.far, leads[bracket.far], bracket.tries) {
          point == narrowed(leads, @lead, bracket.near, near_lead, bracket.far, bracket.tries)
        }
      }
    }
  }

  claim terminates
  decreases ((bracket.far - bracket.near).abs(), 0)

  tries = bracket.tries + 1
  match @reverses_at(guess) {
    none => :needs(guess)
    some(true) => @follow(Bracket { ..bracket, far: guess, tries })
    some(false) =>
      @follow(Bracket { near: guess, near_lead: @points[guess], far: bracket.far, tries })
  }
}

fn Curve.search(self, start: Int, end: Int) -> Finding {
  require 0 <= start < @points.size, 0 <= end < @points.size
  claim if result is :found(point) {
    every leads: List<Int> {
      if @bounds(leads) { point == turn(leads, @lead, start, end) }
    }
  }

  match @reverses_at(end) {
    none => :needs(end)
    some(false) => :found(none)
    some(true) =>
      @follow(Bracket { near: start, near_lead: Bounds.exactly(@lead), far: end, tries: 0 })
  }
}

pub fn Curve.tipping_point(self) -> Finding {
  // It's the plain search's point, for any leads that are within the bounds.
  claim if result is :found(point) {
    every leads: List<Int> {
      if @bounds(leads) { point == nearest_turn(leads, @lead, @scale) }
    }
  }

  downward = @search(@scale.down_from(), 0)
  :found(lower) = downward else return downward
  upward = @search(@scale.up_from(), @scale.top())
  :found(higher) = upward else return upward
  :found(@scale.nearer(lower, higher))
}
