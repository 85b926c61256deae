// Finds the tipping point that tipping.search would, from bounds on the lead in place of its
// values. It plays the case again only where the bounds leave the answer in doubt.
import ./tipping { Scale, reverses }

// The lead is from `low` to `high`.
pub data Bounds { low: Int, high: Int }

pub fn Bounds.exactly(lead: Int) -> Bounds { Bounds { low: lead, high: lead } }

const unbounded = Bounds { low: -(1 << 60), high: 1 << 60 }

// What the lead does as an estimate goes up.
pub type Trend = rises | falls | stays | unknown

// A future's picks follow the trend exactly, but its fee and its cost of waiting are rounded. So it
// can go this many cents against the trend.
pub const rounding = 3

// What's known about the lead at each whole percent of one estimate's scale.
pub type Curve {
  pub readonly lead: Int,  // as the case was written
  pub readonly scale: Scale,
  pub readonly trend: Trend,
  pub readonly points: List<Bounds>,
}

pub fn Curve.new(lead: Int, scale: Scale, trend: Trend) -> Curve {
  var curve = Curve { lead, scale, trend, points: List.filled(scale.top() + 1, unbounded) }
  curve.learn_at(0, Bounds.exactly(lead))
  curve
}

// `distance` is from what was written, as in Scale.distance.
fn Curve.learn_at(edit self, distance: Int, known: Bounds) {
  for percent, edit point in @points {
    direction = (@scale.distance(percent) - distance).sign()
    if direction == 0 or @trend == :stays {
      point = Bounds { low: max(point.low, known.low), high: min(point.high, known.high) }
    } else if @trend == (if direction > 0 { Trend.rises } else { Trend.falls }) {
      point.low = max(point.low, known.low - rounding)
    } else if @trend != :unknown {
      point.high = min(point.high, known.high + rounding)
    }
  }
}

pub fn Curve.learn(edit self, percent: Int, known: Bounds) {
  @learn_at(@scale.distance(percent), known)
}

// It's none if the bounds don't say.
pub fn Curve.reverses_at(self, percent: Int) -> Bool? {
  Bounds { low, high } = @points[percent]
  if (low > 0) == (high > 0) { reverses(@lead, low) } else { none }
}

// Either the search's answer, or a percent at which the exact lead would help.
type Finding = found(Int?) | needs(Int)

// How far along from `near` to `far` the search's guess may be, at the least and at the most.
fn guesses(steps: Int, near: Bounds, far: Bounds) -> (Int, Int) {
  sizes = [near, far].map(
    lead => (min(lead.low.abs(), lead.high.abs()), max(lead.low.abs(), lead.high.abs()))
  )
  [(least_near, most_near), (least_far, most_far)] = sizes else panic("there are two")
  least = Int(i128(steps) * least_near / (least_near + most_far))
  most = Int(i128(steps) * most_near / (most_near + least_far))
  (least.clamp(1, steps - 1), most.clamp(1, steps - 1))
}

// Halving this many takes fewer plays than following the search would.
const few_doubts = 7

// Follows each way that the search could go on from here. It has reversed at `far`, and not at
// `near`.
fn Curve.follow(self, near: Int, near_lead: Bounds, far: Int, tries: Int) -> Finding {
  decreases (far - near).abs()

  (steps, direction) = ((far - near).abs(), (far - near).sign())
  if steps <= 1 { return :found(far) }

  // If it turns just once, then every way ends there.
  between = List.filled_by(steps - 1, at => near + (at + 1) * direction)
  doubts = between.filter(percent => @reverses_at(percent) is none)
  turn = between.find_where(percent => @reverses_at(percent) == true) else between.size
  if doubts.is_empty() and between[turn..].all(percent => @reverses_at(percent) == true) {
    return :found(near + (turn + 1) * direction)
  }

  // With a trend, an exact lead also settles the doubts on one side of it.
  if @trend != :unknown and 0 < doubts.size <= few_doubts { return :needs(doubts[doubts.size / 2]) }

  halfway = ((near + far) / 2 - near).abs()
  (least, most) = if tries < 3 {
    guesses(steps, near_lead, @points[far])
  } else {
    (halfway, halfway)
  }

  first = @follow_from(near + least * direction, near, near_lead, far, tries)
  if least == most { return first }
  if most == least + 1
      and first == @follow_from(near + most * direction, near, near_lead, far, tries) {
    return first
  }

  :needs(if @points[far].low < @points[far].high { far } else { near })
}

fn Curve.follow_from(
  self,
  guess: Int,
  near: Int,
  near_lead: Bounds,
  far: Int,
  tries: Int,
) -> Finding {
  match @reverses_at(guess) {
    none => :needs(guess)
    some(true) => @follow(near, near_lead, guess, tries + 1)
    some(false) => @follow(guess, @points[guess], far, tries + 1)
  }
}

fn Curve.search(edit self, start: Int, end: Int, exact_lead: fn(Int) -> Int) -> Int? {
  loop {
    finding: Finding = match @reverses_at(end) {
      none => :needs(end)
      some(false) => :found(none)
      some(true) => @follow(start, Bounds.exactly(@lead), end, 0)
    }

    match finding {
      :found(point) => return point
      :needs(percent) => {
        if @points[percent].low == @points[percent].high { panic("an exact lead leaves no doubt") }
        @learn(percent, Bounds.exactly(exact_lead(percent)))
      }
    }
  }
}

// `exact_lead` plays the case with the estimate moved to a percent.
pub fn Curve.tipping_point(edit self, exact_lead: fn(Int) -> Int) -> Int? {
  lower = @search(@scale.down_from(), 0, exact_lead)
  higher = @search(@scale.up_from(), @scale.top(), exact_lead)
  @scale.nearer(lower, higher)
}
