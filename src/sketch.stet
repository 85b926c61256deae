// Plays futures roughly, in F32s, and says how far off that can be. A vector holds 16 of those, and
// nothing has to be rounded to a cent. No figure in the report comes from here: it only yields
// bounds, which spare the search for reversals most of its exact plays.
import ./dice { Range, fraction_bits }
import ./lawsuit { Account, Case }
import ./routes { Route, Router, SetId, Wiring, four_rows, has_lane, max_rows, width }
import ./units { Rate, certain, max_stretch }

// This many rows are worked on together, which is few enough to stay in registers.
pub const tile_rows = 8
pub type FirstRow = Int where 0 <= it <= max_rows - tile_rows
pub type Row = [F32; width]
pub type Tile = [Row; tile_rows]

pub const zeros: Tile = [[0.0; width]; tile_rows]

// The most that one operation on F32s can be off by, as a part of its result.
pub const slip = 1.0 / 16_777_216.0

pub inline fn tile_of(value: fn(Int, Int) -> F32) -> Tile {
  var tile = zeros
  for row in 0..tile_rows {
    for k in 0..width { tile[row][k] = value(row, k) }
  }

  tile
}

// Stores each lane as it's made, which is quicker than assigning a `tile_of`.
pub inline fn fill(edit tile: Tile, value: fn(Int, Int) -> F32) {
  for row in 0..tile_rows {
    for k in 0..width { tile[row][k] = value(row, k) }
  }
}

// Unlike `max` and `min`, these take one instruction, since they don't look for a NaN.
pub inline fn greater(one: F32, other: F32) -> F32 {
  if one > other { one } else { other }
}

pub inline fn lesser(one: F32, other: F32) -> F32 {
  if one < other { one } else { other }
}

// Turns a delay into the part of a gain that it costs, which is 1 - e^(-per_tenth * delay). That's
// found for a delay that has been halved until a polynomial will do, and then doubled back.
pub data Decay { per_tenth: F64, halvings: Size, error: F64 }

// (1 - e^-x) / x, to a part in ten million for x from 0 to 1.
const series: [F32; 6] = [
  0.999_999_93, -0.499_995_16, 0.166_609_67, -0.041_418_763, 0.007_837_364, -0.000_912_545_4,
]

pub fn Decay.new(yearly: Rate, longest: Int) -> Decay {
  per_tenth = (F64(yearly) / F64(certain)).log1p() / 120.0
  exponent = per_tenth * F64(longest)
  halvings = Size((exponent.ceil().to_int_clamped(1, 1 << 20) - 1).bit_width())

  // The exact discounts are themselves rounded to millionths.
  error = 0.51e-6 + F64(12 + 3 * halvings) * slip * min(exponent, 1.0)
  Decay { per_tenth, halvings, error }
}

pub inline fn Decay.discounts(self, delay: fn(Int, Int) -> F32) -> Tile {
  scale = F32(@per_tenth / F64(1 << min(@halvings, 20)))
  var lost = tile_of((row, k) => {
    x = delay(row, k) * scale
    high_terms = x.mul_add(series[5], series[4]).mul_add(x, series[3]).mul_add(x, series[2])
    high_terms.mul_add(x, series[1]).mul_add(x, series[0]) * x
  })

  for _ in 0..@halvings {
    for row in 0..tile_rows {
      for k in 0..width { lost[row][k] *= 2.0 - lost[row][k] }
    }
  }

  lost
}

// A range of delays. Its picks are exact, since a tenth of a month is too much to be off by.
pub type Wait = flat(low: F32, span: F32) | peaked(low: F32, rise: u32, fall: u32)

// With more tenths of a month than this, a pick wouldn't fit in 32 bits.
const max_wait = 32_767

// A sum that lands between this and twice this is rounded to a whole number.
const rounder: F32 = 8_388_608.0

fn per_fraction(amount: Int) -> F32 { F32(amount) / F32(1 << fraction_bits) }

pub fn Wait.of(range: Range) -> Wait {
  require range.high <= max_wait

  (span, rise, fall) = range.weights()
  if range.likely is none { return :flat(F32(range.low), per_fraction(span)) }
  :peaked(F32(range.low), u32(rise), u32(fall))
}

// The fractions of a step's rolls. For a flat range, `larger` has the first.
pub type Fractions { larger: [[u32; width]; tile_rows], smaller: [[u32; width]; tile_rows] }

pub inline fn Wait.picks(self, rolls: Fractions) -> Tile {
  match self {
    :flat(low, span) => tile_of(
      (row, k) => F32(i32.wrap(rolls.larger[row][k])).mul_add(span, low + rounder) - rounder
    )
    :peaked(low, rise, fall) => tile_of((row, k) => {
      scaled = rise *% rolls.larger[row][k] +% fall *% rolls.smaller[row][k]
      low + F32(i32.wrap((scaled +% (1 << (fraction_bits - 1))) >> fraction_bits))
    })
  }
}

// How to pick a step's amount.
type Draw =
  | nothing
  | fixed(F32)
  | flat(low: F32, span: F32)
  | peaked(low: F32, rise: F32, fall: F32)
  | wait(Wait)

fn Draw.of(range: Range) -> Draw {
  (low, (span, rise, fall)) = (F32(range.low), range.weights())
  if range.low == range.high { return :fixed(low) }
  if range.likely is none { return :flat(low, per_fraction(span)) }
  :peaked(low, per_fraction(rise), per_fraction(fall))
}

// What a future ends with. Its charges are hourly fees and what's owed to the other side, and its
// share is the part that the percentage fee leaves.
pub type Total = recovery | costs | charges | delay | share

pub fn Total.of(account: Account) -> Total {
  match account {
    :recovery => :recovery
    :costs => :costs
    :hourly_fees | :owed_to_other_side => :charges
    :delay => :delay
  }
}

// `add` adds the step's pick times the value. The others apply the value itself.
pub type Operation = add | scale | cap | set

// What one step does to one total, and to which lanes. Steps are numbered through the whole case.
pub data Change { operation: Operation, step: u32, set: SetId, value: F32 }

// A case, laid out to be played roughly. All cores share one.
pub data Sketch {
  seed: u32,
  wiring: Wiring,
  route: Route,
  draws: List<(Draw, u32)>,   // with its die, for each step
  chains: [List<Change>; 5],  // by Total
  first_share: F32,
  advanced: F32,
  longest: Int,  // the longest delay, with any one range of months stretched
  decay: Decay,

  // A balance that's worked out from a future's totals is off by at most `blur_cents`, plus
  // `blur_part` of the sum of its recovery, its costs and its charges.
  blur_cents: F64,
  blur_part: F64,
}

pub fn share_left(fee_rate: Rate) -> F32 { F32(F64(certain - fee_rate) / F64(certain)) }

// It's none if a delay is too long.
pub fn Sketch.of(case: Case, seed: u32) -> Sketch? {
  var wiring = Wiring()
  var draws = List<(Draw, u32)>()
  var chains: [List<Change>; 5] = [[], [], [], [], []]
  var all_waits = 0, longest_wait = 0
  route = wiring.route(case, seed)
  for index, stage in case.stages {
    for at, step in stage.steps {
      var draw = Draw.nothing
      change = Change {
        operation: :add,
        step: u32(draws.size),
        set: route.steps[draws.size],
        value: 1.0,
      }

      match step.action {
        :add(:delay, _) if not case.prices_waiting() => {}
        :add(:delay, range) => {
          if range.high * max_stretch > max_wait { return none }
          draw = :wait(Wait.of(range))
          (all_waits, longest_wait) = (all_waits + range.high, max(longest_wait, range.high))
          chains[Int(Total.delay)].push(change)
        }
        :add(account, range) => {
          draw = Draw.of(range)
          chains[Int(Total.of(account))].push(change)
        }
        :keep(rate) => chains[Int(Total.recovery)].push(Change {
          ..change,
          operation: :scale,
          value: share_left(certain - rate),
        })
        :cap(limit) =>
          chains[Int(Total.recovery)].push(Change { ..change, operation: :cap, value: F32(limit) })
        :set_fee(rate) => chains[Int(Total.share)].push(Change {
          ..change,
          operation: :set,
          value: share_left(rate),
        })
      }

      draws.push((draw, step.die(seed, index, at)))
    }
  }

  longest = all_waits + (max_stretch - 1) * longest_wait
  decay = Decay(case.yearly_discount, longest)
  [recovery, costs, charges, ..] = chains.map(chain => chain.size) else panic("there are five")

  // Each step leaves out a rounding of a cent at most. A pick slips four times, and a total once or
  // twice for each step. A balance counts those twice over at most, and adds a few of its own.
  Sketch {
    seed,
    wiring,
    route,
    draws,
    chains,
    first_share: share_left(case.fee_rate),
    advanced: F32(case.terms.already_advanced),
    longest,
    decay,
    blur_cents: F64(2 * (recovery + costs + charges)),
    blur_part: F64(2 * (4 + max(2 * recovery, max(costs, charges))) + 24) * slip + decay.error,
  }
}

// The tile of futures that one core is playing.
pub type Drawing {
  pub router: Router,
  pub readonly first_row: FirstRow,
  pub readonly picks: List<Tile>,       // by step
  pub readonly rolls: List<Fractions>,  // by step, for delays

  // Each total before each change in its chain, and after the last.
  pub readonly history: List<List<Tile>>,
}

pub fn Drawing.new(sketch: Sketch, wiring: Wiring) -> Drawing {
  no_rolls = [[u32(0); width]; tile_rows]
  var history = sketch.chains.map(chain => List.filled(chain.size + 1, zeros))
  history[Int(Total.share)][0] = [[sketch.first_share; width]; tile_rows]
  Drawing {
    router: Router(wiring),
    first_row: 0,
    picks: sketch.draws.map(((draw, _)) => if draw is :fixed(amount) {
      [[amount; width]; tile_rows]
    } else {
      zeros
    }),
    rolls: List.filled(sketch.draws.size, Fractions { larger: no_rolls, smaller: no_rolls }),
    history,
  }
}

// The masks of the tile's rows.
pub inline fn Drawing.masks(self, set: SetId) -> [u16] {
  @router.sets[set][@first_row..@first_row + tile_rows]
}

// Passes `visit` the row and the place in it of each of the tile's lanes that's in the set.
pub inline fn Drawing.each_lane(self, set: SetId, visit: fn(Int, Int)) {
  lanes = @router.sets[set]
  var (lower, upper) = (four_rows(lanes, @first_row), four_rows(lanes, @first_row + 4))
  for _ in 0..lower.count_ones() + upper.count_ones() {
    is_upper = lower == 0
    lane = (lower.trailing_zeros() + (if is_upper { upper.trailing_zeros() } else { 0 })) & 127
    visit(lane / width, lane % width)
    (lower, upper) = (lower & (lower -% 1), upper & (upper -% u64(is_upper)))
  }
}

// Passes `change` each lane of `tile` that's in the set, with its row and its place in that.
pub inline fn Drawing.update(self, edit tile: Tile, set: SetId, change: fn(F32, Int, Int) -> F32) {
  masks = @masks(set)
  for row in 0..tile_rows {
    mask = masks[row]
    for k in 0..width {
      changed = change(tile[row][k], row, k)
      tile[row][k] = if has_lane(mask, k) { changed } else { tile[row][k] }
    }
  }
}

// Makes the change with this value in place of its own.
pub inline fn Drawing.apply(self, edit tile: Tile, change: Change, value: F32) {
  match change.operation {
    :add => {
      picks = @picks[change.step]
      @update(edit tile, change.set, (total, row, k) => picks[row][k].mul_add(value, total))
    }
    :scale => @update(edit tile, change.set, (total, _, _) => total * value)
    :cap => @update(edit tile, change.set, (total, _, _) => lesser(total, value))
    :set => @update(edit tile, change.set, (_, _, _) => value)
  }
}

// Plays a tile of the block that's been routed.
pub simd fn Drawing.play(edit self, sketch: Sketch, first_row: FirstRow) {
  @first_row = first_row
  luck = @router.luck[first_row..first_row + tile_rows]
  for step, (draw, die) in sketch.draws {
    match draw {
      :nothing | :fixed(_) => {}
      :flat(low, span) => fill(edit @picks[step], (row, k) => {
        (first, _, _) = dice.fractions(die, luck[row][k])
        F32(i32.wrap(first)).mul_add(span, low)
      })
      :peaked(low, rise, fall) => fill(edit @picks[step], (row, k) => {
        (_, larger, smaller) = dice.fractions(die, luck[row][k])
        F32(i32.wrap(larger)).mul_add(rise, F32(i32.wrap(smaller)).mul_add(fall, low))
      })
      :wait(wait) => {
        edit rolls = @rolls[step]
        if wait is :flat(_, _) {
          for row in 0..tile_rows {
            for k in 0..width { rolls.larger[row][k] = dice.fractions(die, luck[row][k]).0 }
          }
        } else {
          for row in 0..tile_rows {
            for k in 0..width {
              (_, larger, smaller) = dice.fractions(die, luck[row][k])
              (rolls.larger[row][k], rolls.smaller[row][k]) = (larger, smaller)
            }
          }
        }

        picks = wait.picks(rolls)
        fill(edit @picks[step], (row, k) => picks[row][k])
      }
    }
  }

  for total, chain in sketch.chains[..] {
    var tile = tile_of((row, k) => @history[total][0][row][k])
    for at, change in chain {
      @apply(edit tile, change, change.value)
      fill(edit @history[total][at + 1], (row, k) => tile[row][k])
    }
  }
}

pub inline fn Drawing.total(self, total: Total) -> read Tile {
  @history[Int(total)][@history[Int(total)].size - 1]
}
