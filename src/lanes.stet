// The fast version: a block of futures goes through the case side by side, one in each lane.
import masks
import ./closing { Closing, Prices }
import ./exact { to_float }
import ./dice { Range, fraction_bits }
import ./lawsuit { Account, Action, Case, Future }
import ./ledger { Discount }
import ./model { Sums }
import ./portion { Portion }
import ./routes { Route, Router, SetId, Wiring, has_lane, max_rows, width }
import ./units { Rate, max_amount }

// A whole number for each lane.
pub type Column = [[F64; width]; max_rows]

type Totals = [[Int; width]; max_rows]
pub type SmallNumbers = [[i32; width]; max_rows]

data Move { action: Action, die: u32, set: SetId }

// A case, laid out to be played. All cores share one.
pub type Script {
  seed: u32,
  wiring: Wiring,
  moves: List<Move>,
  pub readonly endings: List<SetId>,
  fee_rate: Rate,
  prices: Prices,
  discounts: List<i32>,  // by delay, and empty if waiting costs nothing
}

pub fn Script.new(case: Case, seed: u32, discounts: [Discount]) -> Script {
  // The lanes add without looking, and count on their totals being exact as floats.
  require Account.all.all(account => case.highest_total(account) <= max_amount)

  var wiring = Wiring(), moves = List<Move>()
  Route { steps, endings, .. } = wiring.route(case)
  for index, stage in case.stages {
    for at, step in stage.steps {
      moves.push(Move {
        action: step.action,
        die: dice.step_die(seed, index, at),
        set: steps[moves.size],
      })
    }
  }

  Script {
    seed,
    wiring,
    moves,
    endings,
    fee_rate: case.fee_rate,
    prices: Prices(case.terms),
    discounts: if discounts.all(lost => lost == 0) { [] } else { discounts.map(lost => i32(lost)) },
  }
}

// The futures that one core is playing. A lane that holds no future has nothing in its totals.
pub type Block {
  totals: [Totals; 5],  // by Account
  fee_rate: SmallNumbers,
  discount: SmallNumbers,
  pub readonly delay: SmallNumbers,
  pub readonly router: Router,
}

pub fn Block.new(script: Script) -> Block {
  Block {
    totals: [[[0; width]; max_rows]; 5],
    fee_rate: [[0; width]; max_rows],
    discount: [[0; width]; max_rows],
    delay: [[0; width]; max_rows],
    router: Router(script.wiring),
  }
}

// The totals of one lane.
spec fn Block.sums(self, row: Int, k: Int) -> Sums {
  require 0 <= row < max_rows, 0 <= k < width

  Sums {
    recovery: @totals[Int(Account.recovery)][row][k],
    costs: @totals[Int(Account.costs)][row][k],
    hourly_fees: @totals[Int(Account.hourly_fees)][row][k],
    owed_to_other_side: @totals[Int(Account.owed_to_other_side)][row][k],
    delay: @totals[Int(Account.delay)][row][k],
    fee_rate: @fee_rate[row][k],
  }
}

// Whether the lanes of the move's set have had their picks from the range added, and the others
// have been left alone.
spec fn has_picks(
  totals: Totals,
  before: Totals,
  router: Router,
  move: Move,
  range: Range,
) -> Bool {
  move.set < router.sets.size and every row in 0..router.rows {
    every k in 0..width {
      totals[row][k]
        == if has_lane(router.sets[move.set][row], k) {
          before[row][k] +% range.pick(dice.roll(move.die, router.luck[row][k]))
        } else {
          before[row][k]
        }
    }
  }
}

// Adds to the move's lanes what `pick` makes of a roll's first fraction, or of the larger and the
// smaller of its two.
inline fn add_picks(
  edit totals: Totals,
  router: Router,
  move: Move,
  pick: fn(u32, u32, u32) -> Int,
) {
  claim move.set < router.sets.size
  claim every row in 0..router.rows {
    every k in 0..width {
      (first, larger, smaller) = dice.fractions(move.die, router.luck[row][k])
      before = (old totals)[row][k]
      is_in = has_lane(router.sets[move.set][row], k)
      totals[row][k] == if is_in { before +% pick(first, larger, smaller) } else { before }
    }
  }

  (lanes, die) = (router.sets[move.set], move.die)
  for row in 0..router.rows {
    add_to_row(edit totals[row], lanes[row], die, router.luck[row], pick)
  }
}

inline fn add_to_row(
  edit totals: [Int; width],
  mask: u16,
  die: u32,
  luck: [u32; width],
  pick: fn(u32, u32, u32) -> Int,
) {
  claim every k in 0..width {
    (first, larger, smaller) = dice.fractions(die, luck[k])
    before = (old totals)[k]
    totals[k] == if has_lane(mask, k) { before +% pick(first, larger, smaller) } else { before }
  }

  var first = [u32(0); width], larger = [u32(0); width], smaller = [u32(0); width]
  for k in 0..width {
    invariant every done in 0..k {
      (first[done], larger[done], smaller[done]) == dice.fractions(die, luck[done])
    }

    (first[k], larger[k], smaller[k]) = dice.fractions(die, luck[k])
  }

  for k in 0..width {
    picked = pick(first[k], larger[k], smaller[k])
    totals[k] = if has_lane(mask, k) { totals[k] +% picked } else { totals[k] }
  }
}

// Each range is added in the cheapest way that gives its exact picks.
inline fn add_range(edit totals: Totals, router: Router, move: Move, range: Range) {
  claim has_picks(totals, old totals, router, move, range)

  (low, (span, rise, fall)) = (range.low, range.weights())
  if range.high == low {
    update(edit totals, router, move, cents => cents +% low)
  } else if range.high - low >= 1 << 32 {
    add_picks(edit totals, router, move, (first, larger, smaller) => {
      rounded(low, u64(span) *% u64(first) +% u64(rise) *% u64(larger) +% u64(fall) *% u64(smaller))
    })
  } else if range.likely is none {
    narrow = u32(span)
    add_picks(edit totals, router, move, (first, _, _) => rounded(low, u64(narrow) *% u64(first)))
  } else {
    (up, down) = (u32(rise), u32(fall))
    add_picks(edit totals, router, move, (_, larger, smaller) => {
      rounded(low, u64(up) *% u64(larger) +% u64(down) *% u64(smaller))
    })
  }
}

// `low` plus a number of fractions, to the nearest whole number.
inline fn rounded(low: Int, scaled: u64) -> Int {
  claim if 0 <= low <= max_amount and scaled < 1 << 60 {
    result == low + (Int(scaled) + (1 << (fraction_bits - 1))) / (1 << fraction_bits)
  }

  start = (u64.wrap(low) <<% fraction_bits) +% (1 << (fraction_bits - 1))
  Int((scaled +% start) >> fraction_bits)
}

inline fn update(edit totals: Totals, router: Router, move: Move, change: fn(Int) -> Int) {
  claim move.set < router.sets.size
  claim every row in 0..router.rows {
    every k in 0..width {
      before = (old totals)[row][k]
      totals[row][k]
        == if has_lane(router.sets[move.set][row], k) { change(before) } else { before }
    }
  }

  lanes = router.sets[move.set]
  for row in 0..router.rows { update_row(edit totals[row], lanes[row], change) }
}

// Half of a row of Ints fills a vector.
inline fn update_row(edit totals: [Int; width], mask: u16, change: fn(Int) -> Int) {
  claim every k in 0..width {
    totals[k] == if has_lane(mask, k) { change((old totals)[k]) } else { (old totals)[k] }
  }

  update_half(edit totals[..width / 2], u8.wrap(mask), change)
  update_half(edit totals[width / 2..], u8.wrap(mask >> (width / 2)), change)
}

inline fn update_half(edit totals: [Int], mask: u8, change: fn(Int) -> Int) {
  require totals.size == width / 2
  claim every k in 0..width / 2 {
    totals[k] == if has_lane(mask, k) { change((old totals)[k]) } else { (old totals)[k] }
  }

  for k in 0..width / 2 {
    changed = change(totals[k])
    totals[k] = if has_lane(mask, k) { changed } else { totals[k] }
  }
}

inline fn set_fees(edit fee_rate: SmallNumbers, router: Router, move: Move, rate: Rate) {
  claim move.set < router.sets.size
  claim every row in 0..router.rows {
    every k in 0..width {
      fee_rate[row][k]
        == if has_lane(router.sets[move.set][row], k) { rate } else { Int((old fee_rate)[row][k]) }
    }
  }

  lanes = router.sets[move.set]
  for row in 0..router.rows {
    mask = lanes[row]
    for k in 0..width {
      fee_rate[row][k] = if has_lane(mask, k) { i32(rate) } else { fee_rate[row][k] }
    }
  }
}

// Whether each lane in the move's set has taken its step, and the others have been left alone.
spec fn Block.has_made(self, before: Block, move: Move) -> Bool {
  move.set < @router.sets.size and every row in 0..@router.rows {
    every k in 0..width {
      if before.sums(row, k).are_amounts() {
        @sums(row, k)
          == if has_lane(@router.sets[move.set][row], k) {
            before.sums(row, k).after(move.action, dice.roll(move.die, @router.luck[row][k]))
          } else {
            before.sums(row, k)
          }
      }
    }
  }
}

inline fn Block.make(edit self, move: Move) {
  claim @has_made(old self, move)

  recovery = Int(Account.recovery)
  match move.action {
    :add(account, range) => add_range(edit @totals[Int(account)], @router, move, range)
    :keep(rate) => {
      portion = Portion(rate)
      update(edit @totals[recovery], @router, move, cents => portion.of(cents))
    }
    :cap(limit) => update(edit @totals[recovery], @router, move, cents => min(cents, limit))
    :set_fee(rate) => set_fees(edit @fee_rate, @router, move, rate)
  }
}

// Plays the `count` futures that start at number `first`.
pub simd fn Block.play(edit self, script: Script, first: Size, count: Size) {
  @router.run(script.wiring, script.seed, first, count)
  rows = @router.rows
  for row in 0..rows {
    for account in 0..5 {
      for k in 0..width { @totals[account][row][k] = 0 }
    }

    for k in 0..width { @fee_rate[row][k] = i32(script.fee_rate) }
  }

  for move in script.moves {
    lanes = @router.sets[move.set]
    if masks.bitmask_x32(row => lanes[row] != 0) != 0 { @make(move) }
  }

  for row in 0..rows {
    for k in 0..width {
      @delay[row][k] = i32.wrap(@totals[Int(Account.delay)][row][k])
    }
  }

  if script.discounts.is_empty() { return }
  discounts = script.discounts[..]
  for row in 0..rows {
    for k in 0..width { @discount[row][k] = discounts[@delay[row][k]] }
  }
}

pub inline fn Block.total(self, account: Account, row: Int, lane: Int) -> F64 {
  to_float(@totals[Int(account)][row][lane])
}

pub inline fn Block.close(self, script: Script, row: Int, lane: Int) -> Closing {
  script.prices.close(closing.Totals {
    recovery: @total(:recovery, row, lane),
    fee_rate: F64(@fee_rate[row][lane]),
    hourly_fees: @total(:hourly_fees, row, lane),
    costs: @total(:costs, row, lane),
    owed_to_other_side: @total(:owed_to_other_side, row, lane),
    discount: F64(@discount[row][lane]),
  })
}

// What the client keeps, over all of the block's futures.
pub simd fn Block.total_keeps(self, script: Script) -> Int {
  var sums = [0.0; width]
  for row in 0..@router.rows {
    mask = @router.sets[routes.playing][row]
    for k in 0..width {
      keeps = @close(script, row, k).keeps
      sums[k] = if has_lane(mask, k) { sums[k] + keeps } else { sums[k] }
    }
  }

  closing.total(sums)
}

pub fn Block.future(self, script: Script, at: Size) -> Future {
  (row, lane) = (at / width, at % width)
  Future {
    recovery: @totals[Int(Account.recovery)][row][lane],
    costs: @totals[Int(Account.costs)][row][lane],
    hourly_fees: @totals[Int(Account.hourly_fees)][row][lane],
    owed_to_other_side: @totals[Int(Account.owed_to_other_side)][row][lane],
    delay: @delay[row][lane],
    fee_rate: @fee_rate[row][lane],
    ending: script.endings.find_where(set => has_lane(@router.sets[set][row], lane))
      else panic("every future ends"),
  }
}
