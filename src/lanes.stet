// The fast version: a block of futures goes through the case side by side, one in each lane.
import masks
import ./closing { Closing, Prices }
import ./exact { to_float }
import ./dice { Range, fraction_bits }
import ./lawsuit { Account, Case, Future }
import ./ledger { Discount }
import ./portion { Portion }
import ./routes { Route, Router, SetId, Wiring, has_lane, max_rows, width }
import ./units { Amount, Rate, certain, max_amount }

// A whole number for each lane.
pub type Column = [[F64; width]; max_rows]

type Totals = [[Int; width]; max_rows]

// A step's action, with each range in the cheapest form that gives its exact picks.
type Effect =
  | add_fixed(Account, Int)
  | add_flat(Account, low: Int, span: u32)
  | add_peaked(Account, low: Int, rise: u32, fall: u32)
  | add_huge(Account, Range)
  | keep(Portion)
  | cap(Amount)
  | set_fee(Rate)

data Move { effect: Effect, die: u32, set: SetId }

fn add_effect(account: Account, range: Range) -> Effect {
  (low, span) = (range.low, range.high - range.low)
  if span == 0 { return :add_fixed(account, low) }
  narrow = u32.of(span) else return :add_huge(account, range)
  likely = range.likely else return :add_flat(account, low, narrow)
  :add_peaked(account, low, u32(likely - low), u32(range.high - likely))
}

// A case, laid out to be played. All cores share one.
pub type Script {
  seed: u32,
  wiring: Wiring,
  moves: List<Move>,
  pub readonly endings: List<SetId>,
  fee_rate: Rate,
  prices: Prices,
  discounts: List<i32>,  // by delay, and empty if waiting costs nothing
}

pub fn Script.new(case: Case, seed: u32, discounts: [Discount]) -> Script {
  // The lanes add without looking, and count on their totals being exact as floats.
  require Account.all.all(account => case.highest_total(account) <= max_amount)

  var wiring = Wiring(), moves = List<Move>()
  Route { steps, endings, .. } = wiring.route(case)
  for index, stage in case.stages {
    for at, step in stage.steps {
      effect: Effect = match step.action {
        :add(account, range) => add_effect(account, range)
        :keep(rate) => :keep(Portion(rate))
        :cap(limit) => :cap(limit)
        :set_fee(rate) => :set_fee(rate)
      }

      moves.push(Move { effect, die: dice.step_die(seed, index, at), set: steps[moves.size] })
    }
  }

  Script {
    seed,
    wiring,
    moves,
    endings,
    fee_rate: case.fee_rate,
    prices: Prices(case.terms),
    discounts: if discounts.all(lost => lost == 0) { [] } else { discounts.map(lost => i32(lost)) },
  }
}

// The futures that one core is playing. A lane that holds no future has nothing in its totals.
pub type Block {
  totals: [Totals; 5],  // by Account
  fee_rate: [[i32; width]; max_rows],
  discount: [[i32; width]; max_rows],
  pub readonly delay: [[i32; width]; max_rows],
  pub readonly router: Router,
}

pub fn Block.new(script: Script) -> Block {
  Block {
    totals: [[[0; width]; max_rows]; 5],
    fee_rate: [[0; width]; max_rows],
    discount: [[0; width]; max_rows],
    delay: [[0; width]; max_rows],
    router: Router(script.wiring),
  }
}

// Adds `low` and a random part to `lanes`. `scale` makes that part from a roll's first fraction, or
// from the larger and the smaller of its two. The sums can't wrap, since a case file's amounts are
// limited in total.
inline fn Block.add_scaled(
  edit self,
  account: Account,
  move: Move,
  low: Int,
  scale: fn(u32, u32, u32) -> u64,
) {
  start = (u64(low) << fraction_bits) + (1 << (fraction_bits - 1))
  edit totals = @totals[Int(account)]
  (lanes, die) = (@router.sets[move.set], move.die)
  for row in 0..@router.rows {
    var first = [u32(0); width], larger = [u32(0); width], smaller = [u32(0); width]
    for k in 0..width {
      (first[k], larger[k], smaller[k]) = dice.fractions(die, @router.luck[row][k])
    }

    mask = lanes[row]
    for k in 0..width {
      pick = Int((scale(first[k], larger[k], smaller[k]) +% start) >> fraction_bits)
      totals[row][k] = if has_lane(mask, k) { totals[row][k] +% pick } else { totals[row][k] }
    }
  }
}

// Half of a row of Ints fills a vector.
inline fn update(edit totals: Totals, router: Router, move: Move, change: fn(Int) -> Int) {
  lanes = router.sets[move.set]
  for row in 0..router.rows {
    for start in 0..width by width / 2 {
      mask = u8.wrap(lanes[row] >> start)
      for k in 0..width / 2 {
        changed = change(totals[row][start + k])
        totals[row][start + k] = if has_lane(mask, k) { changed } else { totals[row][start + k] }
      }
    }
  }
}

inline fn Block.make(edit self, move: Move) {
  recovery = Int(Account.recovery)
  match move.effect {
    :add_fixed(account, amount) =>
      update(edit @totals[Int(account)], @router, move, cents => cents +% amount)
    :add_flat(account, low, span) =>
      @add_scaled(account, move, low, (first, _, _) => u64(span) *% u64(first))
    :add_peaked(account, low, rise, fall) => @add_scaled(
      account,
      move,
      low,
      (_, larger, smaller) => { u64(rise) *% u64(larger) +% u64(fall) *% u64(smaller) },
    )
    :add_huge(account, range) => {
      (span, rise, fall) = range.weights()
      @add_scaled(account, move, range.low, (first, larger, smaller) => {
        u64(span) *% u64(first) +% u64(rise) *% u64(larger) +% u64(fall) *% u64(smaller)
      })
    }
    :keep(portion) => update(edit @totals[recovery], @router, move, cents => portion.of(cents))
    :cap(limit) => update(edit @totals[recovery], @router, move, cents => min(cents, limit))
    :set_fee(rate) => {
      lanes = @router.sets[move.set]
      for row in 0..@router.rows {
        mask = lanes[row]
        for k in 0..width {
          @fee_rate[row][k] = if has_lane(mask, k) { i32(rate) } else { @fee_rate[row][k] }
        }
      }
    }
  }
}

// Plays the `count` futures that start at number `first`.
pub simd fn Block.play(edit self, script: Script, first: Size, count: Size) {
  @router.run(script.wiring, script.seed, first, count)
  rows = @router.rows
  for row in 0..rows {
    for account in 0..5 {
      for k in 0..width { @totals[account][row][k] = 0 }
    }

    for k in 0..width { @fee_rate[row][k] = i32(script.fee_rate) }
  }

  for move in script.moves {
    lanes = @router.sets[move.set]
    if masks.bitmask_x32(row => lanes[row] != 0) != 0 { @make(move) }
  }

  for row in 0..rows {
    for k in 0..width {
      @delay[row][k] = i32.wrap(@totals[Int(Account.delay)][row][k])
    }
  }

  if script.discounts.is_empty() { return }
  discounts = script.discounts[..]
  for row in 0..rows {
    for k in 0..width { @discount[row][k] = discounts[@delay[row][k]] }
  }
}

pub inline fn Block.total(self, account: Account, row: Int, lane: Int) -> F64 {
  to_float(@totals[Int(account)][row][lane])
}

pub inline fn Block.close(self, script: Script, row: Int, lane: Int) -> Closing {
  script.prices.close(closing.Totals {
    recovery: @total(:recovery, row, lane),
    fee_rate: F64(@fee_rate[row][lane]),
    hourly_fees: @total(:hourly_fees, row, lane),
    costs: @total(:costs, row, lane),
    owed_to_other_side: @total(:owed_to_other_side, row, lane),
    discount: F64(@discount[row][lane]),
  })
}

// What the client keeps, over all of the block's futures.
pub simd fn Block.total_keeps(self, script: Script) -> Int {
  var sums = [0.0; width]
  for row in 0..@router.rows {
    mask = @router.sets[routes.playing][row]
    for k in 0..width {
      keeps = @close(script, row, k).keeps
      sums[k] = if has_lane(mask, k) { sums[k] + keeps } else { sums[k] }
    }
  }

  closing.total(sums)
}

pub fn Block.future(self, script: Script, at: Size) -> Future {
  (row, lane) = (at / width, at % width)
  Future {
    recovery: @totals[Int(Account.recovery)][row][lane],
    costs: @totals[Int(Account.costs)][row][lane],
    hourly_fees: @totals[Int(Account.hourly_fees)][row][lane],
    owed_to_other_side: @totals[Int(Account.owed_to_other_side)][row][lane],
    delay: @delay[row][lane],
    fee_rate: @fee_rate[row][lane],
    ending: script.endings.find_where(set => has_lane(@router.sets[set][row], lane))
      else panic("every future ends"),
  }
}
