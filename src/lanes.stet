// The fast version: a block of futures goes through the case side by side, one in each lane.
part moves

import masks
import ./closing { Closing, LaneOutcome, Prices }
import ./exact { small_to_float, to_float }
import ./dice { Range, fraction_bits }
import ./hardship { Hardship }
import ./lawsuit { Account, Action, Case, Future, Stage }
import ./model { Figure, Futures, Line, Sums, highest, lines }
import ./portion { Portion }
import ./routes { Lane, Route, Router, RowCount, SetId, Wiring, has_lane, max_rows, playing, width }
import ./rowsum { RowSum }
import ./units { Amount, Rate, certain, max_amount }
import ./waiting { Discounts }

// A whole number for each lane.
pub type Column = [[F64; width]; max_rows]

type LargeNumbers = [[Int; width]; max_rows]
pub type SmallNumbers = [[i32; width]; max_rows]

data Move { action: Action, die: u32, set: SetId }

// A case, laid out to be played. All cores share one.
pub type Script {
  pub readonly stages: ProofOnly<List<Stage>>,
  pub readonly yearly_discount: Rate,
  pub readonly seed: u32,
  pub readonly fee_rate: Rate,
  pub readonly prices: Prices,
  pub readonly affordable_loss: Amount?,
  pub readonly endings: List<SetId>,
  wiring: Wiring,
  moves: List<Move>,
  discounts: List<i32>,  // by delay
}
  claim @stages.size <= model.max_stages
  claim are_lines(@moves, lines(@stages, @stages.size, @seed))
  claim every account: Account {
    highest(lines(@stages, @stages.size, @seed), account) <= limit_of(account)
  }
  claim every lane: Lane {
    if @wiring.fits(lane) {
      lane.is_routed(@moves.map(move => move.set), @endings, @stages, @seed)
    }
  }
  claim every tenths, lost in @discounts { lost == waiting.discount(@yearly_discount, tenths) }

pub spec fn Script.futures(self) -> Futures {
  Futures {
    stages: @stages,
    fee_rate: @fee_rate,
    terms: @prices.terms,
    affordable_loss: @affordable_loss,
    yearly_discount: @yearly_discount,
    seed: @seed,
  }
}

spec fn are_lines(moves: [Move], all: [Line]) -> Bool {
  moves.size == all.size and every at, line in all {
    moves[at].action == line.action and moves[at].die == line.die
  }
}

// The lanes add without looking. They count on money being exact as a float, and on a delay
// fitting in 32 bits.
fn limit_of(account: Account) -> Int {
  if account == :delay { Int(i32.max_value()) } else { max_amount }
}

// `sets` has the lanes that take each step.
fn moves_of(stages: [Stage], seed: u32, sets: [SetId]) -> List<Move> {
  claim are_lines(result, lines(stages, stages.size, seed))
  claim every at, move in result { at < sets.size and move.set == sets[at] }

  var moves = List<Move>()
  for index, stage in stages {
    // The moves so far are the lines of the stages above.
    invariant are_lines(moves, lines(stages, index, seed))

    for at, step in stage.steps {
      die = step.die(seed, index, at)
      moves.push(Move { action: step.action, die, set: sets[moves.size] })
    }
  }

  moves
}

pub fn Script.new(case: Case, seed: u32, discounts: Discounts) -> Script {
  require discounts.yearly == case.yearly_discount
  require case.highest_total(:recovery) <= max_amount, case.highest_total(:costs) <= max_amount
  require case.highest_total(:hourly_fees) <= max_amount
  require case.highest_total(:owed_to_other_side) <= max_amount
  require case.highest_total(:delay) <= limit_of(:delay)
  claim result.futures() == model.futures_of(case, seed)

  var wiring = Wiring()
  Route { steps, endings, .. } = wiring.route(case, seed)
  prove every account: Account {
    highest(lines(case.stages, case.stages.size, seed), account) <= limit_of(account)
  } by {
    model.lines_add_what_stages_do(case.stages, seed, account)
  }

  moves = moves_of(case.stages, seed, steps)

  Script {
    stages: proof_only(case.stages),
    yearly_discount: case.yearly_discount,
    seed,
    fee_rate: case.fee_rate,
    prices: Prices(case.terms),
    affordable_loss: case.affordable_loss,
    endings,
    wiring,
    moves,
    discounts: discounts.by_delay.map(lost => i32(lost)),
  }
}

// The futures that one core is playing. A lane that holds no future has nothing in its totals.
pub type Block {
  totals: [LargeNumbers; 5],  // by Account
  fee_rate: SmallNumbers,
  discount: SmallNumbers,
  pub readonly delay: SmallNumbers,
  pub readonly router: Router,
  pub readonly first: ProofOnly<Size>,  // the number of its first future
  pub readonly count: ProofOnly<Size>,
}

pub fn Block.new(script: Script) -> Block {
  Block {
    totals: [[[0; width]; max_rows]; 5],
    fee_rate: [[0; width]; max_rows],
    discount: [[0; width]; max_rows],
    delay: [[0; width]; max_rows],
    router: Router(script.wiring),
    first: proof_only(0),
    count: proof_only(0),
  }
}

// The totals of one lane.
spec fn Block.sums(self, row: Int, k: Int) -> Sums {
  require 0 <= row < max_rows, 0 <= k < width

  Sums {
    recovery: @totals[Int(Account.recovery)][row][k],
    costs: @totals[Int(Account.costs)][row][k],
    hourly_fees: @totals[Int(Account.hourly_fees)][row][k],
    owed_to_other_side: @totals[Int(Account.owed_to_other_side)][row][k],
    delay: @totals[Int(Account.delay)][row][k],
    fee_rate: @fee_rate[row][k],
  }
}

inline fn Block.start(edit self, fee_rate: Rate) {
  claim every row in 0..@router.rows {
    every k in 0..width { @sums(row, k) == Sums { fee_rate } }
  }

  for account in 0..5 { fill(edit @totals[account], @router.rows, 0) }

  fill(edit @fee_rate, @router.rows, i32(fee_rate))
}

spec fn is_filled<T: Exact>(values: [[T; width]; max_rows], rows: RowCount, value: T) -> Bool {
  every row in 0..rows {
    every k in 0..width { values[row][k] == value }
  }
}

inline fn fill<T: Plain + Equal>(edit values: [[T; width]; max_rows], rows: RowCount, value: T) {
  claim is_filled(values, rows, value)

  for row in 0..rows {
    for k in 0..width { values[row][k] = value }
  }
}

// A lane's totals after the first `count` moves.
spec fn Script.sums(self, router: Router, row: Int, k: Int, count: Int) -> Sums {
  require 0 <= row < max_rows, 0 <= k < width, 0 <= count <= @moves.size

  lane = router.lane(row, k)
  taken = @moves.map(move => lane.has(move.set))
  Sums { fee_rate: @fee_rate }.after_all(
    lines(@stages, @stages.size, @seed),
    taken,
    count,
    lane.luck,
  )
}

spec fn Block.has_made_moves(self, script: Script, count: Int) -> Bool {
  require 0 <= count <= script.moves.size

  every row in 0..@router.rows {
    every k in 0..width { @sums(row, k) == script.sums(@router, row, k, count) }
  }
}

inline fn Block.make_moves(edit self, script: Script) {
  claim @has_made_moves(script, script.moves.size)

  @start(script.fee_rate)
  for at, move in script.moves {
    invariant @has_made_moves(script, at)

    spec before = self
    lanes = @router.sets[move.set]
    if masks.bitmask_x32(row => lanes[row] != 0) != 0 { @make(move) }
    prove @has_made(before, move)
    prove every row in 0..@router.rows {
      every k in 0..width { @sums(row, k) == script.sums(@router, row, k, at + 1) }
    } by {
      sums_are_in_range(script, @router, row, k, at)
    }
  }
}

proof fn sums_are_in_range(script: Script, router: Router, row: Int, k: Int, count: Int) {
  require 0 <= row < max_rows, 0 <= k < width, 0 <= count <= script.moves.size

  spec sums = script.sums(router, row, k, count)

  claim sums.are_amounts() and sums.delay <= i32.max_value() and 0 <= sums.fee_rate <= certain

  spec lane = router.lane(row, k)
  spec all = lines(script.stages, script.stages.size, script.seed)
  model.totals_stay_in_range(
    script.fee_rate,
    all,
    script.moves.map(move => lane.has(move.set)),
    count,
    lane.luck,
  )
}

inline fn copy_as_small(edit small: SmallNumbers, totals: LargeNumbers, rows: RowCount) {
  claim every row in 0..rows {
    every k in 0..width { small[row][k] == i32.wrap(totals[row][k]) }
  }

  for row in 0..rows {
    for k in 0..width { small[row][k] = i32.wrap(totals[row][k]) }
  }
}

inline fn Script.look_up(self, edit discount: SmallNumbers, delay: SmallNumbers, rows: RowCount) {
  claim every row in 0..rows {
    every k in 0..width {
      discount[row][k] == waiting.discount(@yearly_discount, delay[row][k])
    }
  }

  if @yearly_discount == 0 { return fill(edit discount, rows, 0) }
  discounts = @discounts[..]
  for row in 0..rows {
    for k in 0..width { discount[row][k] = discounts[delay[row][k]] }
  }
}

// Whether a lane has the totals and the ending of the future with this number.
spec fn Block.holds(self, script: Script, row: Int, k: Int, number: u32) -> Bool {
  require 0 <= row < max_rows, 0 <= k < width

  (stages, seed, luck) = (script.stages, script.seed, dice.luck(number))
  @sums(row, k) == model.sums(stages, stages.size, script.fee_rate, seed, luck)
    and every at, set in script.endings {
      @router.lane(row, k).has(set) == (at == model.ending(stages, seed, luck))
    }
}

// Whether a lane's totals are in range, and its delay and discount go with them.
spec fn Block.is_ready(self, script: Script, row: Int, k: Int) -> Bool {
  require 0 <= row < max_rows, 0 <= k < width

  sums = @sums(row, k)
  sums.are_amounts()
    and 0 <= sums.fee_rate <= certain
    and @delay[row][k] == sums.delay
    and @discount[row][k] == waiting.discount(script.yearly_discount, sums.delay)
}

// Whether it has played its futures, one in each lane.
pub spec fn Block.has_played(self, script: Script) -> Bool {
  @router.rows == @count.ceil_div(width) and every row in 0..@router.rows {
    every k in 0..width { @has_played_lane(script, row, k) }
  }
}

pub spec fn Block.has_played_lane(self, script: Script, row: Int, k: Int) -> Bool {
  require 0 <= row < max_rows, 0 <= k < width

  at = row * width + k
  has_lane(@router.sets[playing][row], k) == (at < @count)
    and if at < @count {
      @is_ready(script, row, k) and @holds(script, row, k, u32.wrap(@first + at))
    }
}

// Plays the `count` futures that start at number `first`.
pub simd fn Block.play(edit self, script: Script, first: Size, count: Size) {
  claim @has_played(script) and @first == first and @count == count

  (@first, @count) = (proof_only(first), proof_only(count))
  @router.run(script.wiring, first, count)
  @make_moves(script)
  copy_as_small(edit @delay, @totals[Int(Account.delay)], @router.rows)
  script.look_up(edit @discount, @delay, @router.rows)

  prove every row in 0..@router.rows {
    every k in 0..width { @has_played_lane(script, row, k) }
  } by {
    sums_are_in_range(script, @router, row, k, script.moves.size)
    sums_are_the_models(script, @router, row, k)
  }
}

proof fn sums_are_the_models(script: Script, router: Router, row: Int, k: Int) {
  require 0 <= row < max_rows, 0 <= k < width, script.wiring.fits(router.lane(row, k))

  spec (stages, seed, lane) = (script.stages, script.seed, router.lane(row, k))

  claim if lane.has(playing) {
    script.sums(router, row, k, script.moves.size)
      == model.sums(stages, stages.size, script.fee_rate, seed, lane.luck)
  } by {
    prove script.moves.map(move => lane.has(move.set))
      == model.path(stages, stages.size, seed, lane.luck).taken
  }
}

inline fn Block.total(self, account: Account, row: Int, lane: Int) -> F64 {
  to_float(@totals[Int(account)][row][lane])
}

inline fn Block.outcome(self, row: Int, k: Int) -> LaneOutcome {
  LaneOutcome {
    recovery: @total(:recovery, row, k),
    fee_rate: small_to_float(@fee_rate[row][k]),
    hourly_fees: @total(:hourly_fees, row, k),
    costs: @total(:costs, row, k),
    owed_to_other_side: @total(:owed_to_other_side, row, k),
    discount: small_to_float(@discount[row][k]),
  }
}

// Whether it's the statement of the future in this lane, if there is one. Each of that future's
// totals has then reached its own field.
pub spec fn Block.is_closing(self, script: Script, row: Int, k: Int, closed: Closing) -> Bool {
  at = row * width + k
  if @has_played(script) and at < @count { closed.matches(script.futures().statement(@first + at)) }
}

pub inline fn Block.close(self, script: Script, row: Int, k: Int) -> Closing {
  claim @is_closing(script, row, k, result)

  outcome = @outcome(row, k)
  proof if @has_played(script) and row * width + k < @count {
    lane_has_future(self, script, row, k)
  }

  script.prices.close(outcome)
}

inline fn Block.close_without_lien(self, script: Script, row: Int, k: Int) -> Closing {
  proved require not script.prices.terms.owes_lien()
  claim @is_closing(script, row, k, result)

  outcome = @outcome(row, k)
  proof if @has_played(script) and row * width + k < @count {
    lane_has_future(self, script, row, k)
  }

  script.prices.close_without_lien(outcome)
}

// Passes `visit` each place in the row, with its closing statement. The choice is made outside the
// loops, since vectors would work out both sides of it.
pub inline fn Block.close_row(self, script: Script, row: Int, visit: fn(Int, Closing)) {
  if script.prices.terms.owes_lien() {
    for k in 0..width { visit(k, @close(script, row, k)) }
  } else {
    for k in 0..width { visit(k, @close_without_lien(script, row, k)) }
  }
}

proof fn lane_has_future(block: Block, script: Script, row: Int, k: Int) {
  require 0 <= row < max_rows,
    0 <= k < width,
    block.has_played(script),
    row * width + k < block.count

  spec number = block.first + row * width + k
  spec future = script.futures().future(number)

  claim block.sums(row, k) == model.sums_in(future) and block.is_ready(script, row, k)
  claim every at, set in script.endings {
    block.router.lane(row, k).has(set) == (at == future.ending)
  }

  prove block.has_played_lane(script, row, k)
}

// A figure's total over the futures in the lanes before the one at `end`.
pub spec fn Block.total_before(self, script: Script, figure: Figure, end: Int) -> Int {
  script.futures().total_from(figure, @first, @first + min(end, @count))
}

// What the client keeps, over all of the block's futures.
pub simd fn Block.total_keeps(self, script: Script) -> Int {
  proved require @has_played(script)
  claim result == @total_before(script, :keeps, @count)

  var keeps = RowSum()
  for row in 0..@router.rows {
    invariant keeps.count == row * width
      and keeps.so_far == @total_before(script, :keeps, row * width)

    mask = @router.sets[playing][row]
    @close_row(script, row, (k, closed) => {
      invariant keeps.so_far == @total_before(script, :keeps, row * width + k)

      prove @has_played_lane(script, row, k)
      keeps.add(k, has_lane(mask, k), closed.keeps)
    })
  }

  keeps.total()
}

// The hardship of all of the block's futures. That can be too large for a float to hold exactly, so
// vectors only find the bills.
pub simd fn Block.total_hardship(self, script: Script, hardship: Hardship) -> Int {
  spec futures = script.futures()
  spec before = futures.total_hardship(hardship, @first)

  proved require @has_played(script)
  claim result == futures.total_hardship(hardship, @first + @count) - before

  var total = 0
  for row in 0..@router.rows {
    invariant total == futures.total_hardship(hardship, @first + min(row * width, @count)) - before

    var bills = [0.0; width]
    @close_row(script, row, (k, closed) => { bills[k] = closed.bill })

    mask = @router.sets[playing][row]
    for k in 0..width {
      invariant total
        == futures.total_hardship(hardship, @first + min(row * width + k, @count)) - before

      prove @has_played_lane(script, row, k)
      if has_lane(mask, k) { total += hardship.of(exact.whole(bills[k])) }
    }
  }

  total
}

pub fn Block.future(self, script: Script, at: Size) -> Future {
  claim if @has_played(script) and at < @count { result == script.futures().future(@first + at) }

  (row, lane) = (at / width, at % width)
  proof if @has_played(script) and at < @count { lane_has_future(self, script, row, lane) }
  Future {
    recovery: @totals[Int(Account.recovery)][row][lane],
    costs: @totals[Int(Account.costs)][row][lane],
    hourly_fees: @totals[Int(Account.hourly_fees)][row][lane],
    owed_to_other_side: @totals[Int(Account.owed_to_other_side)][row][lane],
    delay: @delay[row][lane],
    fee_rate: @fee_rate[row][lane],
    ending: script.endings.find_where(set => has_lane(@router.sets[set][row], lane))
      else panic("every future ends"),
  }
}
