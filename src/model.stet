// What one future does, for proofs alone. The plain version and the lanes are each proved to follow
// this, and so to agree with each other.
import ./deductions { Deduction }
import ./dice
import ./hardship { Hardship, max_bill }
import ./lawsuit {
  Account, Action, Case, Destination, Future, Stage, Test, last_ending, most_added,
}
import ./ledger { Outcome, Statement, Terms }
import ./risks { Risk }
import ./units { Amount, Rate, certain, max_amount }
import ./waiting

pub spec fn passes(condition: [Test], answers: [Bool]) -> Bool {
  every test in condition { (answers.get(test.stage) == true) == test.wants_yes }
}

// The answer of a future that has reached the stage.
pub spec fn answer(stage: Stage, answers: [Bool], rolled: u32) -> Bool {
  at = stage.odds.find_where(odds => passes(odds.when, answers)) else return true
  dice.says_yes(rolled, stage.odds[at].chance)
}

pub spec fn way_out(stage: Stage, index: Size, answers: [Bool]) -> Destination {
  require index < max_stages

  at = stage.exits.find_where(exit => passes(exit.when, answers)) else return :stage(index + 1)
  stage.exits[at].to
}

// As many as a list can hold.
pub const max_stages = 1 << 48

// The way that a future has gone so far.
pub spec data Path {
  answers: List<Bool> = [],  // for each stage
  taken: List<Bool> = [],    // for each step of each stage, in order
  next: Destination = :stage(0),
}

pub spec fn Path.through(self, stage: Stage, index: Size, seed: u32, luck: u32) -> Path {
  opaque

  require index < max_stages

  is_here = @next == :stage(index)
  rolled = dice.roll(stage.die(seed, index), luck)
  answers = @answers + [is_here and answer(stage, @answers, rolled)]
  Path {
    answers,
    taken: @taken + stage.steps.map(step => is_here and passes(step.when, answers)),
    next: if is_here { way_out(stage, index, answers) } else { @next },
  }
}

// The way through the first `count` stages.
pub spec fn path(stages: [Stage], count: Size, seed: u32, luck: u32) -> Path {
  require count <= stages.size <= max_stages
  claim result.answers.size == count and result.taken.size == lines(stages, count, seed).size

  if count == 0 { return Path {} }
  path(stages, count - 1, seed, luck).through(stages[count - 1], count - 1, seed, luck)
}

// A step, with the die that picks its amount.
pub data Line { action: Action, die: u32 }

pub spec fn lines_of(stage: Stage, index: Size, seed: u32) -> [Line] {
  claim result.size == stage.steps.size

  range_list(0, stage.steps.size).map(at => {
    Line { action: stage.steps[at].action, die: stage.steps[at].die(seed, index, at) }
  })
}

// The lines of the first `count` stages.
pub spec fn lines(stages: [Stage], count: Size, seed: u32) -> [Line] {
  require count <= stages.size

  if count == 0 { return [] }
  lines(stages, count - 1, seed) + lines_of(stages[count - 1], count - 1, seed)
}

// A future's totals, with no limit on their size.
pub spec data Sums {
  recovery: Int = 0,
  costs: Int = 0,
  hourly_fees: Int = 0,
  owed_to_other_side: Int = 0,
  delay: Int = 0,
  fee_rate: Int,
}

pub spec fn Sums.total(self, account: Account) -> Int {
  match account {
    :recovery => @recovery
    :costs => @costs
    :hourly_fees => @hourly_fees
    :owed_to_other_side => @owed_to_other_side
    :delay => @delay
  }
}

pub spec fn Sums.are_amounts(self) -> Bool {
  every account: Account { 0 <= @total(account) <= max_amount }
}

pub spec fn Sums.plus(self, account: Account, amount: Int) -> Sums {
  match account {
    :recovery => Sums { ..self, recovery: @recovery + amount }
    :costs => Sums { ..self, costs: @costs + amount }
    :hourly_fees => Sums { ..self, hourly_fees: @hourly_fees + amount }
    :owed_to_other_side => Sums { ..self, owed_to_other_side: @owed_to_other_side + amount }
    :delay => Sums { ..self, delay: @delay + amount }
  }
}

pub spec fn Sums.after(self, action: Action, rolled: u32) -> Sums {
  match action {
    :add(account, range) => @plus(account, range.pick(rolled))
    :keep(rate) => Sums { ..self, recovery: @recovery * rate / certain }
    :cap(limit) => Sums { ..self, recovery: min(@recovery, limit) }
    :set_fee(rate) => Sums { ..self, fee_rate: rate }
  }
}

// After those of the first `count` lines that are taken.
pub spec fn Sums.after_all(self, all: [Line], taken: [Bool], count: Int, luck: u32) -> Sums {
  require 0 <= count <= all.size, all.size == taken.size

  if count == 0 { return self }
  before = @after_all(all, taken, count - 1, luck)
  line = all[count - 1]
  if taken[count - 1] { before.after(line.action, dice.roll(line.die, luck)) } else { before }
}

// The totals after the first `count` stages.
pub spec fn sums(stages: [Stage], count: Size, fee_rate: Rate, seed: u32, luck: u32) -> Sums {
  require count <= stages.size <= max_stages

  all = lines(stages, count, seed)
  Sums { fee_rate }.after_all(all, path(stages, count, seed, luck).taken, all.size, luck)
}

pub spec fn sums_in(future: Future) -> Sums {
  Sums {
    recovery: future.recovery,
    costs: future.costs,
    hourly_fees: future.hourly_fees,
    owed_to_other_side: future.owed_to_other_side,
    delay: future.delay,
    fee_rate: future.fee_rate,
  }
}

pub spec fn ending(stages: [Stage], seed: u32, luck: u32) -> Size {
  require stages.size <= max_stages

  if path(stages, stages.size, seed, luck).next is :ending(reached) { reached } else { last_ending }
}

// Whether this is how the future with that luck comes out. Only one future can be.
pub spec fn is_future(
  future: Future,
  stages: [Stage],
  fee_rate: Rate,
  seed: u32,
  luck: u32,
) -> Bool {
  require stages.size <= max_stages

  sums_in(future) == sums(stages, stages.size, fee_rate, seed, luck)
    and future.ending == ending(stages, seed, luck)
}

// What decides every future's closing statement, and whether the client can afford it.
pub spec data Futures {
  stages: List<Stage> where it.size <= max_stages,
  fee_rate: Rate,
  terms: Terms,
  affordable_loss: Amount?,
  yearly_discount: Rate,
  seed: u32,
}

pub spec fn futures_of(case: Case, seed: u32) -> Futures {
  Futures {
    stages: case.stages,
    fee_rate: case.fee_rate,
    terms: case.terms,
    affordable_loss: case.affordable_loss,
    yearly_discount: case.yearly_discount,
    seed,
  }
}

// The one with this number. A spec has to have an answer for totals that are out of range, but no
// such future is ever played.
pub spec fn Futures.future(self, number: Int) -> Future {
  opaque
  luck = dice.luck(u32.wrap(number))
  all = sums(@stages, @stages.size, @fee_rate, @seed, luck)
  Future {
    recovery: in_range(all.recovery, max_amount),
    costs: in_range(all.costs, max_amount),
    hourly_fees: in_range(all.hourly_fees, max_amount),
    owed_to_other_side: in_range(all.owed_to_other_side, max_amount),
    delay: in_range(all.delay, max_amount),
    fee_rate: in_range(all.fee_rate, certain),
    ending: ending(@stages, @seed, luck),
  }
}

spec fn in_range(number: Int, most: Int) -> Int { max(min(number, most), 0) }

pub spec fn outcome(future: Future, yearly_discount: Rate) -> Outcome {
  Outcome {
    recovery: future.recovery,
    fee_rate: future.fee_rate,
    hourly_fees: future.hourly_fees,
    costs: future.costs,
    owed_to_other_side: future.owed_to_other_side,
    discount: waiting.discount(yearly_discount, future.delay),
  }
}

pub spec fn Futures.statement(self, number: Int) -> Statement {
  opaque

  claim every figure: Figure { -5 * max_amount <= @figure(figure, result) <= 5 * max_amount }
  claim 0 <= result.bill <= 5 * max_amount
  claim (result.unpaid_lien > 0) == (result.recovery > 0 and result.lien < @terms.lien_owed())

  ledger.close(@terms, outcome(@future(number), @yearly_discount))
}

// What the report adds up over the futures. A risk counts the futures that it applies to.
pub type Figure = recovery | deduction(Deduction) | keeps | risk(Risk)

pub spec fn Futures.figure(self, figure: Figure, statement: Statement) -> Int {
  match figure {
    :recovery => statement.recovery
    :deduction(:percentage_fee) => statement.percentage_fee
    :deduction(:hourly_fees) => statement.hourly_fees
    :deduction(:client_costs) => statement.client_costs
    :deduction(:lien) => statement.lien
    :deduction(:owed_to_other_side) => statement.owed_to_other_side
    :deduction(:already_paid) => statement.already_paid
    :deduction(:cost_of_waiting) => statement.cost_of_waiting
    :keeps => statement.keeps
    :risk(:bill) => Int(statement.bill > 0)
    :risk(:unaffordable_bill) => Int(@affordable_loss is some(limit) and statement.bill > limit)
    :risk(:unpaid_lien) => Int(statement.unpaid_lien > 0)
  }
}

// Over the futures that are numbered below `end`.
pub spec fn Futures.total(self, figure: Figure, end: Int) -> Int {
  if end <= 0 {
    0
  } else {
    @total(figure, end - 1) + @figure(figure, @statement(end - 1))
  }
}

// Over the futures from `first` up to `end`.
pub spec fn Futures.total_from(self, figure: Figure, first: Int, end: Int) -> Int {
  @total(figure, end) - @total(figure, first)
}

// To the nearest cent, with a half rounded up.
pub spec fn Futures.average_keeps(self, count: Int) -> Int {
  require count > 0

  (2 * @total(:keeps, count) + count).floor_div(2 * count)
}

// Over the futures that are numbered below `end`.
pub spec fn Futures.total_hardship(self, hardship: Hardship, end: Int) -> Int {
  claim result >= 0 and (hardship.is_possible() or result == 0)

  if end <= 0 { return 0 }
  @total_hardship(hardship, end - 1) + hardship.of(@statement(end - 1).bill)
}

pub spec fn Futures.total_worth(self, hardship: Hardship, end: Int) -> Int {
  @total(:keeps, end) - @total_hardship(hardship, end)
}

// No future is worth more than this, either way.
pub const max_worth = 5 * max_amount + 9 * max_bill

// It's rounded as what the client keeps is.
pub spec fn Futures.average_worth(self, hardship: Hardship, count: Int) -> Int {
  require count > 0

  (2 * @total_worth(hardship, count) + count).floor_div(2 * count)
}

pub proof fn averages_are_limited(futures: Futures, hardship: Hardship, count: Int) {
  require count > 0

  claim -max_worth <= futures.average_worth(hardship, count) <= max_worth
}

pub proof fn totals_add_up(futures: Futures, end: Int) {
  claim futures.total(:keeps, end)
    == futures.total(:recovery, end)
      - futures.total(:deduction(:percentage_fee), end)
      - futures.total(:deduction(:hourly_fees), end)
      - futures.total(:deduction(:client_costs), end)
      - futures.total(:deduction(:lien), end)
      - futures.total(:deduction(:owed_to_other_side), end)
      - futures.total(:deduction(:already_paid), end)
      - futures.total(:deduction(:cost_of_waiting), end)

  if end > 0 { totals_add_up(futures, end - 1) }
}

// The most that the lines could add to an account.
pub spec fn highest(all: [Line], account: Account) -> Int {
  all.sum(line => line.action.most_added(account))
}

pub proof fn lines_add_what_stages_do(stages: [Stage], seed: u32, account: Account) {
  claim highest(lines(stages, stages.size, seed), account) == most_added(stages, account)

  prove every count in 0..stages.size + 1 {
    highest(lines(stages, count, seed), account) == most_added(stages[..count], account)
  }
}

pub proof fn totals_stay_in_range(
  fee_rate: Rate,
  all: [Line],
  taken: [Bool],
  count: Int,
  luck: u32,
) {
  require 0 <= count <= all.size, all.size == taken.size

  spec so_far = Sums { fee_rate }.after_all(all, taken, count, luck)

  claim 0 <= so_far.fee_rate <= certain
  claim every account: Account {
    0 <= so_far.total(account) <= highest(all[..count], account) <= highest(all, account)
  }

  if count > 0 { totals_stay_in_range(fee_rate, all, taken, count - 1, luck) }
}

// Taking two lists of lines is taking one and then the other.
pub proof fn lines_follow_on(
  start: Sums,
  first: [Line],
  first_taken: [Bool],
  more: [Line],
  more_taken: [Bool],
  luck: u32,
) {
  require first.size == first_taken.size, more.size == more_taken.size

  spec (all, taken) = (first + more, first_taken + more_taken)
  spec halfway = start.after_all(first, first_taken, first.size, luck)

  claim start.after_all(all, taken, all.size, luck)
    == halfway.after_all(more, more_taken, more.size, luck)

  prove every count in 0..more.size + 1 {
    start.after_all(all, taken, first.size + count, luck)
      == halfway.after_all(more, more_taken, count, luck)
  }
}
