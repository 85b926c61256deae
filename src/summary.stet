// Adds up all of a case's futures.
import parallel
import ./closing { Closing }
import ./exact { greater, is_exactly, to_float, whole }
import ./lanes { Block, Column, Script }
import ./lawsuit { Case, Future }
import ./ledger { Statement }
import ./model { Figure, Futures, futures_of }
import ./rowsum { RowSum, max_figure }
import ./routes { block_size, count_lanes, has_lane, max_rows, playing, width }
import ./sieve { Sieve }
import ./spread { Ranking, Sorted, Spread }
import ./trials {
  Sampling, Trials, average, batch_size, in_parts, is_average, offer_statement, part_bounds,
  round_end,
}

// What comes out of a recovery, in the order that the report lists it.
pub table Deduction | title: Str {
  percentage_fee    | "Percentage fee"
  hourly_fees       | "Hourly fees"
  costs             | "Costs, with any already advanced"
  lien              | "Lien"
  other_side        | "Owed to the other side"
  already_paid      | "Already paid"
  waiting           | "Cost of waiting"
}

const deduction_count = 7

// By Deduction.
pub inline fn deductions(statement: Statement) -> [Int; deduction_count] {
  claim statement.recovery - result.sum() == statement.keeps

  [
    statement.percentage_fee,
    statement.hourly_fees,
    statement.client_costs,
    statement.lien,
    statement.owed_to_other_side,
    statement.already_paid,
    statement.cost_of_waiting,
  ]
}

// Totals over the futures that end in one way.
pub data Ending { futures: Int = 0, keeps: i128 = 0, delay: Int = 0 }

pub data Tally {
  recovery: i128 = 0,
  deductions: [i128; deduction_count] = [0; deduction_count],
  endings: List<Ending>,
  paying: Int = 0,         // futures in which the client has to find new money
  unaffordable: Int = 0,   // those in which that's more than the client can afford
  short_of_lien: Int = 0,  // futures that recover something, and leave part of the lien unpaid
  most_to_pay: Int = 0,
}

fn Tally.new(case: Case) -> Tally {
  claim every figure: Figure { result.total(figure) == 0 }

  Tally { endings: List.filled(case.endings.size, Ending {}) }
}

pub spec fn Tally.total(self, figure: Figure) -> Int {
  match figure {
    :recovery => @recovery
    :percentage_fee => @deductions[Int(Deduction.percentage_fee)]
    :hourly_fees => @deductions[Int(Deduction.hourly_fees)]
    :client_costs => @deductions[Int(Deduction.costs)]
    :lien => @deductions[Int(Deduction.lien)]
    :owed_to_other_side => @deductions[Int(Deduction.other_side)]
    :already_paid => @deductions[Int(Deduction.already_paid)]
    :cost_of_waiting => @deductions[Int(Deduction.waiting)]
    :keeps => @recovery - @deductions.sum()
    :paying => @paying
    :unaffordable => @unaffordable
    :short_of_lien => @short_of_lien
  }
}

// Whether it has counted each of the futures from `first` up to `end` just once.
pub spec fn Tally.covers(self, futures: Futures, first: Int, end: Int) -> Bool {
  every figure: Figure { @total(figure) == futures.total_from(figure, first, end) }
}

pub inline fn is_unaffordable(case: Case, statement: Statement) -> Bool {
  case.affordable_loss is some(limit) and statement.left_to_pay > limit
}

// With no recovery, nothing is due on a lien.
pub inline fn unpaid_lien(case: Case, statement: Statement) -> Int {
  if statement.recovery > 0 { case.terms.lien_owed() - statement.lien } else { 0 }
}

inline fn Tally.add(edit self, case: Case, future: Future, statement: Statement) {
  claim every futures: Futures {
    every figure: Figure {
      if futures.affordable_loss == case.affordable_loss and futures.terms == case.terms {
        @total(figure) == (old self).total(figure) + futures.figure(figure, statement)
      }
    }
  }

  @recovery += statement.recovery
  for at, amount in deductions(statement) { @deductions[at] += amount }

  edit ending = @endings[future.ending]
  ending.futures += 1
  ending.keeps += statement.keeps
  ending.delay += future.delay

  @paying += Int(statement.left_to_pay > 0)
  @unaffordable += Int(is_unaffordable(case, statement))
  @short_of_lien += Int(unpaid_lien(case, statement) > 0)
  @most_to_pay = max(@most_to_pay, statement.left_to_pay)
}

// The sums of a block's figures.
type BlockSums {
  recovery: RowSum = RowSum(),
  percentage_fee: RowSum = RowSum(),
  hourly_fees: RowSum = RowSum(),
  client_costs: RowSum = RowSum(),
  lien: RowSum = RowSum(),
  owed_to_other_side: RowSum = RowSum(),
  already_paid: RowSum = RowSum(),
  cost_of_waiting: RowSum = RowSum(),
  paying: RowSum = RowSum(),
  unaffordable: RowSum = RowSum(),
  short_of_lien: RowSum = RowSum(),
}

spec fn BlockSums.of(self, figure: Figure) -> RowSum {
  match figure {
    :recovery | :keeps => @recovery
    :percentage_fee => @percentage_fee
    :hourly_fees => @hourly_fees
    :client_costs => @client_costs
    :lien => @lien
    :owed_to_other_side => @owed_to_other_side
    :already_paid => @already_paid
    :cost_of_waiting => @cost_of_waiting
    :paying => @paying
    :unaffordable => @unaffordable
    :short_of_lien => @short_of_lien
  }
}

// Whether it has the lanes before the one at `end`. What the client keeps follows from the rest.
spec fn BlockSums.covers(self, block: Block, script: Script, end: Int) -> Bool {
  every figure: Figure {
    @of(figure).count == end
      and (figure == :keeps or @of(figure).so_far == block.total_before(script, figure, end))
  }
}

inline fn BlockSums.add(
  edit self,
  block: Block,
  script: Script,
  row: Int,
  k: Int,
  is_playing: Bool,
  affordable: F64,
  with_lien: Bool,
) -> Closing {
  spec at = row * width + k

  proved require block.has_played(script), 0 <= row < block.router.rows, 0 <= k < width
  proved require is_playing == (at < block.count), @covers(block, script, at)
  proved require is_exactly(affordable, script.affordable_loss else max_figure)
  proved require with_lien == script.owes_lien()
  claim @covers(block, script, at + 1)

  closed = block.close(script, row, k, with_lien)
  is_paying = exact.is_above(closed.left_to_pay, to_float(0))
  is_too_much = exact.is_above(closed.left_to_pay, affordable)
  is_short = with_lien & script.prices.is_short_of_lien(closed)
  @recovery.add(k, is_playing, closed.recovery)
  @percentage_fee.add(k, is_playing, closed.percentage_fee)
  @hourly_fees.add(k, is_playing, closed.hourly_fees)
  @client_costs.add(k, is_playing, closed.client_costs)
  @lien.add(k, is_playing, closed.lien)
  @owed_to_other_side.add(k, is_playing, closed.owed_to_other_side)
  @already_paid.add(k, is_playing, closed.already_paid)
  @cost_of_waiting.add(k, is_playing, closed.cost_of_waiting)
  @paying.add(k, is_playing & is_paying, to_float(1))
  @unaffordable.add(k, is_playing & is_too_much, to_float(1))
  @short_of_lien.add(k, is_playing & is_short, to_float(1))
  closed
}

// Does what `add` does for each of a block's futures, and gives `keeps` what the client keeps.
simd fn Tally.add_block(edit self, script: Script, block: Block, edit keeps: Column) {
  proved require block.has_played(script)
  claim every figure: Figure {
    @total(figure) == (old self).total(figure) + block.total_before(script, figure, block.count)
  }

  if script.owes_lien() {
    @add_lanes(script, block, edit keeps, with_lien: true)
  } else {
    @add_lanes(script, block, edit keeps, with_lien: false)
  }
}

inline fn Tally.add_lanes(
  edit self,
  script: Script,
  block: Block,
  edit keeps: Column,
  with_lien: Bool,
) {
  proved require block.has_played(script), with_lien == script.owes_lien()
  claim every figure: Figure {
    @total(figure) == (old self).total(figure) + block.total_before(script, figure, block.count)
  }

  (rows, lanes) = (block.router.rows, block.router.sets[playing])
  affordable = to_float(script.affordable_loss else max_figure)
  var sums = BlockSums {}, most_to_pay = [0.0; width]
  for row in 0..rows {
    invariant sums.covers(block, script, row * width)

    mask = lanes[row]
    for k in 0..width {
      invariant sums.covers(block, script, row * width + k)

      prove block.has_played_lane(script, row, k)
      closed = sums.add(block, script, row, k, has_lane(mask, k), affordable, with_lien)
      keeps[row][k] = closed.keeps
      most_to_pay[k] =
        greater(most_to_pay[k], if has_lane(mask, k) { closed.left_to_pay } else { 0.0 })
    }
  }

  @add_sums(sums)
  proof model.totals_add_up(script.futures(), block.first)
  proof model.totals_add_up(script.futures(), block.first + block.count)

  var most = 0.0
  for k in 0..width { most = greater(most, most_to_pay[k]) }
  @most_to_pay = max(@most_to_pay, whole(most))
  add_endings(edit @endings, script, block, keeps)
}

inline fn Tally.add_sums(edit self, sums: BlockSums) {
  claim every figure: Figure {
    figure == :keeps or @total(figure) == (old self).total(figure) + sums.of(figure).so_far
  }

  @recovery += sums.recovery.total()
  @deductions[Int(Deduction.percentage_fee)] += sums.percentage_fee.total()
  @deductions[Int(Deduction.hourly_fees)] += sums.hourly_fees.total()
  @deductions[Int(Deduction.costs)] += sums.client_costs.total()
  @deductions[Int(Deduction.lien)] += sums.lien.total()
  @deductions[Int(Deduction.other_side)] += sums.owed_to_other_side.total()
  @deductions[Int(Deduction.already_paid)] += sums.already_paid.total()
  @deductions[Int(Deduction.waiting)] += sums.cost_of_waiting.total()
  @paying += sums.paying.total()
  @unaffordable += sums.unaffordable.total()
  @short_of_lien += sums.short_of_lien.total()
}

inline fn add_endings(edit endings: [Ending], script: Script, block: Block, keeps: Column) {
  for at, set in script.endings {
    ended = block.router.sets[set]
    count = count_lanes(ended)
    if count == 0 { continue }

    var kept = [0.0; width], delay = [i32(0); width]
    for row in 0..block.router.rows {
      mask = ended[row]
      for k in 0..width {
        kept[k] = if has_lane(mask, k) { kept[k] + keeps[row][k] } else { kept[k] }
        delay[k] = if has_lane(mask, k) { delay[k] +% block.delay[row][k] } else { delay[k] }
      }
    }

    var all_kept = 0.0, delays = 0
    for k in 0..width / 2 { all_kept += kept[k] + kept[k + width / 2] }
    for k in 0..width { delays += delay[k] }
    edit ending = endings[at]
    ending.futures += count
    ending.keeps += whole(all_kept)
    ending.delay += delays
  }
}

fn Tally.merge(edit self, other: Tally) {
  claim every figure: Figure {
    @total(figure) == (old self).total(figure) + other.total(figure)
  }

  @recovery += other.recovery
  for at, amount in other.deductions { @deductions[at] += amount }
  for at, theirs in other.endings {
    edit ours = @endings[at]
    ours.futures += theirs.futures
    ours.keeps += theirs.keeps
    ours.delay += theirs.delay
  }

  @paying += other.paying
  @unaffordable += other.unaffordable
  @short_of_lien += other.short_of_lien
  @most_to_pay = max(@most_to_pay, other.most_to_pay)
}

// A statement in cents, for one outcome or the average of many.
pub data Breakdown { recovery: Int, deductions: [Int; deduction_count], keeps: Int }

pub fn Breakdown.of(statement: Statement) -> Breakdown {
  Breakdown {
    recovery: statement.recovery,
    deductions: deductions(statement),
    keeps: statement.keeps,
  }
}

// The recovery and what the client keeps are to the nearest cent, and each line is within a cent.
pub spec fn Breakdown.is_average_of(self, tally: Tally, futures: Int) -> Bool {
  is_average(@recovery, tally.total(:recovery), futures)
    and is_average(@keeps, tally.total(:keeps), futures)
    and every at in 0..deduction_count {
      -futures < @deductions[at] * futures - tally.deductions[at] < futures
    }
}

// Rounds the balance after each line, and not the line, so that the averages still add up.
fn Tally.average(self, futures: Int) -> Breakdown {
  require futures > 0
  claim result.recovery - result.deductions.sum() == result.keeps
  claim result.is_average_of(self, futures)

  recovery = average(@recovery, futures)
  var lines = [0; deduction_count], balance = @recovery, keeps = recovery
  for at in 0..deduction_count {
    // `keeps` is the rounded average of what's left so far.
    invariant balance == @recovery - @deductions[..at].sum() and is_average(keeps, balance, futures)

    // The lines so far lead from the recovery to just that.
    invariant keeps == recovery - lines[..at].sum()

    balance -= @deductions[at]
    left = average(balance, futures)
    lines[at] = keeps - left
    keeps = left
  }

  Breakdown { recovery, deductions: lines, keeps }
}

pub data Summary { futures: Int, tally: Tally, average: Breakdown, spread: Spread }

// Whether its totals, its risks and its averages are those of the first `count` futures.
pub spec fn Summary.is_of(self, futures: Futures, count: Int) -> Bool {
  @futures == count and @tally.covers(futures, 0, count) and @average.is_average_of(@tally, count)
}

fn summarize<T: Ranking>(case: Case, take tally: Tally, futures: Size, ranking: T) -> Summary? {
  claim if result is some(summary) {
    summary.futures == futures
      and summary.tally == tally
      and summary.average.is_average_of(tally, futures)
  }

  mean = tally.average(futures)
  spread = try Spread.of(ranking, mean.keeps, offer_statement(case).keeps)
  Summary { futures, tally, average: mean, spread }
}

// Plays a future for each item of `keeps`, starting at number `first`.
fn play_batch(run: Trials, first: Size, edit keeps: [Int]) -> Tally {
  spec futures = run.script.futures()

  claim result.covers(futures, first, first + keeps.size)

  var tally = Tally(run.case)
  run.each(first, keeps.size, (at, future, statement) => {
    // Every future before this one has been counted.
    invariant tally.covers(futures, first, first + at)

    tally.add(run.case, future, statement)
    keeps[at] = statement.keeps
  })

  tally
}

// Plays the first `futures` futures, and holds on to what the client keeps in each.
fn play_and_sort(run: Trials, futures: Size) -> (Tally, Sorted) {
  claim result.0.covers(run.script.futures(), 0, futures)

  var keeps = List.filled(futures, 0)
  bounds =
    List.filled_by(futures.ceil_div(batch_size) + 1, batch => min(batch * batch_size, futures))
  tallies = parallel.map_parts(edit keeps, bounds, (batch, edit part) => {
    play_batch(run, bounds[batch], edit part)
  })

  prove every at, batch in tallies {
    batch.covers(run.script.futures(), bounds[at], bounds[at + 1])
  }

  var tally = Tally(run.case)
  for at, batch in tallies {
    invariant tally.covers(run.script.futures(), 0, bounds[at])

    tally.merge(batch)
  }

  (tally, Sorted(keeps))
}

fn sorted_summary(run: Trials, futures: Size) -> Summary {
  claim result.is_of(run.script.futures(), futures)

  (tally, sorted) = play_and_sort(run, futures)
  summarize(run.case, tally, futures, sorted) else panic("a sorted list knows every answer")
}

// Plays the futures from `first` up to `end`, into a sieve like this one.
fn sift_part(run: Trials, sieve: Sieve, first: Size, end: Size) -> (Tally, Sieve) {
  require first <= end
  claim result.0.covers(run.script.futures(), first, end)

  var tally = Tally(run.case), sifted = sieve.emptied(), keeps = [[0.0; width]; max_rows]
  var block = Block(run.script), start = first
  while start < end {
    invariant start <= end and tally.covers(run.script.futures(), first, start)
    decreases end - start

    count = min(block_size, end - start)
    block.play(run.script, start, count)
    tally.add_block(run.script, block, edit keeps)
    sifted.add(keeps, block.router.sets[playing], block.router.rows)
    start += count
  }

  (tally, sifted)
}

// Sorts the first `sample_size` futures, and sifts the rest.
fn sifted_summary(run: Trials, futures: Size, sample_size: Size) -> Summary? {
  require sample_size <= futures
  claim if result is some(summary) { summary.is_of(run.script.futures(), futures) }

  (first_tally, sample) = play_and_sort(run, sample_size)
  var tally = first_tally, played = sample_size
  var sieve = Sieve(sample, offer_statement(run.case).keeps, futures)
  while played < futures {
    invariant played <= futures and tally.covers(run.script.futures(), 0, played)

    bounds = part_bounds(played, round_end(played, futures))
    parts = in_parts(bounds, (first, end) => sift_part(run, sieve, first, end))
    for at, (counted, _) in parts {
      invariant tally.covers(run.script.futures(), 0, bounds[at])

      tally.merge(counted)
    }

    var sieves = List<Sieve>()
    for (_, sifted) in take parts { sieves.push(sifted) }
    sieve.merge(sieves, futures)
    played = bounds[bounds.size - 1]
  }

  summarize(run.case, tally, futures, sieve)
}

// This is enough for the sample to have futures beyond the chart's ends.
const usual_sample_size = 4096

pub fn Summary.new(case: Case, sampling: Sampling) -> Summary {
  // This is the same for either engine.
  claim result.is_of(futures_of(case, sampling.seed), sampling.futures)

  (run, futures) = (Trials(case, sampling), sampling.futures)
  if sampling.engine == :lanes and futures > usual_sample_size {
    if sifted_summary(run, futures, usual_sample_size) is some(summary) { return summary }
  }

  sorted_summary(run, futures)
}
