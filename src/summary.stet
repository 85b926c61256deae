// Adds up all of a case's futures.
import parallel
import ./closing
import ./exact { greater }
import ./lanes { Block, Column, Script }
import ./lawsuit { Case, Future }
import ./ledger { Statement }
import ./routes { count_lanes, has_lane, max_rows, playing, width }
import ./sieve { Sieve }
import ./spread { Ranking, Sorted, Spread }
import ./trials {
  Sampling, Trials, average, batch_size, in_parts, offer_statement, part_bounds, round_end,
}

// What comes out of a recovery, in the order that the report lists it.
pub table Deduction | title: Str {
  percentage_fee    | "Percentage fee"
  hourly_fees       | "Hourly fees"
  costs             | "Costs, with any already advanced"
  other_side        | "Owed to the other side"
  already_paid      | "Already paid"
  waiting           | "Cost of waiting"
}

const deduction_count = 6

// By Deduction.
pub inline fn deductions(statement: Statement) -> [Int; deduction_count] {
  claim statement.recovery - result.sum() == statement.keeps

  [
    statement.percentage_fee,
    statement.hourly_fees,
    statement.client_costs,
    statement.owed_to_other_side,
    statement.already_paid,
    statement.cost_of_waiting,
  ]
}

// Totals over the futures that end in one way.
pub data Ending { futures: Int = 0, keeps: i128 = 0, delay: Int = 0 }

pub data Tally {
  recovery: i128 = 0,
  deductions: [i128; deduction_count] = [0; deduction_count],
  endings: List<Ending>,
  paying: Int = 0,        // futures in which the client has to find new money
  unaffordable: Int = 0,  // those in which that's more than the client can afford
  most_to_pay: Int = 0,
}

fn Tally.new(case: Case) -> Tally { Tally { endings: List.filled(case.endings.size, Ending {}) } }

pub inline fn is_unaffordable(case: Case, statement: Statement) -> Bool {
  case.affordable_loss is some(limit) and statement.left_to_pay > limit
}

inline fn Tally.add(edit self, case: Case, future: Future, statement: Statement) {
  @recovery += statement.recovery
  for at, amount in deductions(statement) { @deductions[at] += amount }

  edit ending = @endings[future.ending]
  ending.futures += 1
  ending.keeps += statement.keeps
  ending.delay += future.delay

  @paying += Int(statement.left_to_pay > 0)
  @unaffordable += Int(is_unaffordable(case, statement))
  @most_to_pay = max(@most_to_pay, statement.left_to_pay)
}

// Does what `add` does for each of a block's futures, and gives `keeps` what the client keeps.
simd fn Tally.add_block(edit self, case: Case, script: Script, block: Block, edit keeps: Column) {
  (rows, lanes) = (block.router.rows, block.router.sets[playing])
  affordable = if case.affordable_loss is some(limit) { F64(limit) } else { F64.infinity() }
  var sums = [[0.0; width]; 6], most_to_pay = [0.0; width]
  var paying = [0.0; width], unaffordable = [0.0; width]
  for row in 0..rows {
    mask = lanes[row]
    for k in 0..width {
      closed = block.close(script, row, k)
      keeps[row][k] = closed.keeps

      // In a lane with no future, only the advanced costs aren't zero.
      sums[0][k] += closed.recovery
      sums[1][k] += closed.percentage_fee
      sums[2][k] += closed.hourly_fees
      sums[3][k] = if has_lane(mask, k) { sums[3][k] + closed.client_costs } else { sums[3][k] }
      sums[4][k] += closed.owed_to_other_side
      sums[5][k] += closed.cost_of_waiting

      bill = if has_lane(mask, k) { closed.left_to_pay } else { 0.0 }
      paying[k] = if bill > 0.0 { paying[k] + 1.0 } else { paying[k] }
      unaffordable[k] = if bill > affordable { unaffordable[k] + 1.0 } else { unaffordable[k] }
      most_to_pay[k] = greater(most_to_pay[k], bill)
    }
  }

  @recovery += closing.total(sums[0])
  @deductions[Int(Deduction.percentage_fee)] += closing.total(sums[1])
  @deductions[Int(Deduction.hourly_fees)] += closing.total(sums[2])
  @deductions[Int(Deduction.costs)] += closing.total(sums[3])
  @deductions[Int(Deduction.other_side)] += closing.total(sums[4])
  @deductions[Int(Deduction.already_paid)] += count_lanes(lanes) * case.terms.already_paid
  @deductions[Int(Deduction.waiting)] += closing.total(sums[5])
  @paying += closing.total(paying)
  @unaffordable += closing.total(unaffordable)

  var most = 0.0
  for k in 0..width { most = greater(most, most_to_pay[k]) }
  @most_to_pay = max(@most_to_pay, exact.whole(most))

  for at, set in script.endings {
    ended = block.router.sets[set]
    count = count_lanes(ended)
    if count == 0 { continue }

    var kept = [0.0; width], delay = [i32(0); width]
    for row in 0..rows {
      mask = ended[row]
      for k in 0..width {
        kept[k] = if has_lane(mask, k) { kept[k] + keeps[row][k] } else { kept[k] }
        delay[k] = if has_lane(mask, k) { delay[k] +% block.delay[row][k] } else { delay[k] }
      }
    }

    var delays = 0
    for k in 0..width { delays += delay[k] }
    edit ending = @endings[at]
    ending.futures += count
    ending.keeps += closing.total(kept)
    ending.delay += delays
  }
}

fn Tally.merge(edit self, other: Tally) {
  @recovery += other.recovery
  for at, amount in other.deductions { @deductions[at] += amount }
  for at, theirs in other.endings {
    edit ours = @endings[at]
    ours.futures += theirs.futures
    ours.keeps += theirs.keeps
    ours.delay += theirs.delay
  }

  @paying += other.paying
  @unaffordable += other.unaffordable
  @most_to_pay = max(@most_to_pay, other.most_to_pay)
}

// A statement in cents, for one outcome or the average of many.
pub data Breakdown { recovery: Int, deductions: [Int; deduction_count], keeps: Int }

pub fn Breakdown.of(statement: Statement) -> Breakdown {
  Breakdown {
    recovery: statement.recovery,
    deductions: deductions(statement),
    keeps: statement.keeps,
  }
}

// Rounds the balance after each line, and not the line, so that the averages still add up.
fn Tally.average(self, futures: Int) -> Breakdown {
  require futures > 0
  claim result.recovery - result.deductions.sum() == result.keeps

  recovery = average(@recovery, futures)
  var lines = [0; deduction_count], balance = @recovery, keeps = recovery
  for at in 0..deduction_count {
    balance -= @deductions[at]
    left = average(balance, futures)
    lines[at] = keeps - left
    keeps = left
  }

  Breakdown { recovery, deductions: lines, keeps }
}

pub data Summary { futures: Int, tally: Tally, average: Breakdown, spread: Spread }

fn summarize<T: Ranking>(case: Case, take tally: Tally, ranking: T) -> Summary? {
  mean = tally.average(ranking.futures())
  spread = try Spread.of(ranking, mean.keeps, offer_statement(case).keeps)
  Summary { futures: ranking.futures(), tally, average: mean, spread }
}

// Plays the first `futures` futures, and holds on to what the client keeps in each.
fn play_and_sort(case: Case, run: Trials, futures: Size) -> (Tally, Sorted) {
  var keeps = List.filled(futures, 0)
  bounds =
    List.filled_by(futures.ceil_div(batch_size) + 1, batch => min(batch * batch_size, futures))
  tallies = parallel.map_parts(edit keeps, bounds, (batch, edit part) => {
    var tally = Tally(case), at = 0
    run.each(bounds[batch], part.size, (future, statement) => {
      tally.add(case, future, statement)
      part[at] = statement.keeps
      at += 1
    })

    tally
  })

  var tally = Tally(case)
  for batch in tallies { tally.merge(batch) }
  (tally, Sorted(keeps))
}

fn sorted_summary(case: Case, run: Trials, futures: Size) -> Summary {
  (tally, sorted) = play_and_sort(case, run, futures)
  summarize(case, tally, sorted) else panic("a sorted list knows every answer")
}

// Sorts the first `sample_size` futures, and sifts the rest.
fn sifted_summary(case: Case, run: Trials, futures: Size, sample_size: Size) -> Summary? {
  (first_tally, sample) = play_and_sort(case, run, sample_size)
  var tally = first_tally, sieve = Sieve(sample, offer_statement(case).keeps, futures)
  while sieve.futures() < futures {
    bounds = part_bounds(sieve.futures(), round_end(sieve.futures(), futures))
    parts = in_parts(bounds, (first, end) => {
      var counted = Tally(case), sifted = sieve.emptied(), keeps = [[0.0; width]; max_rows]
      run.each_block(first, end, (block, _) => {
        counted.add_block(case, run.script, block, edit keeps)
        sifted.add(keeps, block.router.sets[playing], block.router.rows)
      })

      (counted, sifted)
    })

    var sieves = List<Sieve>()
    for (counted, sifted) in take parts {
      tally.merge(counted)
      sieves.push(sifted)
    }

    sieve.merge(sieves, futures)
  }

  summarize(case, tally, sieve)
}

// This is enough for the sample to have futures beyond the chart's ends.
const usual_sample_size = 4096

pub fn Summary.new(case: Case, sampling: Sampling) -> Summary {
  (run, futures) = (Trials(case, sampling), sampling.futures)
  if sampling.engine == :lanes and futures > usual_sample_size {
    if sifted_summary(case, run, futures, usual_sample_size) is some(summary) { return summary }
  }

  sorted_summary(case, run, futures)
}
