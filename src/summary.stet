// Adds up all of a case's futures.
import parallel
import ./lawsuit { Case, Future }
import ./ledger { Statement }
import ./spread { Ranking, Sorted, Spread }
import ./trials { Sampling, Trials, average, batch_size, offer_statement }

// What comes out of a recovery, in the order that the report lists it.
pub table Deduction | title: Str {
  percentage_fee    | "Percentage fee"
  hourly_fees       | "Hourly fees"
  costs             | "Costs, with any already advanced"
  other_side        | "Owed to the other side"
  already_paid      | "Already paid"
  waiting           | "Cost of waiting"
}

const deduction_count = 6

// By Deduction.
pub inline fn deductions(statement: Statement) -> [Int; deduction_count] {
  claim statement.recovery - result.sum() == statement.keeps

  [
    statement.percentage_fee,
    statement.hourly_fees,
    statement.client_costs,
    statement.owed_to_other_side,
    statement.already_paid,
    statement.cost_of_waiting,
  ]
}

// Totals over the futures that end in one way.
pub data Ending { futures: Int = 0, keeps: i128 = 0, delay: Int = 0 }

pub data Tally {
  recovery: i128 = 0,
  deductions: [i128; deduction_count] = [0; deduction_count],
  endings: List<Ending>,
  paying: Int = 0,        // futures in which the client has to find new money
  unaffordable: Int = 0,  // those in which that's more than the client can afford
  most_to_pay: Int = 0,
}

fn Tally.new(case: Case) -> Tally { Tally { endings: List.filled(case.endings.size, Ending {}) } }

pub inline fn is_unaffordable(case: Case, statement: Statement) -> Bool {
  case.affordable_loss is some(limit) and statement.left_to_pay > limit
}

inline fn Tally.add(edit self, case: Case, future: Future, statement: Statement) {
  @recovery += statement.recovery
  for at, amount in deductions(statement) { @deductions[at] += amount }

  edit ending = @endings[future.ending]
  ending.futures += 1
  ending.keeps += statement.keeps
  ending.delay += future.delay

  @paying += Int(statement.left_to_pay > 0)
  @unaffordable += Int(is_unaffordable(case, statement))
  @most_to_pay = max(@most_to_pay, statement.left_to_pay)
}

fn Tally.merge(edit self, other: Tally) {
  @recovery += other.recovery
  for at, amount in other.deductions { @deductions[at] += amount }
  for at, theirs in other.endings {
    edit ours = @endings[at]
    ours.futures += theirs.futures
    ours.keeps += theirs.keeps
    ours.delay += theirs.delay
  }

  @paying += other.paying
  @unaffordable += other.unaffordable
  @most_to_pay = max(@most_to_pay, other.most_to_pay)
}

// A statement in cents, for one outcome or the average of many.
pub data Breakdown { recovery: Int, deductions: [Int; deduction_count], keeps: Int }

pub fn Breakdown.of(statement: Statement) -> Breakdown {
  Breakdown {
    recovery: statement.recovery,
    deductions: deductions(statement),
    keeps: statement.keeps,
  }
}

// Rounds the balance after each line, and not the line, so that the averages still add up.
fn Tally.average(self, futures: Int) -> Breakdown {
  require futures > 0
  claim result.recovery - result.deductions.sum() == result.keeps

  recovery = average(@recovery, futures)
  var lines = [0; deduction_count], balance = @recovery, keeps = recovery
  for at in 0..deduction_count {
    balance -= @deductions[at]
    left = average(balance, futures)
    lines[at] = keeps - left
    keeps = left
  }

  Breakdown { recovery, deductions: lines, keeps }
}

pub data Summary { futures: Int, tally: Tally, average: Breakdown, spread: Spread }

fn summarize<T: Ranking>(case: Case, take tally: Tally, ranking: T) -> Summary? {
  mean = tally.average(ranking.futures())
  spread = try Spread.of(ranking, mean.keeps, offer_statement(case).keeps)
  Summary { futures: ranking.futures(), tally, average: mean, spread }
}

// Plays the first `futures` futures, and holds on to what the client keeps in each.
fn play_and_sort(case: Case, run: Trials, futures: Size) -> (Tally, Sorted) {
  var keeps = List.filled(futures, 0)
  bounds =
    List.filled_by(futures.ceil_div(batch_size) + 1, batch => min(batch * batch_size, futures))
  tallies = parallel.map_parts(edit keeps, bounds, (batch, edit part) => {
    var tally = Tally(case), at = 0
    run.each(bounds[batch], part.size, (future, statement) => {
      tally.add(case, future, statement)
      part[at] = statement.keeps
      at += 1
    })

    tally
  })

  var tally = Tally(case)
  for batch in tallies { tally.merge(batch) }
  (tally, Sorted(keeps))
}

pub fn Summary.new(case: Case, sampling: Sampling) -> Summary {
  (tally, sorted) = play_and_sort(case, Trials(case, sampling), sampling.futures)
  summarize(case, tally, sorted) else panic("a sorted list knows every answer")
}
