// The figures of "Where the money goes", for the offer or for the average future.
import ./deductions { deduction_count, deductions }
import ./ledger { Statement }
import ./tally { Tally }
import ./trials { average, is_average }

// A statement in cents, for one outcome or the average of many.
pub data Breakdown { recovery: Int, deductions: [Int; deduction_count], keeps: Int }

pub fn Breakdown.of(statement: Statement) -> Breakdown {
  Breakdown {
    recovery: statement.recovery,
    deductions: deductions(statement),
    keeps: statement.keeps,
  }
}

// The recovery and what the client keeps are to the nearest cent, and each line is within a cent.
pub spec fn Breakdown.is_average_of(self, tally: Tally, futures: Int) -> Bool {
  is_average(@recovery, tally.total(:recovery), futures)
    and is_average(@keeps, tally.total(:keeps), futures)
    and every at in 0..deduction_count {
      -futures < @deductions[at] * futures - tally.deductions[at] < futures
    }
}

// Rounds the balance after each line, and not the line, so that the averages still add up.
pub fn Breakdown.average(tally: Tally, futures: Int) -> Breakdown {
  require futures > 0
  claim result.recovery - result.deductions.sum() == result.keeps
  claim result.is_average_of(tally, futures)

  recovery = average(tally.recovery, futures)
  var lines = [0; deduction_count], balance = tally.recovery, keeps = recovery
  for at in 0..deduction_count {
    // `keeps` is the rounded average of what's left so far.
    invariant balance == tally.recovery - tally.deductions[..at].sum()
      and is_average(keeps, balance, futures)

    // The lines so far lead from the recovery to just that.
    invariant keeps == recovery - lines[..at].sum()

    balance -= tally.deductions[at]
    left = average(balance, futures)
    lines[at] = keeps - left
    keeps = left
  }

  Breakdown { recovery, deductions: lines, keeps }
}
