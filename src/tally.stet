// Adds up the figures of futures, one at a time or a block at a time.
import ./closing { Closing }
import ./deductions { Deduction, deduction_count, deductions }
import ./exact { greater, is_exactly, to_float, whole }
import ./lanes { Block, Column, Script }
import ./lawsuit { Case, Future }
import ./ledger { Statement }
import ./model { Figure, Futures }
import ./risks { Risk, risk_count }
import ./routes { count_lanes, has_lane, playing, width }
import ./rowsum { RowSum, max_figure }

// Totals over the futures that end in one way.
pub data Ending { futures: Int = 0, keeps: i128 = 0, delay: Int = 0 }

// What the client keeps is the recovery less the deductions, so it has no total of its own.
pub data Tally {
  recovery: i128 = 0,
  deductions: [i128; deduction_count] = [0; deduction_count],  // by Deduction
  risks: [Int; risk_count] = [0; risk_count],                  // by Risk
  endings: List<Ending>,
  largest_bill: Int = 0,
}

pub fn Tally.new(case: Case) -> Tally {
  claim every figure: Figure { result.total(figure) == 0 }

  Tally { endings: List.filled(case.endings.size, Ending {}) }
}

pub fn Tally.futures_with(self, risk: Risk) -> Int { @risks[Int(risk)] }

pub spec fn Tally.total(self, figure: Figure) -> Int {
  match figure {
    :recovery => @recovery
    :deduction(deduction) => @deductions[Int(deduction)]
    :keeps => @recovery - @deductions.sum()
    :risk(risk) => @futures_with(risk)
  }
}

// Whether it has counted each of the futures from `first` up to `end` just once.
pub spec fn Tally.covers(self, futures: Futures, first: Int, end: Int) -> Bool {
  every figure: Figure { @total(figure) == futures.total_from(figure, first, end) }
}

pub inline fn Tally.add(edit self, case: Case, future: Future, statement: Statement) {
  claim every futures: Futures {
    every figure: Figure {
      if futures.affordable_loss == case.affordable_loss {
        @total(figure) == (old self).total(figure) + futures.figure(figure, statement)
      }
    }
  }

  @recovery += statement.recovery
  for at, amount in deductions(statement) { @deductions[at] += amount }
  for at, risk in Risk.all { @risks[at] += Int(risk.applies(case, statement)) }
  @largest_bill = max(@largest_bill, statement.bill)

  edit ending = @endings[future.ending]
  ending.futures += 1
  ending.keeps += statement.keeps
  ending.delay += future.delay
}

pub fn Tally.merge(edit self, other: Tally) {
  claim every figure: Figure {
    @total(figure) == (old self).total(figure) + other.total(figure)
  }

  @recovery += other.recovery
  for at, amount in other.deductions { @deductions[at] += amount }
  for at, count in other.risks { @risks[at] += count }
  @largest_bill = max(@largest_bill, other.largest_bill)
  for at, theirs in other.endings {
    edit ours = @endings[at]
    ours.futures += theirs.futures
    ours.keeps += theirs.keeps
    ours.delay += theirs.delay
  }
}

// The totals of a Tally over one block, in a form that vectors can add to.
type BlockSums {
  recovery: RowSum = RowSum(),
  deductions: [RowSum; deduction_count] = [RowSum(); deduction_count],
  risks: [RowSum; risk_count] = [RowSum(); risk_count],
}

// Whether the sum has the figure of each lane before the one at `end`.
spec fn is_sum_of(sum: RowSum, figure: Figure, block: Block, script: Script, end: Int) -> Bool {
  sum.count == end and sum.so_far == block.total_before(script, figure, end)
}

spec fn BlockSums.covers(self, block: Block, script: Script, end: Int) -> Bool {
  is_sum_of(@recovery, :recovery, block, script, end)
    and (every deduction: Deduction {
      is_sum_of(@deductions[Int(deduction)], :deduction(deduction), block, script, end)
    })
    and every risk: Risk {
      is_sum_of(@risks[Int(risk)], :risk(risk), block, script, end)
    }
}

inline fn BlockSums.add(
  edit self,
  block: Block,
  script: Script,
  row: Int,
  k: Int,
  is_playing: Bool,
  affordable: F64,
  closed: Closing,
) {
  spec at = row * width + k

  proved require block.has_played(script), 0 <= row < block.router.rows, 0 <= k < width
  proved require is_playing == (at < block.count), @covers(block, script, at)
  proved require is_exactly(affordable, script.affordable_loss else max_figure)
  proved require block.is_closing(script, row, k, closed)
  claim @covers(block, script, at + 1)

  @recovery.add(k, is_playing, closed.recovery)
  for place, deduction in Deduction.all {
    invariant every other: Deduction {
      end = if Int(other) < place { at + 1 } else { at }
      is_sum_of(@deductions[Int(other)], :deduction(other), block, script, end)
    }

    @deductions[place].add(k, is_playing, deduction.amount_in_lane(closed))
  }

  for place, risk in Risk.all {
    invariant every other: Risk {
      end = if Int(other) < place { at + 1 } else { at }
      is_sum_of(@risks[Int(other)], :risk(other), block, script, end)
    }

    applies = risk.applies_in_lane(affordable, closed)
    @risks[place].add(k, is_playing & applies, to_float(1))
  }
}

// Does what `add` does for each of a block's futures, and gives `keeps` what the client keeps.
pub simd fn Tally.add_block(edit self, script: Script, block: Block, edit keeps: Column) {
  proved require block.has_played(script)
  claim every figure: Figure {
    @total(figure) == (old self).total(figure) + block.total_before(script, figure, block.count)
  }

  (rows, lanes) = (block.router.rows, block.router.sets[playing])

  // This is unwrapped out here, since a loop that did so wouldn't be vectorized.
  affordable = to_float(script.affordable_loss else max_figure)
  var sums = BlockSums {}, largest_bills = [0.0; width]
  for row in 0..rows {
    invariant sums.covers(block, script, row * width)

    mask = lanes[row]
    block.close_row(script, row, (k, closed) => {
      // Every lane before this one has been added.
      invariant sums.covers(block, script, row * width + k)

      sums.add(block, script, row, k, has_lane(mask, k), affordable, closed)
      keeps[row][k] = closed.keeps
      largest_bills[k] =
        greater(largest_bills[k], if has_lane(mask, k) { closed.bill } else { 0.0 })
    })
  }

  @recovery += sums.recovery.total()
  for at, sum in sums.deductions { @deductions[at] += sum.total() }
  for at, sum in sums.risks { @risks[at] += sum.total() }
  proof model.totals_add_up(script.futures(), block.first)
  proof model.totals_add_up(script.futures(), block.first + block.count)

  var most = 0.0
  for k in 0..width { most = greater(most, largest_bills[k]) }
  @largest_bill = max(@largest_bill, whole(most))
  add_endings(edit @endings, script, block, keeps)
}

inline fn add_endings(edit endings: [Ending], script: Script, block: Block, keeps: Column) {
  for at, set in script.endings {
    ended = block.router.sets[set]
    count = count_lanes(ended)
    if count == 0 { continue }

    var kept = [0.0; width], delay = [i32(0); width]
    for row in 0..block.router.rows {
      mask = ended[row]
      for k in 0..width {
        kept[k] = if has_lane(mask, k) { kept[k] + keeps[row][k] } else { kept[k] }
        delay[k] = if has_lane(mask, k) { delay[k] +% block.delay[row][k] } else { delay[k] }
      }
    }

    var all_kept = 0.0, delays = 0
    for k in 0..width / 2 { all_kept += kept[k] + kept[k + width / 2] }
    for k in 0..width { delays += delay[k] }
    edit ending = endings[at]
    ending.futures += count
    ending.keeps += whole(all_kept)
    ending.delay += delays
  }
}
