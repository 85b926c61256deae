// Adds up the figures of futures, one at a time or a block at a time.
import ./closing { Closing }
import ./deductions { Deduction, deduction_count, deductions }
import ./exact { greater, is_exactly, to_float, whole }
import ./lanes { Block, Column, Script }
import ./lawsuit { Case, Future }
import ./ledger { Statement }
import ./model { Figure, Futures }
import ./risks { is_unaffordable, unpaid_lien }
import ./routes { count_lanes, has_lane, playing, width }
import ./rowsum { RowSum, max_figure }

// Totals over the futures that end in one way.
pub data Ending { futures: Int = 0, keeps: i128 = 0, delay: Int = 0 }

pub data Tally {
  recovery: i128 = 0,
  deductions: [i128; deduction_count] = [0; deduction_count],
  endings: List<Ending>,
  paying: Int = 0,         // futures in which the client has to find new money
  unaffordable: Int = 0,   // those in which that's more than the client can afford
  short_of_lien: Int = 0,  // futures that recover something, and leave part of the lien unpaid
  most_to_pay: Int = 0,
}

pub fn Tally.new(case: Case) -> Tally {
  claim every figure: Figure { result.total(figure) == 0 }

  Tally { endings: List.filled(case.endings.size, Ending {}) }
}

pub spec fn Tally.total(self, figure: Figure) -> Int {
  match figure {
    :recovery => @recovery
    :percentage_fee => @deductions[Int(Deduction.percentage_fee)]
    :hourly_fees => @deductions[Int(Deduction.hourly_fees)]
    :client_costs => @deductions[Int(Deduction.costs)]
    :lien => @deductions[Int(Deduction.lien)]
    :owed_to_other_side => @deductions[Int(Deduction.other_side)]
    :already_paid => @deductions[Int(Deduction.already_paid)]
    :cost_of_waiting => @deductions[Int(Deduction.waiting)]
    :keeps => @recovery - @deductions.sum()
    :paying => @paying
    :unaffordable => @unaffordable
    :short_of_lien => @short_of_lien
  }
}

// Whether it has counted each of the futures from `first` up to `end` just once.
pub spec fn Tally.covers(self, futures: Futures, first: Int, end: Int) -> Bool {
  every figure: Figure { @total(figure) == futures.total_from(figure, first, end) }
}

pub inline fn Tally.add(edit self, case: Case, future: Future, statement: Statement) {
  claim every futures: Futures {
    every figure: Figure {
      if futures.affordable_loss == case.affordable_loss and futures.terms == case.terms {
        @total(figure) == (old self).total(figure) + futures.figure(figure, statement)
      }
    }
  }

  @recovery += statement.recovery
  for at, amount in deductions(statement) { @deductions[at] += amount }

  edit ending = @endings[future.ending]
  ending.futures += 1
  ending.keeps += statement.keeps
  ending.delay += future.delay

  @paying += Int(statement.left_to_pay > 0)
  @unaffordable += Int(is_unaffordable(case, statement))
  @short_of_lien += Int(unpaid_lien(case, statement) > 0)
  @most_to_pay = max(@most_to_pay, statement.left_to_pay)
}

// The sums of a block's figures.
type BlockSums {
  recovery: RowSum = RowSum(),
  percentage_fee: RowSum = RowSum(),
  hourly_fees: RowSum = RowSum(),
  client_costs: RowSum = RowSum(),
  lien: RowSum = RowSum(),
  owed_to_other_side: RowSum = RowSum(),
  already_paid: RowSum = RowSum(),
  cost_of_waiting: RowSum = RowSum(),
  paying: RowSum = RowSum(),
  unaffordable: RowSum = RowSum(),
  short_of_lien: RowSum = RowSum(),
}

spec fn BlockSums.of(self, figure: Figure) -> RowSum {
  match figure {
    :recovery | :keeps => @recovery
    :percentage_fee => @percentage_fee
    :hourly_fees => @hourly_fees
    :client_costs => @client_costs
    :lien => @lien
    :owed_to_other_side => @owed_to_other_side
    :already_paid => @already_paid
    :cost_of_waiting => @cost_of_waiting
    :paying => @paying
    :unaffordable => @unaffordable
    :short_of_lien => @short_of_lien
  }
}

// Whether it has the lanes before the one at `end`. What the client keeps follows from the rest.
spec fn BlockSums.covers(self, block: Block, script: Script, end: Int) -> Bool {
  every figure: Figure {
    @of(figure).count == end
      and (figure == :keeps or @of(figure).so_far == block.total_before(script, figure, end))
  }
}

inline fn BlockSums.add(
  edit self,
  block: Block,
  script: Script,
  row: Int,
  k: Int,
  is_playing: Bool,
  affordable: F64,
  with_lien: Bool,
) -> Closing {
  spec at = row * width + k

  proved require block.has_played(script), 0 <= row < block.router.rows, 0 <= k < width
  proved require is_playing == (at < block.count), @covers(block, script, at)
  proved require is_exactly(affordable, script.affordable_loss else max_figure)
  proved require with_lien == script.owes_lien()
  claim @covers(block, script, at + 1)

  closed = block.close(script, row, k, with_lien)
  is_paying = exact.is_above(closed.left_to_pay, to_float(0))
  is_too_much = exact.is_above(closed.left_to_pay, affordable)
  is_short = with_lien & script.prices.is_short_of_lien(closed)
  @recovery.add(k, is_playing, closed.recovery)
  @percentage_fee.add(k, is_playing, closed.percentage_fee)
  @hourly_fees.add(k, is_playing, closed.hourly_fees)
  @client_costs.add(k, is_playing, closed.client_costs)
  @lien.add(k, is_playing, closed.lien)
  @owed_to_other_side.add(k, is_playing, closed.owed_to_other_side)
  @already_paid.add(k, is_playing, closed.already_paid)
  @cost_of_waiting.add(k, is_playing, closed.cost_of_waiting)
  @paying.add(k, is_playing & is_paying, to_float(1))
  @unaffordable.add(k, is_playing & is_too_much, to_float(1))
  @short_of_lien.add(k, is_playing & is_short, to_float(1))
  closed
}

// Does what `add` does for each of a block's futures, and gives `keeps` what the client keeps.
pub simd fn Tally.add_block(edit self, script: Script, block: Block, edit keeps: Column) {
  proved require block.has_played(script)
  claim every figure: Figure {
    @total(figure) == (old self).total(figure) + block.total_before(script, figure, block.count)
  }

  if script.owes_lien() {
    @add_lanes(script, block, edit keeps, with_lien: true)
  } else {
    @add_lanes(script, block, edit keeps, with_lien: false)
  }
}

inline fn Tally.add_lanes(
  edit self,
  script: Script,
  block: Block,
  edit keeps: Column,
  with_lien: Bool,
) {
  proved require block.has_played(script), with_lien == script.owes_lien()
  claim every figure: Figure {
    @total(figure) == (old self).total(figure) + block.total_before(script, figure, block.count)
  }

  (rows, lanes) = (block.router.rows, block.router.sets[playing])
  affordable = to_float(script.affordable_loss else max_figure)
  var sums = BlockSums {}, most_to_pay = [0.0; width]
  for row in 0..rows {
    invariant sums.covers(block, script, row * width)

    mask = lanes[row]
    for k in 0..width {
      invariant sums.covers(block, script, row * width + k)

      prove block.has_played_lane(script, row, k)
      closed = sums.add(block, script, row, k, has_lane(mask, k), affordable, with_lien)
      keeps[row][k] = closed.keeps
      most_to_pay[k] =
        greater(most_to_pay[k], if has_lane(mask, k) { closed.left_to_pay } else { 0.0 })
    }
  }

  @add_sums(sums)
  proof model.totals_add_up(script.futures(), block.first)
  proof model.totals_add_up(script.futures(), block.first + block.count)

  var most = 0.0
  for k in 0..width { most = greater(most, most_to_pay[k]) }
  @most_to_pay = max(@most_to_pay, whole(most))
  add_endings(edit @endings, script, block, keeps)
}

inline fn Tally.add_sums(edit self, sums: BlockSums) {
  claim every figure: Figure {
    figure == :keeps or @total(figure) == (old self).total(figure) + sums.of(figure).so_far
  }

  @recovery += sums.recovery.total()
  @deductions[Int(Deduction.percentage_fee)] += sums.percentage_fee.total()
  @deductions[Int(Deduction.hourly_fees)] += sums.hourly_fees.total()
  @deductions[Int(Deduction.costs)] += sums.client_costs.total()
  @deductions[Int(Deduction.lien)] += sums.lien.total()
  @deductions[Int(Deduction.other_side)] += sums.owed_to_other_side.total()
  @deductions[Int(Deduction.already_paid)] += sums.already_paid.total()
  @deductions[Int(Deduction.waiting)] += sums.cost_of_waiting.total()
  @paying += sums.paying.total()
  @unaffordable += sums.unaffordable.total()
  @short_of_lien += sums.short_of_lien.total()
}

inline fn add_endings(edit endings: [Ending], script: Script, block: Block, keeps: Column) {
  for at, set in script.endings {
    ended = block.router.sets[set]
    count = count_lanes(ended)
    if count == 0 { continue }

    var kept = [0.0; width], delay = [i32(0); width]
    for row in 0..block.router.rows {
      mask = ended[row]
      for k in 0..width {
        kept[k] = if has_lane(mask, k) { kept[k] + keeps[row][k] } else { kept[k] }
        delay[k] = if has_lane(mask, k) { delay[k] +% block.delay[row][k] } else { delay[k] }
      }
    }

    var all_kept = 0.0, delays = 0
    for k in 0..width / 2 { all_kept += kept[k] + kept[k + width / 2] }
    for k in 0..width { delays += delay[k] }
    edit ending = endings[at]
    ending.futures += count
    ending.keeps += whole(all_kept)
    ending.delay += delays
  }
}

pub fn Tally.merge(edit self, other: Tally) {
  claim every figure: Figure {
    @total(figure) == (old self).total(figure) + other.total(figure)
  }

  @recovery += other.recovery
  for at, amount in other.deductions { @deductions[at] += amount }
  for at, theirs in other.endings {
    edit ours = @endings[at]
    ours.futures += theirs.futures
    ours.keeps += theirs.keeps
    ours.delay += theirs.delay
  }

  @paying += other.paying
  @unaffordable += other.unaffordable
  @short_of_lien += other.short_of_lien
  @most_to_pay = max(@most_to_pay, other.most_to_pay)
}
