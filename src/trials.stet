// Plays a case's futures, and closes the books on each.
import parallel
import ./lanes { Block, Script }
import ./lawsuit { Case, Future }
import ./ledger { Outcome, Statement }
import ./model { futures_of }
import ./plain
import ./routes { block_size, width }
import ./waiting { Discounts }

// It takes two futures to estimate the sampling error. The plain report holds 8 bytes for each.
pub type FutureCount = Int where 2 <= it <= 100_000_000

pub type Engine = lanes | plain

pub data Sampling { futures: FutureCount, seed: u32 = 1, engine: Engine = :lanes }

// Where each future is held on to, a core takes this many at a time.
pub const batch_size = 8192

// There are enough parts to keep the cores busy, and each is worth setting up.
const usual_parts = 32
const min_part_blocks = 4
const max_part_blocks = 512

pub type Trials {
  pub readonly case: read Case,
  pub readonly sampling: Sampling,
  discounts: Discounts,
  pub readonly script: Script,
}
  claim @script.futures() == futures_of(@case, @sampling.seed)
  claim @discounts.yearly == @case.yearly_discount

pub fn Trials.new(case: Case, sampling: Sampling) -> Trials {
  claim result.case == case and result.sampling == sampling
  claim result.script.futures() == futures_of(case, sampling.seed)

  discounts = Discounts(case.yearly_discount, case.highest_total(:delay))
  Trials { case, sampling, script: Script(case, sampling.seed, discounts), discounts }
}

// Divides the futures from `first` up to `end` into parts of whole blocks. It gives where each part
// starts, and then `end`.
pub fn part_bounds(first: Size, end: Size) -> List<Size> {
  require first <= end
  claim result.size > 0 and result[0] == first and result[result.size - 1] == end
  claim every at in 1..result.size { result[at - 1] <= result[at] }

  blocks = (end - first).ceil_div(block_size)
  size = blocks.ceil_div(usual_parts).clamp(min_part_blocks, max_part_blocks) * block_size
  var bounds: List<Size> = [first]
  while bounds[bounds.size - 1] < end {
    decreases end - bounds[bounds.size - 1]

    bounds.push(min(bounds[bounds.size - 1] + size, end))
  }

  bounds
}

// Runs `work` on each part's first and end, on all cores.
pub inline fn in_parts<T: Owned>(bounds: [Size], work: pure fn(Size, Size) -> T) -> List<T> {
  parallel.filled_by(bounds.size - 1, part => work(bounds[part], bounds[part + 1]))
}

// Some work is planned from the futures so far, in rounds. This is where the next round ends.
pub fn round_end(played: Size, futures: Size) -> Size {
  if 6 * played >= futures { futures } else { 4 * played }
}

// Plays the futures from `first` up to `end`, and passes `visit` each block and its first number.
pub inline fn Trials.each_block<E>(self, first: Size, end: Size, visit: fn(Block, Size) fails E) {
  var block = Block(@script)
  for start in first..end by block_size {
    block.play(@script, start, min(block_size, end - start))
    visit(block, start)
  }
}

inline fn Trials.close(self, future: Future) -> Statement {
  claim result == ledger.close(@case.terms, model.outcome(future, @case.yearly_discount))

  // Each of the future's totals reaches its own field.
  claim result.recovery == future.recovery and result.hourly_fees == future.hourly_fees
  claim result.owed_to_other_side == future.owed_to_other_side
  claim result.client_costs + result.lawyer_costs == @case.terms.already_advanced + future.costs
  claim result.already_paid == @case.terms.already_paid

  ledger.close(@case.terms, Outcome {
    recovery: future.recovery,
    fee_rate: future.fee_rate,
    hourly_fees: future.hourly_fees,
    costs: future.costs,
    owed_to_other_side: future.owed_to_other_side,
    discount: @discounts.by_delay[future.delay],
  })
}

fn Trials.follow(self, number: Size) -> Future {
  claim result == @script.futures().future(number)

  plain.follow(@case.stages, @case.fee_rate, @sampling.seed, u32(number))
}

// Passes `visit` the `count` futures that start at number `first`, each with its place among them.
pub inline fn Trials.each<E>(
  self,
  first: Size,
  count: Size,
  visit: fn(Int, Future, Statement) fails E,
) {
  var block = Block(@script)
  for at in 0..count {
    spec start = at - at % block_size

    invariant if @sampling.engine == :lanes and start < at {
      block.has_played(@script)
        and block.first == first + start
        and block.count == min(block_size, count - start)
    }

    future = match @sampling.engine {
      :lanes => {
        if at % block_size == 0 { block.play(@script, first + at, min(block_size, count - at)) }
        block.future(@script, at % block_size)
      }
      :plain => @follow(first + at)
    }

    statement = @close(future)
    prove future == @script.futures().future(first + at)
    prove statement == @script.futures().statement(first + at)

    visit(at, future, statement)
  }
}

// The rule that the lanes give the plain version's results, for any lane of any block. It's here to
// be proved, and nothing calls it.
pub fn lanes_match_plain(
  case: Case,
  sampling: Sampling,
  first: Size,
  count: Size,
  at: Size,
) -> ProofOnly<Bool> {
  require at < count
  claim result

  run = Trials(case, sampling)
  var block = Block(run.script)
  block.play(run.script, first, count)
  future = plain.follow(case.stages, case.fee_rate, sampling.seed, u32(first + at))
  (in_lane, closed) =
    (block.future(run.script, at), block.close(run.script, at / width, at % width))
  statement = run.close(future)
  proof_only(in_lane == future and closed.matches(statement))
}

// To the nearest whole number. Halves round up whatever their sign, so that taking a fixed amount
// off every future takes exactly that off the average.
pub spec fn is_average(mean: Int, total: Int, count: Int) -> Bool {
  -count < 2 * (mean * count - total) <= count
}

pub fn average(total: i128, count: Int) -> Int {
  require count > 0
  claim is_average(result, total, count)

  Int((2 * total + count).floor_div(2 * i128(count)))
}

// What the futures from `first` up to `end` are worth together.
fn Trials.total_worth(self, first: Size, end: Size) -> i128 {
  spec futures = @script.futures()
  spec before = futures.total_worth(@case.hardship(), first)

  require first <= end
  claim result == futures.total_worth(@case.hardship(), end) - before

  hardship = @case.hardship()
  var total: i128 = 0
  match @sampling.engine {
    :lanes => {
      var block = Block(@script), start = first
      while start < end {
        count = min(block_size, end - start)
        block.play(@script, start, count)
        total += block.total_keeps(@script)
        if hardship.is_possible() { total -= block.total_hardship(@script, hardship) }
        start += count
      }
    }
    :plain => for number in first..end {
      invariant total == futures.total_worth(hardship, number) - before

      proof unfold futures.statement(number)
      total += @close(@follow(number)).worth(hardship)
    }
  }

  total
}

// What going on is worth, on average. With no hardship, that's what the client keeps.
pub fn average_worth(case: Case, sampling: Sampling) -> Int {
  spec futures = futures_of(case, sampling.seed)
  spec hardship = case.hardship()

  // This is the same for either engine.
  claim is_average(result, futures.total_worth(hardship, sampling.futures), sampling.futures)
  claim result == futures.average_worth(hardship, sampling.futures)
  claim result <= futures.average_keeps(sampling.futures)
  claim hardship.is_possible() or result == futures.average_keeps(sampling.futures)

  (trials, bounds) = (Trials(case, sampling), part_bounds(0, sampling.futures))
  totals = in_parts(bounds, (first, end) => trials.total_worth(first, end))
  prove every at in 0..totals.size + 1 {
    totals[..at].sum() == futures.total_worth(hardship, bounds[at])
  }

  average(totals.sum(), sampling.futures)
}

pub fn offer_statement(case: Case) -> Statement {
  ledger.settle(case.terms, case.offer, case.fee_rate)
}

pub fn offer_worth(case: Case) -> Int { offer_statement(case).worth(case.hardship()) }
