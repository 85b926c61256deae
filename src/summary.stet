// Plays all of a case's futures for the report. The plain version sorts what the client keeps in
// each, and the fast one sifts them if it can.
import parallel
import ./breakdown { Breakdown }
import ./lanes { Block }
import ./lawsuit { Case }
import ./model { Futures, futures_of }
import ./routes { block_size, max_rows, playing, width }
import ./sieve { Sieve }
import ./spread { Ranking, Sorted, Spread }
import ./tally { Tally }
import ./trials { Sampling, Trials, batch_size, in_parts, offer_statement, part_bounds, round_end }

pub data Summary { futures: Int, tally: Tally, average: Breakdown, spread: Spread }

// Whether its totals, its risks and its averages are those of the first `count` futures.
pub spec fn Summary.is_of(self, futures: Futures, count: Int) -> Bool {
  @futures == count and @tally.covers(futures, 0, count) and @average.is_average_of(@tally, count)
}

fn summarize<T: Ranking>(case: Case, take tally: Tally, futures: Size, ranking: T) -> Summary? {
  claim if result is some(summary) {
    summary.futures == futures
      and summary.tally == tally
      and summary.average.is_average_of(tally, futures)
  }

  mean = Breakdown.average(tally, futures)
  spread = try Spread.of(ranking, mean.keeps, offer_statement(case).keeps)
  Summary { futures, tally, average: mean, spread }
}

// Plays a future for each item of `keeps`, starting at number `first`.
fn play_batch(run: Trials, first: Size, edit keeps: [Int]) -> Tally {
  spec futures = run.script.futures()

  claim result.covers(futures, first, first + keeps.size)

  var tally = Tally(run.case)
  run.each(first, keeps.size, (at, future, statement) => {
    // Every future before this one has been counted.
    invariant tally.covers(futures, first, first + at)

    tally.add(run.case, future, statement)
    keeps[at] = statement.keeps
  })

  tally
}

// Plays the first `futures` futures, and holds on to what the client keeps in each.
fn play_and_sort(run: Trials, futures: Size) -> (Tally, Sorted) {
  claim result.0.covers(run.script.futures(), 0, futures)

  var keeps = List.filled(futures, 0)
  bounds =
    List.filled_by(futures.ceil_div(batch_size) + 1, batch => min(batch * batch_size, futures))
  tallies = parallel.map_parts(edit keeps, bounds, (batch, edit part) => {
    play_batch(run, bounds[batch], edit part)
  })

  prove every at, batch in tallies {
    batch.covers(run.script.futures(), bounds[at], bounds[at + 1])
  }

  var tally = Tally(run.case)
  for at, batch in tallies {
    invariant tally.covers(run.script.futures(), 0, bounds[at])

    tally.merge(batch)
  }

  (tally, Sorted(keeps))
}

fn sorted_summary(run: Trials, futures: Size) -> Summary {
  claim result.is_of(run.script.futures(), futures)

  (tally, sorted) = play_and_sort(run, futures)
  summarize(run.case, tally, futures, sorted) else panic("a sorted list knows every answer")
}

// Plays the futures from `first` up to `end`, into a sieve like this one.
fn sift_part(run: Trials, sieve: Sieve, first: Size, end: Size) -> (Tally, Sieve) {
  require first <= end
  claim result.0.covers(run.script.futures(), first, end)

  var tally = Tally(run.case), sifted = sieve.emptied(), keeps = [[0.0; width]; max_rows]
  var block = Block(run.script), start = first
  while start < end {
    // Every block before this one has been counted.
    invariant start <= end and tally.covers(run.script.futures(), first, start)
    decreases end - start

    count = min(block_size, end - start)
    block.play(run.script, start, count)
    tally.add_block(run.script, block, edit keeps)
    sifted.add(keeps, block.router.sets[playing], block.router.rows)
    start += count
  }

  (tally, sifted)
}

// Sorts the first `sample_size` futures, and sifts the rest.
fn sifted_summary(run: Trials, futures: Size, sample_size: Size) -> Summary? {
  require sample_size <= futures
  claim if result is some(summary) { summary.is_of(run.script.futures(), futures) }

  (first_tally, sample) = play_and_sort(run, sample_size)
  var tally = first_tally, played = sample_size
  var sieve = Sieve(sample, offer_statement(run.case).keeps, futures)
  while played < futures {
    invariant played <= futures and tally.covers(run.script.futures(), 0, played)

    bounds = part_bounds(played, round_end(played, futures))
    parts = in_parts(bounds, (first, end) => sift_part(run, sieve, first, end))
    for at, (counted, _) in parts {
      invariant tally.covers(run.script.futures(), 0, bounds[at])

      tally.merge(counted)
    }

    var sieves = List<Sieve>()
    for (_, sifted) in take parts { sieves.push(sifted) }
    sieve.merge(sieves, futures)
    played = bounds[bounds.size - 1]
  }

  summarize(run.case, tally, futures, sieve)
}

// This is enough for the sample to have futures beyond the chart's ends.
const usual_sample_size = 4096

pub fn Summary.new(case: Case, sampling: Sampling) -> Summary {
  // This is the same for either engine.
  claim result.is_of(futures_of(case, sampling.seed), sampling.futures)

  (run, futures) = (Trials(case, sampling), sampling.futures)
  if sampling.engine == :lanes and futures > usual_sample_size {
    if sifted_summary(run, futures, usual_sample_size) is some(summary) { return summary }
  }

  sorted_summary(run, futures)
}
