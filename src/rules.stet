// The rules in NOTES.md that compare two whole runs. They hold for either engine, since each is
// proved to give the model's futures and averages.
import ./dice
import ./hardship { Hardship }
import ./lawsuit { Case, last_ending }
import ./ledger { Terms, left_of_recovery }
import ./model { Futures, Sums, futures_of, lines, lines_of, path, sums }
import ./raising { the_average_follows }
import ./tipping { true_lead }
import ./trials { Sampling, offer_statement }

// A future that has taken an `end` within the first `count` stages comes out the same, and has the
// same statement, whatever stages follow.
pub proof fn an_ended_case_incurs_nothing(futures: Futures, count: Size, number: Int) {
  require count <= futures.stages.size

  spec early = Futures { ..futures, stages: futures.stages[..count] }

  claim if early.future(number).ending != last_ending {
    futures.future(number) == early.future(number)
      and futures.statement(number) == early.statement(number)
  }

  spec (stages, seed, luck) = (futures.stages, futures.seed, dice.luck(u32.wrap(number)))
  prove every done in 0..count + 1 {
    path(early.stages, done, seed, luck) == path(stages, done, seed, luck)
      and lines(early.stages, done, seed) == lines(stages, done, seed)
  }

  if path(stages, count, seed, luck).next is :ending(_) {
    ended_futures_stand_still(futures, count, stages.size, luck)
  }
}

proof fn ended_futures_stand_still(futures: Futures, count: Size, later: Size, luck: u32) {
  spec stages = futures.stages
  spec seed = futures.seed

  require count <= later <= stages.size, path(stages, count, seed, luck).next is :ending(_)

  claim path(stages, later, seed, luck).next == path(stages, count, seed, luck).next
  claim sums(stages, later, futures.fee_rate, seed, luck)
    == sums(stages, count, futures.fee_rate, seed, luck)

  if later > count {
    spec (index, way) = (later - 1, path(stages, later - 1, seed, luck))
    spec (more, skipped) =
      (lines_of(stages[index], index, seed), stages[index].steps.map(_ => false))
    spec before = sums(stages, index, futures.fee_rate, seed, luck)
    ended_futures_stand_still(futures, count, index, luck)
    prove path(stages, later, seed, luck).taken == way.taken + skipped
    model.lines_follow_on(
      Sums { fee_rate: futures.fee_rate },
      lines(stages, index, seed),
      way.taken,
      more,
      skipped,
      luck,
    )
    prove every done in 0..more.size + 1 { before.after_all(more, skipped, done, luck) == before }
  }
}

// How far going on comes out ahead in money, whether or not the case counts hardship.
spec fn money_lead(case: Case, sampling: Sampling) -> Int {
  futures_of(case, sampling.seed).average_keeps(sampling.futures) - offer_statement(case).keeps
}

// What the client has already paid never moves the comparison, in money or by worth.
pub proof fn paid_money_leaves_the_lead_alone(case: Case, sampling: Sampling) {
  spec unpaid = Case { ..case, terms: Terms { ..case.terms, already_paid: 0 } }

  claim money_lead(case, sampling) == money_lead(unpaid, sampling)
  claim true_lead(case, sampling) == true_lead(unpaid, sampling)

  spec (futures, paid) = (futures_of(case, sampling.seed), case.terms.already_paid)
  spec unpaid_futures = futures_of(unpaid, sampling.seed)

  the_average_follows(futures, unpaid_futures, Hardship {}, sampling.futures, paid, paid)
  the_average_follows(futures, unpaid_futures, case.hardship(), sampling.futures, paid, paid)
}

// An advance moves the comparison in money by a cent at most, if the offer and every future leave
// the client something at the same fee rate.
pub proof fn a_repaid_advance_leaves_the_lead_alone(case: Case, sampling: Sampling) {
  spec futures = futures_of(case, sampling.seed)
  spec unadvanced = Case { ..case, terms: Terms { ..case.terms, already_advanced: 0 } }

  require left_of_recovery(offer_statement(case)) > 0
  require every number in 0..sampling.futures {
    statement = futures.statement(number)
    futures.future(number).fee_rate == case.fee_rate
      and left_of_recovery(statement) > statement.cost_of_waiting
  }

  claim -1 <= money_lead(case, sampling) - money_lead(unadvanced, sampling) <= 1

  spec fresh = futures_of(unadvanced, sampling.seed)
  spec offer_change = offer_statement(unadvanced).keeps - offer_statement(case).keeps

  // The advance costs each future what it costs the offer, so it does the same to their average.
  prove every number in 0..sampling.futures {
    offer_change - 1
      <= fresh.statement(number).keeps - futures.statement(number).keeps
      <= offer_change + 1
  } by {
    ledger.a_repaid_advance_leaves_the_gap_alone(
      case.terms,
      case.offer,
      model.outcome(futures.future(number), case.yearly_discount),
    )
  }

  the_average_follows(
    futures,
    fresh,
    Hardship {},
    sampling.futures,
    offer_change - 1,
    offer_change + 1,
  )
}
