import ./casefile
import ./generated { any_case, any_case_text, with_hardship, with_lien }
import ./plain
import ./samples { keeps_of, statements_of }

// The report with each run of spaces and line breaks as one space.
fn words_of(case_text: Str, futures: Int = 100) -> Text {
  write(casefile.read(case_text), Sampling { futures }).words().list().join(" ")
}

test "a gap within the sampling error isn't called" {
  expect words_of("offer $50\nfee 0%\nstage a\naward $0 to $100").contains("too close to call")
  expect words_of("offer $50\nfee 0%\nstage a\naward $50").contains("The two come out even.")
  expect words_of("offer $50\nfee 0%\nstage a\naward $40").contains("settling comes out $10 ahead")
}

test "the break-even offer rounds up, and may be nothing or out of reach" {
  expect words_of("offer $5\nfee 0%\nstage a\naward $9.01").contains("break-even offer $10 ")
  expect words_of("offer $5\nfee 0%\nstage a\ncosts $9").contains("break-even offer $0 ")
  expect words_of("offer $5\nfee 100%\nstage a\nfee 0%\naward $9")
    .contains("break-even offer none ")
}

test "a loss is reported on either side" {
  words =
    words_of("offer $5\nfee 0%\nalready advanced $25\ncan afford to lose $10\nstage a\nowe $9")
  expect words.contains("a bill to pay in 100.0% of futures.")
  expect words.contains("The largest bill in any future played is $34.")
  expect words.contains("In 100.0% of futures, it's above the $10 that the client can afford.")
  expect words.contains("Settling leaves a bill of $20, which the client can't afford.")
}

test "the spread and the endings show how many futures were lost and won" {
  text = """
    offer $500
    fee 50%
    stage motion
      chance 50%
      months 2
      if no: owe $10
      if no: end as Lost
    stage trial
      chance 100%
      months 3
      award $2,000
      if no: end as Never
    """
  stages = casefile.read(text).stages
  lost = List
    .filled_by(100, number => plain.follow(stages, 0, 1, u32(number)))
    .count(future => future.recovery == 0)
  words = words_of(text)
  expect words.contains("Worst future played -$10 $0 {lost}.0% are at or below -$10 $0")
  expect words.contains(
    "{100 - lost}.0% are at or above $1,000 $2,000 Best future played $1,000 $2,000"
  )
  expect words.contains(
    "Months Lost {lost}.0% -$10 2.0 After trial {100 - lost}.0% $1,000 5.0 Where"
  )
}

// Reads each share in the spread as a client would, and counts the futures that it speaks of.
fn expect_true_shares(case: Case, sampling: Sampling) {
  (keeps, summary) = (keeps_of(case, sampling), Summary(case, sampling))
  var page = Page {}
  page.spread(case, summary)
  for (at, usual, usual_share, side) in [
    (1, "1 in 10", "10.0%", "below"),
    (2, "1 in 4", "25.0%", "below"),
    (4, "1 in 4", "25.0%", "above"),
    (5, "1 in 10", "10.0%", "above"),
  ] {
    amount = summary.spread.landmarks[at]
    count = keeps.count(kept => if side == "below" { kept <= amount } else { kept >= amount })
    share = frequency(count, keeps.size)
    how_many = if share == usual_share { "{usual} is" } else { "{share} are" }
    row = page.text.lines()[2 + at].words().list().join(" ")
    expect row.starts_with("{how_many} at or {side} {dollars(amount)} ")
  }
}

test "each share in the spread is true of the futures played" (size: u8, seed: u32, more: u8) {
  case = any_case(size % 4)
  expect_true_shares(case, Sampling { futures: 2 + Int(more), seed, engine: :plain })

  // This is enough for the lanes to sift them.
  expect_true_shares(case, Sampling { futures: 4200 + Int(more), seed, engine: :lanes })
}

test "the spread's shares go by the cent, and may be nearly all" {
  stage = each(
    "award $0 to $900,000",
    "award $5 to $5.30",
    "chance 99.97%\nif yes: award $5",
    "chance 10%\nif yes: award $5",
    "chance 25%\nif yes: costs $5",
  )
  sampling = Sampling { futures: 20_000, engine: each(:plain, :lanes) }
  expect_true_shares(casefile.read("offer $1\nfee 0%\nstage a\n{stage}"), sampling)
}

test "estimates are listed by how little they have to move" {
  stages = "fee 0%\nstage a\ncosts $200\nowe $1\naward $1,000\nkeep 80%"
  expect words_of("offer $499\n{stages}").contains(
    "settling at least as good on average. Odds and rates come first and then amounts, each with "
      + "the smallest change at the top. down to 70% line 7 a: keep 80% "
      + "13% lower line 6 a: award $1,000 50% higher line 4 a: costs $200 These don't"
  )
  expect words_of("offer $699\n{stages}").contains("would make going on better")
  expect words_of("offer $699\n{stages}").contains("up to 91% line 7")
  expect words_of("offer $699\n{stages}").contains("as much: line 5 a: owe $1 About")
  expect words_of("offer $9,000\n{stages}").contains("No estimate could by itself.")
}

test "a bill that's too small to reverse it in money can by its hardship" {
  terms = "offer $0\nfee 0%\ncan afford to lose $100\n"
  stages = "stage a\nchance 50%\nif yes: award $1,000\nif no: owe $100"
  expect words_of(terms + stages).contains("as much: line 7 a: if no: owe $100 About")

  // 45 of these futures win, and the other 55 would each cost $172 and a hardship of $648.
  words = words_of("{terms}an unaffordable dollar counts as $10\n{stages}")
  expect words.contains("could reverse the comparison, counting hardship Any one")
  expect words.contains(" 72% higher line 8 a: if no: owe $100 ")
}

const luck_warning = "The two are too close to call, so luck may decide what's listed here."

test "the reversals start with a warning just if the verdict is too close to call" {
  // The offers run from well below the average to well above it, by way of a tie.
  stage = each("award $0 to $100", "award $50", "award $49.99 to $50.01")
  offer = exact_dollars(each(0, 40, 45, 50, 55, 60, 900) * 100 + each(0, 1))
  words = words_of("offer {offer}\nfee 0%\nstage a\n{stage}")
  is_close = words.contains("On average the two are too close to call")
  expect words.contains("could reverse the comparison {luck_warning} ") == is_close
  expect words.count(luck_warning) == Int(is_close)
}

test "with hardship, the warning goes by worth and by its own sampling error" {
  // 45 of these futures win. In money that's $340, give or take $118, and in worth it's -$155, give
  // or take $207.
  terms = "fee 0%\ncan afford to lose $100\nan unaffordable dollar counts as $10\n"
  stages = "stage a\nchance 50%\nif yes: award $1,000\nif no: owe $200"
  close_in_worth = words_of("offer $0\n{terms}{stages}")
  expect close_in_worth.contains("going on comes out $340 ahead")
  expect close_in_worth.contains("counting hardship {luck_warning} ")

  close_in_money = words_of("offer $300\n{terms}{stages}")
  expect close_in_money.contains("too close to call: they're $40 apart")
  expect close_in_money.contains("settling comes out $455 ahead")
  expect not close_in_money.contains(luck_warning)
}

test "the hardship's table has all its rows, and its break-even offer rounds up or is out of reach" {
  terms = "can afford to lose $0\nan unaffordable dollar counts as $3\nstage a\nfee 0%\n"
  expect words_of("offer $9.01\nfee 0%\n{terms}award $9.01").contains(
    "The client keeps $9.01 $9.01 Hardship $0.00 $0.00 Worth to the client $9.01 $9.01 "
      + "The two come out even. The break-even offer is $10. The sampling error is $0 either way."
  )
  expect words_of("offer $5\nfee 0%\n{terms}costs $9").contains("The break-even offer is $0.")
  expect words_of("offer $5\nfee 100%\n{terms}award $9")
    .contains("ahead. No offer breaks even. The")
}

// The report without the text from one heading up to another.
fn without(report: Str, first: Str, next: Str) -> Text {
  (before, some(rest)) = report.cut_text(first) else panic("no {first} in:\n{report}")
  before + (rest.cut_text(next).1 else panic("no {next} in:\n{report}"))
}

test "counting hardship changes no section but its own and the reversals" (size: u8, seed: u32) {
  (case, sampling) = (with_hardship(any_case(size % 3)), Sampling { futures: 5, seed })
  [by_worth, in_money] = [case, Case { ..case, unaffordable_dollar: none }].map(version => {
    without(write(version, sampling), "Which estimates could", "About these figures")
  }) else panic("there are two")

  expect without(by_worth, "Counting the hardship", "The spread of")
    == in_money.replace("The spread of", "")
}

test "a cost of waiting that's written as 0% is an estimate like any other" {
  // At 1% a year, $100,000 in three years is worth $97,059.
  text = "offer $99,000\nfee 0%\nwaiting costs 0% a year\nstage trial\nmonths 36\naward $100,000"
  expect words_of(text).contains("up to 1% line 3 waiting costs 0% a year")
}

const estimate_words: List<Text> = ["chance", "costs", "hours", "months", "award", "keep", "owe"]

// This goes by the file's own text, and not by the case that was read from it.
fn states_an_estimate(line: Str) -> Bool {
  said = (line.cut(':').1 else line).trim()
  said.starts_with("waiting costs") or estimate_words.any(word => said.starts_with("{word} "))
}

test "every estimate in the file is listed once, and no fact is" (size: u8) {
  text = any_case_text(size % 2)
  words = words_of(text, futures: 2)
  for index, line in text.lines() {
    expect (line, words.count(" line {index + 1} ")) == (line, Int(states_an_estimate(line)))
  }
}

test "the lien's row is left out if nothing is paid on it on either side" {
  expect not words_of("offer $0\nfee 0%\nlien $9\nstage a\ncosts $5").contains("Lien")
  expect words_of("offer $20\nfee 0%\nlien $9\nstage a\ncosts $5\nowe $1")
    .contains("advanced $0.00 -$5.00 Lien -$9.00 $0.00 Owed to the other side")
}

test "a lien of $0 leaves the report as it is" (size: u8) {
  (text, blank) = (any_case_text(size % 2), "# This keeps the lines' numbers.")
  expect words_of("lien $0\n{text}", futures: 5) == words_of("{blank}\n{text}", futures: 5)
}

test "worth and its break-even offer count the lien" {
  // Going on leaves a bill of $400, which is worth -$1,000. An offer of $900 would too.
  terms = "already advanced $800\nlien $500\ncan afford to lose $100\n"
    + "an unaffordable dollar counts as $3"
  words = words_of("offer $2,000\nfee 0%\n{terms}\nstage a\naward $1,000\ncosts $100")
  expect words.contains("Worth to the client $700.00 -$1,000.00")
  expect words.contains("The break-even offer is $900.")
}

// Reads the section on risk as a client would, and checks it against each closing statement.
fn expect_unpaid_lien_is_told(case: Case, sampling: Sampling) {
  owed = case.terms.lien else 0
  short = statements_of(case, Sampling { ..sampling, engine: :plain })
    .count(statement => statement.recovery > 0 and statement.lien != owed)

  var page = Page {}
  page.risk(case, Summary(case, sampling))
  words = page.text.words().list().join(" ")
  (share, unpaid) = (frequency(short, sampling.futures), owed - offer_statement(case).lien)
  (going_on, settling) = (short > 0, case.offer > 0 and unpaid > 0)
  expect words.count(" lien ") == Int(going_on) + Int(settling)
  expect going_on == words.contains(
    "In {share} of futures, a recovery leaves part of the lien unpaid. Settling leaves "
  )
  expect settling == words.ends_with(
    ". Settling leaves {exact_dollars(unpaid)} of the lien unpaid, which may still be claimed."
  )
}

test "no recovery leaves a lien unpaid without the report saying so" (size: u8, seed: u32) {
  case = with_lien(any_case(size % 3))
  expect_unpaid_lien_is_told(case, Sampling { futures: 50, seed })
  expect_unpaid_lien_is_told(Case { ..case, offer: 0 }, Sampling { futures: 2, seed })
}

// This is enough futures for the lanes to count them.
test "an unpaid lien is reported rightly if a recovery is nothing, a cent, or a cent short" {
  case = casefile.read("""
    offer {each("$0", "$0.01", "$99.98", "$100")}
    fee {each("25%", "100%")}
    lien {each("$0", "$75")}
    stage trial
      chance 50%
      if yes: award $99.95 to $100.05
      if no: award $0 to $0.02
    """)
  expect_unpaid_lien_is_told(case, Sampling { futures: 6000 })
}
