import ./casefile
import ./exact
import ./figures { exact_dollars, months }
import ./generated { any_case }
import ./ledger
import ./samples { rivera_text }

fn lead_of(case: Case, sampling: Sampling) -> Int {
  average_worth(case, sampling) - offer_worth(case)
}

fn tipping_points(text: Str, futures: Int = 2) -> List<Int?> {
  (case, sampling) = (casefile.read(text), Sampling { futures })
  lead = lead_of(case, sampling)
  estimates(case).map(estimate => tipping_point(case, sampling, estimate, lead))
}

test "amounts and rates tip where arithmetic says, and a tie counts for settling" {
  // Going on leaves $1,000 * 80% - $200 - $1 = $599.
  stages = "fee 0%\nstage a\naward $1,000\nkeep 80%\ncosts $200\nowe $1\ncap $5,000\nfee 0%"
  expect tipping_points("offer $499\n{stages}") == [87, 70, 150, none]
  expect tipping_points("offer $699\n{stages}") == [113, 91, 49, none]
}

test "a chance tips where it makes the gamble worth the offer" {
  [chance, _] = tipping_points(
    "offer $305\nfee 0%\nstage a\nchance 60%\nif yes: award $1,000",
    50_000,
  ) else panic("there are two estimates")
  expect chance == 30
}

test "a delay and the cost of waiting can tip it" {
  // $121 is worth $100 after two years at 10%, or one at 21%.
  expect tipping_points(
    "offer $100.01\nfee 0%\nwaiting costs 10% a year\nstage a\nmonths 12\naward $121"
  ) == [200, 90, 21]
}

test "a rate between whole percents can tip at the one next to it" {
  expect tipping_points("offer $124\nfee 0%\nstage a\naward $1,000\nkeep 12.5%")[1] == 12
  expect tipping_points("offer $126\nfee 0%\nstage a\naward $1,000\nkeep 12.5%")[1] == 13
}

test "a cap that bends the line doesn't hide the point" {
  expect tipping_points("offer $99\nfee 0%\nstage a\naward $1,000\ncap $100") == [9]
}

test "the largest case can be stretched" {
  most = "$10,000,000,000"
  expect tipping_points("offer {most}\nfee 0%\nstage a\naward {most}\ncosts {most}") == [201, none]
}

test "an amount tips where a scan of every percent says" (size: u8, which: u8) {
  (case, sampling) = (any_case(size % 3), Sampling { futures: 4 })
  amounts = estimates(case).filter(estimate => estimate.scale == :amounts)
  if amounts.is_empty() { return }
  estimate = amounts[Int(which) % amounts.size]

  // An offer that's close to even gives most estimates a point to find.
  going_on = average_worth(case, sampling)
  close = Case {
    ..case,
    offer: Int(ledger.break_even_offer(case.terms, case.fee_rate, going_on) else 0) * 9 / 10,
  }

  lead = lead_of(close, sampling)
  scanned = List
    .filled_by(301, percent => percent)
    .filter(percent => reverses(lead, lead_at(close, sampling, estimate.place, percent)))
    .min_by(percent => (percent - 100).abs())
  expect tipping_point(close, sampling, estimate, lead) == scanned
}

test "writing a reported rate into the case file reverses it, and one point less far doesn't" {
  text = rivera_text()
  (case, sampling) = (casefile.read(text), Sampling { futures: 1000 })
  lead = lead_of(case, sampling)
  var checked = 0
  for estimate in estimates(case) {
    :rate(rate) = estimate.scale else continue
    point = tipping_point(case, sampling, estimate, lead) else continue
    for percent in [point, point - estimate.scale.distance(point).sign()] {
      var rows = text.lines().map(row => Text(row))
      rows[estimate.source.line - 1] = estimate.source.text.replace("{rate / 300}%", "{percent}%")
      edited = lead_of(casefile.read(rows.join("\n")), sampling)
      expect ((edited > 0) != (lead > 0)) == (percent == point)
    }

    checked += 1
  }

  expect checked >= 5
}

// With no rounding, a moved number would be `written * percent / 100`.
test "a delay is moved to the last tenth that isn't beyond the change that's named" (
  tenths: [u8; 3],
) {
  [low, likely, high] = tenths.map(number => Int(number)).sorted() else panic("there are three")
  range = "{months(low)} to {months(high)}, likely {months(likely)}"
  case = casefile.read("offer $1\nfee 0%\nstage a\nmonths {range}")
  for percent in 0..=300 {
    :add(_, tried) =
      moved(case, :step(0, 0), percent).stages[0].steps[0].action else panic("it's still a delay")
    expect tried.likely is not none
    for (written, got) in [(low, tried.low), (likely, tried.likely else 0), (high, tried.high)] {
      short_by = (written * percent - got * 100) * (percent - 100).sign()
      expect 0 <= short_by < 100 and (percent != 100 or got == written)
    }
  }
}

// What $100,000 is worth today at 12% a year, in cents, after a delay that isn't rounded.
fn worth_after(tenths: F64) -> F64 { 10_000_000.0 * (1.12).pow(-tenths / 120.0) }

test "a listed change to a delay reverses the comparison when it's made exactly" {
  (tenths, margin) = (each(1, 3, 10, 25, 77), each(-900_00, -80_00, -3_00, 3_00, 80_00, 900_00))
  offer = exact.whole(worth_after(F64(tenths)).round()) + margin
  terms = "offer {exact_dollars(offer)}\nfee 0%\nwaiting costs 12% a year"
  percent =
    tipping_points("{terms}\nstage a\nmonths {months(tenths)}\naward $100,000")[0] else return
  expect (worth_after(F64(tenths * percent) / 100.0) > F64(offer)) == (margin > 0)
}
