import ./ledger { Terms }

fn read_text(text: Str) -> Heading { read(lines.split(text)) }

test "every setting is read" {
  heading = read_text("""
    case Roe v. Doe
    offer $50,000
    fee 25%
    fee is taken after costs
    hourly rate $150
    uncovered costs fall on the lawyer
    already paid $10
    already advanced $20
    can afford to lose $30
    waiting costs 5% a year
    an unaffordable dollar counts as $2.50
    lien $1,040.05
    """)
  expect heading.hourly_rate == 150_00
  expect heading.case == Case {
    title: "Roe v. Doe",
    offer: 50_000_00,
    fee_rate: 25 * 300,
    terms: Terms {
      fee_base: :after_costs,
      uncovered_costs: :lawyer,
      already_paid: 10_00,
      already_advanced: 20_00,
      lien: 1_040_05,
    },
    affordable_loss: 30_00,
    unaffordable_dollar: 2_50,
    yearly_discount: 5 * 300,
    discount_source: Source { line: 10, text: "waiting costs 5% a year" },
  }
}

test "an offer and a fee agreement are required" {
  expect read_text(each("", "offer $5", "fee 0%")) fails Problem { line: none, .. }
  expect read_text("offer $5\nhourly rate $1").case.fee_rate == 0
}

test "a mistake is blamed on its line" {
  line = each(
    "offer $6",
    "offr $6",
    "fee is taken later",
    "uncovered costs fall on me",
    "waiting costs 5%",
    "already paid 5",
    "costs $5",
  )
  expect read_text("offer $5\nfee 0%\n{line}") fails Problem { line: some(3), .. }
}

const counts_as = "an unaffordable dollar counts as"

test "the count runs from $1 to $10, above or below what's affordable" {
  (written, count) = each(("$1", 1_00), ("$1.01", 1_01), ("$10.00", 10_00))
  (line, limit) = ("{counts_as} {written}", "can afford to lose $0")
  terms = each("{line}\n{limit}", "{limit}\n{line}")
  expect read_text("offer $5\nfee 0%\n{terms}").case.hardship().count == count
}

test "a count that isn't dollars from $1 to $10 is refused on its line" {
  written = each("$0", "$0.99", "$10.01", "$1,000,000", "$2.505", "3", "-$3", "")
  expect read_text("offer $5\n{counts_as} {written}\nfee 0%\ncan afford to lose $0") fails Problem {
    line: some(2),
    ..,
  }
}

test "a count is refused if it's the second, or has nothing affordable to go by" {
  expect read_text(
    "offer $5\nfee 0%\ncan afford to lose $0\n{counts_as} $3\n{counts_as} $3"
  ) fails Problem { line: some(5), .. }
  expect read_text("offer $5\n\n{counts_as} $1\nfee 0%") fails Problem { line: some(3), .. }
}

test "a lien is one amount, written like the offer's" {
  written = each("", "5", "-$5", "$5.005", "30%", "$5 to $9", "$5 $9", "$10,000,000,000.01")
  expect read_text("offer $5\nlien {written}\nfee 0%") fails Problem { line: some(2), .. }
}
