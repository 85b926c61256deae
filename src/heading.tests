import ./ledger { Terms }

fn read_text(text: Str) -> Heading { read(lines.split(text)) }

test "every setting is read" {
  heading = read_text("""
    case Roe v. Doe
    offer $50,000
    fee 25%
    fee is taken after costs
    hourly rate $150
    uncovered costs fall on the lawyer
    already paid $10
    already advanced $20
    can afford to lose $30
    waiting costs 5% a year
    """)
  expect heading.hourly_rate == 150_00
  expect heading.case == Case {
    title: "Roe v. Doe",
    offer: 50_000_00,
    fee_rate: 25 * 300,
    terms: Terms {
      fee_base: :after_costs,
      uncovered_costs: :lawyer,
      already_paid: 10_00,
      already_advanced: 20_00,
    },
    affordable_loss: 30_00,
    yearly_discount: 5 * 300,
    discount_source: Source { line: 10, text: "waiting costs 5% a year" },
  }
}

test "an offer and a fee agreement are required" {
  expect read_text(each("", "offer $5", "fee 0%")) fails Problem { line: none, .. }
  expect read_text("offer $5\nhourly rate $1").case.fee_rate == 0
}

test "a mistake is blamed on its line" {
  line = each(
    "offer $6",
    "offr $6",
    "fee is taken later",
    "uncovered costs fall on me",
    "waiting costs 5%",
    "already paid 5",
    "costs $5",
  )
  expect read_text("offer $5\nfee 0%\n{line}") fails Problem { line: some(3), .. }
}
