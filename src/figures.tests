import ./units { certain }

test "dollars are read to the cent" {
  expect read_dollars("$0") == 0
  expect read_dollars("$1250.5") == 1_250_50
  expect read_dollars("$10,000,000,000.00") == max_written
}

test "dollars that could be misread are refused" {
  text = each(
    "",
    "5",
    "$",
    "$-5",
    "$+5",
    "$1,25",
    "$,250",
    "$1234,567",
    "$.5",
    "$5.",
    "$1.005",
    "$5k",
    "$1e3",
    "$1.2.3",
    "$1.2,",
    "$10,000,000,000.01",
    "$99999999999999999999",
  )
  expect read_dollars(text) fails Mistake { .. }
}

test "written dollars read back the same" (cents: Amount) {
  if cents <= max_written { expect read_dollars(exact_dollars(cents)) == cents }
}

test "percentages are exact" {
  expect read_percent("100%") == certain
  expect read_percent("12.25%") * 10_000 == certain * 1225
  expect read_percent("33 1/3%") * 3 == certain
  expect read_percent("66 2/3%") * 3 == certain * 2
  expect read_percent(
    each("40", "0.4", "-1%", "100.01%", "100 1/3%", "1.5 1/3%", "33.333%")
  ) fails Mistake { .. }
}

test "hours become a fee, and months tenths" {
  expect read_hours("2.25", 300_00) == 675_00
  expect read_hours("10,000,000,000", max_written) fails Mistake { .. }
  expect read_months("1.5") == 15
}

test "a range is one amount, or two and perhaps a likely one" {
  expect read_range("$5", read_dollars) == Range.exactly(500)
  expect read_range("$5 to $9", read_dollars) == Range { low: 500, likely: none, high: 900 }
  expect read_range(each("$5 to $9, likely $6", "$5 to $9 likely $6"), read_dollars)
    == Range { low: 500, likely: 600, high: 900 }
  expect read_range(
    each("$9 to $5", "$5 to $9, likely $4", "$5 to", "$5 likely $5"),
    read_dollars,
  ) fails Mistake { .. }
}

expect exact_dollars(-1_234_50) == "-$1,234.50"
expect [dollars(-1_234_50), dollars(-49), dollars(99)] == ["-$1,235", "$0", "$1"]
expect [frequency(0, 9), frequency(1, 3), frequency(9, 9)] == ["0.0%", "33.3%", "100.0%"]
expect [frequency(1, 9999), frequency(9998, 9999)] == ["<0.1%", ">99.9%"]
