// Dollars, percentages and ranges, as people write them.
import ./dice { Range }
import ./units { Amount, Rate, max_written, one_percent }

// The ways in which a well-formed line or stage can turn out to do nothing.
pub type Idle = never_used | nothing_to_cut | unused_chance | unreached_stage

// `idle` is none for any other kind of mistake.
pub data Mistake { message: Text, idle: Idle? = none }

// Reads "1,250.5" as a count of units of the last of `places` decimal places. It's none for a
// comma that's out of place, since "1,25" may well have meant 1.25.
fn read_number(text: Str, places: Int) -> Int? {
  (whole, fraction) = text.cut('.')
  groups = whole.split(',').list()
  if groups.size > 1 {
    if not 1 <= groups[0].size <= 3 or groups[1..].any(group => group.size != 3) { return none }
  }

  decimals = fraction else ""
  if whole.is_empty() or fraction == "" or decimals.size > places { return none }
  "{whole.replace(",", "")}{decimals.pad_end(places, '0')}".parse_digits(10)
}

// Reads a number that counts in `places` decimal places. `example` shows what was expected.
fn read_amount(text: Str, digits: Str?, places: Int, example: Str) -> Amount {
  number = read_number(digits else "", places)
    else fail Mistake { message: "expected {example}, but found \"{text}\"" }
  if number > max_written { fail Mistake { message: "{text} is too large" } }
  number
}

pub fn read_dollars(text: Str) -> Amount {
  read_amount(text, text.strip_prefix("$"), 2, "dollars such as $1,250 or $99.50")
}

// In tenths of a month.
pub fn read_months(text: Str) -> Amount { read_amount(text, text, 1, "months such as 6 or 1.5") }

// The fee for this many hours, rounded down to a cent.
pub fn read_hours(text: Str, hourly_rate: Amount) -> Amount {
  hundredths = read_amount(text, text, 2, "hours such as 40 or 2.25")
  fee = i128(hundredths) * hourly_rate / 100
  if fee > max_written {
    fail Mistake { message: "the fee for {text} hours is too large" }
  }

  Int(fee)
}

fn parse_percent(text: Str) -> Rate? {
  number = try text.strip_suffix("%")
  (whole, fraction) = number.cut(' ')
  hundredths = try read_number(whole, 2)
  thirds = match fraction {
    none => 0
    some("1/3") if hundredths % 100 == 0 => 1
    some("2/3") if hundredths % 100 == 0 => 2
    else => return none
  }

  if hundredths > 100 * 100 { return none }
  Rate.of((hundredths * one_percent) / 100 + thirds * one_percent / 3)
}

pub fn read_percent(text: Str) -> Rate {
  parse_percent(text) else fail Mistake {
    message: "expected 0% to 100%, such as 40%, 12.5% or 33 1/3%, but found \"{text}\"",
  }
}

// Reads "A", "A to B" or "A to B, likely C".
pub fn read_range(text: Str, read_one: fn(Str) -> Amount fails Mistake) -> Range {
  (first, some(rest)) = text.cut_text(" to ") else return Range.exactly(read_one(text))
  (last, middle) = rest.cut_text(" likely ")
  low = read_one(first)
  high = read_one(if middle is none { last } else { last.trim_suffix(",") })
  if low > high {
    fail Mistake { message: "a range goes from its low end to its high end" }
  }

  likely = read_one(middle else return Range { low, likely: none, high })
  if not low <= likely <= high {
    fail Mistake { message: "the likely value is outside its range" }
  }

  Range { low, likely, high }
}

// Writes cents as "-1234.50".
pub fn decimal(cents: Int) -> Text { Decimal2.units(cents).text() }

type Decimal2 = Decimal(2)

// Writes cents as "-$1,234.50".
pub fn exact_dollars(cents: Int) -> Text {
  "{if cents < 0 { "-" } else { "" }}${decimal(cents.abs()).with_commas()}"
}

// Writes cents to the nearest dollar.
pub fn dollars(cents: Int) -> Text {
  rounded = (cents.abs() + 50) / 100
  "{if cents < 0 and rounded > 0 { "-" } else { "" }}${rounded.with_commas()}"
}

pub fn months(tenths: Int) -> Text { "{tenths / 10}.{tenths % 10}" }

// Writes a count as a percentage. Something that can happen is never 0.0%, and something that can
// fail to is never 100.0%.
pub fn frequency(count: Int, out_of: Int) -> Text {
  require 0 <= count <= out_of, out_of > 0

  tenths = (count * 2000 + out_of) / (2 * out_of)
  if tenths == 0 and count > 0 { return "<0.1%" }
  if tenths == 1000 and count < out_of { return ">99.9%" }
  "{tenths / 10}.{tenths % 10}%"
}
