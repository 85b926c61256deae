// Reads the top of a case file: the offer, the fee agreement, what has been spent and any lien.
import ./figures { Mistake, read_dollars, read_percent }
import ./hardship { Count }
import ./lawsuit { Case, Source }
import ./lines { Problem, after, at_line }
import ./units { Amount }

// The first keyword that fits is used, so "fee" comes after those that start with it.
table Setting      | keyword: Str {
  title            | "case"
  offer            | "offer"
  fee_base         | "fee is taken"
  fee              | "fee"
  hourly_rate      | "hourly rate"
  uncovered_costs  | "uncovered costs fall on"
  already_paid     | "already paid"
  already_advanced | "already advanced"
  affordable_loss  | "can afford to lose"
  discount         | "waiting costs"
  count            | "an unaffordable dollar counts as"
  lien             | "lien"
}

// The case has no stages yet.
pub data Heading { case: Case = Case {}, hourly_rate: Amount? = none }

fn Heading.set(edit self, setting: Setting, value: Str, source: Source) {
  match setting {
    :title => @case.title = value
    :offer => @case.offer = read_dollars(value)
    :fee => @case.fee_rate = read_percent(value)
    :hourly_rate => @hourly_rate = read_dollars(value)
    :already_paid => @case.terms.already_paid = read_dollars(value)
    :already_advanced => @case.terms.already_advanced = read_dollars(value)
    :lien => @case.terms.lien = read_dollars(value)
    :affordable_loss => @case.affordable_loss = read_dollars(value)
    :count => @case.unaffordable_dollar = Count.of(read_dollars(value))
      else fail Mistake { message: "an unaffordable dollar counts as $1 to $10, and not {value}" }
    :fee_base => @case.terms.fee_base = match value {
      "before costs" => :before_costs
      "after costs" => :after_costs
      else => fail Mistake { message: "the fee is taken \"before costs\" or \"after costs\"" }
    }
    :uncovered_costs => @case.terms.uncovered_costs = match value {
      "client" | "the client" => :client
      "lawyer" | "the lawyer" => :lawyer
      else => fail Mistake { message: "uncovered costs fall on \"the client\" or \"the lawyer\"" }
    }
    :discount => {
      rate = value.strip_suffix(" a year")
        else fail Mistake { message: "write this as in \"waiting costs 5% a year\"" }
      @case.yearly_discount = read_percent(rate)
      @case.discount_source = source
    }
  }
}

fn find_setting(text: Str) -> (Setting, Str) {
  for setting in Setting.all {
    if after(text, setting.keyword) is some(value) { return (setting, value) }
  }

  keywords = Setting.all.map(setting => setting.keyword).join(", ")
  fail Mistake { message: "before the first stage, a line starts with one of: {keywords}" }
}

pub fn read(sources: [Source]) -> Heading {
  var heading = Heading {}, seen = List<Setting>()
  for source in sources {
    at_line(source, () => {
      (setting, value) = find_setting(source.text)
      if seen.has(setting) {
        fail Mistake { message: "\"{setting.keyword}\" is given twice" }
      }

      seen.push(setting)
      heading.set(setting, value, source)
    })
  }

  if seen.find(:count) is some(at) and not seen.has(:affordable_loss) {
    fail Problem {
      line: sources[at].line,
      message: "this needs to know what's affordable: add a line such as "
        + "\"can afford to lose $15,000\" before the first stage",
    }
  }

  if not seen.has(:offer) {
    fail Problem { line: none, message: "there's no offer: add a line such as \"offer $50,000\"" }
  }

  if not seen.has(:fee) and not seen.has(:hourly_rate) {
    fail Problem {
      line: none,
      message: "there's no fee agreement: add \"fee 33 1/3%\", \"hourly rate $300\" or both",
    }
  }

  heading
}
