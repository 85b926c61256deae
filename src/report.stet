// Words the results for a lawyer and her client to read together.
import unicode { Align }
import unicode/wrapping
import ./breakdown { Breakdown }
import ./chart
import ./deductions { Deduction }
import ./figures { dollars, exact_dollars, frequency, months }
import ./lawsuit { Case }
import ./ledger
import ./reversals { Standing, tipping_points }
import ./risks { Risk }
import ./spread { Landmark }
import ./summary { Summary }
import ./tipping { Estimate, Scale, estimates, true_lead }
import ./trials { Sampling, average, offer_statement }
import ./units { max_stretch }
import ./weighing { Weighing, turning_point }

const text_width = 78.0

type Page { text: Text = "" }

fn Page.heading(edit self, title: Str) {
  if not @text.is_empty() { @text.add("\n") }
  @text.add("{title}\n")
}

fn Page.say(edit self, paragraph: Str) {
  for row in wrapping.at_spaces(paragraph, text_width, word => F64(word.char_count())) {
    @text.add("  {row}\n")
  }
}

fn Page.table(edit self, rows: [List<Text>], alignments: [Align]) {
  for row in unicode.format_table(rows, alignments).lines() { @text.add("  {row}\n") }
}

// Rounds up, so that an offer of this many dollars is enough.
fn offer_dollars(offer: Int) -> Text { dollars(offer.round_up(100)) }

fn offer_to_keep(case: Case, target: Int) -> Text {
  offer = ledger.break_even_offer(case.terms, case.fee_rate, target) else return "none"
  offer_dollars(offer)
}

// With no sampling error, even a tie can be called.
fn is_too_close(gap: Int, sampling_error: Int) -> Bool {
  sampling_error > 0 and gap.abs() <= sampling_error
}

fn verdict(gap: Int, sampling_error: Int) -> Text {
  if gap == 0 and sampling_error == 0 { return "The two come out even." }
  size = if gap.abs() < 100 { exact_dollars(gap.abs()) } else { dollars(gap.abs()) }
  if is_too_close(gap, sampling_error) {
    return "On average the two are too close to call: they're {size} apart, which is within the "
      + "sampling error."
  }

  "On average, {if gap > 0 { "going on" } else { "settling" }} comes out {size} ahead."
}

fn Page.comparison(edit self, case: Case, summary: Summary) {
  (settled, going_on) = (offer_statement(case).keeps, summary.average.keeps)
  futures = summary.futures
  delay = months(average(summary.tally.endings.sum(ending => ending.delay), futures))
  rows: List<List<Text>> = [
    ["The offer", dollars(case.offer)],
    ["Settling leaves the client", dollars(settled), "now, for certain"],
    ["Going on leaves the client", dollars(going_on), "on average, in {delay} months"],
    ["The break-even offer", offer_to_keep(case, going_on)],
  ]
  less = frequency(summary.spread.below_settling, futures)
  more = frequency(summary.spread.above_settling, futures)

  @heading("Settle or keep going")
  @table(rows, [:left, :right, :left])
  @text.add("\n")
  @say(verdict(going_on - settled, summary.spread.sampling_error))
  @say("Going on leaves less than settling in {less} of futures, and more in {more}.")
}

fn Page.risk(edit self, case: Case, summary: Summary) {
  (tally, futures) = (summary.tally, summary.futures)
  @heading("The risk of a loss")
  if tally.futures_with(:bill) == 0 {
    @say("Going on left the client with no bill to pay in any future played.")
  } else {
    paying = frequency(tally.futures_with(:bill), futures)
    @say("Going on leaves the client with a bill to pay in {paying} of futures.")
    if case.affordable_loss is some(limit) {
      often = frequency(tally.futures_with(:unaffordable_bill), futures)
      @say("In {often} of futures, it's above the {dollars(limit)} that the client can afford.")
    }

    @say("The largest bill in any future played is {dollars(tally.largest_bill)}.")
  }

  if tally.futures_with(:unpaid_lien) > 0 {
    short = frequency(tally.futures_with(:unpaid_lien), futures)
    @say("In {short} of futures, a recovery leaves part of the lien unpaid.")
  }

  settled = offer_statement(case)
  if settled.bill == 0 {
    @say("Settling leaves no bill to pay.")
  } else {
    warning = if Risk.unaffordable_bill.applies(case, settled) {
      ", which the client can't afford"
    } else {
      ""
    }

    @say("Settling leaves a bill of {dollars(settled.bill)}{warning}.")
  }

  unpaid = settled.unpaid_lien
  if unpaid > 0 {
    @say("Settling leaves {exact_dollars(unpaid)} of the lien unpaid, which may still be claimed.")
  }
}

fn Page.hardship(edit self, case: Case, sampling: Sampling, summary: Summary, weighing: Weighing) {
  (settled, going_on) = (offer_statement(case).keeps, summary.average.keeps)
  rows: List<List<Text>> = [
    ["", "Settling", "Going on (average)"],
    ["The client keeps", exact_dollars(settled), exact_dollars(going_on)],
    [
      "Hardship",
      exact_dollars(weighing.settling - settled),
      exact_dollars(weighing.going_on - going_on),
    ],
    ["Worth to the client", exact_dollars(weighing.settling), exact_dollars(weighing.going_on)],
  ]
  even = ledger.break_even_offer(case.terms, case.fee_rate, weighing.going_on, case.hardship())

  @heading("Counting the hardship of an unaffordable bill")
  @table(rows, [:left, :right, :right])
  @text.add("\n")
  @say(verdict(weighing.lead(), weighing.sampling_error))
  if even is some(offer) {
    @say("The break-even offer is {offer_dollars(offer)}.")
  } else {
    @say("No offer breaks even.")
  }

  @say("The sampling error is {dollars(weighing.sampling_error)} either way.")
  if turning_point(case, sampling) is some(count) {
    @say("The comparison turns where an unaffordable dollar counts as {exact_dollars(count)}.")
  } else {
    @say("The comparison doesn't turn between $1 and $10.")
  }
}

// Where futures tie, a tail holds more of them than its landmark's title says.
fn title_of(landmark: Landmark, summary: Summary) -> Text {
  side = landmark.side else return landmark.title
  share = frequency(summary.spread.tails[landmark], summary.futures)
  usual = frequency(min(landmark.percentile, 100 - landmark.percentile), 100)
  if share == usual { landmark.title } else { "{share} are at or {side}" }
}

fn Page.spread(edit self, case: Case, summary: Summary) {
  var rows: List<List<Text>> = [["", "Client keeps", "An offer to match it"]]
  for landmark in Landmark.all {
    kept = summary.spread.landmarks[Int(landmark)]
    rows.push([title_of(landmark, summary), dollars(kept), offer_to_keep(case, kept)])
  }

  @heading("The spread of what the client keeps by going on")
  @table(rows, [:left, :right, :right])
  @text.add("\n")
  @table(chart.rows(summary.spread.bands, offer_statement(case).keeps), [:right, :right, :left])
}

fn Page.endings(edit self, case: Case, summary: Summary) {
  var rows: List<List<Text>> = [["", "Futures", "Average kept", "Months"]]

  // Named endings come in the order of the case file, and then the one past its last stage.
  for at in List.filled_by(case.endings.size, at => (at + 1) % case.endings.size) {
    ending = summary.tally.endings[at]
    if ending.futures == 0 { continue }
    rows.push([
      case.endings[at],
      frequency(ending.futures, summary.futures),
      dollars(average(ending.keeps, ending.futures)),
      months(average(ending.delay, ending.futures)),
    ])
  }

  @heading("How the case ends")
  @table(rows, [:left, :right, :right, :right])
}

fn Page.statements(edit self, case: Case, summary: Summary) {
  (settled, going_on) = (Breakdown.of(offer_statement(case)), summary.average)
  var rows: List<List<Text>> = [
    ["", "Settling", "Going on (average)"],
    ["Recovery", exact_dollars(settled.recovery), exact_dollars(going_on.recovery)],
  ]
  for at, deduction in Deduction.all {
    (left, right) = (settled.deductions[at], going_on.deductions[at])
    if left != 0 or right != 0 {
      rows.push([deduction.title, exact_dollars(-left), exact_dollars(-right)])
    }
  }

  rows.push(["The client keeps", exact_dollars(settled.keeps), exact_dollars(going_on.keeps)])
  @heading("Where the money goes")
  @table(rows, [:left, :right, :right])
}

fn describe(estimate: Estimate) -> Text {
  if estimate.stage_name.is_empty() { return estimate.source.text }
  "{estimate.stage_name}: {estimate.source.text}"
}

fn describe_move(scale: Scale, percent: Int) -> Text {
  is_lower = scale.distance(percent) < 0
  match scale {
    :rate(_) => "{if is_lower { "down" } else { "up" }} to {percent}%"
    :amounts => "{(percent - 100).abs()}% {if is_lower { "lower" } else { "higher" }}"
  }
}

fn Page.reversals(
  edit self,
  case: Case,
  sampling: Sampling,
  standing: Standing,
  sampling_error: Int,
) {
  proved require standing.lead == true_lead(case, sampling)

  lead = standing.lead
  var points = List<(Estimate, Int)>(), safe = List<List<Text>>()
  in_order = estimates(case).sorted_by(estimate => estimate.source.line)
  for at, point in tipping_points(case, sampling, in_order, standing) {
    estimate = in_order[at]
    if point is some(percent) {
      points.push((estimate, percent))
    } else {
      safe.push(["line {estimate.source.line}", describe(estimate)])
    }
  }

  // Points of a rate and percents of an amount can't be compared, so rates come first.
  points.sort_by(((estimate, percent)) => {
    (estimate.scale == :amounts, estimate.scale.distance(percent).abs())
  })

  basis = if case.counts_hardship() { ", counting hardship" } else { "" }
  @heading("Which estimates could reverse the comparison{basis}")
  if is_too_close(lead, sampling_error) {
    @say("The two are too close to call, so luck may decide what's listed here.")
  }

  if points.is_empty() {
    @say("No estimate could by itself.")
  } else {
    other_side = if lead > 0 { "settling at least as good" } else { "going on better" }
    @say(
      "Any one of these changes would make {other_side} on average. Odds and rates come "
        + "first and then amounts, each with the smallest change at the top."
    )
    @text.add("\n")
    @table(
      points.map(((estimate, percent)) => {
        [describe_move(estimate.scale, percent), "line {estimate.source.line}", describe(estimate)]
      }),
      [:right, :left, :left],
    )
  }

  if not safe.is_empty() {
    @text.add("\n")
    @say(
      "These don't reverse it alone, with a rate anywhere from 0% to 100%, or an amount from "
        + "nothing to {max_stretch} times as much:"
    )
    @text.add("\n")
    @table(safe, [:left, :left])
  }
}

fn Page.caveats(edit self, sampling: Sampling, summary: Summary) {
  @heading("About these figures")
  @say(
    "They're only as good as the estimates. They come from {sampling.futures.with_commas()} "
      + "futures (seed {sampling.seed}), so the average has a sampling error of "
      + "{dollars(summary.spread.sampling_error)} either way, with 95% confidence."
  )
}

pub fn write(case: Case, sampling: Sampling) -> Text {
  summary = Summary(case, sampling)
  var page = Page {}
  if not case.title.is_empty() { page.heading(case.title) }
  page.comparison(case, summary)
  page.risk(case, summary)

  // The reversals follow the comparison by worth if there is one, and else the one in money.
  (lead, sampling_error) = if case.counts_hardship() {
    weighing = Weighing(case, sampling)
    page.hardship(case, sampling, summary, weighing)
    (weighing.lead(), weighing.sampling_error)
  } else {
    (summary.average.keeps - offer_statement(case).keeps, summary.spread.sampling_error)
  }

  page.spread(case, summary)
  page.endings(case, summary)
  page.statements(case, summary)
  page.reversals(
    case,
    sampling,
    Standing { lead, recovery: summary.average.recovery },
    sampling_error,
  )
  page.caveats(sampling, summary)
  page.text
}
