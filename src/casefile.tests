import sim
import ./lawsuit { Future }
import ./plain
import ./samples { read_stages }

test "every kind of line does what it says" {
  case = read_stages("""
    issue expert
      chance 0%
    stage motion
      if expert: chance 0%
      otherwise: chance 100%
      costs $10
      if yes: go to trial
    stage skipped
      costs $1,000
    stage trial
      hours 1.5
      months 7.5
      fee 40%
      if motion and not expert: award $500
      if skipped: award $9,000
      keep 50%
      award $100
      cap $300
      owe $4
      end as Won
    """)
  expect case.endings == ["After trial", "Won"]
  expect plain.follow(case.stages, 0, 1, 0) == Future {
    recovery: 300_00,
    costs: 10_00,
    hourly_fees: 300_00,
    owed_to_other_side: 4_00,
    delay: 75,
    fee_rate: 40 * 300,
    ending: 1,
  }
}

test "endings with the same name are one" {
  case = read_stages("stage a\nchance 5%\nif no: end as Lost\nstage b\nif a: end as Lost\nend")
  expect case.endings == ["After b", "Lost", "Ended at b"]
}

test "a stage's chance decides its answer even from below a way out" {
  case = read_stages("stage a\nif no: end as Lost\nchance 0%")
  expect case.endings[plain.follow(case.stages, 0, 1, 0).ending] == "Lost"
}

table Refused    | stages: Str                                    | line: Int | message: Str {
  verb           | "stage a\ncost $5"                             | 4         | "starts with one of"
  colon          | "stage a\nif a end"                            | 4         | "colon"
  same_name      | "stage a\nstage A"                             | 4         | "already a name"
  own_answer     | "stage a\nif yes: chance 5%"                   | 4         | "its own answer"
  spare_chance   | "stage a\nchance 5%\nchance 6%"                | 5         | "never used"
  spare_exit     | "stage a\nend\nend"                            | 5         | "never used"
  missing_chance | "issue i\nchance 5%\nstage a\nif i: chance 5%" | 5         | "a last chance"
  no_question    | "stage a\nif no: end"                          | 3         | "needs a chance"
  empty_issue    | "issue i\nstage a"                             | 3         | "needs a chance"
  busy_issue     | "issue i\ncosts $5\nstage a"                   | 4         | "only has chances"
  late_issue     | "stage a\nissue i"                             | 4         | "issues come before"
  in_a_circle    | "stage a\ngo to a"                             | 4         | "a later stage"
  nowhere        | "stage a\ngo to b"                             | 4         | "no stage is named"
  unreachable    | "stage a\ngo to c\nstage b\nstage c"           | 5         | "never reaches"
  ending         | "stage a\nend as"                              | 4         | "a name for this ending"
  otherwise      | "stage a\notherwise: award $5"                 | 4         | "if not"
  too_much       | "stage a\nowe $10,000,000,000\nowe $0.01"      | 5         | "$10 billion"
  too_long       | "stage a\nmonths 12,000\nmonths 0.1"           | 5         | "1,000 years"
}

test "a mistake is explained on its line" {
  refused = each(Refused.all)
  _ = read_stages(refused.stages) catch problem {
    expect problem.line == refused.line
    expect problem.message.contains(refused.message)
    return
  }

  expect false
}

test "a case needs a stage, and hours need a rate" {
  expect read_stages("issue i\nchance 5%") fails Problem { line: none, .. }
  expect read("offer $1\nfee 5%\nstage a\nhours 2") fails Problem { line: some(4), .. }
}

// What a condition in the stage `trial` can ask about, and the ways to write it.
table Question | yes: Str | no: Str {
  issue        | "fault"  | "not fault"
  earlier      | "motion" | "not Motion"
  own          | "yes"    | "no"
}

data Ask { question: Question, wants_yes: Bool }
data Line { asks: List<Ask>, is_exit: Bool, text: Text }

fn Ask.words(self) -> Str {
  if @question == :own and Sim.below(3) == 0 {
    return if @wants_yes { "trial" } else { "not trial" }
  }

  if @wants_yes { @question.yes } else { @question.no }
}

const amounts: List<Text> = [
  "costs $1", "hours 1", "months 1", "fee 9%", "award $50", "keep 50%", "cap $7", "owe $1",
]

// Up to three questions, which may repeat.
fn any_asks() -> List<Ask> {
  List.filled_by(Sim.below(4), _ => {
    Ask { question: sim.one_of(Question.all), wants_yes: Sim.below(2) == 0 }
  })
}

fn write_if(asks: [Ask]) -> Text {
  if asks.is_empty() { return "" }
  "if {asks.map(ask => Text(ask.words())).join(" and ")}: "
}

// Amounts and ways out in any order, but with no way out below one that always applies.
fn any_lines(count: Size) -> List<Line> {
  var drawn = List<Line>()
  for _ in 0..count {
    asks = any_asks()
    is_exit = Sim.below(2) == 0 and not drawn.any(line => line.is_exit and line.asks.is_empty())
    action: Text = if is_exit { sim.one_of(["end", "go to appeal"]) } else { sim.one_of(amounts) }
    condition: Text = if asks.is_empty() and is_exit {
      sim.one_of(["", "otherwise: "])
    } else {
      write_if(asks)
    }

    drawn.push(Line { asks, is_exit, text: "{condition}{action}" })
  }

  drawn
}

const first_trial_line = 13

// `answers` are by Question. The jump that's never taken lets the trial end every future.
fn read_trial(body: [Line], answers: [Bool; 3]) -> Case {
  chances = answers.map(is_yes => if is_yes { 100 } else { 0 })
  read_stages("""
    issue fault
      chance {chances[0]}%
    issue remand
      chance 0%
    stage motion
      chance {chances[1]}%
      award $100
      if remand: go to appeal
    stage trial
      chance {chances[2]}%
    {body.map(line => line.text).join("\n")}
    stage appeal
      costs $1,000
      if fault and motion and trial: owe $1
    """)
}

test "just unused lines, stray otherwises and amounts that a way out may cut off are refused" (
  size: u8,
  answers: [Bool; 3],
) {
  for _ in 0..10 {
    body = any_lines(2 + size % 5)
    var mistakes = List<(Int, Text)>()
    for at, line in body {
      if line.text.starts_with("otherwise")
          and body[..at].last_where(above => not above.asks.is_empty())?.is_exit == false {
        mistakes.push((first_trial_line + at, "can't answer the \"if\""))
      }

      ways_out = body[..at].filter(above => line.is_exit and above.is_exit)
      if is_never_used(line.asks, ways_out.map(above => above.asks)) {
        mistakes.push((first_trial_line + at, "this is never used"))
      }

      opposites = line.asks.map(ask => Ask { ..ask, wants_yes: not ask.wants_yes })
      if not line.is_exit
          and body[..at].any(
            above => above.is_exit and not above.asks.any(ask => opposites.has(ask))
          ) {
        mistakes.push((first_trial_line + at, "move this line above the way out"))
      }
    }

    _ = read_trial(body, answers) catch problem {
      (line, message) = mistakes.first() else panic("{problem}")
      expect problem.line == line
      expect problem.message.contains(message)
      continue
    }

    expect mistakes.is_empty()
  }
}

test "no future takes anything from below the way out that it took" (size: u8, answers: [Bool; 3]) {
  for _ in 0..10 {
    body = any_lines(2 + size % 5)
    whole = read_trial(body, answers) catch _ { continue }
    taken = body.find_where(line => {
      line.is_exit and line.asks.all(ask => answers[Int(ask.question)] == ask.wants_yes)
    }) else continue

    cut_off = read_trial(body[..taken + 1], answers)
    expect plain.follow(whole.stages, 0, 1, 0) == plain.follow(cut_off.stages, 0, 1, 0)
  }
}

// Of the eight ways to answer the three questions, those that meet the condition.
fn futures_meeting(asks: [Ask]) -> List<Int> {
  List
    .filled_by(8, yeses => yeses)
    .filter(yeses => asks.all(ask => ((yeses >> Int(ask.question)) & 1 == 1) == ask.wants_yes))
}

// Whether no future meets the condition, or one of the lines `above` takes all those that do.
fn is_never_used(asks: [Ask], above: [List<Ask>]) -> Bool {
  futures = futures_meeting(asks)
  futures.is_empty()
    or above.any(other => futures.all(future => futures_meeting(other).has(future)))
}

type Kind = amount | chance | way_out

test "a line is refused just if no future meets it, or one line above takes all that do" (
  size: u8,
) {
  for kind in Kind.all {
    // A chance can't ask for its own answer, and the last one has no condition.
    var conditions = List.filled_by(1 + size % 5, _ => {
      any_asks().filter(ask => kind != :chance or ask.question != :own)
    })

    if kind == :chance { conditions.push([]) }
    var body = "", unused = List<Int>()
    for at, asks in conditions {
      action: Text = match kind {
        :amount => sim.one_of(amounts)
        :chance => "chance 50%"
        :way_out => sim.one_of(["end", "go to appeal"])
      }

      body.add("{write_if(asks)}{action}\n")

      // Every amount that applies is used, so one never hides another.
      if is_never_used(asks, conditions[..if kind == :amount { 0 } else { at }]) {
        unused.push(10 + at)
      }
    }

    if kind != :chance { body.add("chance 50%\n") }
    _ = read_stages("""
      issue fault
        chance 50%
      stage motion
        chance 50%
        award $100
        if fault and no: go to appeal
      stage trial
      {body}
      stage appeal
        if trial: costs $1
      """) catch problem {
      expect problem.message.contains("never used")
      expect problem.line == unused.first()
      continue
    }

    expect unused == []
  }
}

// The ways for a later stage to ask about the answer of `name`, and one that doesn't.
fn each_use_of(name: Str) -> Text {
  asked = "{each("", "not ")}{name}"
  each(
    "if {asked}: chance 0%\notherwise: chance 100%\nif yes: costs $1",
    "if {asked}: costs $1",
    "if {asked}: end as Ended by {name}",
    "costs $1",
  )
}

test "a case is refused just at the first chance that could make no difference" {
  (fault_use, motion_use) = (each_use_of("fault"), each_use_of("motion"))
  own_use = each("if yes: owe $1", "if no: end", "if not motion: owe $1", "owe $1")
  var futures = List<Future>()
  for (fault, motion) in [(0, 0), (0, 100), (100, 0), (100, 100)] {
    text = """
      issue fault
        chance {fault}%
      stage motion
        chance {motion}%
        {own_use}
      stage discovery
      {fault_use}
      stage trial
      {motion_use}
      """

    // Any other mistake comes first, even one that's only seen at the end.
    expect read_stages("{text}\nstage last\nif no: end") fails Problem {
      message: "this needs a chance, such as \"chance 60%\", to be a yes or a no",
      ..,
    }

    case = read_stages(text) catch problem {
      expect problem.message.starts_with("nothing uses this chance")
      expect problem.line == if fault_use.starts_with("if") { 5 } else { 3 }
      expect problem.line == 3 or not (own_use.starts_with("if") or motion_use.starts_with("if"))
      return
    }

    futures.push(plain.follow(case.stages, 0, 1, 0))
  }

  expect futures[0] != futures[2] or futures[1] != futures[3]
  expect futures[0] != futures[1] or futures[2] != futures[3]
}

// None of these does what an `otherwise` below does.
fn Kind.if_line(self, condition: Str) -> Text {
  match self {
    :amount => "if {condition}: award $5\n"
    :chance => "if {condition}: chance 100%\n"
    :way_out => "if {condition}: end as Won\n"
  }
}

test "an otherwise never applies to a future that meets every if above it" {
  above = List.filled_by(each(1..4), _ => each(Kind.all))
  (kind, last) = each((Kind.chance, "chance 0%"), (:way_out, "end"), (:way_out, "go to appeal"))
  var trial = ""
  for at, line in above { trial.add(line.if_line("fault {at}")) }
  trial.add("otherwise: {last}\n")
  if kind != :chance { trial.add("chance 100%\n") }

  // A future pays nothing unless it took the otherwise. The jumps keep each stage within reach.
  case = read_stages("""
    issue fault 0
      chance 100%
    issue fault 1
      chance 100%
    issue fault 2
      chance 100%
    stage motion
      chance 100%
      if no and fault 0 and fault 1 and fault 2: go to judgment
      if no: go to appeal
    stage trial
      if no: costs $1
    {trial}
    stage judgment
      end as Won
    stage appeal
      costs $1
    """) catch problem {
    // It's only refused if the nearest if is of another kind, or an amount is below a way out.
    is_misplaced = above.find(:way_out) is some(at) and above[at..].has(:amount)
    expect is_misplaced or (above.last() != kind and problem.message.contains("can't answer"))
    return
  }

  future = plain.follow(case.stages, 0, 1, 0)
  expect (future.costs, case.endings[future.ending]) == (0, "Won")
}

test "an otherwise never applies to a future that meets just the nearest if above it" {
  above = List.filled_by(each(1..4), _ => each(Kind.all))
  (kind, last) = each((Kind.chance, "chance 0%"), (:way_out, "end"), (:way_out, "go to appeal"))

  // Each condition rules out those above it, and only the last one holds.
  var issues = "", trial = "", earlier = ""
  for at, line in above {
    issues.add("issue fault {at}\nchance {if at == above.size - 1 { 100 } else { 0 }}%\n")
    trial.add(line.if_line("{earlier}fault {at}"))
    earlier.add("not fault {at} and ")
  }

  // A line with no condition may stand between the two.
  if not above.has(:way_out) { trial.add(each("", "months 1\n")) }
  text = """
    {issues}
    stage motion
      chance 100%
      if no and fault 0: go to judgment
      if no: go to appeal
    stage trial
      if no: costs $1
    {trial}otherwise: {last}
    """

  // A future pays nothing unless it took the otherwise.
  case = read_stages("""
    {text}
    {if kind == :chance { "" } else { "chance 100%" }}
    stage judgment
      end as Won
    stage appeal
      costs $1
    """) catch problem {
    expect above.last() != kind
    expect problem.line == 2 + text.lines().size
    return
  }

  future = plain.follow(case.stages, 0, 1, 0)
  expect (future.costs, case.endings[future.ending]) == (0, "Won")
}

// All that Unicode says must end a line, but for LF and CR LF.
const odd_breaks: List<Text> = ["\r", "\u{b}", "\u{c}", "\u{85}", "\u{2028}", "\u{2029}"]

test "two lines are never read as one, whatever break is between them" {
  rows: List<Text> = [
    "case Roe v. Doe", "already paid $5", "# The terms", "offer $9 # today", "hourly rate $1",
    "fee 5%", "stage trial", "costs $1", "award $8 # wages", "owe $2", "end as Won", "# The end",
  ]
  (at, odd) = (each(1..rows.size), each(odd_breaks))
  expect read("{rows[..at].join("\n")}{odd}{rows[at..].join("\n")}") fails Problem {
    line: some(at),
    message: "this has an unusual line break in it: type an ordinary one there",
    idle: none,
  }

  // One with nothing after it, or nothing before it, hides nothing.
  expect read("{rows.join("\n")}{odd} \n\u{c}# The next page") == read(rows.join("\n"))
}

test "a cap or a keep is refused just if no award is above it, whatever the conditions" (size: u8) {
  for _ in 0..10 {
    var rows: List<Text> = [], has_award = false, idle = List<Int>()
    for stage in 0..1 + size % 3 {
      rows.extend(["stage s{stage}", "chance 100%", "if no: costs $1"])
      for _ in 0..Sim.below(4) {
        amount = sim.one_of(amounts + ["award $0"])
        rows.push("{sim.one_of(["", "if yes: ", "if no: "])}{amount}")
        has_award = has_award or amount.starts_with("award")
        if amount is "keep 50%" | "cap $7" and not has_award { idle.push(2 + rows.size) }
      }
    }

    _ = read_stages(rows.join("\n")) catch problem {
      expect problem.line == idle.first()
      expect problem.message.ends_with("move it below the award that it cuts")
      continue
    }

    expect idle == []
  }
}

test "in a case that's accepted, a cap or a keep that applies makes a difference" {
  rows = List.filled_by(each(1..4), _ => each("award $50", "costs $1", "stage next"))
  (at, cut) = (each(0..=rows.size), each("keep 50%", "cap $7"))
  if rows.count(row => row == "stage next") > 1 { return }
  (above, below) = (rows[..at].join("\n"), rows[at..].join("\n"))
  with_cut = read_stages("stage first\n{above}\n{cut}\n{below}") catch _ { return }
  without = read_stages("stage first\n{above}\n{below}")
  expect plain.follow(with_cut.stages, 0, 1, 0).recovery
    < plain.follow(without.stages, 0, 1, 0).recovery
}
