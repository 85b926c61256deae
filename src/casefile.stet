// Reads a whole case file. Whatever it accepts can be played without overflow, even with one
// estimate stretched. It also refuses slips that would silently change the report, such as a line
// that's never used, or one that a future could take from below its way out.
import ./conditions { Names }
import ./dice { Range }
import ./figures { Mistake, read_dollars, read_hours, read_months, read_percent, read_range }
import ./heading
import ./lawsuit {
  Account, Action, Case, Condition, Destination, Exit, Odds, Source, Stage, Step, contradict,
  covers,
}
import ./lines { Problem, after, at_line }
import ./plain { holds }
import ./reach { Departure, Reach }
import ./units { Amount, max_written }

// A thousand years, in tenths of a month. Each possible delay has an entry in a table of discounts.
const max_delay = 120_000

table Verb | keyword: Str {
  chance   | "chance"
  costs    | "costs"
  hours    | "hours"
  months   | "months"
  fee      | "fee"
  award    | "award"
  keep     | "keep"
  cap      | "cap"
  owe      | "owe"
  go_to    | "go to"
  end      | "end"
}

// An issue or a stage, with the lines below its name.
data Section { opening: Source, name: Text, is_issue: Bool, body: List<Source> = [] }

fn open_section(source: Source) -> Section? {
  if after(source.text, "issue") is some(name) {
    return Section { opening: source, name, is_issue: true }
  }

  Section { opening: source, name: try after(source.text, "stage"), is_issue: false }
}

fn find_verb(text: Str) -> (Verb, Str) {
  for verb in Verb.all {
    if after(text, verb.keyword) is some(value) { return (verb, value) }
  }

  keywords = Verb.all.map(verb => verb.keyword).join(", ")
  fail Mistake { message: "in a stage, a line starts with one of: {keywords}" }
}

type Reader {
  names: Names,
  hourly_rate: Amount?,
  stages: List<Stage> = [],
  reach: Reach = Reach(),
  endings: List<Text>,
  totals: Map<Account, Int> = Map(),  // the sum of the high ends so far
}

fn Reader.add(edit self, account: Account, range: Range) -> Action {
  edit total = @totals.get_or_insert(account, 0)
  total += range.high
  if account == :delay and total > max_delay {
    fail Mistake { message: "the months add up to more than 1,000 years" }
  }

  if total > max_written {
    fail Mistake { message: "the amounts of this kind add up to more than $10 billion" }
  }

  :add(account, range)
}

// A cap or a keep only cuts what's been awarded so far.
fn Reader.cut(self, action: Action) -> Action {
  if not @totals.has(:recovery) {
    fail Mistake {
      message: "this has no award above it, so it does nothing: move it below the award that it "
        + "cuts",
      idle: :nothing_to_cut,
    }
  }

  action
}

fn Reader.read_fees(self, text: Str) -> Range {
  rate = @hourly_rate
    else fail Mistake { message: "hours need an \"hourly rate\" line before the first stage" }
  read_range(text, hours => read_hours(hours, rate))
}

fn Reader.later_stage(self, name: Str) -> Destination {
  stage = @names.find(name) else fail Mistake { message: "no stage is named \"{name}\"" }
  if stage <= @stages.size {
    fail Mistake { message: "a case can only go to a later stage, so write a retrial as its own" }
  }

  :stage(stage)
}

// Exits that give the same name share an ending.
fn Reader.ending(edit self, value: Str, stage_name: Str) -> Destination {
  name: Text = if value.is_empty() {
    "Ended at {stage_name}"
  } else if after(value, "as") is some(given) and not given.is_empty() {
    given
  } else {
    fail Mistake { message: "write \"end\", or \"end as\" and a name for this ending" }
  }

  // The case's last ending is only for futures that take no exit.
  if @endings[1..].find(name) is some(at) { return :ending(at + 1) }
  @endings.push(name)
  :ending(@endings.size - 1)
}

fn hidden_by(kind: Str, above: Source) -> Mistake {
  Mistake {
    message: "this is never used, since the {kind} on line {above.line} applies whenever it does: "
      + "move it above that line, or remove one of them",
    idle: :never_used,
  }
}

fn add_odds(edit stage: Stage, take odds: Odds, here: Size) {
  if odds.when.any(test => test.stage == here) {
    fail Mistake { message: "a chance can't depend on its own answer" }
  }

  if stage.odds.first_where(earlier => covers(earlier.when, odds.when)) is some(earlier) {
    fail hidden_by("chance", earlier.source)
  }

  stage.odds.push(odds)
}

fn add_exit(edit stage: Stage, take exit: Exit) {
  if stage.exits.first_where(earlier => covers(earlier.when, exit.when)) is some(earlier) {
    fail hidden_by("way out", earlier.source)
  }

  stage.exits.push(exit)
}

fn add_step(edit stage: Stage, take step: Step) {
  if stage.exits.first_where(exit => not contradict(exit.when, step.when)) is some(exit) {
    fail Mistake {
      message: "move this line above the way out on line {exit.source.line}, or give it a "
        + "condition that rules that way out",
    }
  }

  stage.steps.push(step)
}

// "otherwise" is no condition at all. It only works because the first chance or way out that
// applies is used, so as the answer to any other "if" it would be silently untrue.
fn check_otherwise(stage: Stage, verb: Verb) {
  // The line of the last "if" of each kind, or 0 if there's none.
  chance = stage.odds.last_where(odds => not odds.when.is_empty())?.source.line else 0
  amount = stage.steps.last_where(step => not step.when.is_empty())?.source.line else 0
  way_out = stage.exits.last_where(exit => not exit.when.is_empty())?.source.line else 0
  (kind, answered) = match verb {
    :chance => ("chance", chance)
    :go_to | :end => ("way out", way_out)
    else => fail Mistake {
      message: "only chance, go to and end take \"otherwise\": write \"if not …:\"",
    }
  }

  nearest = max(amount, max(chance, way_out))
  if nearest != answered {
    fail Mistake {
      message: "\"otherwise\" can't answer the \"if\" on line {nearest}, which isn't a {kind}: "
        + "give this line its own condition, or drop \"otherwise\" to have it apply whenever no "
        + "{kind} above it does",
    }
  }
}

// Splits off "if …:" or "otherwise:". `stage` has the lines above this one.
fn Reader.split_line(self, stage: Stage, text: Str) -> (Condition, Verb, Str) {
  from text

  if after(text, "if") is some(conditional) {
    (tests, some(rest)) = conditional.cut(':')
      else fail Mistake { message: "a condition ends with a colon" }
    (verb, value) = find_verb(rest.trim())
    return (@names.read_condition(tests.trim(), @stages.size), verb, value)
  }

  fallback = after(text, "otherwise:")
  (verb, value) = find_verb(fallback else text)
  if fallback is not none { check_otherwise(stage, verb) }
  ([], verb, value)
}

fn Reader.read_line(edit self, edit stage: Stage, source: Source, is_issue: Bool) {
  // A stage takes all of its steps before its exits. So a step that this line adds must not apply
  // to any future that could leave by an exit above it.
  claim every at in (old stage.steps.size)..stage.steps.size {
    every exit in old stage.exits {
      every answers: List<Bool> {
        not (holds(exit.when, answers) and holds(stage.steps[at].when, answers))
      }
    }
  }

  (when, verb, value) = @split_line(stage, source.text)
  if is_issue and verb != :chance {
    fail Mistake { message: "an issue only has chances: put this line in a stage" }
  }

  action: Action = match verb {
    :chance =>
      return add_odds(edit stage, Odds { when, chance: read_percent(value), source }, @stages.size)
    :go_to => return add_exit(edit stage, Exit { when, to: @later_stage(value), source })
    :end => return add_exit(edit stage, Exit { when, to: @ending(value, stage.name), source })
    :costs => @add(:costs, read_range(value, read_dollars))
    :hours => @add(:hourly_fees, @read_fees(value))
    :months => @add(:delay, read_range(value, read_months))
    :award => @add(:recovery, read_range(value, read_dollars))
    :owe => @add(:owed_to_other_side, read_range(value, read_dollars))
    :fee => :set_fee(read_percent(value))
    :keep => @cut(:keep(read_percent(value)))
    :cap => @cut(:cap(read_dollars(value)))
  }

  add_step(edit stage, Step { when, action, source })
}

fn asks_about(stage: Stage, index: Size) -> Bool {
  stage.odds.any(odds => odds.when.any(test => test.stage == index))
    or stage.steps.any(step => step.when.any(test => test.stage == index))
    or stage.exits.any(exit => exit.when.any(test => test.stage == index))
}

fn Reader.check_stage(edit self, stage: Stage, is_issue: Bool) {
  if stage.odds.last() is some(odds) {
    if not odds.when.is_empty() {
      fail Mistake { message: "this needs a last chance for when no condition holds" }
    }
  } else if is_issue or asks_about(stage, @stages.size) {
    fail Mistake { message: "this needs a chance, such as \"chance 60%\", to be a yes or a no" }
  }

  is_reached = @reach.reaches_next() catch _ {
    fail Mistake {
      message: "the ways out above this stage are too tangled to check that the case reaches it: "
        + "simplify their conditions",
    }
  }

  if not is_reached {
    fail Mistake { message: "the case never reaches this stage", idle: :unreached_stage }
  }
}

fn Reader.read_section(edit self, section: Section) {
  var stage = Stage { name: section.name }
  for source in section.body {
    at_line(source, () => @read_line(edit stage, source, section.is_issue))
  }

  at_line(section.opening, () => @check_stage(stage, section.is_issue))
  @reach.add(has_chance: not stage.odds.is_empty(), departures: stage.exits.map(Departure.of))
  @stages.push(stage)
}

// `stages` are all that were read from `sections`.
fn check_chances_are_used(sections: [Section], stages: [Stage]) {
  for index, section in sections {
    if stages[index].odds.is_empty() or stages[index..].any(stage => asks_about(stage, index)) {
      continue
    }

    answer = if section.is_issue { section.name[..] } else { "yes" }
    fail Problem {
      line: section.opening.line,
      message: "nothing uses this chance: put \"if {answer}:\" on the lines that depend on it, or "
        + "remove it",
      idle: :unused_chance,
    }
  }
}

fn read_names(sections: [Section]) -> Names {
  var names = Names()
  for index, section in sections {
    at_line(section.opening, () => {
      // No exit may skip an issue, or it would silently count as a no.
      if section.is_issue and index > 0 and not sections[index - 1].is_issue {
        fail Mistake { message: "issues come before the first stage" }
      }

      names.add(section.name)
    })
  }

  names
}

pub fn read(text: Str) -> Case fails Problem {
  var top = List<Source>(), sections = List<Section>()
  for source in take lines.split(text) {
    if open_section(source) is some(section) {
      sections.push(section)
    } else if sections.is_empty() {
      top.push(source)
    } else {
      sections[sections.size - 1].body.push(source)
    }
  }

  head = heading.read(top)
  names = read_names(sections)
  last_stage = sections.last_where(section => not section.is_issue) else fail Problem {
    line: none,
    message: "there's no stage: add a line such as \"stage trial\"",
  }

  var reader = Reader { names, hourly_rate: head.hourly_rate, endings: ["After {last_stage.name}"] }
  for section in sections { reader.read_section(section) }
  check_chances_are_used(sections, reader.stages)

  Case { ..head.case, stages: reader.stages, endings: reader.endings }
}
