import sim

fn names() -> Names {
  var names = Names()
  for name in ["pain", "Pain and Suffering", "trial", "appeal"] { names.add(name) }
  names
}

test "tests are joined by and, which a name may also hold" {
  expect names().read_condition("no and not pain and suffering and PAIN", 2) == [
    Test { stage: 2, wants_yes: false },
    Test { stage: 1, wants_yes: false },
    Test { stage: 0, wants_yes: true },
  ]
}

test "an AND in capitals joins nothing, and can only be part of a name" {
  expect names().read_condition("pain AND trial", 3) fails Mistake { .. }
  expect names().read_condition("pain AND suffering", 3) == [Test { stage: 1, wants_yes: true }]
}

test "a condition can't name what's unknown or still to come" {
  text = each("", "not", "pain and", "pain or trial", "appeal", "not appeal")
  expect names().read_condition(text, 2) fails Mistake { .. }
}

test "a name that's still to come gives a second reading too" {
  var later = names()
  later.add("not pain")
  expect later.read_condition("Not Pain", 2) fails Mistake {
    message: "this could mean \"not pain\", or else not \"pain\": change one of those names",
    idle: none,
  }
}

test "a condition with very many readings is refused without listing them" {
  var twins = Names()
  for name in ["a", "a and a"] { twins.add(name) }
  expect twins.read_condition("a{" and a".repeat(80)}", 1) fails Mistake { .. }
}

test "a name can't be mistaken for anything else" {
  var taken = names()
  expect taken.add(each("", "Yes", "no", "a: b", "TRIAL")) fails Mistake { .. }
}

// Every way to write a test, when `written` are the names and the last of them is this stage's.
fn spellings(written: [Text]) -> List<(Text, Test)> {
  here = written.size - 1
  var found: List<(Text, Test)> = [
    ("yes", Test { stage: here, wants_yes: true }),
    ("no", Test { stage: here, wants_yes: false }),
  ]
  for stage, name in written {
    found.push((name, Test { stage, wants_yes: true }))
    found.push(("not {name}", Test { stage, wants_yes: false }))
  }

  found
}

// Every condition that someone could have meant by `text`.
fn meanings(text: Str, tests: [(Text, Test)]) -> List<Condition> {
  var found = List<Condition>()
  for (words, test) in tests {
    if text == words { found.push([test]) }
    rest = text.strip_prefix("{words} and ") else continue
    for others in meanings(rest, tests) { found.push([test] + others) }
  }

  found
}

const tangled_names: List<Text> = [
  "a", "b", "c", "a and b", "b and c", "a and b and c", "not a", "not not a", "not a and b",
  "a and not b", "yes and a", "b and no", "not yes", "not", "and", "a and", "and b",
]

test "a condition is read as it was meant, or refused if it could mean something else" (size: u8) {
  var written = List<Text>(), known = Names()
  for _ in 0..2 + size % 8 { _ = written.push_unique(sim.one_of(tangled_names)) }
  for name in written { known.add(name) }
  tests = spellings(written)
  for _ in 0..20 {
    chosen = List.filled_by(1 + Sim.below(3), _ => sim.one_of(tests))
    (text, meant) = (chosen.map(pair => pair.0).join(" and "), chosen.map(pair => pair.1))
    is_ambiguous = meanings(text, tests).size > 1
    condition = known.read_condition(text, written.size - 1) catch mistake {
      expect is_ambiguous or lawsuit.contradict(meant, meant)
      expect mistake.message.starts_with("this could mean") == is_ambiguous
      continue
    }

    expect (condition, is_ambiguous) == (meant, false)
  }
}
