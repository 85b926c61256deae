fn names() -> Names {
  var names = Names()
  for name in ["pain", "Pain and Suffering", "trial", "appeal"] { names.add(name) }
  names
}

test "tests are joined by and, which a name may also hold" {
  expect names().read_condition("no and not pain and suffering and PAIN", 2) == [
    Test { stage: 2, wants_yes: false },
    Test { stage: 1, wants_yes: false },
    Test { stage: 0, wants_yes: true },
  ]
}

test "a condition can't name what's unknown or still to come" {
  text = each("", "not", "pain and", "pain or trial", "appeal", "not appeal")
  expect names().read_condition(text, 2) fails Mistake { .. }
}

test "a name can't be mistaken for anything else" {
  var taken = names()
  expect taken.add(each("", "Yes", "no", "a: b", "TRIAL")) fails Mistake { .. }
}
