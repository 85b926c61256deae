// Reads the condition of a line such as "if yes and not shared fault: award $90,000".
import unicode
import ./figures { Mistake }
import ./lawsuit { Condition, Test, contradict }
import ./lines { after }

// The position of each issue and stage, by the key of its name.
pub type Names { positions: Map<Text, Size> = Map() }

pub fn Names.new() -> Names { Names {} }

pub fn Names.add(edit self, name: Str) {
  key = unicode.name_key(name)
  if key is "" | "yes" | "no" or key.contains(":") {
    fail Mistake { message: "this needs a name that isn't yes or no, and has no colon" }
  }

  if @positions.has(key) { fail Mistake { message: "\"{name}\" is already a name" } }
  @positions[key] = @positions.size
}

pub fn Names.find(self, name: Str) -> Size? { @positions.get(unicode.name_key(name)) }

// "yes" and "no" are the answers of the stage at `here`.
fn Names.find_test(self, text: Str, here: Size) -> Test? {
  if text.equals_no_case_ascii("yes") { return Test { stage: here, wants_yes: true } }
  if text.equals_no_case_ascii("no") { return Test { stage: here, wants_yes: false } }
  if @find(text) is some(stage) { return Test { stage, wants_yes: true } }
  Test { stage: try @find(try after(text, "not")), wants_yes: false }
}

// The first test in `pieces`, and how many of them it takes. The longest name that fits wins,
// since a name such as "pain and suffering" was split like a list of tests.
fn Names.first_test(self, pieces: [Str], here: Size) -> (Test, Size) {
  require pieces.size > 0
  claim if succeeds { 1 <= result.1 <= pieces.size }

  for count in reverse 1..pieces.size + 1 {
    if @find_test(pieces[..count].join(" and "), here) is some(test) { return (test, count) }
  }

  fail Mistake { message: "no issue or stage is named \"{pieces[0]}\"" }
}

pub fn Names.read_condition(self, text: Str, here: Size) -> Condition {
  pieces = text.split_text(" and ").list()
  var condition = List<Test>(), at: Size = 0
  while at < pieces.size {
    (test, count) = @first_test(pieces[at..], here)
    if test.stage > here {
      fail Mistake { message: "a condition can only name an issue or a stage above it" }
    }

    condition.push(test)
    at += count
  }

  if contradict(condition, condition) {
    fail Mistake {
      message: "this is never used, since it asks for both a yes and a no of the same issue or "
        + "stage: drop one of them",
    }
  }

  condition
}
