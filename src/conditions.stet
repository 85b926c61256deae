// Reads the condition of a line such as "if yes and not shared fault: award $90,000".
import unicode
import ./figures { Mistake }
import ./lawsuit { Condition, Test, contradict }
import ./lines { after }

// The position of each issue and stage, by the key of its name.
pub type Names { positions: Map<Text, Size> = Map() }

pub fn Names.new() -> Names { Names {} }

pub fn Names.add(edit self, name: Str) {
  key = unicode.name_key(name)
  if key is "" | "yes" | "no" or key.contains(":") {
    fail Mistake { message: "this needs a name that isn't yes or no, and has no colon" }
  }

  if @positions.has(key) { fail Mistake { message: "\"{name}\" is already a name" } }
  @positions[key] = @positions.size
}

pub fn Names.find(self, name: Str) -> Size? { @positions.get(unicode.name_key(name)) }

// Each test that `text` could be. "yes" and "no" are the answers of the stage at `here`.
fn Names.find_tests(self, text: Str, here: Size) -> List<Test> {
  if text.equals_no_case_ascii("yes") { return [Test { stage: here, wants_yes: true }] }
  if text.equals_no_case_ascii("no") { return [Test { stage: here, wants_yes: false }] }
  var tests = List<Test>()
  if @find(text) is some(stage) { tests.push(Test { stage, wants_yes: true }) }
  if after(text, "not") is some(name) and @find(name) is some(stage) {
    tests.push(Test { stage, wants_yes: false })
  }

  tests
}

// The one way to read `text`, or two if there are more. An "and" may join two tests, or be part of
// a name such as "pain and suffering".
fn Names.readings(self, text: Str, here: Size) -> List<Condition> {
  words = text.words().list()

  // For each word that could start a test, the ways to read what comes before it.
  var before = List.filled(words.size + 2, List<Condition>()), last_start: Size = 0
  before[0].push([])
  for start in 0..words.size {
    so_far = before[start]
    if so_far.is_empty() { continue }
    last_start = start
    for end in start + 1..=words.size {
      if end < words.size and words[end] != "and" { continue }
      for test in @find_tests(words[start..end].join(" "), here) {
        before[end + 1].append(so_far.map(reading => reading + [test]))
        before[end + 1].truncate(2)
      }
    }
  }

  if before[words.size + 1].is_empty() {
    rest = words[last_start..].join(" ")
    fail Mistake { message: "no issue or stage is named \"{rest.cut_text(" and ").0}\"" }
  }

  before[words.size + 1]
}

// Puts each name in quotes, which shows where it starts and ends.
fn Names.spell_out(self, condition: Condition) -> Text {
  keys = @positions.keys()
  condition
    .map(test => "{if test.wants_yes { "" } else { "not " }}\"{keys[test.stage]}\"")
    .join(" and ")
}

pub fn Names.read_condition(self, text: Str, here: Size) -> Condition {
  readings = @readings(text, here)
  [condition] = readings else {
    either = readings.map(reading => @spell_out(reading)).join(", or else ")
    fail Mistake { message: "this could mean {either}: change one of those names" }
  }

  if condition.any(test => test.stage > here) {
    fail Mistake { message: "a condition can only name an issue or a stage above it" }
  }

  if contradict(condition, condition) {
    fail Mistake {
      message: "this is never used, since it asks for both a yes and a no of the same issue or "
        + "stage: drop one of them",
      idle: :never_used,
    }
  }

  condition
}
