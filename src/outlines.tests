// Draws cases that only have chances and ways out, and tries every future of one. That's the slow
// model of the searches in reach.stet and overlap.stet.
import sim
import ./lawsuit { Condition, Test, contradict, covers }
import ./plain { holds }

// A stage's ways out. Each goes to the stage with that number, or else ends.
pub data Outline { has_chance: Bool, ways_out: List<(Condition, Int?)> = [] }

pub fn any_outlines(count: Int) -> List<Outline> {
  var outlines = List<Outline>()
  for index in 0..count {
    var outline = Outline { has_chance: index == 0 or Sim.below(4) > 0 }
    askable = index + Int(outline.has_chance)
    for _ in 0..Sim.below(4) {
      when = List.filled_by(sim.one_of([1, 1, 1, 2, 2, 0]), _ => {
        Test { stage: askable - 1 - Sim.below(askable), wants_yes: Sim.below(2) == 0 }
      })

      // A way out that's never used is refused before the stages below it are looked at.
      if contradict(when, when) or outline.ways_out.any(((above, _)) => covers(above, when)) {
        continue
      }

      later = index + 1 + Sim.below(count - index)
      outline.ways_out.push((when, if later < count { later } else { none }))
      if when.is_empty() { break }
    }

    outlines.push(outline)
  }

  outlines
}

// What the chances are makes no difference, since the report moves them.
pub fn Outline.write(self, index: Int) -> Text {
  var text = "stage s{index}\n"
  if @has_chance {
    text.add("chance {sim.one_of([0, 50, 100])}%\nif yes: costs $1\n")
  }

  for (when, to) in @ways_out {
    tests = when.map(test => "{if test.wants_yes { "" } else { "not " }}s{test.stage}")
    if not tests.is_empty() { text.add("if {tests.join(" and ")}: ") }
    text.add(if to is some(later) { "go to s{later}\n" } else { "end\n" })
  }

  text
}

// The stages that a future reaches and its answers, for every way that the chances could come out.
pub fn every_future(outlines: [Outline]) -> List<(List<Bool>, List<Bool>)> {
  List.filled_by(1 << outlines.size, yeses => {
    var reached = outlines.map(_ => false), answers = outlines.map(_ => false), next = 0
    while outlines.get(next) is some(outline) {
      reached[next] = true
      answers[next] = not outline.has_chance or (yeses >> next) & 1 == 1
      taken = outline.ways_out.first_where(((when, _)) => holds(when, answers))
      next = if taken is some((_, to)) { to else outlines.size } else { next + 1 }
    }

    (reached, answers)
  })
}
