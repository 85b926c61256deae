// Works out whether any future could reach a stage, whatever the chances are.
//
// It searches backward from the stage, and gathers the answers that a future would need on the way.
// At worst it tries every mix of the answers that ways out ask about together, but it stops as soon
// as it needs nothing of the stages above, which in a real case is within a step or two.
import ./lawsuit { Condition, Stage, Test, contradict }

// A future that comes to `stage`, meets `needs`, and misses its first `passed` exits.
data Goal { stage: Size, passed: Size, needs: Condition }

// The same needs always give the same goal, so that it's only tried once.
fn Goal.new(stage: Size, passed: Size, needs: [Test], more: [Test]) -> Goal {
  var sorted = copy needs
  sorted.extend(more)
  sorted.sort_by(test => (test.stage, test.wants_yes))
  sorted.dedup()
  Goal { stage, passed, needs: sorted }
}

// The ways to come to the stage at `index`, with these answers from the stages above it.
fn ways_in(stages: [Stage], index: Size, needs: [Test]) -> List<Goal> {
  var ways = List<Goal>()
  for from, stage in stages[..index] {
    // The stages that a jump skips all count as a no.
    if needs.any(test => test.stage > from and test.wants_yes) { continue }
    left = needs.filter(test => test.stage <= from)
    for at, exit in stage.exits {
      if exit.to == :stage(index) { ways.push(Goal(from, at, left, exit.when)) }
    }

    if from + 1 == index { ways.push(Goal(from, stage.exits.size, left, [])) }
  }

  ways
}

// The ways not to take an exit with this condition, which is the last that the goal has to pass.
fn Goal.ways_past(self, when: Condition) -> List<Goal> {
  require @passed > 0

  if contradict(when, @needs) { return [Goal { ..self, passed: @passed - 1 }] }
  when.map(test => Goal(@stage, @passed - 1, @needs, [test.opposite()]))
}

// Whether a future could come to the stage after these, given that each of these can be reached.
pub fn reaches_next(stages: [Stage]) -> Bool {
  if stages.is_empty() { return true }
  var pending = ways_in(stages, stages.size, []), tried = Set<Goal>()
  while pending.pop() is some(goal) {
    if contradict(goal.needs, goal.needs) or not tried.add(goal) { continue }
    stage = stages[goal.stage]
    if goal.passed > 0 {
      pending.append(goal.ways_past(stage.exits[goal.passed - 1].when))
      continue
    }

    // A stage with no chance is a yes.
    if stage.odds.is_empty() and goal.needs.has(Test { stage: goal.stage, wants_yes: false }) {
      continue
    }

    earlier = goal.needs.filter(test => test.stage < goal.stage)
    if earlier.is_empty() { return true }
    pending.append(ways_in(stages, goal.stage, earlier))
  }

  false
}
