// Works out whether any future could reach a stage, whatever the chances are.
//
// It searches backward from the stage, and gathers the answers that a future would need on the way.
// It stops as soon as it needs nothing of the stages above. Where it's stuck, it remembers just the
// answers that were to blame, and goes straight back to the last choice that asked for one of them.
// So issues that have nothing to do with each other never multiply the work.
import ./lawsuit { Condition, Exit, Test }

// No search is known to be quick on every case, so those for one file share this many steps. That's
// up to about three seconds. A step is one answer that's looked at, and other work counts as more.
const steps_per_file = 1_000_000_000
const steps_per_try = 30

// This keeps all that's remembered within about 100 MB.
const steps_per_kept_answer = 160

pub data TooTangled {}

// A way to have come from an earlier point, which takes these answers.
data Way { from: Size, needs: Condition }

// The start of a stage, or a place in it that's just past its answer or one of its exits.
data Point {
  stage: Size,
  is_start: Bool = false,
  ways: List<Way>,                  // Except for a start, they're all from the point before.
  dead_ends: List<Condition> = [],  // No future that meets one of these comes here.
}

// The stages so far, and what's been learned about them.
pub type Reach {
  points: List<Point> = [Point { stage: 0, is_start: true, ways: [] }],
  jumps: Map<Size, List<Way>> = Map(),  // by the stage that they go to
  needed: List<Bool?> = [],             // by stage, and all none between searches
  steps_left: Int,
}

pub fn Reach.new(steps: Int = steps_per_file) -> Reach { Reach { steps_left: steps } }

// What the search needs to know of an exit. One that skips to no stage ends the case.
pub data Departure { when: Condition, skips_to: Size? = none }

pub fn Departure.of(exit: Exit) -> Departure {
  Departure { when: exit.when, skips_to: if exit.to is :stage(later) { later } else { none } }
}

// Adds the next stage. A future leaves it by the first of `departures` that applies.
pub fn Reach.add(edit self, has_chance: Bool, departures: [Departure]) {
  index = @needed.size
  @needed.push(none)

  // A stage with no chance is a yes.
  if not has_chance { @add_point(index, [Test { stage: index, wants_yes: true }]) }
  for exit in departures {
    if exit.skips_to is some(later) {
      @jumps.get_or_insert(later, []).push(Way { from: @points.size - 1, needs: exit.when })
    }

    // The answer that's nearest is tried first, since that's soonest settled.
    @add_point(index, exit.when.map(test => test.opposite()).sorted_by(test => -test.stage))
  }

  ways = [Way { from: @points.size - 1, needs: [] }] + (@jumps.swap_remove(index + 1) else [])
  @points.push(Point { stage: index + 1, is_start: true, ways })
}

// Any one of `answers` takes a future from the last point to the new one.
fn Reach.add_point(edit self, stage: Size, answers: [Test]) {
  ways = answers.map(test => Way { from: @points.size - 1, needs: [test] })
  @points.push(Point { stage, ways })
}

fn Reach.spend(edit self, steps: Int) {
  @steps_left -= steps
  if @steps_left < 0 { fail TooTangled {} }
}

fn Reach.needs(self, test: Test) -> Bool { @needed[test.stage] == test.wants_yes }

// A search for a way to one point.
data Goal {
  point: Size,
  added: Condition = [],   // the needs that came with it
  first_asked: Size,       // No answer is needed of a stage above this one.
  tried: Size = 0,         // of the point's ways
  blamed: Condition = [],  // the needs that have ruled out the ways so far
}

// A need that rules out this way to the stage. The stages that a jump skips all count as a no.
fn Reach.clash(edit self, way: Way, stage: Size) -> Test? {
  first_skipped = @points[way.from].stage + 1
  @spend(steps_per_try + way.needs.size + stage - first_skipped)
  for skipped in first_skipped..stage {
    if @needed[skipped] == true { return Test { stage: skipped, wants_yes: true } }
  }

  way.needs.first_where(test => @needs(test.opposite()))?.opposite()
}

// One of the point's dead ends that the needs meet.
fn Reach.dead_end(edit self, point: Size) -> Condition? {
  var steps = 0
  found = @points[point].dead_ends.find_where(dead_end => dead_end.all(test => {
    steps += 1
    @needs(test)
  }))

  @spend(steps)
  @points[point].dead_ends[try found]
}

// Takes on the way's needs, and gives the goal of getting to where it's from.
fn Reach.follow(edit self, way: Way, first_asked: Size) -> Goal {
  added = way.needs.filter(test => not @needs(test))
  for test in added { @needed[test.stage] = test.wants_yes }

  // There's no choice to make at an exit that the needs already rule out.
  var point = way.from
  while not @points[point].is_start {
    @spend(steps_per_try + @points[point].ways.size)
    if not @points[point].ways.any(past => past.needs.all(test => @needs(test))) { break }
    point -= 1
  }

  first_added = added.map(test => test.stage).min() else first_asked
  Goal { point, added, first_asked: min(first_asked, first_added) }
}

fn Reach.let_go(edit self, goal: Goal) {
  for test in goal.added { @needed[test.stage] = none }
}

// The way that `goal` last tried led to `stuck`, which can't be met.
fn Reach.back_up(edit self, edit goal: Goal, stuck: Goal) {
  @let_go(stuck)
  left = stuck.blamed.filter(test => @needs(test))

  // If that way's own need wasn't to blame, the others from the same point would fare no better.
  if left.size == stuck.blamed.size and not @points[goal.point].is_start {
    (goal.blamed, goal.tried) = (left, @points[goal.point].ways.size)
  } else {
    goal.blamed.append(left)
  }
}

fn Reach.remember(edit self, edit goal: Goal) {
  @spend(steps_per_kept_answer * (goal.blamed.size + 3))
  goal.blamed.sort_by(test => test.stage)
  goal.blamed.dedup()
  @points[goal.point].dead_ends.push(goal.blamed)
}

// Whether a future could come to the stage after these. It has to be asked after each one is added,
// since a stage is taken to be within reach unless that was found to be false.
pub fn Reach.reaches_next(edit self) -> Bool fails TooTangled {
  if @needed.is_empty() { return true }
  var goal = Goal { point: @points.size - 1, first_asked: @needed.size }, waiting = List<Goal>()
  loop {
    if goal.tried == @points[goal.point].ways.size {
      @remember(edit goal)
      stuck = replace(edit goal, waiting.pop() else return false)
      @back_up(edit goal, stuck)
      continue
    }

    way = @points[goal.point].ways[goal.tried]
    goal.tried += 1
    if @clash(way, @points[goal.point].stage) is some(test) {
      goal.blamed.push(test)
      continue
    }

    earlier = @follow(way, goal.first_asked)
    if @dead_end(earlier.point) is some(blamed) {
      @back_up(edit goal, Goal { ..earlier, blamed })
      continue
    }

    waiting.push(replace(edit goal, earlier))
    if @points[goal.point].is_start and goal.first_asked >= @points[goal.point].stage { break }
  }

  for met in waiting + [goal] { @let_go(met) }
  true
}
