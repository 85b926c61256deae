// The plain version: follows one future at a time, in the obvious way. It says what's right, and
// the lanes have to match it.
import ./dice
import ./lawsuit { Action, Condition, Destination, Future, Stage, last_ending }
import ./model { Path, lines_of, passes, sums_in }
import ./units { Rate, share_of }

// A future partway through the case.
pub data Walk { future: Future, answers: List<Bool>, next: Destination }

pub fn holds(condition: Condition, answers: [Bool]) -> Bool {
  claim result == passes(condition, answers)

  condition.all(test => (answers.get(test.stage) == true) == test.wants_yes)
}

fn act(edit future: Future, action: Action, rolled: u32) {
  claim future.ending == old future.ending
  claim sums_in(future) == sums_in(old future).after(action, rolled)

  match action {
    :add(account, range) => {
      amount = range.pick(rolled)
      match account {
        :recovery => future.recovery += amount
        :costs => future.costs += amount
        :hourly_fees => future.hourly_fees += amount
        :owed_to_other_side => future.owed_to_other_side += amount
        :delay => future.delay += amount
      }
    }
    :keep(share) => future.recovery = share_of(future.recovery, share)
    :cap(limit) => future.recovery = min(future.recovery, limit)
    :set_fee(rate) => future.fee_rate = rate
  }
}

// Plays the stage at `index`, if that's where this future goes next.
fn Walk.visit(edit self, stage: Stage, index: Size, seed: u32, luck: u32) {
  require index < model.max_stages

  spec way = Path { answers: old @answers, next: old @next }.through(stage, index, seed, luck)
  spec lines = lines_of(stage, index, seed)

  claim if old @next != :stage(index) { @future == old @future and @next == old @next }
  claim @answers == way.answers and @next == way.next and @future.ending == old @future.ending
  claim sums_in(@future) == sums_in(old @future).after_all(lines, way.taken, lines.size, luck)

  if @next != :stage(index) {
    // A future that isn't at this stage takes none of its lines.
    prove every count in 0..lines.size + 1 {
      sums_in(@future).after_all(lines, way.taken, count, luck) == sums_in(@future)
    }

    @answers.push(false)
    return
  }

  answer = if stage.odds.first_where(odds => holds(odds.when, @answers)) is some(odds) {
    dice.says_yes(dice.roll(stage.die(seed, index), luck), odds.chance)
  } else {
    true
  }

  @answers.push(answer)
  prove @answers == way.answers

  for at, step in stage.steps {
    invariant sums_in(@future) == sums_in(old @future).after_all(lines, way.taken, at, luck)

    if holds(step.when, @answers) {
      act(edit @future, step.action, dice.roll(step.die(seed, index, at), luck))
    }
  }

  @next = stage.exits.first_where(exit => holds(exit.when, @answers))?.to else :stage(index + 1)
}

pub fn follow(stages: [Stage], fee_rate: Rate, seed: u32, number: u32) -> Future {
  spec luck = dice.luck(number)

  claim model.is_future(result, stages, fee_rate, seed, luck)

  var walk = Walk { future: Future { fee_rate }, answers: [], next: :stage(0) }
  for index, stage in stages {
    spec way = model.path(stages, index, seed, luck)

    invariant walk.answers == way.answers and walk.next == way.next
    invariant sums_in(walk.future) == model.sums(stages, index, fee_rate, seed, luck)
    invariant walk.future.ending == last_ending

    spec onward = Path { ..way, taken: [] }.through(stage, index, seed, luck)
    prove model.path(stages, index + 1, seed, luck)
      == Path { ..onward, taken: way.taken + onward.taken }
    proof model.lines_follow_on(
      model.Sums { fee_rate },
      model.lines(stages, index, seed),
      way.taken,
      lines_of(stage, index, seed),
      onward.taken,
      luck,
    )

    walk.visit(stage, index, seed, dice.luck(number))
  }

  if walk.next is :ending(ending) { walk.future.ending = ending }
  walk.future
}
