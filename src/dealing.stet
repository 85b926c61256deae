// Sees to it that a seed only changes the luck.
//
// A line's own die comes from a hash of the seed and its place. At a rare seed, two of a case's
// lines get dice that are linked, and would move together. One of them is then given a spare die.
// Every other line keeps its own, so that a seed goes on giving the report that it always has.
import ./dice
import ./lawsuit { Case }
import ./links { linked_with }
import ./overlap { Spot }
import ./units { certain }

// A step with an uncertain amount, or else a stage's chances.
data Roller { spot: Spot, step: Size?, die: u32 }

// A chance of 0% or 100% only rolls once it's moved. Those come last, so that they're the ones to
// give up their dice.
fn rollers(case: Case, seed: u32) -> List<Roller> {
  var uncertain = List<Roller>(), sure = List<Roller>()
  for index, stage in case.stages {
    question = Roller { spot: Spot { stage: index }, step: none, die: stage.die(seed, index) }
    if stage.odds.any(odds => 0 < odds.chance < certain) {
      uncertain.push(question)
    } else if not stage.odds.is_empty() {
      sure.push(question)
    }

    for at, step in stage.steps {
      if step.action is :add(_, range) and range.low < range.high {
        spot = Spot { stage: index, when: step.when }
        uncertain.push(Roller { spot, step: at, die: step.die(seed, index, at) })
      }
    }
  }

  uncertain + sure
}

// The case, as it's to be played at this seed. Moving an estimate afterward leaves its dice alone.
pub fn deal(take case: Case, seed: u32) -> Case {
  var holders = Map<u32, List<Spot>>(), waiting = List<Roller>()
  for roller in rollers(case, seed) {
    // Lines can't move together if no future takes them both.
    is_linked = linked_with(roller.die).any(die => {
      holders.get(die) is some(spots)
        and spots.any(spot => overlap.may_meet_both(case.stages, spot, roller.spot))
    })

    if is_linked {
      waiting.push(roller)
    } else {
      holders.get_or_insert(roller.die, []).push(roller.spot)
    }
  }

  // The spare dice are those that stages past the case's last one would have.
  var dealt = case, unused_stage: Size = case.stages.size
  for roller in waiting {
    while linked_with(dice.stage_die(seed, unused_stage)).any(die => holders.has(die)) {
      unused_stage += 1
    }

    spare = dice.stage_die(seed, unused_stage)
    holders[spare] = [roller.spot]
    edit stage = dealt.stages[roller.spot.stage]
    if roller.step is some(at) {
      stage.steps[at].spare_die = spare
    } else {
      stage.spare_die = spare
    }
  }

  dealt
}
