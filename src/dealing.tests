import ./casefile
import ./generated { any_case }
import ./lawsuit { Stage, Step }

// At the first of these seeds, the first stage's amounts have the dice of the stages' chances.
fn each_unlucky_seed() -> u32 {
  each(1_640_531_527, 1_128_187_554, 1_915_336_760, 1_274_288_478)
}

fn dealt_die(case: Case, seed: u32, roller: Roller) -> u32 {
  (index, stage) = (roller.spot.stage, case.stages[roller.spot.stage])
  at = roller.step else return stage.die(seed, index)
  stage.steps[at].die(seed, index, at)
}

test "no two lines that a future could take are left with linked dice" (size: u8) {
  seed = each_unlucky_seed()
  case = deal(any_case(size), seed)
  all = rollers(case, seed)
  for at, one in all {
    linked = Set.of(linked_with(dealt_die(case, seed, one)))
    for other in all[..at] {
      expect not linked.has(dealt_die(case, seed, other))
        or not overlap.may_meet_both(case.stages, one.spot, other.spot)
    }
  }
}

test "dealing changes nothing but the dice" (size: u8) {
  case = any_case(size)
  dealt = deal(case, each_unlucky_seed())
  stages = dealt.stages.map(stage => {
    Stage {
      ..stage,
      spare_die: none,
      steps: stage.steps.map(step => Step { ..step, spare_die: none }),
    }
  })

  expect Case { ..dealt, stages } == case
}

test "the usual seed leaves every die alone" (size: u8) {
  case = any_case(size)
  expect deal(case, 1) == case
}

test "several lines may need spares, and a sure chance needs one for when it's moved" {
  case = casefile.read("""
    offer $1
    fee 0%
    stage trial
      award $0 to $90
      costs $0 to $9
    stage appeal
      chance 100%
      if no: keep 0%
    stage remand
      chance 50%
      if no: keep 0%
    """)
  seed: u32 = 1_640_531_527
  expect deal(case, seed).stages.map(stage => stage.spare_die)
    == [none, dice.stage_die(seed, 4), dice.stage_die(seed, 3)]
}
