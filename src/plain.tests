import ./dice { Range }
import ./lawsuit { Account, Exit, Odds, Step, Test }
import ./units { Amount, certain }

fn add(account: Account, amount: Amount, take when: Condition = []) -> Step {
  Step { when, action: :add(account, Range.exactly(amount)) }
}

fn yes(stage: Size) -> Condition { [Test { stage, wants_yes: true }] }
fn no(stage: Size) -> Condition { [Test { stage, wants_yes: false }] }
fn always_no() -> Stage { Stage { odds: [Odds { chance: 0 }] } }

test "steps add up in order" {
  steps: List<Step> = [
    add(:recovery, 1000),
    Step { action: :keep(certain / 2) },
    add(:recovery, 300),
    Step { action: :cap(700) },
    add(:costs, 1),
    add(:hourly_fees, 2),
    add(:owed_to_other_side, 3),
    add(:delay, 4),
    Step { action: :set_fee(5) },
  ]
  expect follow([Stage { steps }], 0, 1, 0) == Future {
    recovery: 700,
    costs: 1,
    hourly_fees: 2,
    owed_to_other_side: 3,
    delay: 4,
    fee_rate: 5,
  }
}

test "a case that ends pays for that stage, and for none after it" {
  motion = Stage {
    ..always_no(),
    steps: [add(:costs, 10)],
    exits: [Exit { when: no(0), to: :ending(1) }],
  }

  trial = Stage { steps: [add(:costs, 500), add(:delay, 9), Step { action: :set_fee(certain) }] }
  expect follow([motion, trial], 7, 1, 0) == Future { costs: 10, fee_rate: 7, ending: 1 }
}

test "a stage that's skipped costs nothing, and counts as a no" {
  stages: List<Stage> = [
    Stage { exits: [Exit { to: :stage(2) }] },
    Stage { steps: [add(:costs, 500)] },
    Stage { steps: [add(:costs, 1, no(1)), add(:costs, 20, yes(1)), add(:costs, 300, yes(0))] },
  ]
  expect follow(stages, 0, 1, 0).costs == 301
}

test "the first odds and the first exit that apply are used" {
  linked = Stage {
    odds: [
      Odds { when: yes(0), chance: 0 },
      Odds { when: no(0), chance: certain },
      Odds { chance: 0 },
    ],
    exits: [Exit { when: no(1), to: :ending(1) }, Exit { to: :ending(2) }, Exit { to: :ending(3) }],
  }

  expect follow([always_no(), linked], 0, 1, 0).ending == 2
  expect follow([Stage {}, linked], 0, 1, 0).ending == 1
}
