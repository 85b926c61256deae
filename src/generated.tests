// Writes valid case files at random, for tests that have parameters.
import sim
import ./casefile
import ./figures { exact_dollars }
import ./lawsuit { Case }
import ./ledger { Terms }

// Mostly of everyday sizes, and now and then large enough to need more than 32 bits.
fn any_cents() -> Int {
  Sim.below(sim.one_of([3, 1_000_00, 200_000_00, 200_000_000_00]))
}

fn any_percent() -> Text {
  sim.one_of(["0%", "100%", "33 1/3%", "50%", "0.01%", "{Sim.below(100)}%"])
}

fn any_range(any_number: fn() -> Int, write: fn(Int) -> Text) -> Text {
  [low, likely, high] =
    [any_number(), any_number(), any_number()].sorted() else panic("there are three")
  match Sim.below(3) {
    0 => write(low)
    1 => "{write(low)} to {write(high)}"
    else => "{write(low)} to {write(high)}, likely {write(likely)}"
  }
}

fn any_dollars() -> Text { any_range(any_cents, exact_dollars) }

// A condition on the first `count` stages, or nothing if there are none.
fn any_condition(count: Int) -> Text {
  if count == 0 { return "" }
  tests = List.filled_by(1 + Sim.below(2), _ => "{sim.one_of(["", "not "])}s{Sim.below(count)}")
  "if {tests.join(" and ")}: "
}

fn any_step() -> Text {
  match Sim.below(9) {
    0 | 1 => "award {any_dollars()}"
    2 => "costs {any_dollars()}"
    3 => "owe {any_dollars()}"
    4 => "hours {any_range(() => Sim.below(200), hours => "{hours}")}"
    5 => "months {any_range(() => Sim.below(40), months => "{months}")}"
    6 => "keep {any_percent()}"
    7 => "cap {exact_dollars(any_cents())}"
    else => "fee {any_percent()}"
  }
}

fn any_stage(index: Int, count: Int) -> Text {
  var text = "stage s{index}\n"
  if index > 0 {
    for _ in 0..Sim.below(3) { text.add("{any_condition(index)}chance {any_percent()}\n") }
  }

  text.add("chance {any_percent()}\n")
  for _ in 0..Sim.below(7) {
    text.add("{any_condition(Sim.below(2) * (index + 1))}{any_step()}\n")
  }

  for _ in 0..Sim.below(3) {
    later = index + 1 + Sim.below(count - index)
    exit: Text = if later < count { "go to s{later}" } else { "end as e{Sim.below(3)}" }
    text.add("{any_condition(index + 1)}{exit}\n")
  }

  text
}

fn any_draft(size: u8) -> Text {
  var text = """
    offer {exact_dollars(any_cents())}
    fee {any_percent()}
    fee is taken {sim.one_of(["before", "after"])} costs
    uncovered costs fall on the {sim.one_of(["client", "lawyer"])}
    hourly rate $250
    already paid {exact_dollars(any_cents())}
    already advanced {exact_dollars(any_cents())}
    can afford to lose {exact_dollars(any_cents())}
    waiting costs {any_percent()} a year

    """
  count = 1 + Int(size) % 8
  for index in 0..count { text.add(any_stage(index, count)) }
  text
}

// Lines that are drawn at random may do nothing, which the reader refuses. This drops them, and is
// none if a stage is cut off.
fn mended(draft: Str) -> Text? {
  var lines = draft.lines().map(line => Text(line))
  loop {
    text = lines.join("\n") + "\n"
    _ = casefile.read(text) catch problem {
      (some(line), some(idle)) = (problem.line, problem.idle) else panic("{problem} in:\n{text}")
      match idle {
        :never_used | :nothing_to_cut => lines.remove(line - 1)
        :unused_chance => lines.remove(line)  // A stage's chances are right below its name.
        :unreached_stage => return none
      }

      continue
    }

    return text
  }
}

pub fn any_case_text(size: u8) -> Text {
  loop {
    if mended(any_draft(size)) is some(text) { return text }
  }
}

pub fn any_case(size: u8) -> Case {
  casefile.read(any_case_text(size)) catch _ { panic("it has been read once") }
}

// The case, with a count, and with a limit that some of its bills are likely to be above.
pub fn with_hardship(take case: Case) -> Case {
  scale = case.terms.already_advanced
    + case.highest_total(:costs)
    + case.highest_total(:owed_to_other_side)
  Case {
    ..case,
    affordable_loss: Sim.below(scale / sim.one_of([2, 10, 1000]) + 1),
    unaffordable_dollar: sim.one_of([1_00, 1_01, 3_00, 10_00, 1_00 + Sim.below(9_00)]),
  }
}

// The case, with a lien that its recoveries may cover always, sometimes or never.
pub fn with_lien(take case: Case) -> Case {
  lien = Sim.below(case.highest_total(:recovery) / sim.one_of([1, 2, 10, 1000]) + 2)
  Case { ..case, terms: Terms { ..case.terms, lien } }
}

fn any_die() -> u32 { u32(Sim.below(1 << 32)) }

// The case, with about half of its lines on spare dice.
pub fn with_spares(take case: Case) -> Case {
  var dealt = case
  for edit stage in dealt.stages {
    if Sim.below(2) == 0 { stage.spare_die = any_die() }
    for edit step in stage.steps {
      if Sim.below(2) == 0 { step.spare_die = any_die() }
    }
  }

  dealt
}

// Within a few cents of a simple part of `scale`, so that totals nearly cancel.
fn cents_near(scale: Int) -> Int { scale / sim.one_of([1, 1, 2, 3, 4]) + Sim.below(4) }

fn any_hard_step(scale: Int, months: Int) -> Text {
  dollars = any_range(() => cents_near(scale), exact_dollars)
  match Sim.below(9) {
    0 | 1 | 2 => "award {dollars}"
    3 | 4 => "costs {dollars}"
    5 => "owe {dollars}"
    6 => "months {any_range(() => Sim.below(months), drawn => "{drawn}.{drawn % 10}")}"
    7 => "keep {sim.one_of(["99.99%", "50%", "66 2/3%"])}"
    else => "cap {exact_dollars(2 * cents_near(scale))}"
  }
}

// A case that's hard on rough arithmetic. Its amounts are all of one size, from cents to hundreds
// of millions, so its futures lie near the bends in the fee rules. It may also repeat one line many
// times, so that its roundings add up, or last for centuries.
pub fn any_hard_case() -> Case {
  (scale, months) = (Sim.below(sim.one_of([20, 1000_00, 300_000_000_00])), sim.one_of([3, 40, 380]))
  var text = """
    offer {exact_dollars(cents_near(scale))}
    fee {sim.one_of(["0%", "33 1/3%", "50%", "99.99%"])}
    fee is taken {sim.one_of(["before", "after"])} costs
    uncovered costs fall on the {sim.one_of(["client", "lawyer"])}
    already advanced {exact_dollars(Sim.below(2) * cents_near(scale))}
    waiting costs {sim.one_of(["0%", "0.01%", "5%", "100%"])} a year
    stage s0
    chance {sim.one_of(["50%", any_percent()[..]])}
    {any_condition(Sim.below(2))}award {any_range(() => cents_near(scale), exact_dollars)}
    {any_condition(Sim.below(2))}months {Sim.below(months)}

    """
  for _ in 0..1 + Sim.below(3) {
    line = "{any_condition(Sim.below(2))}{any_hard_step(scale, months)}\n"
    text.add(line.repeat(sim.one_of([1, 1, 1, 8])))
  }

  casefile.read(mended(text) else panic("its one stage is reached")) catch _ {
    panic("it has been read once")
  }
}
