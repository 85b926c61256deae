// Writes valid case files at random, for tests that have parameters.
import sim
import ./casefile
import ./figures { exact_dollars }
import ./lawsuit { Case }

// Mostly of everyday sizes, and now and then large enough to need more than 32 bits.
fn any_cents() -> Int {
  Sim.below(sim.one_of([3, 1_000_00, 200_000_00, 200_000_000_00]))
}

fn any_percent() -> Text {
  sim.one_of(["0%", "100%", "33 1/3%", "50%", "0.01%", "{Sim.below(100)}%"])
}

fn any_range(any_number: fn() -> Int, write: fn(Int) -> Text) -> Text {
  [low, likely, high] =
    [any_number(), any_number(), any_number()].sorted() else panic("there are three")
  match Sim.below(3) {
    0 => write(low)
    1 => "{write(low)} to {write(high)}"
    else => "{write(low)} to {write(high)}, likely {write(likely)}"
  }
}

fn any_dollars() -> Text { any_range(any_cents, exact_dollars) }

// A condition on the first `count` stages, or nothing if there are none.
fn any_condition(count: Int) -> Text {
  if count == 0 { return "" }
  tests = List.filled_by(1 + Sim.below(2), _ => "{sim.one_of(["", "not "])}s{Sim.below(count)}")
  "if {tests.join(" and ")}: "
}

fn any_step() -> Text {
  match Sim.below(9) {
    0 | 1 => "award {any_dollars()}"
    2 => "costs {any_dollars()}"
    3 => "owe {any_dollars()}"
    4 => "hours {any_range(() => Sim.below(200), hours => "{hours}")}"
    5 => "months {any_range(() => Sim.below(40), months => "{months}")}"
    6 => "keep {any_percent()}"
    7 => "cap {exact_dollars(any_cents())}"
    else => "fee {any_percent()}"
  }
}

fn any_stage(index: Int, count: Int) -> Text {
  var text = "stage s{index}\n"
  if index > 0 {
    for _ in 0..Sim.below(3) { text.add("{any_condition(index)}chance {any_percent()}\n") }
  }

  text.add("chance {any_percent()}\n")
  for _ in 0..Sim.below(7) {
    text.add("{any_condition(Sim.below(2) * (index + 1))}{any_step()}\n")
  }

  for _ in 0..Sim.below(3) {
    later = index + 1 + Sim.below(count - index)
    exit: Text = if later < count { "go to s{later}" } else { "end as e{Sim.below(3)}" }
    text.add("{any_condition(index + 1)}{exit}\n")
  }

  text
}

pub fn any_case(size: u8) -> Case {
  var text = """
    offer {exact_dollars(any_cents())}
    fee {any_percent()}
    fee is taken {sim.one_of(["before", "after"])} costs
    uncovered costs fall on the {sim.one_of(["client", "lawyer"])}
    hourly rate $250
    already paid {exact_dollars(any_cents())}
    already advanced {exact_dollars(any_cents())}
    can afford to lose {exact_dollars(any_cents())}
    waiting costs {any_percent()} a year

    """
  count = 1 + Int(size) % 8
  for index in 0..count { text.add(any_stage(index, count)) }
  casefile.read(text) catch problem { panic("{problem} in:\n{text}") }
}
