const samples = 40_000

fn rolls(die: u32) -> List<u32> {
  List.filled_by(samples, future => roll(die, luck(u32(future))))
}

// Whether a count is within four standard deviations of what its probability predicts.
fn is_near(count: Int, probability: F64) -> Bool {
  expected = F64(samples) * probability
  (F64(count) - expected).abs() <= 4.0 * (expected * (1.0 - probability)).sqrt()
}

test "a chance comes true as often as it says" {
  percent = each(0, 1, 30, 50, 99, 100)
  yeses = rolls(stage_die(1, 0)).count(rolled => says_yes(rolled, percent * 300))
  expect is_near(yeses, F64(percent) / 100.0)
}

test "different stages, steps and seeds roll independently" {
  other = each(stage_die(1, 1), stage_die(2, 0), step_die(1, 0, 0), step_die(1, 1, 0))
  (ours, theirs) = (rolls(stage_die(1, 0)), rolls(other))
  var pairs = [0; 16]
  for future in 0..samples {
    pairs[Int(ours[future] >> 30) * 4 + Int(theirs[future] >> 30)] += 1
  }

  expect pairs.all(count => is_near(count, 1.0 / 16.0))
}

test "a range with no likely value is uniform" {
  range = Range { low: 100_000, likely: none, high: 500_000 }
  picks = rolls(step_die(1, 2, 3)).map(rolled => range.pick(rolled))
  quarter = each(1..4)
  expect is_near(picks.count(pick => pick < 100_000 * (1 + quarter)), F64(quarter) / 4.0)
}

test "a range with a likely value is triangular" {
  range = Range { low: 100_000, likely: 200_000, high: 500_000 }
  picks = rolls(step_die(1, 2, 3)).map(rolled => range.pick(rolled))
  expect is_near(picks.count(pick => pick < 150_000), 1.0 / 16.0)
  expect is_near(picks.count(pick => pick < 200_000), 1.0 / 4.0)
  expect is_near(picks.count(pick => pick > 400_000), 1.0 / 12.0)
}
