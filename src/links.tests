import ./dice

const samples = 20_000

// How many standard deviations the worst of 64 pairs of eighths is from its fair share of rolls.
fn unevenness(one: u32, other: u32) -> F64 {
  var pairs = [0; 64]
  for future in 0..samples {
    luck = dice.luck(u32(future))
    pairs[Int(dice.roll(one, luck) >> 29) * 8 + Int(dice.roll(other, luck) >> 29)] += 1
  }

  fair = F64(samples) / 64.0
  (pairs.map(count => (F64(count) - fair).abs()).max() else 0.0) / fair.sqrt()
}

// The hash starts by folding a number's halves together, which can cancel a gap like one of these.
test "of the gaps whose halves match, those that show in the rolls are listed" {
  (die, half) = (dice.stage_die(1, 0), u32(each(0..32) << 11))
  other = die +% (half << 16) +% each(half, 0 -% half)
  expect linked_with(die).has(other) or unevenness(die, other) < 4.5
}

test "the list is for the hash that's in use" (die: u32) {
  gap: u32 = each(0x7fff_8000, 0x8000_8000, 0x2000_2000)
  expect linked_with(die).has(die +% gap) and unevenness(die, die +% gap) > 4.5
}
