import ./casefile
import ./generated { any_case }
import ./lawsuit { Case }
import ./plain

fn in_lanes(case: Case, seed: u32, first: Size, count: Size) -> List<Future> {
  var futures = List<Future>()
  follow_each(case.stages, case.fee_rate, seed, first, count, future => futures.push(future))
  futures
}

fn plainly(case: Case, seed: u32, first: Size, count: Size) -> List<Future> {
  List.filled_by(count, at => plain.follow(case.stages, case.fee_rate, seed, u32(first + at)))
}

test "the lanes match the plain version" (size: u8, seed: u32, first: u16, count: u8) {
  case = any_case(size)
  expect in_lanes(case, seed, first, 64 + count) == plainly(case, seed, first, 64 + count)
}

test "they match for any number of futures, and at the largest amounts" {
  case = casefile.read("""
    offer $1
    fee 0%
    stage a
      chance 50%
      award $0 to $10,000,000,000, likely $9,999,999,999
      costs $0 to $10,000,000,000
      owe $0 to $42,949,672.95
      owe $0 to $42,949,672.96
      owe $0 to $85,899,345.90, likely $42,949,672.95
      if yes: keep 99.99%
    """)
  count = each(0, 1, 63, 64, 65, 129)
  expect in_lanes(case, 1, 0, count) == plainly(case, 1, 0, count)
}

test "they match on a roll right at the edge of a chance" {
  chance: Rate = each(0, 1, 1875, certain / 3, certain - 1, certain)
  edge = chance * (1 << 32) / certain
  rolled = u32.wrap(edge + each(-1, 0, 1))

  // A roll's steps can each be undone, which gives the die that rolls this with no luck.
  var die = rolled ^ (rolled >> 16)
  die = die *% 0x4302_1123
  die = (die ^ (die >> 15) ^ (die >> 30)) *% 0x1d69_e2a5
  die = die ^ (die >> 16)
  expect dice.roll(die, 0) == rolled
  expect (roll_yes(die, [0; width], chance) != 0) == dice.says_yes(rolled, chance)
}

test "a lane that has ended is untouched by later stages" (size: u8, seed: u32) {
  case = any_case(size)
  costly = casefile.read("""
    offer $1
    hourly rate $1
    stage later
      cap $5
      award $1 to $9
      keep 50%
      costs $1 to $9, likely $2
      hours 1
      owe $1
      months 1
      fee 99%
    """)
  longer = Case { ..case, stages: case.stages + costly.stages }
  (before, after) = (in_lanes(case, seed, 0, 64), in_lanes(longer, seed, 0, 64))
  for lane, future in before {
    expect (after[lane] == future) == (future.ending != last_ending)
  }
}
