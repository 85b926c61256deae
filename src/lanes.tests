import ./casefile
import ./generated { any_case }
import ./lawsuit { last_ending }
import ./plain

fn in_lanes(case: Case, seed: u32, first: Size, count: Size) -> List<Future> {
  script = Script(case, seed, Discounts(case.yearly_discount, case.highest_total(:delay)))
  var block = Block(script)
  block.play(script, first, count)
  List.filled_by(count, at => block.future(script, at))
}

fn plainly(case: Case, seed: u32, first: Size, count: Size) -> List<Future> {
  List.filled_by(count, at => plain.follow(case.stages, case.fee_rate, seed, u32(first + at)))
}

test "the lanes match the plain version" (size: u8, seed: u32, first: u16, count: u8) {
  case = any_case(size)
  expect in_lanes(case, seed, first, 64 + count) == plainly(case, seed, first, 64 + count)
}

test "the lanes match the plain version for any number of futures, and at the largest amounts" {
  case = casefile.read("""
    offer $1
    fee 0%
    stage a
      chance 50%
      award $0 to $10,000,000,000, likely $9,999,999,999
      costs $0 to $10,000,000,000
      owe $0 to $42,949,672.95
      owe $0 to $42,949,672.96
      owe $0 to $85,899,345.90, likely $42,949,672.95
      if yes: keep 99.99%
    """)
  count = each(0, 1, 15, 16, 17, 63, 64, 65, 129, 511, 512)
  expect in_lanes(case, 1, 0, count) == plainly(case, 1, 0, count)
}

test "the lanes match the plain version at half a cent, and where an F32 would lose cents" {
  (one, other) = each(
    ("$0 to $83,886.07", "$83,886.06 to $83,886.07"),
    ("$0 to $83,886.08", "$83,886.08"),
    ("$0.01 to $655.37", "$0 to $1,966.08"),
  )
  case = casefile.read("""
    offer $1
    fee 0%
    stage a
      costs {one}
      costs {other}
      costs $0.01 to $0.02
      costs {one}
      costs $0.01
    """)
  expect in_lanes(case, 1, 0, 512) == plainly(case, 1, 0, 512)
}

test "a lane that has ended is untouched by later stages" (size: u8, seed: u32) {
  case = any_case(size)
  costly = casefile.read("""
    offer $1
    hourly rate $1
    stage later
      award $0
      cap $5
      award $1 to $9
      keep 50%
      costs $1 to $9, likely $2
      hours 1
      owe $1
      months 1
      fee 99%
    """)
  longer = Case { ..case, stages: case.stages + costly.stages }
  (before, after) = (in_lanes(case, seed, 0, 64), in_lanes(longer, seed, 0, 64))
  for lane, future in before {
    expect (after[lane] == future) == (future.ending != last_ending)
  }
}
