import ./casefile
import ./generated { any_case }

fn expect_same_rows(case: Case, seed: u32, first: Size, count: Size) {
  names = ending_cells(case) else panic("these endings are ordinary")
  sampling = Sampling { futures: 100_000_000, seed }
  fast = fast_rows(Trials(case, sampling), names, first, first + count)
  plain =
    plain_rows(case, Trials(case, Sampling { ..sampling, engine: :plain }), first, first + count)
  expect fast.utf8_lossy() == plain.utf8_lossy()
}

test "the lanes write the plain version's rows" (size: u8, seed: u32, first: u16, count: u8) {
  expect_same_rows(any_case(size), seed, first, Int(count) % 50)
}

test "the lanes write the plain rows for every length of number, and quote from a minus sign on" {
  nines = 10.pow(each(1..13)) - 1
  case = casefile.read("""
    offer $1
    fee 0%
    already paid {figures.exact_dollars(nines - 3)}
    waiting costs 1% a year
    stage a
      chance 50%
      award {figures.exact_dollars(nines - 5)} to {figures.exact_dollars(nines + 1)}
      if yes: months {figures.months(min(nines, 119_999))} to {figures.months(min(nines + 1, 120_000))}
      if no: end as Lost, "badly"
    """)
  expect_same_rows(case, 1, max(min(nines, 99_999_980) - 20, 0), 40)
}

test "a name that's odd or long is left to the plain writer" {
  name = each("=SUM(A1)", "(none)", "-1", "x".repeat(name_limit))
  expect ending_cells(casefile.read("offer $1\nfee 0%\nstage a\nend as {name}")) is none
}

const name_limit = 64
