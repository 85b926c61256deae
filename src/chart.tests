import ./generated { any_case }
import ./summary { Breakdown, Tally }
import ./trials { Sampling }

test "a long tail gets one band, and settling is marked" {
  summary = Summary {
    tally: Tally { endings: [] },
    average: Breakdown { recovery: 0, deductions: [0; 6], keeps: 0 },
    keeps: [-900_00] + List.filled(49, -1) + List.filled(149, 1_00) + [900_00],
  }

  expect rows(summary, 1_50) == [
    ["below -$1", "0.5%", "#"],
    ["-$1 to $0", "24.5%", "#".repeat(10)],
    ["$0 to $1", "0.0%", ""],
    ["$1 to $2", "74.5%", "{"#".repeat(30)} <- settling"],
    ["$2 or more", "0.5%", "#"],
  ]
}

test "every future is counted in the one band that holds it" (size: u8) {
  summary = Summary(any_case(size), Sampling { futures: 128 })
  found = bands(summary)
  expect found.size <= most_bands + 2
  expect found.sum(band => band.futures) == 128
  expect found.all(band => band.futures == summary.keeps.count(kept => band.holds(kept)))
}
