import ./spread { Sorted, Spread }

test "a long tail gets one band, and settling is marked" {
  keeps = Sorted([-900_00] + List.filled(49, -1) + List.filled(149, 1_00) + [900_00])
  found = Spread.of(keeps, 0, 1_50) else panic("a sorted list knows every answer")
  expect rows(found.bands, 1_50) == [
    ["below -$1", "0.5%", "#"],
    ["-$1 to $0", "24.5%", "#".repeat(10)],
    ["$0 to $1", "0.0%", ""],
    ["$1 to $2", "74.5%", "{"#".repeat(30)} <- settling"],
    ["$2 or more", "0.5%", "#"],
  ]
}
