import ./generated { any_case }
import ./trials { Sampling, Trials }

test "every future is counted in the one band that holds it" (size: u8) {
  case = any_case(size)
  var keeps = List<Int>()
  Trials(case, Sampling { futures: 128 })
    .each(0, 128, (_, _, statement) => keeps.push(statement.keeps))
  found = bands(Sorted(keeps)) else panic("a sorted list knows every answer")
  expect found.size <= most_bands + 2
  expect found.sum(band => band.futures) == 128
  expect found.all(band => band.futures == keeps.count(kept => band.holds(kept)))
}
