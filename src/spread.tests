import ./generated { any_case }
import ./samples { keeps_of }
import ./trials { Sampling }

test "every future is counted in the one band that holds it" (size: u8) {
  keeps = keeps_of(any_case(size), Sampling { futures: 128 })
  found = bands(Sorted(keeps)) else panic("a sorted list knows every answer")
  expect found.size <= most_bands + 2
  expect found.sum(band => band.futures) == 128
  expect found.all(band => band.futures == keeps.count(kept => band.holds(kept)))
}
