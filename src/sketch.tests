import ./casefile
import ./generated { any_case }
import ./plain

test "a discount is within its error of the exact one" (yearly: Rate, longest: u16, stretch: Bool) {
  most = Int(longest) * (if stretch { 5 } else { 1 }) / (1 + Int(yearly) % 200)
  decay = Decay(yearly, most)
  delays = tile_of((row, k) => F32(most * (row * width + k) / 127))
  for row, discounts in decay.discounts((row, k) => delays[row][k]) {
    for k, discount in discounts {
      lost = 1.0 - (1.0 + F64(yearly) / F64(certain)).pow(-F64(delays[row][k]) / 120.0)
      expect (F64(discount) - lost).abs() <= decay.error - 0.5e-6
    }
  }
}

test "a future's totals are near the plain version's, and its delay is the same" (
  size: u8,
  seed: u32,
) {
  case = any_case(size)
  sketch = Sketch.of(case, seed) else panic("its delays are short")
  var drawing = Drawing(sketch, sketch.wiring)
  drawing.router.run(sketch.wiring, 0, 3 * tile_rows * width)
  drawing.play(sketch, 2 * tile_rows)
  for k in 0..width {
    future = plain.follow(case.stages, case.fee_rate, seed, u32(2 * tile_rows * width + k))
    charges = future.hourly_fees + future.owed_to_other_side
    for (total, exact) in [
      (Total.recovery, future.recovery),
      (Total.costs, future.costs),
      (Total.charges, charges),
    ] {
      blur = sketch.blur_cents + sketch.blur_part * F64(exact)
      expect (F64(drawing.total(total)[0][k]) - F64(exact)).abs() <= blur / 2.0
    }

    expect drawing.total(:share)[0][k] == share_left(future.fee_rate)
    expect drawing.total(:delay)[0][k] == F32(future.delay)
  }
}

test "a case with a delay of centuries isn't sketched" {
  text = "offer $1\nfee 0%\nwaiting costs 1% a year\nstage a\nmonths 0 to 1,092.2"
  expect Sketch.of(casefile.read(text), 1) is not none
  expect Sketch.of(casefile.read(text.replace("1,092.2", "1,092.3")), 1) is none
}
