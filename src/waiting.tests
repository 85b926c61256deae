import ./units { max_stretch, one_percent }

// Whether at least this part of a gain is left after the delay. It uses no `pow`.
fn is_at_most_whats_left(kept: F64, yearly: Rate, tenths: Int) -> Bool {
  growth = 1.0 + F64(yearly) / F64(certain)
  kept <= 0.0 or kept.powi(120) * growth.powi(tenths) <= 1.0
}

// The exact part that's kept solves kept^120 * growth^tenths = 1.
test "a discount is the compounded one, to the nearest millionth" {
  yearly: Rate = each(1, 3, one_percent, 1500, 3675, certain / 3, certain - 1, certain)
  for tenths, lost in Discounts(yearly, 1000).by_delay {
    kept = F64(million - lost)
    expect is_at_most_whats_left((kept - 0.500_001) / F64(million), yearly, tenths)
    expect not is_at_most_whats_left((kept + 0.500_001) / F64(million), yearly, tenths)
  }
}

test "whole years compound by division, for as long as a stretched case can last" {
  yearly: Rate = each(1, 3, 1500, certain)
  var kept = F64(million)
  for tenths, lost in Discounts(yearly, max_stretch * 120_000).by_delay {
    if tenths % 120 != 0 { continue }
    expect (F64(million - lost) - kept).abs() <= 0.500_001
    kept = kept * F64(certain) / F64(certain + yearly)
  }
}

test "a higher rate never costs less" {
  tenths = each(1, 7, 120, 999, 12_000, 360_000)
  for yearly in 1..=certain {
    expect compounded(yearly - 1, tenths) <= compounded(yearly, tenths)
  }
}

expect Discounts(25 * one_percent, 240).by_delay[240] == 360_000
expect Discounts(0, 500).by_delay.all(lost => lost == 0)
