// Adds up a figure over a block's futures, with a running sum for each place in a row.
import ./exact { is_whole, plus, to_float, value, whole }
import ./routes { block_size, width }
import ./units { max_amount }

// No figure of a statement is larger, either way. A block of these still adds up exactly.
pub const max_figure = 5 * max_amount

pub spec fn is_figure(number: F64) -> Bool {
  is_whole(number) and -max_figure <= value(number) <= max_figure
}

pub type RowSum {
  sums: [F64; width],
  pub readonly count: ProofOnly<Int>,  // of the lanes so far
  pub readonly so_far: ProofOnly<Int>,
}
  claim 0 <= @count <= block_size and @so_far == @sums.sum(sum => value(sum))
  claim every sum in @sums { is_whole(sum) and value(sum).abs() <= @count * max_figure }

pub inline fn RowSum.new() -> RowSum {
  claim result.count == 0 and result.so_far == 0

  RowSum { sums: [to_float(0); width], count: proof_only(0), so_far: proof_only(0) }
}

// Takes in the lane at place `k` of its row.
pub inline fn RowSum.add(edit self, k: Int, is_wanted: Bool, figure: F64) {
  proved require @count < block_size, not is_wanted or is_figure(figure)
  claim @count == old @count + 1
  claim @so_far == old @so_far + if is_wanted { value(figure) } else { 0 }

  @sums[k] = if is_wanted { plus(@sums[k], figure) } else { @sums[k] }
  @count = proof_only(@count + 1)
  @so_far = proof_only(@so_far + if is_wanted { value(figure) } else { 0 })
}

pub inline fn RowSum.total(self) -> Int {
  claim result == @so_far

  var total = 0
  for k in 0..width {
    invariant total == @sums[..k].sum(sum => value(sum))

    total += whole(@sums[k])
  }

  total
}
