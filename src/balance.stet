// What the client keeps in a tile of sketched futures, and how that moves when their totals do.
//
// Without its rounding, ledger.close is made of straight lines that bend in two places. One is
// where the gain that waiting works on is zero. The other depends on the agreement: it's where the
// recovery runs out if the lawyer bears the costs, and else where it just covers them if the fee is
// after costs. A move is worked out by itself, and not as the difference of two large balances. So
// it's nearly exact, unless the future is near a bend.
import ./routes { width }
import ./sketch { Sketch, Tile, greater, lesser, tile_rows, zeros }

// Code that's inlined with a literal one of these has only that agreement's arithmetic.
pub data Agreement { after_costs: Bool, lawyer_bears: Bool }

// A balance in each lane, as what it lacks of zero and as what it has above that, both negated.
pub type Bend { pub readonly lacks: Tile = zeros, pub readonly has: Tile = zeros }

inline fn Bend.set(edit self, row: Int, k: Int, balance: F32) {
  (@lacks[row][k], @has[row][k]) = (lesser(balance, 0.0), lesser(0.0 - balance, 0.0))
}

// How much max(balance, 0) rises when the balance does by factor * amount.
inline fn Bend.rise(self, row: Int, k: Int, factor: F32, amount: F32) -> F32 {
  greater(amount.mul_add(factor, @lacks[row][k]), @has[row][k])
}

// One future's totals.
pub data RoughOutcome { recovery: F32, costs: F32, charges: F32, share: F32, discount: F32 }

// `keeps` leaves out what's already paid.
pub data Balances { gain: F32, bend: F32, keeps: F32 }

pub inline fn RoughOutcome.balances(self, agreement: Agreement, advanced: F32) -> Balances {
  after_costs = @recovery - @costs
  net = if agreement.after_costs {
    @share * after_costs
  } else {
    @share.mul_add(@recovery, -@costs)
  }

  gain = net - @charges
  covered = after_costs - advanced
  left = if agreement.after_costs { @share * covered } else { net - advanced }
  if agreement.lawyer_bears {
    after_wait = (-@discount).mul_add(greater(gain, 0.0), left)
    return Balances { gain, bend: after_wait, keeps: greater(after_wait, 0.0) - @charges }
  }

  before_wait = (if agreement.after_costs { lesser(left, covered) } else { left }) - @charges
  keeps = (-@discount).mul_add(greater(gain, 0.0), before_wait)
  Balances { gain, bend: if agreement.after_costs { covered } else { gain }, keeps }
}

// The tile's futures as the case was written.
pub type Baseline {
  pub readonly gain: Bend = Bend {},
  pub readonly bend: Bend = Bend {},
  pub readonly share: Tile = zeros,
  pub readonly discount: Tile = zeros,
  pub readonly keeps: Tile = zeros,
  pub readonly blur: Tile = zeros,  // the most that any of those balances is off by
  pub readonly room: Tile = zeros,  // the least that the true ones are from a bend
}

pub fn Baseline.new() -> Baseline { Baseline {} }

pub inline fn Baseline.set(
  edit self,
  agreement: Agreement,
  sketch: Sketch,
  totals: fn(Int, Int) -> RoughOutcome,
) {
  blur_part = F32(sketch.blur_part)
  least_blur = F32(sketch.blur_cents) + blur_part * sketch.advanced
  for row in 0..tile_rows {
    for k in 0..width {
      future = totals(row, k)
      Balances { gain, bend, keeps } = future.balances(agreement, sketch.advanced)
      blur = (future.recovery + future.costs + future.charges).mul_add(blur_part, least_blur)
      @gain.set(row, k, gain)
      if agreement.after_costs or agreement.lawyer_bears { @bend.set(row, k, bend) }
      (@share[row][k], @discount[row][k], @keeps[row][k]) = (future.share, future.discount, keeps)
      (@blur[row][k], @room[row][k]) = (blur, lesser(gain.abs(), bend.abs()) - blur)
    }
  }
}

// Each of these adds to `sum` how much more the client keeps in one lane. Here the recovery less
// the costs rises by factor * gross, and by factor * net after the fee.
pub inline fn Baseline.add_net(
  self,
  agreement: Agreement,
  row: Int,
  k: Int,
  sum: F32,
  factor: F32,
  gross: F32,
  net: F32,
) -> F32 {
  (discount, gained) = (@discount[row][k], @gain.rise(row, k, factor, net))
  if agreement.lawyer_bears {
    lacks = (-discount).mul_add(gained, net.mul_add(factor, @bend.lacks[row][k]))
    return sum + greater(lacks, @bend.has[row][k])
  }

  after_wait = (-discount).mul_add(gained, sum)
  if not agreement.after_costs { return net.mul_add(factor, after_wait) }
  less_fee = (@share[row][k] - 1.0).mul_add(@bend.rise(row, k, factor, gross), after_wait)
  gross.mul_add(factor, less_fee)
}

// The charges fall by factor * amount.
pub inline fn Baseline.add_charges(
  self,
  agreement: Agreement,
  row: Int,
  k: Int,
  sum: F32,
  factor: F32,
  amount: F32,
) -> F32 {
  gained = @gain.rise(row, k, factor, amount)
  @add_wait(agreement, row, k, amount.mul_add(factor, sum), -@discount[row][k], gained)
}

// The cost of waiting falls by factor * amount.
pub inline fn Baseline.add_wait(
  self,
  agreement: Agreement,
  row: Int,
  k: Int,
  sum: F32,
  factor: F32,
  amount: F32,
) -> F32 {
  if agreement.lawyer_bears {
    sum + @bend.rise(row, k, factor, amount)
  } else {
    amount.mul_add(factor, sum)
  }
}
