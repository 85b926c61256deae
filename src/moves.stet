// Takes one step in the lanes that it applies to.
part of lanes

// Whether the lanes of the move's set have had their picks from the range added, and the others
// have been left alone.
spec fn has_picks(
  totals: LargeNumbers,
  before: LargeNumbers,
  router: Router,
  move: Move,
  range: Range,
) -> Bool {
  move.set < router.sets.size and every row in 0..router.rows {
    every k in 0..width {
      totals[row][k]
        == if has_lane(router.sets[move.set][row], k) {
          before[row][k] +% range.pick(dice.roll(move.die, router.luck[row][k]))
        } else {
          before[row][k]
        }
    }
  }
}

// Adds to the move's lanes what `pick` makes of a roll's first fraction, or of the larger and the
// smaller of its two.
inline fn add_picks(
  edit totals: LargeNumbers,
  router: Router,
  move: Move,
  pick: fn(u32, u32, u32) -> Int,
) {
  claim move.set < router.sets.size
  claim every row in 0..router.rows {
    every k in 0..width {
      (first, larger, smaller) = dice.fractions(move.die, router.luck[row][k])
      before = (old totals)[row][k]
      is_in = has_lane(router.sets[move.set][row], k)
      totals[row][k] == if is_in { before +% pick(first, larger, smaller) } else { before }
    }
  }

  (lanes, die) = (router.sets[move.set], move.die)
  for row in 0..router.rows {
    add_to_row(edit totals[row], lanes[row], die, router.luck[row], pick)
  }
}

inline fn add_to_row(
  edit totals: [Int; width],
  mask: u16,
  die: u32,
  luck: [u32; width],
  pick: fn(u32, u32, u32) -> Int,
) {
  claim every k in 0..width {
    (first, larger, smaller) = dice.fractions(die, luck[k])
    before = (old totals)[k]
    totals[k] == if has_lane(mask, k) { before +% pick(first, larger, smaller) } else { before }
  }

  var first = [u32(0); width], larger = [u32(0); width], smaller = [u32(0); width]
  for k in 0..width {
    (first[k], larger[k], smaller[k]) = dice.fractions(die, luck[k])
  }

  for k in 0..width {
    picked = pick(first[k], larger[k], smaller[k])
    totals[k] = if has_lane(mask, k) { totals[k] +% picked } else { totals[k] }
  }
}

// Each range is added in the cheapest way that gives its exact picks.
inline fn add_range(edit totals: LargeNumbers, router: Router, move: Move, range: Range) {
  claim has_picks(totals, old totals, router, move, range)

  (low, (span, rise, fall)) = (range.low, range.weights())
  if range.high == low {
    update(edit totals, router, move, cents => cents +% low)
  } else if range.high - low >= 1 << 32 {
    add_picks(edit totals, router, move, (first, larger, smaller) => {
      rounded(low, u64(span) *% u64(first) +% u64(rise) *% u64(larger) +% u64(fall) *% u64(smaller))
    })
  } else if range.likely is none {
    small_span = u32(span)
    add_picks(
      edit totals,
      router,
      move,
      (first, _, _) => rounded(low, u64(small_span) *% u64(first)),
    )
  } else {
    (up, down) = (u32(rise), u32(fall))
    add_picks(edit totals, router, move, (_, larger, smaller) => {
      rounded(low, u64(up) *% u64(larger) +% u64(down) *% u64(smaller))
    })
  }
}

// `low` plus a number of fractions, to the nearest whole number.
inline fn rounded(low: Int, scaled: u64) -> Int {
  claim if 0 <= low <= max_amount and scaled < 1 << 60 {
    result == low + (Int(scaled) + (1 << (fraction_bits - 1))) / (1 << fraction_bits)
  }

  start = (u64.wrap(low) <<% fraction_bits) +% (1 << (fraction_bits - 1))
  Int((scaled +% start) >> fraction_bits)
}

inline fn update(edit totals: LargeNumbers, router: Router, move: Move, change: fn(Int) -> Int) {
  claim move.set < router.sets.size
  claim every row in 0..router.rows {
    every k in 0..width {
      before = (old totals)[row][k]
      totals[row][k]
        == if has_lane(router.sets[move.set][row], k) { change(before) } else { before }
    }
  }

  lanes = router.sets[move.set]
  for row in 0..router.rows { update_row(edit totals[row], lanes[row], change) }
}

// Half of a row of Ints fills a vector.
inline fn update_row(edit totals: [Int; width], mask: u16, change: fn(Int) -> Int) {
  claim every k in 0..width {
    totals[k] == if has_lane(mask, k) { change((old totals)[k]) } else { (old totals)[k] }
  }

  update_half(edit totals[..width / 2], u8.wrap(mask), change)
  update_half(edit totals[width / 2..], u8.wrap(mask >> (width / 2)), change)
}

inline fn update_half(edit totals: [Int], mask: u8, change: fn(Int) -> Int) {
  require totals.size == width / 2
  claim every k in 0..width / 2 {
    totals[k] == if has_lane(mask, k) { change((old totals)[k]) } else { (old totals)[k] }
  }

  for k in 0..width / 2 {
    changed = change(totals[k])
    totals[k] = if has_lane(mask, k) { changed } else { totals[k] }
  }
}

inline fn set_fees(edit fee_rate: SmallNumbers, router: Router, move: Move, rate: Rate) {
  claim move.set < router.sets.size
  claim every row in 0..router.rows {
    every k in 0..width {
      fee_rate[row][k]
        == if has_lane(router.sets[move.set][row], k) { rate } else { Int((old fee_rate)[row][k]) }
    }
  }

  lanes = router.sets[move.set]
  for row in 0..router.rows {
    mask = lanes[row]
    for k in 0..width {
      fee_rate[row][k] = if has_lane(mask, k) { i32(rate) } else { fee_rate[row][k] }
    }
  }
}

// Whether each lane in the move's set has taken its step, and the others have been left alone.
spec fn Block.has_made(self, before: Block, move: Move) -> Bool {
  move.set < @router.sets.size and every row in 0..@router.rows {
    every k in 0..width {
      if before.sums(row, k).are_amounts() {
        @sums(row, k)
          == if has_lane(@router.sets[move.set][row], k) {
            before.sums(row, k).after(move.action, dice.roll(move.die, @router.luck[row][k]))
          } else {
            before.sums(row, k)
          }
      }
    }
  }
}

inline fn Block.make(edit self, move: Move) {
  claim @has_made(old self, move)

  recovery = Int(Account.recovery)
  match move.action {
    :add(account, range) => add_range(edit @totals[Int(account)], @router, move, range)
    :keep(rate) => {
      portion = Portion(rate)
      update(edit @totals[recovery], @router, move, cents => portion.of(cents))
    }
    :cap(limit) => update(edit @totals[recovery], @router, move, cents => min(cents, limit))
    :set_fee(rate) => set_fees(edit @fee_rate, @router, move, rate)
  }
}
