// Adds up, over a tile of sketched futures, how much more the client keeps when an amount, a share
// or the cost of waiting is moved to each of several percents.
import ./balance { Agreement, Baseline }
import ./lawsuit { Case }
import ./routes { SetId, playing, width }
import ./sketch {
  Decay, Drawing, Row, Sketch, Tile, Total, Wait, greater, share_left, slip, tile_of, tile_rows,
  zeros,
}
import ./tipping { Place, stretched }
import ./units { certain, one_percent }

// Sums are held in F32s for no more than this many tiles.
pub const tiles_per_sum = 16

// How far off a move may be for the slips in working it out and adding it up, as a part of its
// size.
const move_slips = F64(3 * (3 * tile_rows + tiles_per_sum) + 16) * slip

// A stretched pick and the written one are rounded by two cents between them.
const pick_cents: F32 = 2.0

// Closing the books rounds a move by no more than this.
const move_rounding_cents: F32 = 3.0

// Each list has an item for each percent. A factor is the part of the step's pick that's saved.
type Tries =
  | costs(step: u32, factors: List<F32>)
  | charges(step: u32, factors: List<F32>)
  | recovery(at: Size, values: List<F32>)  // for the Change at this place in its chain
  | delay(step: u32, waits: List<Wait>)
  | discount(List<Decay>)

pub type Probe {
  tries: Tries,
  set: SetId,   // the lanes that can change
  reach: F32,   // the most that a try moves an expense, or a discount
  wobble: F32,  // the most that the discounts are off by
}

// The position of a step among all of the case's.
fn step_number(case: Case, stage: Size, at: Size) -> u32 {
  u32(case.stages[..stage].sum(earlier => earlier.steps.size) + at)
}

pub fn Probe.new(case: Case, sketch: Sketch, place: Place, percents: [Int]) -> Probe {
  :step(stage, at) = place else {
    decays = percents.map(percent => Decay(percent * one_percent, sketch.longest))
    wobble = sketch.decay.error + (decays.map(decay => decay.error).max() else 0.0)
    return Probe { tries: :discount(decays), set: playing, reach: 1.0, wobble: F32(wobble) }
  }

  step = step_number(case, stage, at)
  (set, wobble) = (sketch.route.steps[step], F32(2.0 * sketch.decay.error))
  in_chain = sketch.chains[Int(Total.recovery)].partition_point(change => change.step < step)
  :add(account, range) = case.stages[stage].steps[at].action else {
    shares = percents.map(percent => share_left(certain - percent * one_percent))
    return Probe { tries: :recovery(in_chain, shares), set, reach: 0.0, wobble }
  }

  farthest = percents.map(percent => (percent - 100).abs()).max() else 0
  reach = F32(range.high * farthest / 100 + 3) * 1.001
  factors = percents.map(percent => F32(100 - percent) / 100.0)
  match Total.of(account) {
    :costs => Probe { tries: :costs(step, factors), set, reach, wobble }
    :charges => Probe { tries: :charges(step, factors), set, reach, wobble }
    :delay => {
      waits = percents.map(percent => Wait.of(stretched(account, range, percent)))
      most = min(reach * F32(sketch.decay.per_tenth) + wobble, 1.0)
      Probe { tries: :delay(step, waits), set, reach: most, wobble }
    }
    :recovery | :share => {
      values = percents.map(percent => F32(percent) / 100.0)
      Probe { tries: :recovery(in_chain, values), set, reach: 0.0, wobble }
    }
  }
}

// Passes `add` a sum for each place in a row, along with each row in turn.
inline fn add_rows(edit sums: Row, add: fn(F32, Int, Int) -> F32) {
  var tile_sums = [F32(0); width]
  for row in 0..tile_rows {
    for k in 0..width { tile_sums[k] = add(tile_sums[k], row, k) }
  }

  for k in 0..width { sums[k] += tile_sums[k] }
}

// Adds `amount` in the lanes of the set.
pub inline fn add_lanes(edit sums: Row, drawing: Drawing, set: SetId, amount: fn(Int, Int) -> F32) {
  masks = drawing.masks(set)
  add_rows(edit sums, (sum, row, k) => {
    more = amount(row, k)
    if routes.has_lane(masks[row], k) { sum + more } else { sum }
  })
}

// `tile` in the lanes of the set, and zero in the others.
inline fn only(drawing: Drawing, set: SetId, tile: Tile) -> Tile {
  masks = drawing.masks(set)
  tile_of((row, k) => if routes.has_lane(masks[row], k) { tile[row][k] } else { 0.0 })
}

// A balance's own error only counts if a move of `reach` could take it past a bend.
inline fn bend_doubt(base: Baseline, row: Int, k: Int, reach: F32, doubt: F32) -> F32 {
  if base.room[row][k] <= reach { base.blur[row][k].mul_add(2.0, doubt) } else { doubt }
}

inline fn Probe.add_expense_doubt(self, drawing: Drawing, base: Baseline, edit doubts: Row) {
  doubt = pick_cents + move_rounding_cents + (F32(move_slips) + @wobble) * @reach
  add_lanes(edit doubts, drawing, @set, (row, k) => bend_doubt(base, row, k, @reach, doubt))
}

inline fn Probe.add_wait_doubt(
  self,
  agreement: Agreement,
  drawing: Drawing,
  base: Baseline,
  edit doubts: Row,
) {
  (per_gain, per_blur) = (@wobble + F32(move_slips) * @reach, @reach + @wobble)
  add_lanes(edit doubts, drawing, @set, (row, k) => {
    (gain, blur) = (-base.gain.has[row][k], base.blur[row][k])
    doubt = gain.mul_add(per_gain, blur.mul_add(per_blur, move_rounding_cents))
    if not agreement.lawyer_bears { return doubt }
    from_bend = -(base.bend.lacks[row][k] + base.bend.has[row][k])
    if from_bend <= gain.mul_add(@reach, blur + blur) { doubt + blur } else { doubt }
  })
}

inline fn add_discounts(
  agreement: Agreement,
  base: Baseline,
  discounts: Tile,
  has: Tile,
  edit sums: Row,
) {
  add_rows(edit sums, (sum, row, k) => {
    base.add_wait(agreement, row, k, sum, discounts[row][k] - base.discount[row][k], has[row][k])
  })
}

// Adds each try's moves to its row of `sums`, and to `doubts` the most that any of them is off by.
pub inline fn Probe.run(
  self,
  agreement: Agreement,
  sketch: Sketch,
  drawing: Drawing,
  base: Baseline,
  edit sums: [Row],
  edit doubts: Row,
) {
  match @tries {
    :costs(step, factors) => {
      gross = only(drawing, @set, drawing.picks[step])
      net = tile_of((row, k) => if agreement.after_costs {
        gross[row][k] * base.share[row][k]
      } else {
        gross[row][k]
      })

      for at, factor in factors {
        add_rows(
          edit sums[at],
          (sum, row, k) => base.add_net(agreement, row, k, sum, factor, gross[row][k], net[row][k]),
        )
      }

      @add_expense_doubt(drawing, base, edit doubts)
    }
    :charges(step, factors) => {
      charges = only(drawing, @set, drawing.picks[step])
      for at, factor in factors {
        add_rows(
          edit sums[at],
          (sum, row, k) => base.add_charges(agreement, row, k, sum, factor, charges[row][k]),
        )
      }

      @add_expense_doubt(drawing, base, edit doubts)
    }
    :recovery(first, values) => {
      (chain, written) = (sketch.chains[Int(Total.recovery)], drawing.total(:recovery))
      var reach = zeros
      for at, value in values {
        var moved = tile_of((row, k) => drawing.history[Int(Total.recovery)][first][row][k])
        for place in first..chain.size {
          drawing.apply(
            edit moved,
            chain[place],
            if place == first { value } else { chain[place].value },
          )
        }

        gross = tile_of((row, k) => moved[row][k] - written[row][k])
        add_rows(edit sums[at], (sum, row, k) => {
          base.add_net(
            agreement,
            row,
            k,
            sum,
            1.0,
            gross[row][k],
            gross[row][k] * base.share[row][k],
          )
        })

        reach = tile_of((row, k) => greater(reach[row][k], gross[row][k].abs()))
      }

      // Both recoveries have slipped, and have left out a rounding for each change.
      (slips, cents) = (F32(F64(6 + 2 * chain.size) * slip), pick_cents * F32(chain.size + 1))
      add_lanes(edit doubts, drawing, @set, (row, k) => {
        off = (written[row][k].mul_add(2.0, reach[row][k])).mul_add(slips, cents)
        doubt = reach[row][k].mul_add(F32(move_slips) + @wobble, off + move_rounding_cents)
        bend_doubt(base, row, k, reach[row][k] + off, doubt)
      })
    }
    :delay(step, waits) => {
      (has, delay) = (only(drawing, @set, base.gain.has), drawing.total(:delay))
      others = only(drawing, @set, tile_of((row, k) => delay[row][k] - drawing.picks[step][row][k]))
      for at, wait in waits {
        picks = wait.picks(drawing.rolls[step])
        discounts = sketch.decay.discounts((row, k) => others[row][k] + picks[row][k])
        add_discounts(agreement, base, discounts, has, edit sums[at])
      }

      @add_wait_doubt(agreement, drawing, base, edit doubts)
    }
    :discount(decays) => {
      (has, delay) = (only(drawing, @set, base.gain.has), drawing.total(:delay))
      for at, decay in decays {
        add_discounts(
          agreement,
          base,
          decay.discounts((row, k) => delay[row][k]),
          has,
          edit sums[at],
        )
      }

      @add_wait_doubt(agreement, drawing, base, edit doubts)
    }
  }
}
