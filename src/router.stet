// Runs a wiring on one block of futures.
part of routes

// A random number for each lane.
pub type Luck = [[u32; width]; max_rows]

// What one core needs to route a block, and the result.
pub type Router {
  pub readonly luck: Luck,
  pub readonly rows: RowCount,  // those that hold a future
  pub readonly sets: List<Lanes>,
}
  claim @sets.size > playing
  claim every row in 0..max_rows { @sets[nobody][row] == 0 and @sets[everybody][row] == 0xffff }

pub spec fn Router.lane(self, row: Int, k: Int) -> Lane {
  require 0 <= row < max_rows, 0 <= k < width

  Lane { luck: @luck[row][k], is_in: @sets.map(lanes => has_lane(lanes[row], k)) }
}

pub fn Router.new(wiring: Wiring) -> Router {
  var sets = List.filled(Int(wiring.set_count), [u16(0); max_rows])
  sets[everybody] = [0xffff; max_rows]
  Router { luck: [[0; width]; max_rows], rows: 0, sets }
}

// Gives each lane its luck, and returns those that hold a future.
inline fn seat_futures(edit luck: Luck, first: Size, count: Size) -> Lanes {
  require count <= block_size
  claim every row in 0..max_rows {
    every k in 0..width { has_lane(result[row], k) == (row * width + k < count) }
  }

  claim every row in 0..count.ceil_div(width) {
    every k in 0..width { luck[row][k] == dice.luck(u32.wrap(first + row * width + k)) }
  }

  var lanes = [u16(0); max_rows]
  for row in 0..count.ceil_div(width) {
    start = u32(first + row * width)
    for k in 0..width { luck[row][k] = dice.luck(start +% u32(k)) }
    lanes[row] = first_lanes(min(count - row * width, width))
  }

  lanes
}

inline fn first_lanes(count: Int) -> u16 {
  require 0 <= count <= width
  claim every k in 0..width { has_lane(result, k) == (k < count) }

  u16((1 << count) - 1)
}

spec fn Threshold.is_made(self, lanes: Lanes, luck: Luck, rows: RowCount) -> Bool {
  opaque
  every row in 0..rows {
    every k in 0..width {
      has_lane(lanes[row], k) == (dice.roll(@die, luck[row][k]) <= @highest_yes)
    }
  }
}

inline fn Wiring.roll(self, edit sets: [Lanes], luck: Luck, rows: RowCount) {
  claim every threshold in @thresholds {
    threshold.set < sets.size and threshold.is_made(sets[threshold.set], luck, rows)
  }

  claim every set in 0..min(playing + 1, sets.size) { sets[set] == (old sets)[set] }

  var rolls = [[u32(0); width]; max_rows], rolled_die: u32? = none
  for threshold in @thresholds {
    invariant if rolled_die is some(die) { are_rolls(rolls, die, luck, rows) }

    if threshold.die != rolled_die {
      rolled_die = threshold.die
      roll_die(edit rolls, threshold.die, luck, rows)
    }

    find_yeses(edit sets[threshold.set], rolls, rows, threshold.highest_yes)
    prove threshold.is_made(sets[threshold.set], luck, rows)
  }
}

spec fn are_rolls(rolls: Luck, die: u32, luck: Luck, rows: RowCount) -> Bool {
  every row in 0..rows {
    every k in 0..width { rolls[row][k] == dice.roll(die, luck[row][k]) }
  }
}

inline fn roll_die(edit rolls: Luck, die: u32, luck: Luck, rows: RowCount) {
  claim are_rolls(rolls, die, luck, rows)

  for row in 0..rows {
    for k in 0..width { rolls[row][k] = dice.roll(die, luck[row][k]) }
  }
}

inline fn find_yeses(edit yes: Lanes, rolls: Luck, rows: RowCount, highest: u32) {
  claim every row in 0..rows {
    every k in 0..width { has_lane(yes[row], k) == (rolls[row][k] <= highest) }
  }

  for row in 0..rows { yes[row] = masks.bitmask_x16(k => rolls[row][k] <= highest) }
}

spec fn Gate.is_made(self, set: SetId, sets: [Lanes]) -> Bool {
  @last_input() < set < sets.size and every row in 0..max_rows {
    sets[set][row] == ((sets[@a][row] ^ sets[@b][row]) & sets[@c][row]) ^ sets[@d][row]
  }
}

inline fn Wiring.run_gates(self, edit sets: [Lanes]) {
  claim every gate, set in @gates { gate.is_made(set, sets) }
  claim every other in 0..sets.size {
    sets[other] == (old sets)[other] or any _, set in @gates { set == other }
  }

  for gate, set in @gates {
    (a, b, c, d) = (sets[gate.a], sets[gate.b], sets[gate.c], sets[gate.d])
    var made = [u16(0); max_rows]
    for row in 0..max_rows { made[row] = ((a[row] ^ b[row]) & c[row]) ^ d[row] }
    sets[set] = made
  }
}

// Whether it has routed the `count` futures that start at number `first`.
pub spec fn Router.has_run(self, wiring: Wiring, first: Size, count: Size) -> Bool {
  @rows == count.ceil_div(width) and every row in 0..@rows {
    every k in 0..width {
      wiring.fits(@lane(row, k))
        and @luck[row][k] == dice.luck(u32.wrap(first + row * width + k))
        and has_lane(@sets[playing][row], k) == (row * width + k < count)
    }
  }
}

pub simd fn Router.run(edit self, wiring: Wiring, first: Size, count: Size) {
  require count <= block_size
  claim @has_run(wiring, first, count)

  @rows = count.ceil_div(width)
  @sets[playing] = seat_futures(edit @luck, first, count)
  wiring.roll(edit @sets, @luck, @rows)
  wiring.run_gates(edit @sets)

  // No gate writes over a set that was seated or rolled.
  prove every threshold in wiring.thresholds {
    threshold.set < @sets.size and threshold.is_made(@sets[threshold.set], @luck, @rows)
  }

  // What's true of whole masks is then true of each lane.
  prove every row in 0..@rows {
    every k in 0..width { wiring.fits(@lane(row, k)) }
  } by {
    spec lane = @lane(row, k)
    prove every gate, set in wiring.gates { lane.has(set) == lane.passes_gate(gate) }

    // The lane's bit in each threshold's set is its own roll's answer.
    prove every threshold in wiring.thresholds {
      lane.has(threshold.set) == (lane.roll(threshold.die) <= threshold.highest_yes)
    }
  }
}
