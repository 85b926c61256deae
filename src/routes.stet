// Works out which way each of a block's 512 futures goes through a case.
//
// A set of lanes has a bit for each future, and fills one vector. So a case's conditions, jumps and
// endings become a short list of gates, each of which takes a few instructions for the whole block.
// A lane is in a stage's set only if an exit, or the stage above, has put it there. One that has
// ended is in no later set.
part routing, router

import masks
import ./dice
import ./lawsuit { Case, Condition, Destination, Stage, last_ending }
import ./model { Path, max_stages, passes, path, way_out }
import ./units { Rate, certain }

// A block has rows of lanes. A row of 32-bit numbers fills a 64-byte vector.
pub const width = 16
pub const max_rows = 32
pub const block_size = width * max_rows

pub type RowCount = Int where 0 <= it <= max_rows

// A set of lanes, with a mask for each row.
pub type Lanes = [u16; max_rows]

pub inline fn has_lane(mask: u64, lane: Int) -> Bool {
  require 0 <= lane < width

  (mask >> lane) & 1 == 1
}

// The masks of four rows as one, so that a loop over a few lanes seldom has to start again.
pub inline fn four_rows(lanes: Lanes, first: Int) -> u64 {
  require 0 <= first <= max_rows - 4

  u64(lanes[first])
    | (u64(lanes[first + 1]) << 16)
    | (u64(lanes[first + 2]) << 32)
    | (u64(lanes[first + 3]) << 48)
}

pub inline fn count_lanes(lanes: Lanes) -> Int {
  var count = 0
  for first in 0..max_rows by 4 { count += four_rows(lanes, first).count_ones() }
  count
}

// Passes `visit` the row and the place in it of each of the lanes.
pub inline fn each_lane(lanes: Lanes, visit: fn(Int, Int)) {
  var words = [u64(0); max_rows / 4]
  for at in 0..max_rows / 4 { words[at] = four_rows(lanes, at * 4) }

  // This has a bit for each word with a lane in it, so the empty ones cost nothing.
  var busy = u64(masks.bitmask_x16(at => at < max_rows / 4 and words[at & 7] != 0))
  while busy != 0 {
    at = masks.first_set_bit(busy)
    lane = at * 64 + masks.first_set_bit(words[at])
    visit(lane / width, lane % width)
    words[at] = masks.clear_first_set_bit(words[at])
    busy ^= u64(words[at] == 0) << at
  }
}

// The position of a set in `Router.sets`.
pub type SetId = u32

pub const nobody: SetId = 0
const everybody: SetId = 1

// The lanes that hold a future, which is all of them except in a run's last block.
pub const playing: SetId = 2

// Makes the set ((a ^ b) & c) ^ d. Every operation fits that one form, so none needs a branch.
data Gate { a: SetId, b: SetId, c: SetId, d: SetId }

fn Gate.last_input(self) -> SetId { max(max(@a, @b), max(@c, @d)) }

// Makes the set of the lanes whose roll of a die is a yes.
data Threshold { die: u32, highest_yes: u32, set: SetId }

// The sets that a block needs, and how to make each from earlier ones.
pub type Wiring {
  thresholds: List<Threshold> = [],  // sorted by die, so that each is rolled once
  gates: Map<Gate, SetId> = Map(),   // in the order that they have to run
  by_chance: Map<(u32, Rate), SetId> = Map(),
  set_count: SetId = playing + 1,
}
  // Each set is made just once, and a gate's from earlier ones.
  claim @set_count > playing
  claim every gate, set in @gates { gate.last_input() < set and playing < set < @set_count }
  claim every threshold in @thresholds { playing < threshold.set < @set_count }
  claim every later in 0..@gates.size {
    every at in 0..later {
      @gates.entry_list()[at].value < @gates.entry_list()[later].value
    }
  }
  claim every later in 0..@thresholds.size {
    every at in 0..later { @thresholds[at].set != @thresholds[later].set }
  }
  claim every threshold in @thresholds {
    every _, set in @gates { threshold.set != set }
  }
  claim every (die, chance), set in @by_chance {
    chance > 0 and @thresholds.has(Threshold { die, highest_yes: highest_yes(chance), set })
  }

// One lane of a block: its future's luck, and which sets it's in.
pub spec data Lane { luck: u32, is_in: List<Bool> }

pub spec fn Lane.has(self, set: SetId) -> Bool { @is_in.get(set) == true }

pub spec fn Lane.roll(self, die: u32) -> u32 { dice.roll(die, @luck) }

spec fn Lane.passes_gate(self, gate: Gate) -> Bool {
  ((@has(gate.a) != @has(gate.b)) and @has(gate.c)) != @has(gate.d)
}

// Whether the lane is in just the sets that the wiring puts it in. A Router sees to that.
pub spec fn Wiring.fits(self, lane: Lane) -> Bool {
  opaque
  not lane.has(nobody)
    and lane.has(everybody)
    and (every gate, set in @gates { lane.has(set) == lane.passes_gate(gate) })
    and every threshold in @thresholds {
      lane.has(threshold.set) == (lane.roll(threshold.die) <= threshold.highest_yes)
    }
}

pub fn Wiring.new() -> Wiring { Wiring {} }

fn Wiring.gate(edit self, gate: Gate) -> SetId {
  require gate.last_input() < @set_count
  claim every lane: Lane {
    if @fits(lane) {
      (old self).fits(lane) and lane.has(result) == lane.passes_gate(gate)
    }
  }

  if gate.a == gate.b or gate.c == nobody { return gate.d }
  set = @gates.get_or_insert(gate, @set_count)
  if set == @set_count { @set_count += 1 }
  set
}

pub fn Wiring.both(edit self, one: SetId, other: SetId) -> SetId {
  claim every lane: Lane {
    if @fits(lane) {
      (old self).fits(lane) and lane.has(result) == (lane.has(one) and lane.has(other))
    }
  }

  if one == everybody or one == other { return other }
  if other == everybody { return one }
  @gate(Gate { a: one, b: nobody, c: other, d: nobody })
}

pub fn Wiring.without(edit self, set: SetId, removed: SetId) -> SetId {
  claim every lane: Lane {
    if @fits(lane) {
      (old self).fits(lane) and lane.has(result) == (lane.has(set) and not lane.has(removed))
    }
  }

  if removed == nobody { return set }
  if removed == set { return nobody }
  @gate(Gate { a: removed, b: everybody, c: set, d: nobody })
}

// For sets that have no lane in common.
fn Wiring.joined(edit self, one: SetId, other: SetId) -> SetId {
  claim every lane: Lane {
    if @fits(lane) {
      (old self).fits(lane) and lane.has(result) == (lane.has(one) != lane.has(other))
    }
  }

  if one == nobody { return other }
  if other == nobody { return one }
  @gate(Gate { a: one, b: nobody, c: everybody, d: other })
}

// Those of `lanes` that are in both sets or in neither.
pub fn Wiring.agreeing(edit self, lanes: SetId, one: SetId, other: SetId) -> SetId {
  @gate(Gate { a: one, b: other, c: lanes, d: lanes })
}

// The lanes whose roll of this die would be a yes at this chance.
pub fn Wiring.says_yes(edit self, die: u32, chance: Rate) -> SetId {
  claim every lane: Lane {
    if @fits(lane) {
      (old self).fits(lane) and lane.has(result) == dice.says_yes(lane.roll(die), chance)
    }
  }

  if chance == 0 { return nobody }
  if chance == certain { return everybody }
  set = @by_chance.get_or_insert((die, chance), @set_count)
  if set == @set_count {
    place = @thresholds.partition_point(earlier => earlier.die <= die)
    @thresholds.insert(place, Threshold { die, highest_yes: highest_yes(chance), set })
    @set_count += 1
  }

  set
}

fn highest_yes(chance: Rate) -> u32 {
  require chance > 0
  claim every rolled: u32 { (rolled <= result) == dice.says_yes(rolled, chance) }

  u32((chance * (1 << 32) - 1) / certain)
}
