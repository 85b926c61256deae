// Works out which way each of a block's 512 futures goes through a case.
//
// A set of lanes has a bit for each future, and fills one vector. So a case's conditions, jumps and
// endings become a short list of gates, each of which takes a few instructions for the whole block.
// A lane is in a stage's set only if an exit, or the stage above, has put it there. One that has
// ended is in no later set.
import masks
import ./dice
import ./lawsuit { Case, Condition, Stage, last_ending }
import ./units { Rate, certain }

// A block has rows of lanes. A row of 32-bit numbers fills a 64-byte vector.
pub const width = 16
pub const max_rows = 32
pub const block_size = width * max_rows

pub type RowCount = Int where 0 <= it <= max_rows

// A set of lanes, with a mask for each row.
pub type Lanes = [u16; max_rows]

pub inline fn has_lane(mask: u64, lane: Int) -> Bool {
  require 0 <= lane < width

  (mask >> lane) & 1 == 1
}

// The masks of four rows as one, so that a loop over a few lanes seldom has to start again.
pub inline fn four_rows(lanes: Lanes, first: Int) -> u64 {
  require 0 <= first <= max_rows - 4

  u64(lanes[first])
    | (u64(lanes[first + 1]) << 16)
    | (u64(lanes[first + 2]) << 32)
    | (u64(lanes[first + 3]) << 48)
}

pub inline fn count_lanes(lanes: Lanes) -> Int {
  var count = 0
  for first in 0..max_rows by 4 { count += four_rows(lanes, first).count_ones() }
  count
}

// Passes `visit` the row and the place in it of each of the lanes.
pub inline fn each_lane(lanes: Lanes, visit: fn(Int, Int)) {
  var words = [u64(0); max_rows / 4]
  for at in 0..max_rows / 4 { words[at] = four_rows(lanes, at * 4) }

  // This has a bit for each word with a lane in it, so the empty ones cost nothing.
  var busy = u64(masks.bitmask_x16(at => at < max_rows / 4 and words[at & 7] != 0))
  while busy != 0 {
    at = masks.first_set_bit(busy)
    lane = at * 64 + masks.first_set_bit(words[at])
    visit(lane / width, lane % width)
    words[at] = masks.clear_first_set_bit(words[at])
    busy ^= u64(words[at] == 0) << at
  }
}

// The position of a set in `Router.sets`.
pub type SetId = u32

pub const nobody: SetId = 0
const everybody: SetId = 1

// The lanes that hold a future, which is all of them except in a run's last block.
pub const playing: SetId = 2

// Makes the set ((a ^ b) & c) ^ d. Every operation fits that one form, so none needs a branch.
data Gate { a: SetId, b: SetId, c: SetId, d: SetId }

// Makes the set of the lanes whose roll for a stage is a yes.
data Threshold { stage: Size, highest_yes: u32, set: SetId }

// The sets that a block needs, and how to make each from earlier ones.
pub type Wiring {
  thresholds: List<Threshold> = [],  // in the order of their stages
  gates: Map<Gate, SetId> = Map(),   // in the order that they have to run
  by_chance: Map<(Size, Rate), SetId> = Map(),
  set_count: SetId = playing + 1,
}

pub fn Wiring.new() -> Wiring { Wiring {} }

fn Wiring.gate(edit self, gate: Gate) -> SetId {
  if gate.a == gate.b or gate.c == nobody { return gate.d }
  set = @gates.get_or_insert(gate, @set_count)
  if set == @set_count { @set_count += 1 }
  set
}

pub fn Wiring.both(edit self, one: SetId, other: SetId) -> SetId {
  if one == everybody or one == other { return other }
  if other == everybody { return one }
  @gate(Gate { a: one, b: nobody, c: other, d: nobody })
}

pub fn Wiring.without(edit self, set: SetId, removed: SetId) -> SetId {
  if removed == nobody { return set }
  if removed == set { return nobody }
  @gate(Gate { a: removed, b: everybody, c: set, d: nobody })
}

// For sets that have no lane in common.
fn Wiring.joined(edit self, one: SetId, other: SetId) -> SetId {
  if one == nobody { return other }
  if other == nobody { return one }
  @gate(Gate { a: one, b: nobody, c: everybody, d: other })
}

// Those of `lanes` that are in both sets or in neither.
pub fn Wiring.agreeing(edit self, lanes: SetId, one: SetId, other: SetId) -> SetId {
  @gate(Gate { a: one, b: other, c: lanes, d: lanes })
}

// The lanes whose roll for a stage would be a yes at this chance.
pub fn Wiring.says_yes(edit self, stage: Size, chance: Rate) -> SetId {
  if chance == 0 { return nobody }
  if chance == certain { return everybody }
  set = @by_chance.get_or_insert((stage, chance), @set_count)
  if set == @set_count {
    place = @thresholds.partition_point(earlier => earlier.stage <= stage)
    @thresholds.insert(place, Threshold { stage, highest_yes: highest_yes(chance), set })
    @set_count += 1
  }

  set
}

fn highest_yes(chance: Rate) -> u32 {
  require chance > 0

  u32((chance * (1 << 32) - 1) / certain)
}

// The lanes that each part of a case applies to.
pub data Route {
  asked: List<List<SetId>> = [],   // for each chance of each stage
  answered_yes: List<SetId> = [],  // by stage
  steps: List<SetId> = [],         // for each step of each stage, in order
  endings: List<SetId>,
}

// Those of `lanes` in which the condition holds.
fn Wiring.passing(edit self, condition: Condition, lanes: SetId, route: Route) -> SetId {
  var left = lanes
  for test in condition {
    yes = route.answered_yes[test.stage]
    left = if test.wants_yes { @both(left, yes) } else { @without(left, yes) }
  }

  left
}

// Those of `here` that answer yes.
fn Wiring.answer(edit self, stage: Stage, index: Size, here: SetId, edit route: Route) -> SetId {
  var undecided = here, yes = nobody
  route.asked.push([])
  for odds in stage.odds {
    asked = @passing(odds.when, undecided, route)
    yes = @joined(yes, @both(asked, @says_yes(index, odds.chance)))
    undecided = @without(undecided, asked)
    route.asked[index].push(asked)
  }

  @joined(yes, undecided)
}

// Every future that reaches the `flipped` stage gets the opposite of its answer.
pub fn Wiring.route(edit self, case: Case, flipped: Size? = none) -> Route {
  var route = Route { endings: List.filled(case.endings.size, nobody) }
  var arrivals = List.filled(case.stages.size + 1, nobody)
  arrivals[0] = playing
  for index, stage in case.stages {
    here = arrivals[index]
    yes = @answer(stage, index, here, edit route)
    route.answered_yes.push(if flipped == index { @without(here, yes) } else { yes })
    for step in stage.steps { route.steps.push(@passing(step.when, here, route)) }

    var staying = here
    for exit in stage.exits {
      leaving = @passing(exit.when, staying, route)
      staying = @without(staying, leaving)
      match exit.to {
        :stage(later) => arrivals[later] = @joined(arrivals[later], leaving)
        :ending(ending) => route.endings[ending] = @joined(route.endings[ending], leaving)
      }
    }

    arrivals[index + 1] = @joined(arrivals[index + 1], staying)
  }

  route.endings[last_ending] = arrivals[case.stages.size]
  route
}

// What one core needs to route a block, and the result.
pub type Router {
  pub readonly luck: [[u32; width]; max_rows],
  pub readonly rows: RowCount,  // those that hold a future
  pub readonly sets: List<Lanes>,
}

pub fn Router.new(wiring: Wiring) -> Router {
  var sets = List.filled(Int(wiring.set_count), [u16(0); max_rows])
  sets[everybody] = [0xffff; max_rows]
  Router { luck: [[0; width]; max_rows], rows: 0, sets }
}

// Routes the `count` futures that start at number `first`.
pub simd fn Router.run(edit self, wiring: Wiring, seed: u32, first: Size, count: Size) {
  require count <= block_size

  rows = count.ceil_div(width)
  @rows = rows
  @sets[playing] = [0; max_rows]
  for row in 0..rows {
    start = u32(first + row * width)
    for k in 0..width { @luck[row][k] = dice.luck(start +% u32(k)) }
    @sets[playing][row] = u16((1 << min(count - row * width, width)) - 1)
  }

  var rolls = [[u32(0); width]; max_rows], rolled_stage = -1
  for threshold in wiring.thresholds {
    if threshold.stage != rolled_stage {
      rolled_stage = threshold.stage
      die = dice.question_die(seed, threshold.stage)
      for row in 0..rows {
        for k in 0..width { rolls[row][k] = dice.roll(die, @luck[row][k]) }
      }
    }

    edit yes = @sets[threshold.set]
    highest = threshold.highest_yes
    for row in 0..rows { yes[row] = masks.bitmask_x16(k => rolls[row][k] <= highest) }
  }

  for gate, set in wiring.gates {
    (a, b, c, d) = (@sets[gate.a], @sets[gate.b], @sets[gate.c], @sets[gate.d])
    var made = [u16(0); max_rows]
    for row in 0..max_rows { made[row] = ((a[row] ^ b[row]) & c[row]) ^ d[row] }
    @sets[set] = made
  }
}
