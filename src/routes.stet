// Works out which way each of a block's 512 futures goes through a case.
//
// A set of lanes has a bit for each future, and fills one vector. So a case's conditions, jumps and
// endings become a short list of gates, each of which takes a few instructions for the whole block.
// A lane is in a stage's set only if an exit, or the stage above, has put it there. One that has
// ended is in no later set.
import masks
import ./dice
import ./lawsuit { Case, Condition, Destination, Stage, last_ending }
import ./model { Path, max_stages, passes, path, way_out }
import ./units { Rate, certain }

// A block has rows of lanes. A row of 32-bit numbers fills a 64-byte vector.
pub const width = 16
pub const max_rows = 32
pub const block_size = width * max_rows

pub type RowCount = Int where 0 <= it <= max_rows

// A set of lanes, with a mask for each row.
pub type Lanes = [u16; max_rows]

pub inline fn has_lane(mask: u64, lane: Int) -> Bool {
  require 0 <= lane < width

  (mask >> lane) & 1 == 1
}

// The masks of four rows as one, so that a loop over a few lanes seldom has to start again.
pub inline fn four_rows(lanes: Lanes, first: Int) -> u64 {
  require 0 <= first <= max_rows - 4

  u64(lanes[first])
    | (u64(lanes[first + 1]) << 16)
    | (u64(lanes[first + 2]) << 32)
    | (u64(lanes[first + 3]) << 48)
}

pub inline fn count_lanes(lanes: Lanes) -> Int {
  var count = 0
  for first in 0..max_rows by 4 { count += four_rows(lanes, first).count_ones() }
  count
}

// Passes `visit` the row and the place in it of each of the lanes.
pub inline fn each_lane(lanes: Lanes, visit: fn(Int, Int)) {
  var words = [u64(0); max_rows / 4]
  for at in 0..max_rows / 4 { words[at] = four_rows(lanes, at * 4) }

  // This has a bit for each word with a lane in it, so the empty ones cost nothing.
  var busy = u64(masks.bitmask_x16(at => at < max_rows / 4 and words[at & 7] != 0))
  while busy != 0 {
    at = masks.first_set_bit(busy)
    lane = at * 64 + masks.first_set_bit(words[at])
    visit(lane / width, lane % width)
    words[at] = masks.clear_first_set_bit(words[at])
    busy ^= u64(words[at] == 0) << at
  }
}

// The position of a set in `Router.sets`.
pub type SetId = u32

pub const nobody: SetId = 0
const everybody: SetId = 1

// The lanes that hold a future, which is all of them except in a run's last block.
pub const playing: SetId = 2

// Makes the set ((a ^ b) & c) ^ d. Every operation fits that one form, so none needs a branch.
data Gate { a: SetId, b: SetId, c: SetId, d: SetId }

fn Gate.last_input(self) -> SetId { max(max(@a, @b), max(@c, @d)) }

// Makes the set of the lanes whose roll for a stage is a yes.
data Threshold { stage: Size, highest_yes: u32, set: SetId }

// The sets that a block needs, and how to make each from earlier ones.
pub type Wiring {
  thresholds: List<Threshold> = [],  // in the order of their stages
  gates: Map<Gate, SetId> = Map(),   // in the order that they have to run
  by_chance: Map<(Size, Rate), SetId> = Map(),
  set_count: SetId = playing + 1,
}
  // Each set is made just once, and a gate's from earlier ones.
  claim @set_count > playing
  claim every gate, set in @gates { gate.last_input() < set and playing < set < @set_count }
  claim every threshold in @thresholds { playing < threshold.set < @set_count }
  claim every later in 0..@gates.size {
    every at in 0..later {
      @gates.entry_list()[at].value < @gates.entry_list()[later].value
    }
  }
  claim every later in 0..@thresholds.size {
    every at in 0..later { @thresholds[at].set != @thresholds[later].set }
  }
  claim every threshold in @thresholds {
    every _, set in @gates { threshold.set != set }
  }
  claim every (stage, chance), set in @by_chance {
    chance > 0 and @thresholds.has(Threshold { stage, highest_yes: highest_yes(chance), set })
  }

// One lane of a block: its future's luck, and which sets it's in.
pub spec data Lane { seed: u32, luck: u32, is_in: List<Bool> }

pub spec fn Lane.has(self, set: SetId) -> Bool { @is_in.get(set) == true }

pub spec fn Lane.roll(self, stage: Size) -> u32 {
  dice.roll(dice.question_die(@seed, stage), @luck)
}

spec fn Lane.passes_gate(self, gate: Gate) -> Bool {
  ((@has(gate.a) != @has(gate.b)) and @has(gate.c)) != @has(gate.d)
}

// Whether the lane is in just the sets that the wiring puts it in. A Router sees to that.
pub spec fn Wiring.fits(self, lane: Lane) -> Bool {
  opaque
  not lane.has(nobody)
    and lane.has(everybody)
    and (every gate, set in @gates { lane.has(set) == lane.passes_gate(gate) })
    and every threshold in @thresholds {
      lane.has(threshold.set) == (lane.roll(threshold.stage) <= threshold.highest_yes)
    }
}

pub fn Wiring.new() -> Wiring { Wiring {} }

fn Wiring.gate(edit self, gate: Gate) -> SetId {
  require gate.last_input() < @set_count
  claim every lane: Lane {
    if @fits(lane) {
      (old self).fits(lane) and lane.has(result) == lane.passes_gate(gate)
    }
  }

  if gate.a == gate.b or gate.c == nobody { return gate.d }
  set = @gates.get_or_insert(gate, @set_count)
  if set == @set_count { @set_count += 1 }
  set
}

pub fn Wiring.both(edit self, one: SetId, other: SetId) -> SetId {
  claim every lane: Lane {
    if @fits(lane) {
      (old self).fits(lane) and lane.has(result) == (lane.has(one) and lane.has(other))
    }
  }

  if one == everybody or one == other { return other }
  if other == everybody { return one }
  @gate(Gate { a: one, b: nobody, c: other, d: nobody })
}

pub fn Wiring.without(edit self, set: SetId, removed: SetId) -> SetId {
  claim every lane: Lane {
    if @fits(lane) {
      (old self).fits(lane) and lane.has(result) == (lane.has(set) and not lane.has(removed))
    }
  }

  if removed == nobody { return set }
  if removed == set { return nobody }
  @gate(Gate { a: removed, b: everybody, c: set, d: nobody })
}

// For sets that have no lane in common.
fn Wiring.joined(edit self, one: SetId, other: SetId) -> SetId {
  claim every lane: Lane {
    if @fits(lane) {
      (old self).fits(lane) and lane.has(result) == (lane.has(one) != lane.has(other))
    }
  }

  if one == nobody { return other }
  if other == nobody { return one }
  @gate(Gate { a: one, b: nobody, c: everybody, d: other })
}

// Those of `lanes` that are in both sets or in neither.
pub fn Wiring.agreeing(edit self, lanes: SetId, one: SetId, other: SetId) -> SetId {
  @gate(Gate { a: one, b: other, c: lanes, d: lanes })
}

// The lanes whose roll for a stage would be a yes at this chance.
pub fn Wiring.says_yes(edit self, stage: Size, chance: Rate) -> SetId {
  claim every lane: Lane {
    if @fits(lane) {
      (old self).fits(lane) and lane.has(result) == dice.says_yes(lane.roll(stage), chance)
    }
  }

  if chance == 0 { return nobody }
  if chance == certain { return everybody }
  set = @by_chance.get_or_insert((stage, chance), @set_count)
  if set == @set_count {
    place = @thresholds.partition_point(earlier => earlier.stage <= stage)
    @thresholds.insert(place, Threshold { stage, highest_yes: highest_yes(chance), set })
    @set_count += 1
  }

  set
}

fn highest_yes(chance: Rate) -> u32 {
  require chance > 0
  claim every rolled: u32 { (rolled <= result) == dice.says_yes(rolled, chance) }

  u32((chance * (1 << 32) - 1) / certain)
}

// The lanes that each part of a case applies to.
pub data Route {
  asked: List<List<SetId>> = [],   // for each chance of each stage
  answered_yes: List<SetId> = [],  // by stage
  steps: List<SetId> = [],         // for each step of each stage, in order
  endings: List<SetId> = [],
}

// Whether the lane is in each of the sets.
pub spec fn Lane.among(self, sets: [SetId]) -> [Bool] { sets.map(set => @has(set)) }

// Whether a lane takes just the steps that its future does, and has just its ending. One that holds
// no future takes no step, and has no ending.
pub spec fn Lane.is_routed(self, steps: [SetId], endings: [SetId], stages: [Stage]) -> Bool {
  require stages.size <= max_stages

  @mirrors(steps, path(stages, stages.size, @seed, @luck).taken) and every at, set in endings {
    @has(set) == (@has(playing) and at == model.ending(stages, @seed, @luck))
  }
}

// Those of `lanes` in which the condition holds.
fn Wiring.passing(edit self, condition: Condition, lanes: SetId, answered_yes: [SetId]) -> SetId {
  claim every lane: Lane {
    if @fits(lane) {
      (old self).fits(lane)
        and lane.has(result) == (lane.has(lanes) and passes(condition, lane.among(answered_yes)))
    }
  }

  var left = lanes
  for at, test in condition {
    invariant every lane: Lane {
      if @fits(lane) {
        (old self).fits(lane)
          and lane.has(left)
            == (lane.has(lanes) and passes(condition[..at], lane.among(answered_yes)))
      }
    }

    yes = answered_yes[test.stage]
    left = if test.wants_yes { @both(left, yes) } else { @without(left, yes) }
  }

  left
}

// Those of `here` that answer yes, and those that each chance is used for.
fn Wiring.answer(
  edit self,
  stage: Stage,
  index: Size,
  here: SetId,
  answered_yes: [SetId],
) -> (SetId, List<SetId>) {
  claim every lane: Lane {
    if @fits(lane) {
      (old self).fits(lane)
        and lane.has(result.0)
          == (lane.has(here) and model.answer(stage, lane.among(answered_yes), lane.roll(index)))
    }
  }

  var undecided = here, yes = nobody, all_asked = List<SetId>()
  for at, odds in stage.odds {
    invariant every lane: Lane {
      if @fits(lane) {
        answers = lane.among(answered_yes)
        is_decided = any done in 0..at { passes(stage.odds[done].when, answers) }
        (old self).fits(lane)
          and lane.has(undecided) == (lane.has(here) and not is_decided)
          and lane.has(yes)
            == (lane.has(here) and is_decided and model.answer(stage, answers, lane.roll(index)))
      }
    }

    asked = @passing(odds.when, undecided, answered_yes)
    yes = @joined(yes, @both(asked, @says_yes(index, odds.chance)))
    undecided = @without(undecided, asked)
    all_asked.push(asked)
  }

  (@joined(yes, undecided), all_asked)
}

// Those of `here` that take each of the stage's steps.
fn Wiring.taking(edit self, stage: Stage, here: SetId, answered_yes: [SetId]) -> List<SetId> {
  claim result.size == stage.steps.size
  claim every lane: Lane {
    if @fits(lane) {
      (old self).fits(lane) and every at, step in stage.steps {
        lane.has(result[at]) == (lane.has(here) and passes(step.when, lane.among(answered_yes)))
      }
    }
  }

  var sets = List<SetId>()
  for count, step in stage.steps {
    invariant sets.size == count
    invariant every lane: Lane {
      if @fits(lane) {
        (old self).fits(lane) and every at in 0..count {
          lane.has(sets[at])
            == (lane.has(here) and passes(stage.steps[at].when, lane.among(answered_yes)))
        }
      }
    }

    sets.push(@passing(step.when, here, answered_yes))
  }

  sets
}

// The lanes that have been sent to each stage, to just past the last one, and to each ending.
type Arrivals { stages: List<SetId>, endings: List<SetId> }

spec fn Arrivals.at(self, place: Destination) -> SetId {
  match place {
    :stage(index) => @stages.get(index) else nobody
    :ending(ending) => @endings.get(ending) else nobody
  }
}

// None of `lanes` may have been sent there already.
fn Wiring.send(edit self, lanes: SetId, to: Destination, edit arrivals: Arrivals) {
  claim every lane: Lane {
    if @fits(lane) {
      (old self).fits(lane) and every place: Destination {
        lane.has(arrivals.at(place))
          == (lane.has((old arrivals).at(place)) != (place == to and lane.has(lanes)))
      }
    }
  }

  match to {
    :stage(later) => arrivals.stages[later] = @joined(arrivals.stages[later], lanes)
    :ending(ending) => arrivals.endings[ending] = @joined(arrivals.endings[ending], lanes)
  }
}

// Sends each of `here` on its way out of the stage.
fn Wiring.leave(
  edit self,
  stage: Stage,
  index: Size,
  here: SetId,
  answered_yes: [SetId],
  edit arrivals: Arrivals,
) {
  require index < max_stages
  claim every lane: Lane {
    if @fits(lane) {
      to = way_out(stage, index, lane.among(answered_yes))
      (old self).fits(lane) and every place: Destination {
        lane.has(arrivals.at(place))
          == (lane.has((old arrivals).at(place)) != (place == to and lane.has(here)))
      }
    }
  }

  var staying = here
  for at, exit in stage.exits {
    invariant every lane: Lane {
      if @fits(lane) {
        answers = lane.among(answered_yes)
        to = way_out(stage, index, answers)
        has_left = any done in 0..at { passes(stage.exits[done].when, answers) }
        (old self).fits(lane)
          and lane.has(staying) == (lane.has(here) and not has_left)
          and every place: Destination {
            lane.has(arrivals.at(place))
              == (lane.has((old arrivals).at(place))
                != (place == to and lane.has(here) and has_left))
          }
      }
    }

    leaving = @passing(exit.when, staying, answered_yes)
    staying = @without(staying, leaving)
    @send(leaving, exit.to, edit arrivals)
  }

  @send(staying, :stage(index + 1), edit arrivals)
}

// Whether the lane is in each of the sets just where it holds a future and the flag is set.
pub spec fn Lane.mirrors(self, sets: [SetId], flags: [Bool]) -> Bool {
  sets.size == flags.size
    and every at in 0..sets.size { @has(sets[at]) == (@has(playing) and flags[at]) }
}

// Whether it's been sent to `next` and nowhere else, from the stage at `index` on.
spec fn Lane.is_sent_to(self, next: Destination, index: Size, arrivals: Arrivals) -> Bool {
  next.is_from(index) and every place: Destination {
    if place.is_from(index) {
      @has(arrivals.at(place)) == (@has(playing) and place == next)
    }
  }
}

// Whether the lane has gone this way, up to the stage at `index`.
spec fn Lane.has_gone(self, way: Path, index: Size, route: Route, arrivals: Arrivals) -> Bool {
  @mirrors(route.answered_yes, way.answers)
    and @mirrors(route.steps, way.taken)
    and @is_sent_to(way.next, index, arrivals)
}

fn Wiring.route_stage(
  edit self,
  stage: Stage,
  index: Size,
  is_flipped: Bool,
  edit route: Route,
  edit arrivals: Arrivals,
) {
  proved require index < max_stages, every exit in stage.exits { exit.to.is_from(index + 1) }
  claim every lane: Lane {
    if @fits(lane) {
      (old self).fits(lane) and every way: Path {
        if not is_flipped and lane.has_gone(way, index, old route, old arrivals) {
          lane.has_gone(way.through(stage, index, lane.seed, lane.luck), index + 1, route, arrivals)
        }
      }
    }
  }

  here = arrivals.stages[index]
  (yes, asked) = @answer(stage, index, here, route.answered_yes)
  route.asked.push(asked)
  route.answered_yes.push(if is_flipped { @without(here, yes) } else { yes })
  route.steps.append(@taking(stage, here, route.answered_yes))
  @leave(stage, index, here, route.answered_yes, edit arrivals)

  prove every lane: Lane {
    every way: Path {
      if @fits(lane) and not is_flipped and lane.has_gone(way, index, old route, old arrivals) {
        lane.has_gone(way.through(stage, index, lane.seed, lane.luck), index + 1, route, arrivals)
      }
    }
  } by {
    spec onward = way.through(stage, index, lane.seed, lane.luck)
    unfold way.through(stage, index, lane.seed, lane.luck)
    prove (old arrivals).at(:stage(index)) == here
    prove lane.has(here) == (lane.has(playing) and way.next == :stage(index))
    prove if lane.has(playing) { lane.among((old route).answered_yes) == way.answers }
    prove lane.mirrors(route.answered_yes, onward.answers)
    prove if lane.has(playing) { lane.among(route.answered_yes) == onward.answers }
    prove lane.mirrors(route.steps, onward.taken)
    prove onward.next.is_from(index + 1)
    prove lane.is_sent_to(onward.next, index + 1, arrivals)
  }
}

// Every future that reaches the `flipped` stage gets the opposite of its answer.
pub fn Wiring.route(edit self, case: Case, flipped: Size? = none) -> Route {
  require case.leads_onward()
  claim result.endings.size == case.endings.size
  claim every lane: Lane {
    if flipped is none and @fits(lane) { lane.is_routed(result.steps, result.endings, case.stages) }
  }

  var route = Route {}
  var arrivals = Arrivals {
    stages: List.filled(case.stages.size + 1, nobody),
    endings: List.filled(case.endings.size, nobody),
  }

  arrivals.stages[0] = playing
  for index, stage in case.stages {
    invariant every lane: Lane {
      if flipped is none and @fits(lane) {
        lane.has_gone(path(case.stages, index, lane.seed, lane.luck), index, route, arrivals)
      }
    }

    @route_stage(stage, index, flipped == index, edit route, edit arrivals)
  }

  route.endings = copy arrivals.endings
  route.endings[last_ending] = arrivals.stages[case.stages.size]
  prove every lane: Lane {
    if flipped is none and @fits(lane) { lane.is_routed(route.steps, route.endings, case.stages) }
  } by {
    spec next = path(case.stages, case.stages.size, lane.seed, lane.luck).next
    prove not lane.has(nobody)
    prove lane.has(arrivals.at(next)) == lane.has(playing)
    prove arrivals.stages.size == case.stages.size + 1
    prove every at in 1..route.endings.size { route.endings[at] == arrivals.at(:ending(at)) }
    prove route.endings[last_ending] == arrivals.at(:stage(case.stages.size))
  }

  route
}

// A random number for each lane.
pub type Luck = [[u32; width]; max_rows]

// What one core needs to route a block, and the result.
pub type Router {
  pub readonly luck: Luck,
  pub readonly rows: RowCount,  // those that hold a future
  pub readonly sets: List<Lanes>,
}
  claim @sets.size > playing
  claim every row in 0..max_rows { @sets[nobody][row] == 0 and @sets[everybody][row] == 0xffff }

pub spec fn Router.lane(self, seed: u32, row: Int, k: Int) -> Lane {
  require 0 <= row < max_rows, 0 <= k < width

  Lane { seed, luck: @luck[row][k], is_in: @sets.map(lanes => has_lane(lanes[row], k)) }
}

pub fn Router.new(wiring: Wiring) -> Router {
  var sets = List.filled(Int(wiring.set_count), [u16(0); max_rows])
  sets[everybody] = [0xffff; max_rows]
  Router { luck: [[0; width]; max_rows], rows: 0, sets }
}

// Gives each lane its luck, and returns those that hold a future.
inline fn deal(edit luck: Luck, first: Size, count: Size) -> Lanes {
  require count <= block_size
  claim every row in 0..max_rows {
    every k in 0..width { has_lane(result[row], k) == (row * width + k < count) }
  }

  claim every row in 0..count.ceil_div(width) {
    every k in 0..width { luck[row][k] == dice.luck(u32.wrap(first + row * width + k)) }
  }

  var lanes = [u16(0); max_rows]
  for row in 0..count.ceil_div(width) {
    start = u32(first + row * width)
    for k in 0..width { luck[row][k] = dice.luck(start +% u32(k)) }
    lanes[row] = first_lanes(min(count - row * width, width))
  }

  lanes
}

inline fn first_lanes(count: Int) -> u16 {
  require 0 <= count <= width
  claim every k in 0..width { has_lane(result, k) == (k < count) }

  u16((1 << count) - 1)
}

spec fn Threshold.is_made(self, lanes: Lanes, luck: Luck, rows: RowCount, seed: u32) -> Bool {
  opaque
  every row in 0..rows {
    every k in 0..width {
      has_lane(lanes[row], k)
        == (dice.roll(dice.question_die(seed, @stage), luck[row][k]) <= @highest_yes)
    }
  }
}

inline fn Wiring.roll(self, edit sets: [Lanes], luck: Luck, rows: RowCount, seed: u32) {
  claim every threshold in @thresholds {
    threshold.set < sets.size and threshold.is_made(sets[threshold.set], luck, rows, seed)
  }

  claim every set in 0..min(playing + 1, sets.size) { sets[set] == (old sets)[set] }

  var rolls = [[u32(0); width]; max_rows], rolled_stage = -1
  for at, threshold in @thresholds {
    invariant every done in 0..at {
      @thresholds[done].set < sets.size
        and @thresholds[done].is_made(sets[@thresholds[done].set], luck, rows, seed)
    }

    invariant rolled_stage == -1
      or are_rolls(rolls, dice.question_die(seed, rolled_stage), luck, rows)

    if threshold.stage != rolled_stage {
      rolled_stage = threshold.stage
      roll_die(edit rolls, dice.question_die(seed, threshold.stage), luck, rows)
    }

    find_yeses(edit sets[threshold.set], rolls, rows, threshold.highest_yes)
    prove threshold.is_made(sets[threshold.set], luck, rows, seed)
  }
}

spec fn are_rolls(rolls: Luck, die: u32, luck: Luck, rows: RowCount) -> Bool {
  every row in 0..rows {
    every k in 0..width { rolls[row][k] == dice.roll(die, luck[row][k]) }
  }
}

inline fn roll_die(edit rolls: Luck, die: u32, luck: Luck, rows: RowCount) {
  claim are_rolls(rolls, die, luck, rows)

  for row in 0..rows {
    for k in 0..width { rolls[row][k] = dice.roll(die, luck[row][k]) }
  }
}

inline fn find_yeses(edit yes: Lanes, rolls: Luck, rows: RowCount, highest: u32) {
  claim every row in 0..rows {
    every k in 0..width { has_lane(yes[row], k) == (rolls[row][k] <= highest) }
  }

  for row in 0..rows { yes[row] = masks.bitmask_x16(k => rolls[row][k] <= highest) }
}

spec fn Gate.is_made(self, set: SetId, sets: [Lanes]) -> Bool {
  @last_input() < set < sets.size and every row in 0..max_rows {
    sets[set][row] == ((sets[@a][row] ^ sets[@b][row]) & sets[@c][row]) ^ sets[@d][row]
  }
}

inline fn Wiring.run_gates(self, edit sets: [Lanes]) {
  claim every gate, set in @gates { gate.is_made(set, sets) }
  claim every other in 0..sets.size {
    sets[other] == (old sets)[other] or any _, set in @gates { set == other }
  }

  for gate, set in @gates {
    (a, b, c, d) = (sets[gate.a], sets[gate.b], sets[gate.c], sets[gate.d])
    var made = [u16(0); max_rows]
    for row in 0..max_rows { made[row] = ((a[row] ^ b[row]) & c[row]) ^ d[row] }
    sets[set] = made
  }
}

// Whether it has routed the `count` futures that start at number `first`.
pub spec fn Router.has_run(self, wiring: Wiring, seed: u32, first: Size, count: Size) -> Bool {
  @rows == count.ceil_div(width) and every row in 0..@rows {
    every k in 0..width {
      wiring.fits(@lane(seed, row, k))
        and @luck[row][k] == dice.luck(u32.wrap(first + row * width + k))
        and has_lane(@sets[playing][row], k) == (row * width + k < count)
    }
  }
}

pub simd fn Router.run(edit self, wiring: Wiring, seed: u32, first: Size, count: Size) {
  require count <= block_size
  claim @has_run(wiring, seed, first, count)

  @rows = count.ceil_div(width)
  @sets[playing] = deal(edit @luck, first, count)
  wiring.roll(edit @sets, @luck, @rows, seed)
  wiring.run_gates(edit @sets)
}
