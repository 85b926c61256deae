// Adds up, over a tile of sketched futures, how much more the client keeps when a chance is moved.
//
// Moving a chance gives some futures the other answer, and leaves the rest alone. So each stage is
// replayed once with every answer flipped, which serves all of its chances and all of their
// percents.
import ./balance { Agreement, Baseline, RoughOutcome }
import ./dice
import ./lawsuit { Case }
import ./probes { add_lanes, tiles_per_sum }
import ./routes { SetId, Wiring, nobody }
import ./sketch { Change, Drawing, Row, Sketch, Tile, Total, slip, tile_of, tile_rows }
import ./units { one_percent }

// The changes to a total from the first one that a flip can affect, which is at `first` in its
// chain.
type Tail { first: Size, changes: List<Change> }

// A stage, with its answers flipped.
pub type Flip {
  pub readonly stage: Size,
  tails: List<Tail>,  // by Total
  changed: SetId,     // the lanes that then take other steps
  die: u32,
}

pub fn Flip.new(case: Case, sketch: Sketch, edit wiring: Wiring, stage: Size) -> Flip {
  (written, flipped) = (sketch.route.steps, wiring.route(case, sketch.seed, flipped: stage).steps)
  var alike = routes.playing, compared = Set<(SetId, SetId)>()
  for chain in sketch.chains {
    for change in chain {
      sets = (written[change.step], flipped[change.step])
      if not compared.has(sets) { alike = wiring.agreeing(alike, sets.0, sets.1) }
      compared.add(sets)
    }
  }

  tails = sketch.chains.map(chain => {
    first = chain.find_where(change => change.set != flipped[change.step]) else chain.size
    changes = chain[first..].map(change => Change { ..change, set: flipped[change.step] })
    Tail { first, changes: changes.filter(change => change.set != nobody) }
  })

  changed = wiring.without(routes.playing, alike)
  Flip { stage, tails, changed, die: case.stages[stage].die(sketch.seed, stage) }
}

// Moving one of a stage's chances one way from `start`, which is Scale.up_from or down_from.
pub data Sweep { stage: Size, odds: Size, goes_up: Bool, start: Int }

pub fn Sweep.end(self) -> Int {
  if @goes_up { 100 } else { 0 }
}

// The percent that's this many from the start.
pub fn Sweep.percent(self, distance: Int) -> Int {
  @start + (if @goes_up { distance } else { -distance })
}

// What the futures that flip at one percent add to the lead, and the most that that's off by.
pub data Notch { moved: F64 = 0.0, doubt: F64 = 0.0 }

pub fn Notch.add(edit self, other: Notch) {
  (@moved, @doubt) = (@moved + other.moved, @doubt + other.doubt)
}

// A Sweep, with the lanes that flip by its end, those that do within its first `skipped` percents,
// and those that do in the few after that, which each have a notch.
pub type Watch { sweep: Sweep, skipped: Size, by_end: SetId, early: SetId, notched: SetId }

// A watch has a sum of each of these, for its `by_end` lanes and for its `early` ones.
pub type WatchSum = end_moves | end_doubts | early_moves | early_doubts

pub const watch_sums = WatchSum.all.size

// Those of `lanes` that have flipped by this many percents from the sweep's start.
fn Flip.flipped_by(self, edit wiring: Wiring, lanes: SetId, sweep: Sweep, distance: Size) -> SetId {
  if distance == 0 { return nobody }
  yes = wiring.says_yes(@die, sweep.percent(distance) * one_percent)
  if sweep.goes_up { wiring.both(lanes, yes) } else { wiring.without(lanes, yes) }
}

pub fn Flip.watch(
  self,
  sketch: Sketch,
  edit wiring: Wiring,
  sweep: Sweep,
  skipped: Size,
  notches: Size,
) -> Watch {
  asked = wiring.both(sketch.route.asked[sweep.stage][sweep.odds], @changed)
  yes = sketch.route.answered_yes[sweep.stage]
  by_end = if sweep.goes_up { wiring.without(asked, yes) } else { wiring.both(asked, yes) }
  early = @flipped_by(edit wiring, by_end, sweep, skipped)
  through_notches = @flipped_by(edit wiring, by_end, sweep, skipped + notches)
  Watch { sweep, skipped, by_end, early, notched: wiring.without(through_notches, early) }
}

inline fn Flip.total(self, drawing: Drawing, total: Total) -> Tile {
  tail = @tails[Int(total)]
  before = drawing.history[Int(total)][tail.first]
  var tile = tile_of((row, k) => before[row][k])
  for change in tail.changes {
    match total {
      :recovery => drawing.apply(edit tile, change, change.value)
      :share => drawing.update(edit tile, change.set, (_, _, _) => change.value)
      :costs | :charges | :delay => {
        picks = drawing.picks[change.step]
        drawing.update(edit tile, change.set, (sum, row, k) => sum + picks[row][k])
      }
    }
  }

  tile
}

// How much more the client keeps in each lane with the answer flipped, and the most that's off by.
pub type Flipped { moves: Tile = sketch.zeros, doubts: Tile = sketch.zeros }

pub fn Flipped.new() -> Flipped { Flipped {} }

// Each of the two balances is rounded by less than this when the books are closed.
const balance_rounding_cents = 2.0

pub inline fn Flipped.set(
  edit self,
  agreement: Agreement,
  flip: Flip,
  sketch: Sketch,
  drawing: Drawing,
  base: Baseline,
) {
  delay = flip.total(drawing, :delay)
  discount = sketch.decay.discounts((row, k) => delay[row][k])
  (share, charges) = (flip.total(drawing, :share), flip.total(drawing, :charges))
  (costs, recovery) = (flip.total(drawing, :costs), flip.total(drawing, :recovery))

  // Adding up the moves slips too, by a part of both futures' totals.
  stretch = 1.0 + F64(tile_rows + tiles_per_sum + 2) * slip / sketch.blur_part
  blur_part = F32(sketch.blur_part * stretch)
  least_blur = F32(sketch.blur_cents + 2.0 * balance_rounding_cents) + blur_part * sketch.advanced
  for row in 0..tile_rows {
    for k in 0..routes.width {
      future = RoughOutcome {
        recovery: recovery[row][k],
        costs: costs[row][k],
        charges: charges[row][k],
        share: share[row][k],
        discount: discount[row][k],
      }

      @moves[row][k] = future.balances(agreement, sketch.advanced).keeps - base.keeps[row][k]
      blur = (future.recovery + future.costs + future.charges).mul_add(blur_part, least_blur)
      @doubts[row][k] = base.blur[row][k].mul_add(F32(stretch), blur)
    }
  }
}

// Adds the moves to the watch's sums, which are by WatchSum, and to its notches.
pub inline fn Flipped.add_to(
  self,
  flip: Flip,
  watch: Watch,
  drawing: Drawing,
  edit sums: [Row],
  edit notches: [Notch],
) {
  add_lanes(edit sums[Int(WatchSum.end_moves)], drawing, watch.by_end, (row, k) => @moves[row][k])
  add_lanes(edit sums[Int(WatchSum.end_doubts)], drawing, watch.by_end, (row, k) => @doubts[row][k])
  if watch.early != nobody {
    add_lanes(
      edit sums[Int(WatchSum.early_moves)],
      drawing,
      watch.early,
      (row, k) => @moves[row][k],
    )
    add_lanes(
      edit sums[Int(WatchSum.early_doubts)],
      drawing,
      watch.early,
      (row, k) => @doubts[row][k],
    )
  }

  if watch.notched == nobody { return }

  // A roll is a yes at every whole percent above its own.
  start = watch.sweep.percent(watch.skipped)
  (direction, origin) = if watch.sweep.goes_up { (1, -start) } else { (-1, start - 1) }
  drawing.each_lane(watch.notched, (row, k) => {
    rolled = dice.roll(flip.die, drawing.router.luck[drawing.first_row + row][k])
    edit notch = notches[origin + direction * ((Int(rolled) * 100) >> 32)]
    notch.add(Notch { moved: F64(@moves[row][k]), doubt: F64(@doubts[row][k]) })
  })
}
