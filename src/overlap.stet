// Works out whether one future could take two given lines. If none could, they may share a die.
//
// It asks src/reach.stet about a version of the case that ends as soon as a future misses either
// line. A future that gets past the later line in that version has taken both.
import ./lawsuit { Condition, Stage }
import ./reach { Departure, Reach }

// Where a line stands, and when it applies.
pub data Spot { stage: Size, when: Condition = [] }

// A long case may be asked about many pairs of lines, so each gets a few milliseconds.
const steps_per_pair = 1_000_000

// Ends each future that fails the condition of a line in the stage at `index`.
fn misses(spots: [Spot], index: Size) -> List<Departure> {
  spots
    .flat_map(spot => if spot.stage == index { spot.when } else { [] })
    .map(test => Departure { when: [test.opposite()] })
}

// The exits of the stage at `index`, but one that would skip a line ends the case there.
fn exits_toward(spots: [Spot], stage: Stage, index: Size) -> List<Departure> {
  stage.exits.map(exit => {
    skips_one = exit.to is :stage(later) and spots.any(spot => index < spot.stage < later)
    if skips_one { Departure { when: exit.when } } else { Departure.of(exit) }
  })
}

// It's false if it can show that no future takes both lines, whatever the chances are.
pub fn may_meet_both(stages: [Stage], one: Spot, other: Spot) -> Bool {
  (spots, last) = ([one, other], max(one.stage, other.stage))
  var reach = Reach(steps_per_pair), is_reached = true
  for index, stage in stages[..last + 1] {
    // A stage takes its lines before its exits, so the last stage's exits don't matter.
    var departures = misses(spots, index)
    if index < last { departures.append(exits_toward(spots, stage, index)) }
    reach.add(has_chance: not stage.odds.is_empty(), departures: departures)
    is_reached = reach.reaches_next() catch _ { return true }
  }

  is_reached
}
