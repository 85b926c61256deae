// Turns a case's conditions, jumps and endings into a wiring.
part of routes

// The lanes that each part of a case applies to.
pub data Route {
  asked: List<List<SetId>> = [],   // for each chance of each stage
  answered_yes: List<SetId> = [],  // by stage
  steps: List<SetId> = [],         // for each step of each stage, in order
  endings: List<SetId> = [],
}

// Whether the lane is in each of the sets.
pub spec fn Lane.among(self, sets: [SetId]) -> [Bool] { sets.map(set => @has(set)) }

// Whether a lane takes just the steps that its future does, and has just its ending. One that holds
// no future takes no step, and has no ending.
pub spec fn Lane.is_routed(
  self,
  steps: [SetId],
  endings: [SetId],
  stages: [Stage],
  seed: u32,
) -> Bool {
  require stages.size <= max_stages

  @mirrors(steps, path(stages, stages.size, seed, @luck).taken) and every at, set in endings {
    @has(set) == (@has(playing) and at == model.ending(stages, seed, @luck))
  }
}

// Those of `lanes` in which the condition holds.
fn Wiring.passing(edit self, condition: Condition, lanes: SetId, answered_yes: [SetId]) -> SetId {
  claim every lane: Lane {
    if @fits(lane) {
      (old self).fits(lane)
        and lane.has(result) == (lane.has(lanes) and passes(condition, lane.among(answered_yes)))
    }
  }

  var left = lanes
  for test in condition {
    yes = answered_yes[test.stage]
    left = if test.wants_yes { @both(left, yes) } else { @without(left, yes) }
  }

  left
}

// Those of `here` that answer yes, and those that each chance is used for.
fn Wiring.answer(
  edit self,
  stage: Stage,
  die: u32,
  here: SetId,
  answered_yes: [SetId],
) -> (SetId, List<SetId>) {
  claim every lane: Lane {
    if @fits(lane) {
      (old self).fits(lane)
        and lane.has(result.0)
          == (lane.has(here) and model.answer(stage, lane.among(answered_yes), lane.roll(die)))
    }
  }

  var undecided = here, yes = nobody, all_asked = List<SetId>()
  for at, odds in stage.odds {
    invariant every lane: Lane {
      if @fits(lane) {
        answers = lane.among(answered_yes)
        is_decided = any done in 0..at { passes(stage.odds[done].when, answers) }
        (old self).fits(lane)
          and lane.has(undecided) == (lane.has(here) and not is_decided)
          and lane.has(yes)
            == (lane.has(here) and is_decided and model.answer(stage, answers, lane.roll(die)))
      }
    }

    asked = @passing(odds.when, undecided, answered_yes)
    yes = @joined(yes, @both(asked, @says_yes(die, odds.chance)))
    undecided = @without(undecided, asked)
    all_asked.push(asked)
  }

  (@joined(yes, undecided), all_asked)
}

// Those of `here` that take each of the stage's steps.
fn Wiring.taking(edit self, stage: Stage, here: SetId, answered_yes: [SetId]) -> List<SetId> {
  claim result.size == stage.steps.size
  claim every lane: Lane {
    if @fits(lane) {
      (old self).fits(lane) and every at, step in stage.steps {
        lane.has(result[at]) == (lane.has(here) and passes(step.when, lane.among(answered_yes)))
      }
    }
  }

  var sets = List<SetId>()
  for count, step in stage.steps {
    invariant sets.size == count

    sets.push(@passing(step.when, here, answered_yes))
  }

  sets
}

// The lanes that have been sent to each stage, to just past the last one, and to each ending.
type Arrivals { stages: List<SetId>, endings: List<SetId> }

spec fn Arrivals.at(self, place: Destination) -> SetId {
  match place {
    :stage(index) => @stages.get(index) else nobody
    :ending(ending) => @endings.get(ending) else nobody
  }
}

// None of `lanes` may have been sent there already.
fn Wiring.send(edit self, lanes: SetId, to: Destination, edit arrivals: Arrivals) {
  claim every lane: Lane {
    if @fits(lane) {
      (old self).fits(lane) and every place: Destination {
        lane.has(arrivals.at(place))
          == (lane.has((old arrivals).at(place)) != (place == to and lane.has(lanes)))
      }
    }
  }

  match to {
    :stage(later) => arrivals.stages[later] = @joined(arrivals.stages[later], lanes)
    :ending(ending) => arrivals.endings[ending] = @joined(arrivals.endings[ending], lanes)
  }
}

// Sends each of `here` on its way out of the stage.
fn Wiring.leave(
  edit self,
  stage: Stage,
  index: Size,
  here: SetId,
  answered_yes: [SetId],
  edit arrivals: Arrivals,
) {
  require index < max_stages
  claim every lane: Lane {
    if @fits(lane) {
      to = way_out(stage, index, lane.among(answered_yes))
      (old self).fits(lane) and every place: Destination {
        lane.has(arrivals.at(place))
          == (lane.has((old arrivals).at(place)) != (place == to and lane.has(here)))
      }
    }
  }

  var staying = here
  for at, exit in stage.exits {
    invariant every lane: Lane {
      if @fits(lane) {
        answers = lane.among(answered_yes)
        to = way_out(stage, index, answers)
        has_left = any done in 0..at { passes(stage.exits[done].when, answers) }
        (old self).fits(lane)
          and lane.has(staying) == (lane.has(here) and not has_left)
          and every place: Destination {
            lane.has(arrivals.at(place))
              == (lane.has((old arrivals).at(place))
                != (place == to and lane.has(here) and has_left))
          }
      }
    }

    leaving = @passing(exit.when, staying, answered_yes)
    staying = @without(staying, leaving)
    @send(leaving, exit.to, edit arrivals)
  }

  @send(staying, :stage(index + 1), edit arrivals)
}

// Whether the lane is in each of the sets just where it holds a future and the flag is set.
pub spec fn Lane.mirrors(self, sets: [SetId], flags: [Bool]) -> Bool {
  sets.size == flags.size
    and every at in 0..sets.size { @has(sets[at]) == (@has(playing) and flags[at]) }
}

// Whether it's been sent to `next` and nowhere else, from the stage at `index` on.
spec fn Lane.is_sent_to(self, next: Destination, index: Size, arrivals: Arrivals) -> Bool {
  next.is_from(index) and every place: Destination {
    if place.is_from(index) {
      @has(arrivals.at(place)) == (@has(playing) and place == next)
    }
  }
}

// Whether the lane has gone this way, up to the stage at `index`.
spec fn Lane.has_gone(self, way: Path, index: Size, route: Route, arrivals: Arrivals) -> Bool {
  @mirrors(route.answered_yes, way.answers)
    and @mirrors(route.steps, way.taken)
    and @is_sent_to(way.next, index, arrivals)
}

fn Wiring.route_stage(
  edit self,
  stage: Stage,
  index: Size,
  seed: u32,
  is_flipped: Bool,
  edit route: Route,
  edit arrivals: Arrivals,
) {
  proved require index < max_stages, every exit in stage.exits { exit.to.is_from(index + 1) }
  claim every lane: Lane {
    if @fits(lane) {
      (old self).fits(lane) and every way: Path {
        if not is_flipped and lane.has_gone(way, index, old route, old arrivals) {
          lane.has_gone(way.through(stage, index, seed, lane.luck), index + 1, route, arrivals)
        }
      }
    }
  }

  here = arrivals.stages[index]
  (yes, asked) = @answer(stage, stage.die(seed, index), here, route.answered_yes)
  route.asked.push(asked)
  route.answered_yes.push(if is_flipped { @without(here, yes) } else { yes })
  route.steps.append(@taking(stage, here, route.answered_yes))
  @leave(stage, index, here, route.answered_yes, edit arrivals)

  prove every lane: Lane {
    every way: Path {
      if @fits(lane) and not is_flipped and lane.has_gone(way, index, old route, old arrivals) {
        lane.has_gone(way.through(stage, index, seed, lane.luck), index + 1, route, arrivals)
      }
    }
  } by {
    spec onward = way.through(stage, index, seed, lane.luck)
    prove (old arrivals).at(:stage(index)) == here
    prove if lane.has(playing) { lane.among((old route).answered_yes) == way.answers }
    prove if lane.has(playing) { lane.among(route.answered_yes) == onward.answers }
    prove lane.mirrors(route.steps, onward.taken)
    prove lane.is_sent_to(onward.next, index + 1, arrivals)
  }
}

// Every future that reaches the `flipped` stage gets the opposite of its answer.
pub fn Wiring.route(edit self, case: Case, seed: u32, flipped: Size? = none) -> Route {
  require case.leads_onward()
  claim result.endings.size == case.endings.size
  claim every lane: Lane {
    if flipped is none and @fits(lane) {
      lane.is_routed(result.steps, result.endings, case.stages, seed)
    }
  }

  var route = Route {}
  var arrivals = Arrivals {
    stages: List.filled(case.stages.size + 1, nobody),
    endings: List.filled(case.endings.size, nobody),
  }

  arrivals.stages[0] = playing
  for index, stage in case.stages {
    invariant every lane: Lane {
      if flipped is none and @fits(lane) {
        lane.has_gone(path(case.stages, index, seed, lane.luck), index, route, arrivals)
      }
    }

    @route_stage(stage, index, seed, flipped == index, edit route, edit arrivals)
  }

  route.endings = copy arrivals.endings
  route.endings[last_ending] = arrivals.stages[case.stages.size]
  prove every lane: Lane {
    if flipped is none and @fits(lane) {
      lane.is_routed(route.steps, route.endings, case.stages, seed)
    }
  } by {
    prove every at in 1..route.endings.size { route.endings[at] == arrivals.at(:ending(at)) }
    prove route.endings[last_ending] == arrivals.at(:stage(case.stages.size))
  }

  route
}
