import sim
import ./lawsuit { Test }
import ./outlines { any_outlines, every_future }
import ./plain { holds }
import ./samples { read_stages }

test "two lines are said to meet just if some future takes them both" (size: u8) {
  for _ in 0..20 {
    outlines = any_outlines(2 + size % 5)
    case = read_stages(
      List.filled_by(outlines.size, at => outlines[at].write(at)).join("")
    ) catch _ {
      continue
    }

    [one, other] = List.filled_by(2, _ => {
      stage = Sim.below(outlines.size)
      when = List.filled_by(Sim.below(3), _ => {
        Test { stage: Sim.below(stage + 1), wants_yes: Sim.below(2) == 0 }
      })

      Spot { stage, when }
    }) else panic("there are two")

    expect may_meet_both(case.stages, one, other)
      == every_future(outlines).any(((reached, answers)) => {
        [one, other].all(spot => reached[spot.stage] and holds(spot.when, answers))
      })
  }
}
