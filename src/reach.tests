import sim
import ./lines { Problem }
import ./outlines { Outline, any_outlines, every_future }
import ./samples { read_stages }

fn stages_reached(outlines: [Outline]) -> List<Bool> {
  futures = every_future(outlines)
  List.filled_by(outlines.size, index => futures.any(((reached, _)) => reached[index]))
}

test "a case is refused at just the first stage that no future could reach" (size: u8) {
  for _ in 0..20 {
    outlines = any_outlines(2 + size % 9)
    texts = List.filled_by(outlines.size, index => outlines[index].write(index))
    unreached = stages_reached(outlines).find(false)
    _ = read_stages(texts.join("")) catch problem {
      expect problem.message == "the case never reaches this stage"
      expect problem.line == unreached.map(index => 3 + texts[..index].join("").count("\n"))
      continue
    }

    expect unreached is none
  }
}

// Joins the tests in any order.
fn any_wording(take tests: List<Text>) -> Text {
  var shuffled = List<Text>()
  while not tests.is_empty() { shuffled.push(tests.remove(Sim.below(tests.size))) }
  "if {shuffled.join(" and ")}: "
}

// The defenses decide nothing here, since some futures get past them all whatever else is so.
test "60 defenses are read at once, in any shape and wording" (is_cut_off: Bool) {
  var issues: List<Text> = ["in time", "insured"], motions = ""
  for n in 1..=60 {
    issues.insert(Sim.below(issues.size + 1), "defense {n}")
    var tests: List<Text> = [sim.one_of(["no", "yes"]), "defense {n}"]
    if n > 1 and Sim.below(3) == 0 {
      tests.push(sim.one_of(["insured", "not defense {1 + Sim.below(n - 1)}"]))
    }

    way_out: Text = sim.one_of(["end", "go to mediation", "go to motion {min(n + 2, 61)}"])
    motions.add("stage motion {n}\nchance 50%\n{any_wording(tests)}{way_out}\n")
  }

  // Every future that gets here is in time.
  ways_out = "{any_wording(["insured", "in time"])}end\n"
    + if is_cut_off { "{any_wording(["not insured", "in time"])}end\n" } else { "" }
  text = issues.map(name => "issue {name}\nchance 50%\n").join("")
    + "stage dismissal\nif not in time: end\n{motions}stage motion 61\n"
    + "stage mediation\n{ways_out}stage trial"
  if is_cut_off {
    expect read_stages(text) fails Problem {
      line: some(2 + text.lines().size),
      message: "the case never reaches this stage",
      idle: some(:unreached_stage),
    }
  } else {
    expect read_stages(text).stages.size == 126
  }
}
