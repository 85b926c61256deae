import sim

// The plain search, on a table of leads.
fn plain_search(leads: [Int], lead: Int, start: Int, end: Int) -> Int? {
  var near = start, near_lead = lead, far = end, tries = 0
  if not reverses(lead, leads[end]) { return none }
  while (far - near).abs() > 1 {
    guess = if tries < 3 {
      near + (far - near) * near_lead / (near_lead - leads[far])
    } else {
      (near + far) / 2
    }

    percent = guess.clamp(min(near, far) + 1, max(near, far) - 1)
    if reverses(lead, leads[percent]) {
      far = percent
    } else {
      (near, near_lead) = (percent, leads[percent])
    }

    tries += 1
  }

  far
}

fn Curve.point_given(edit self, leads: [Int]) -> Int? {
  loop {
    match @tipping_point() {
      :found(point) => return point
      :needs(percent) => {
        expect @points[percent].low < @points[percent].high
        @learn(percent, Bounds.exactly(leads[percent]))
      }
    }
  }
}

test "loose or missing bounds on a lead that wanders give the plain search's point" (
  written: u16,
  noise: u8,
  looseness: u8,
) {
  scale = Scale.rate(Int(written) % 30_001)
  (lead, slope) = (Sim.below(401) - 200, Sim.below(21) - 10)
  leads = List.filled_by(101, percent => {
    distance = scale.distance(percent)
    if distance == 0 {
      lead
    } else {
      lead + distance * slope / 300 + Sim.below(Int(noise) + 1) - noise / 2
    }
  })

  var curve = Curve(lead, scale, :unknown)
  for percent, exact in leads {
    if Sim.below(8) == 0 { continue }
    (below, above) = (Sim.below(Int(looseness) % 16 + 1), Sim.below(Int(looseness) % 16 + 1))
    curve.learn(percent, Bounds { low: exact - below, high: exact + above })
  }

  expect curve.point_given(leads) == scale.nearer(
    plain_search(leads, lead, scale.down_from(), 0),
    plain_search(leads, lead, scale.up_from(), 100),
  )
}

test "bounds on each side of the turn are enough, where there's a trend" {
  var curve = Curve(1000, :amounts, :falls)
  curve.learn(140, Bounds { low: 4, high: 9 })
  curve.learn(141, Bounds { low: -9, high: -3 })
  expect curve.tipping_point() == :found(141)
}

test "percents that the search would never try needn't be known" {
  var curve = Curve(560, :rate(62 * 300), :unknown)
  for percent in 3..62 { curve.learn(percent, Bounds.exactly(10 * percent - 60)) }
  curve.learn(0, Bounds.exactly(-60))
  curve.learn(100, Bounds.exactly(940))
  expect curve.tipping_point() == :found(6)
}
