// Which percent is an estimate's tipping point, for proofs alone. The plain search and the fast one
// are each proved to find this one. `leads` has the lead at each whole percent of a scale.
import ./tipping { Scale }

pub spec fn size_of(number: Int) -> Int {
  if number < 0 { -number } else { number }
}

pub spec fn is_reversed(lead: Int, moved_lead: Int) -> Bool { (lead > 0) != (moved_lead > 0) }

// How far along a straight line between two leads crosses zero.
pub spec fn crossing(steps: Int, near_size: Int, far_size: Int) -> Int {
  along = if near_size + far_size > 0 { steps * near_size / (near_size + far_size) } else { 0 }
  max(min(along, steps - 1), 1)
}

pub proof fn crossings_are_ordered(
  steps: Int,
  near: Int,
  far: Int,
  larger_near: Int,
  smaller_far: Int,
) {
  require steps > 1, 0 <= near <= larger_near, 0 <= smaller_far <= far
  require near + far > 0, larger_near + smaller_far > 0

  claim crossing(steps, near, far) <= crossing(steps, larger_near, smaller_far)

  spec along = steps * near / (near + far)
  prove along * far <= (steps - along) * near
}

pub spec fn next_try(near: Int, near_lead: Int, far: Int, far_lead: Int, tries: Int) -> Int {
  require size_of(far - near) > 1
  claim min(near, far) < result < max(near, far)

  if tries >= 3 { return min(near, far) + size_of(far - near) / 2 }
  along = crossing(size_of(far - near), size_of(near_lead), size_of(far_lead))
  if near < far { near + along } else { near - along }
}

// Where the search ends up, once it knows that the comparison reverses at `far` and not at `near`.
pub spec fn narrowed(
  leads: [Int],
  lead: Int,
  near: Int,
  near_lead: Int,
  far: Int,
  tries: Int,
) -> Int {
  require 0 <= near < leads.size, 0 <= far < leads.size
  claim min(near, far) <= result <= max(near, far) and (result != near or near == far)
  claim if is_reversed(lead, leads[far]) { is_reversed(lead, leads[result]) }
  claim size_of(result - near) <= 1
    or not is_reversed(lead, leads[if near < far { result - 1 } else { result + 1 }])
  decreases size_of(far - near)

  if size_of(far - near) <= 1 { return far }
  percent = next_try(near, near_lead, far, leads[far], tries)
  if is_reversed(lead, leads[percent]) {
    narrowed(leads, lead, near, near_lead, percent, tries + 1)
  } else {
    narrowed(leads, lead, percent, leads[percent], far, tries + 1)
  }
}

pub spec fn turn(leads: [Int], lead: Int, start: Int, end: Int) -> Int? {
  require 0 <= start < leads.size, 0 <= end < leads.size, leads.size <= 1000

  if is_reversed(lead, leads[end]) { narrowed(leads, lead, start, lead, end, 0) } else { none }
}

pub spec fn nearest_turn(leads: [Int], lead: Int, scale: Scale) -> Int? {
  require leads.size == scale.top() + 1

  scale.nearer(
    turn(leads, lead, scale.down_from(), 0),
    turn(leads, lead, scale.up_from(), scale.top()),
  )
}

// Whether some percent that's farther out on the same side doesn't reverse the comparison.
pub spec fn swings_back(leads: [Int], lead: Int, scale: Scale, percent: Int) -> Bool {
  require 0 <= percent < leads.size == scale.top() + 1

  if scale.distance(percent) < 0 {
    any lower in 0..percent { not is_reversed(lead, leads[lower]) }
  } else {
    any higher in percent + 1..leads.size { not is_reversed(lead, leads[higher]) }
  }
}

// A tipping point reverses the comparison. A smaller change can only do so too, and any change can
// only if there's no tipping point, where a larger one in the same direction undoes it.
pub proof fn a_tipping_point_is_the_smallest_lasting_reversal(
  leads: [Int],
  lead: Int,
  scale: Scale,
) {
  require leads.size == scale.top() + 1

  spec found = nearest_turn(leads, lead, scale)

  claim if found is some(point) {
    0 <= point <= scale.top() and is_reversed(lead, leads[point])
  }

  claim every percent in 0..leads.size {
    distance = size_of(scale.distance(percent))
    is_nearer = if found is some(point) { distance < size_of(scale.distance(point)) } else { true }
    if distance > 0 and is_nearer and is_reversed(lead, leads[percent]) {
      swings_back(leads, lead, scale, percent)
    }
  }
}
