// Checks what the caller gave, and sorts the observations into categories.

import ../swarm { Observation, Options, Problem }

// The geometry squares lengths, and past these limits a square could overflow or vanish.
const largest_length = 1e100
const smallest_width = 1e-100

pub fn check(observations: [Observation], width: F64, options: Options) fails Problem {
  claim if succeeds { 0.0 < options.min_scale <= 1.0 }

  if not (smallest_width <= width <= largest_length) { fail :bad_width }
  if not (0.0 < options.min_scale <= 1.0) { fail :bad_min_scale }
  if not is_length(options.gap) { fail :bad_gap }
  if not is_length(options.marker_radius) { fail :bad_marker_radius }
  if not is_length(options.tolerance) { fail :bad_tolerance }

  for index, observation in observations {
    if not is_length(observation.position.abs()) { fail :bad_position(index) }
    if not is_length(observation.radius) { fail :bad_radius(index) }
  }
}

// This is false for NaN.
fn is_length(length: F64) -> Bool { 0.0 <= length <= largest_length }

// The members are indexes into the observations, in rising order.
pub data Group { category: Text, members: List<Size> }

// Returns the listed categories, and then the others in order of their first observations.
pub fn group(observations: [Observation], listed: [Text]) -> List<Group> {
  var members_of = Map<Text, List<Size>>()
  for category in listed { members_of[category] = [] }
  for index, observation in observations {
    members_of.get_or_insert(observation.category, []).push(index)
  }

  members_of.map((category, members) => Group { category, members })
}
