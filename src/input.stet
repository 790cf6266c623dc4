// Checks what the caller gave, and sorts the observations into categories.

import ../swarm { Observation, Options, Problem }

// The geometry squares lengths, and past these limits a square could overflow or vanish.
const largest_length = 1e100
const smallest_width = 1e-100

const largest_priority = 1e100

pub fn check(observations: [Observation], width: F64, options: Options) fails Problem {
  claim succeeds == is_valid(observations, width, options)

  if not (smallest_width <= width <= largest_length) { fail :bad_width }
  if not (0.0 < options.min_scale <= 1.0) { fail :bad_min_scale }
  if not is_length(options.gap) { fail :bad_gap }
  if not is_length(options.marker_radius) { fail :bad_marker_radius }
  if not is_length(options.tolerance) { fail :bad_tolerance }
  if not is_length(options.min_band_width) { fail :bad_min_band_width }

  for index, observation in observations {
    if not is_length(observation.position.abs()) { fail :bad_position(index) }
    if not is_length(observation.radius) { fail :bad_radius(index) }
    if not (observation.priority.abs() <= largest_priority) { fail :bad_priority(index) }
  }
}

pub spec fn is_valid(observations: [Observation], width: F64, options: Options) -> Bool {
  1e-100 <= width <= 1e100
    and 0.0 < options.min_scale <= 1.0
    and 0.0 <= options.gap <= 1e100
    and 0.0 <= options.marker_radius <= 1e100
    and 0.0 <= options.tolerance <= 1e100
    and 0.0 <= options.min_band_width <= 1e100
    and every each in observations {
      each.position.abs() <= 1e100 and 0.0 <= each.radius <= 1e100 and each.priority.abs() <= 1e100
    }
}

// This is false for NaN.
fn is_length(length: F64) -> Bool { 0.0 <= length <= largest_length }

// The members are indexes into the observations, in rising order.
pub data Group { category: Text, members: List<Size> }

// Returns the listed categories, and then the others in order of their first observations.
pub fn group(observations: [Observation], listed: [Text]) -> List<Group> {
  claim every each in result { are_members(each.members, each.category, observations) }
  claim every each in result {
    each.members == indexes_in(each.category, observations, observations.size)
  }

  claim every observation in observations {
    any each in result { each.category == observation.category }
  }

  claim every category in listed {
    any each in result { each.category == category }
  }

  claim every each in result { is_given(each.category, observations, listed) }
  claim every i in 0..result.size {
    every j in 0..i { result[i].category != result[j].category }
  }

  var members_of = Map<Text, List<Size>>()
  for at, category in listed {
    invariant every _, members in members_of { members.is_empty() }
    invariant every name, _ in members_of { is_given(name, observations, listed) }
    invariant every earlier in listed[..at] { members_of.has(earlier) }

    members_of[category] = []
  }

  for index, observation in observations {
    invariant every category, members in members_of {
      are_members(members, category, observations[..index])
    }

    invariant every category, members in members_of {
      members == indexes_in(category, observations, index)
    }

    invariant every earlier in observations[..index] { members_of.has(earlier.category) }
    invariant every category in listed { members_of.has(category) }
    invariant every category, _ in members_of { is_given(category, observations, listed) }

    spec earlier_indexes = indexes_in(observation.category, observations, index)
    prove if earlier_indexes.size > 0 { members_of.has(observations[earlier_indexes[0]].category) }
    members_of.get_or_insert(observation.category, []).push(index)
  }

  members_of.map((category, members) => Group { category, members })
}

// The category is listed, or an observation has it.
pub spec fn is_given(category: Str, observations: [Observation], listed: [Text]) -> Bool {
  (any name in listed { name == category })
    or any observation in observations { observation.category == category }
}

// The indexes of the category's observations among the first few, in order.
pub spec fn indexes_in(category: Str, observations: [Observation], count: Int) -> [Int] {
  claim every index in result {
    0 <= index < observations.size and index < count and observations[index].category == category
  }

  if count <= 0 or count > observations.size { return [] }
  before = indexes_in(category, observations, count - 1)
  if observations[count - 1].category == category { before + [count - 1] } else { before }
}

// The members are the indexes of the category's observations, once each.
pub spec fn are_members(members: [Size], category: Str, observations: [Observation]) -> Bool {
  members.size == observations.count(observation => observation.category == category)
    and (every index in members { index < observations.size })
    and every index, observation in observations {
      members.count_of(index) == if observation.category == category { 1 } else { 0 }
    }
}
