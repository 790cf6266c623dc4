// Counts the withheld observations in markers, which stand in a lane at the high side of the band.

import ../swarm { Marker, Observation }

// Returns markers that don't overlap, in order of position. Each observation goes to one that
// covers its position, and each lists its own from the highest priority down.
pub fn gather(
  observations: [Observation],
  withheld: [Size],
  across: F64,
  radius: F64,
) -> List<Marker> {
  proved require every index in withheld { index < observations.size }

  claim if withheld.is_empty() { result.is_empty() }
  claim every marker in result {
    identical(marker.radius, radius) and every index in marker.observations { withheld.has(index) }
  }

  claim every marker in result { is_ranked(marker.observations, observations) }
  claim result.sum(marker => marker.count()) == withheld.size
  claim every i in 0..observations.size {
    result.sum(marker => marker.observations.count_of(i)) == withheld.count_of(i)
  }

  var markers = List<Marker>(), first = 0.0, earliest = -F64.infinity()
  in_order = withheld.sorted_by(index => observations[index].position)
  for at, index in in_order {
    invariant every i in 0..observations.size {
      markers.sum(marker => marker.observations.count_of(i)) == in_order[..at].count_of(i)
    }

    invariant every marker in markers {
      every i in marker.observations { withheld.has(i) }
    }

    position = observations[index].position
    if edit markers.last() is some(marker) and position - first <= 2.0 * radius {
      marker.observations.push(index)
      marker.position = max(first + (position - first) / 2.0, earliest)
    } else {
      if markers.last() is some(previous) { earliest = previous.position + 2.0 * radius }
      first = position
      markers.push(Marker { observations: [index], position: max(first, earliest), across, radius })
    }
  }

  // Most plots have no priorities, and this is the quickest way to see it.
  if withheld.any(index => observations[index].priority != 0.0) {
    for edit marker in markers { rank(edit marker.observations, observations) }
  }

  markers
}

fn rank(edit indexes: [Size], observations: [Observation]) {
  proved require every index in indexes { index < observations.size }

  claim is_permutation(indexes, old indexes) and is_ranked(indexes, observations)

  indexes.sort_by(index => -observations[index].priority)
}

// No observation is listed after one of lower priority.
pub spec fn is_ranked(indexes: [Size], observations: [Observation]) -> Bool {
  (every index in indexes { index < observations.size }) and every later in 0..indexes.size {
    every earlier in 0..later {
      not (observations[indexes[earlier]].priority < observations[indexes[later]].priority)
    }
  }
}
