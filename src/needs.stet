// Compares swarms that are too large to measure. A swarm's need is the width that it spreads over
// when nothing confines it, and packing it to find out can take time that's quadratic in its number
// of dots.

import ./exact { Sum }
import ./packing { Disc, closeness, core_of }

// Returns the greatest sum of the diameters of the cores that one line across the axis passes
// through.
pub fn crowd_of(discs: [Disc], tolerance: F64) -> F64 {
  claim 0.0 <= result

  var changes = List<(Sum, F64)>()
  for disc in discs {
    core = core_of(disc, tolerance)
    if core.radius <= 0.0 { continue }

    // A core that the line only touches doesn't count, whatever the rounding.
    reach = core.radius * (1.0 - closeness)
    changes.push((exact.sum(core.position, -reach), 2.0 * core.radius))
    changes.push((exact.sum(core.position, reach), -2.0 * core.radius))
  }

  changes.sort_by(((edge, _)) => edge)

  // A plain running total would drift, and then equal crowds could get room for different numbers
  // of dots.
  var crowd = 0.0, total = 0.0, lost = 0.0
  for (_, change) in changes {
    next = exact.sum(total, change)
    (total, lost) = (next.rounded, lost + next.remainder)
    if total + lost > crowd { crowd = total + lost }
  }

  crowd
}

// Returns what to ration by, for a swarm that needs more than the limit. That's its crowd, unless
// the smallest of the crowds is under the limit. Then they're all raised alike, so that they keep
// their order and none falls behind a swarm that was measured.
pub fn stand_in(crowd: F64, smallest_crowd: F64, limit: F64) -> F64 {
  if smallest_crowd < limit { max(crowd + (limit - smallest_crowd), limit) } else { crowd }
}

pub proof fn keeps_order(a: F64, b: F64, smallest_crowd: F64, limit: F64) {
  claim if 0.0 <= a <= b {
    stand_in(a, smallest_crowd, limit) <= stand_in(b, smallest_crowd, limit)
  }
}
