// Compares swarms that are too large to measure. A swarm's need is the width that it spreads over
// when nothing confines it, and packing it to find out can take time that's quadratic in its number
// of dots.

import ../exact { Sum }
import ../geometry { Core, Disc, core_of }
import ../rounding { closeness }

// Returns the greatest sum of the diameters of the cores that one line across the axis passes
// through.
pub fn crowd_of(discs: [Disc], tolerance: F64) -> F64 {
  claim 0.0 <= result

  var by_start = discs.map(disc => core_of(disc, tolerance))
  by_start.retain(core => core.radius > 0.0)

  // The first sort is only for speed, as in the packing.
  by_start.sort_by(core => core.start())
  by_start.sort_by(core => edge(core, -1.0))
  by_end = by_start.sorted_by(core => edge(core, 1.0))

  // A plain running total would drift, and then equal crowds could get room for different numbers
  // of dots.
  var crowd = 0.0, total = exact.sum(0.0, 0.0), passed = 0
  for core in by_start {
    while passed < by_end.size and edge(by_end[passed], 1.0) <= edge(core, -1.0) {
      total = total.plus(-2.0 * by_end[passed].radius)
      passed += 1
    }

    total = total.plus(2.0 * core.radius)
    if total.rounded > crowd { crowd = total.rounded }
  }

  crowd
}

// The side is -1 for the core's start and 1 for its end. Both are drawn in a little, so that a core
// which the line only touches doesn't count, whatever the rounding.
fn edge(core: Core, side: F64) -> Sum {
  exact.sum(core.position, side * core.radius * (1.0 - closeness))
}

// Returns what to ration by, for a swarm that needs more than the limit. That's its crowd, unless
// the smallest of the crowds is under the limit. Then they're all raised alike, so that they keep
// their order and none falls behind a swarm that was measured.
pub fn stand_in(crowd: F64, smallest_crowd: F64, limit: F64) -> F64 {
  if smallest_crowd < limit { max(crowd + (limit - smallest_crowd), limit) } else { crowd }
}

pub proof fn keeps_order(a: F64, b: F64, smallest_crowd: F64, limit: F64) {
  claim if 0.0 <= a <= b {
    stand_in(a, smallest_crowd, limit) <= stand_in(b, smallest_crowd, limit)
  }
}
