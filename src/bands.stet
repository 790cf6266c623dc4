// Shares the width among the categories. The room is the width less the gaps.

import ../swarm { Band }
import ./rounding { is_shorter, rounding_slack }

// Gives each category the width that it needs, and an equal part of the room that's left.
pub fn share_spare(needs: [F64], room: F64) -> List<F64> {
  claim result.size == needs.size
  claim favors_the_busy(needs, result)
  claim if room.is_finite() and needs.sum() <= room {
    every at, need in needs {
      if 0.0 <= need { result[at] >= need }
    }
  }

  spare = max(room - needs.sum(), 0.0)
  needs.map(need => need + spare / F64(needs.size))
}

// Shares a room that's too small for the needs. A category that fits in an equal share gets what it
// needs. The others each get a floor, and the rest in proportion to what they still lack.
pub fn ration(needs: [F64], room: F64) -> List<F64> {
  claim result.size == needs.size
  claim favors_the_busy(needs, result)
  claim if room.is_finite() {
    every at, need in needs {
      if 0.0 <= need <= room / F64(needs.size) { result[at] >= need }
    }
  }

  if needs.sum() <= room { return share_spare(needs, room) }

  // The floor keeps one huge category from starving the other crowded ones, and keeps those from
  // ending up narrower than a quiet one.
  equal_share = room / F64(needs.size)
  quiet_needs = needs.filter(need => need <= equal_share * rounding_slack)
  floor = max(equal_share / 2.0, quiet_needs.max() else 0.0)
  prove if 0.0 <= equal_share { equal_share <= equal_share * rounding_slack }
  prove every need in quiet_needs { not need.is_nan() }
  prove every need in needs {
    if 0.0 <= need <= equal_share { need <= floor }
  }

  rest = max(room - needs.sum(need => min(need, floor)), 0.0)
  lacking = needs.sum(need => max(need - floor, 0.0))
  proof some_lack(needs, floor)
  prove every a in needs {
    every b in needs {
      if a <= b {
        not (rationed(b, floor, rest, lacking) < rationed(a, floor, rest, lacking))
      }
    }
  } by {
    more_gets_no_less(a, b, floor, rest, lacking)
  }

  needs.map(need => rationed(need, floor, rest, lacking))
}

fn rationed(need: F64, floor: F64, rest: F64, lacking: F64) -> F64 {
  if need <= floor { need } else { floor + rest * ((need - floor) / lacking) }
}

// Widens the narrow bands to the least width, or to an equal share if that's less. The widest give
// up what it takes, and come down to one level.
pub fn widen(widths: [F64], min_band_width: F64, room: F64) -> List<F64> {
  claim result.size == widths.size
  claim every width in result { not is_too_narrow(width, min_band_width, room, widths.size) }

  // The bands keep their order of width.
  claim every i in 0..widths.size {
    every j in 0..widths.size {
      if not (widths[j] < widths[i]) { not (result[j] < result[i]) }
    }
  }

  // No band gives up any of an equal share.
  claim every at, width in widths {
    if not min(width, room / F64(widths.size)).is_nan() {
      min(width, room / F64(widths.size)) <= result[at]
    }
  }

  if are_wide_enough(widths, min_band_width, room) { return copy widths }

  equal_share = room / F64(widths.size)
  narrowest = min(min_band_width, equal_share)
  level =
    level_that_fills(widths.map(width => Limits { narrowest, widest: max(width, narrowest) }), room)

  // Only rounding could put the level below an equal share, which a quiet category may need.
  widest = max(level, equal_share)
  widths.map(width => width.clamp(narrowest, widest))
}

// Does the same, but takes from no band what its swarm needs. If that leaves too little, the narrow
// bands are widened as far as it goes.
pub fn widen_from_spare(widths: [F64], needs: [F64], min_band_width: F64, room: F64) -> List<F64> {
  require needs.size == widths.size

  claim result.size == widths.size
  claim if 0.0 <= min_band_width {
    every at, need in needs { not (result[at] < need) }
  }

  affordable = level_that_fills(needs.map(need => Limits { narrowest: need, widest: room }), room)
  limits = List.filled_by(widths.size, at => {
    narrowest = max(needs[at], min_band_width.clamp(0.0, affordable))
    Limits { narrowest, widest: max(widths[at], narrowest) }
  })

  level = level_that_fills(limits, room)
  limits.map(band => band.nearest(level))
}

// Rounding is forgiven, so that asking for the width that a band already has changes nothing.
pub fn are_wide_enough(widths: [F64], min_band_width: F64, room: F64) -> Bool {
  narrowest = min(min_band_width, room / F64(widths.size)) - room * (rounding_slack - 1.0)
  not widths.any(width => width < narrowest)
}

// Each band has the width that its swarm needs.
pub fn are_needs_met(widths: [F64], needs: [F64]) -> Bool {
  require needs.size == widths.size

  for at, need in needs {
    if need > widths[at] * rounding_slack { return false }
  }

  true
}

// No busier swarm has a narrower band, by more than rounding.
pub fn are_in_order(widths: [F64], needs: [F64]) -> Bool {
  require needs.size == widths.size

  // Sorting by the sum puts both in order if they agree, even where one of them all but ties.
  var pairs = List.filled_by(widths.size, at => (widths[at], needs[at]))
  pairs.sort_by(((width, need)) => width + need)
  for at in 1..pairs.size {
    ((width, need), (next_width, next_need)) = (pairs[at - 1], pairs[at])
    if is_shorter(next_width, width) or is_shorter(next_need, need) { return false }
  }

  true
}

// How narrow and how wide a band may be.
data Limits { narrowest: F64, widest: F64 }

fn Limits.nearest(self, level: F64) -> F64 { level.clamp(@narrowest, @widest) }

// Returns the level at which the bands fill the room, if each is as near to it as its limits allow.
fn level_that_fills(bands: [Limits], room: F64) -> F64 {
  // Between one limit and the next, the same bands rise with the level.
  steps = bands.flat_map(band => [band.narrowest, band.widest]).sorted()
  passed = steps.partition_point(level => bands.sum(band => band.nearest(level)) <= room)
  if passed == 0 { return 0.0 }

  step = steps[passed - 1]
  rising = bands.count(band => band.narrowest <= step < band.widest)
  left = room - bands.sum(band => band.nearest(step))
  if rising == 0 { step } else { step + left / F64(rising) }
}

// Puts the bands in a row that starts at 0. Rounding can't carry one past the total width.
pub fn side_by_side(widths: [F64], gap: F64, total_width: F64) -> List<Band> {
  claim result.size == widths.size

  var row = List<Band>(), low = 0.0
  for width in widths {
    high = min(low + width, total_width)
    row.push(Band { low, high })
    low = min(high + gap, total_width)
  }

  row
}

// Each category has a width, and a busier one's is never narrower.
spec fn favors_the_busy(needs: [F64], widths: [F64]) -> Bool {
  widths.size == needs.size and every i in 0..needs.size {
    every j in 0..needs.size {
      if needs[i] <= needs[j] { not (widths[j] < widths[i]) }
    }
  }
}

// The band is below both the least width and an equal share, by more than rounding.
pub spec fn is_too_narrow(width: F64, min_band_width: F64, room: F64, count: Int) -> Bool {
  0.0 < room and width < min(min_band_width, room / F64(count)) - room * (rounding_slack - 1.0)
}

proof fn some_lack(needs: [F64], floor: F64) {
  spec lacking = needs.sum(need => max(need - floor, 0.0))
  claim not (lacking < 0.0)
  claim every need in needs {
    if need > floor { lacking != 0.0 }
  }

  if needs.size > 0 { some_lack(needs[..needs.size - 1], floor) }
}

proof fn more_gets_no_less(a: F64, b: F64, floor: F64, rest: F64, lacking: F64) {
  require not (rest < 0.0), not (lacking < 0.0)

  claim if a <= b and (b <= floor or lacking != 0.0) {
    not (rationed(b, floor, rest, lacking) < rationed(a, floor, rest, lacking))
  }
}
