// Shares the width among the categories. The room is the width less the gaps.

import ../swarm { Band }

// A swarm that fits exactly, such as three dots of radius 0.1 in a width of 0.6, may seem too wide
// after rounding. This factor forgives that, and stays far inside the layout's tolerance.
pub const rounding_slack = 1.0 + 1e-12

// Gives each category the width that it needs, and an equal part of the room that's left.
pub fn share_spare(needs: [F64], room: F64) -> List<F64> {
  claim result.size == needs.size
  claim if room.is_finite() and needs.sum() <= room {
    every at, need in needs {
      if 0.0 <= need { result[at] >= need }
    }
  }

  spare = max(room - needs.sum(), 0.0)
  needs.map(need => need + spare / F64(needs.size))
}

// Shares a room that's too small for the needs. A category that fits in an equal share gets what it
// needs. The others each get a floor, and the rest in proportion to what they still lack.
pub fn ration(needs: [F64], room: F64) -> List<F64> {
  claim result.size == needs.size
  claim if room.is_finite() {
    every at, need in needs {
      if 0.0 <= need <= room / F64(needs.size) { result[at] >= need }
    }
  }

  if needs.sum() <= room { return share_spare(needs, room) }

  // The floor keeps one huge category from starving the other crowded ones, and keeps those from
  // ending up narrower than a quiet one.
  equal_share = room / F64(needs.size)
  quiet_needs = needs.filter(need => need <= equal_share * rounding_slack)
  floor = max(equal_share / 2.0, quiet_needs.max() else 0.0)
  prove if 0.0 <= equal_share { equal_share <= equal_share * rounding_slack }
  prove every need in quiet_needs { not need.is_nan() }
  prove every need in needs {
    if 0.0 <= need <= equal_share { need <= floor }
  }

  rest = max(room - needs.sum(need => min(need, floor)), 0.0)
  lacking = needs.sum(need => max(need - floor, 0.0))
  needs.map(need => if need <= floor { need } else { floor + rest * ((need - floor) / lacking) })
}

// Puts the bands in a row that starts at 0. Rounding can't carry one past the total width.
pub fn side_by_side(widths: [F64], gap: F64, total_width: F64) -> List<Band> {
  claim result.size == widths.size

  var row = List<Band>(), low = 0.0
  for width in widths {
    high = min(low + width, total_width)
    row.push(Band { low, high })
    low = min(high + gap, total_width)
  }

  row
}
