// Shares the width among the categories. The room is the width less the gaps.

import ../swarm { Band }

// Gives each category the width that it needs, and an equal part of the room that's left.
pub fn share_spare(needs: [F64], room: F64) -> List<F64> {
  spare = max(room - needs.sum(), 0.0)
  needs.map(need => need + spare / F64(needs.size))
}

// Puts the bands in a row that starts at 0. Rounding can't carry one past the total width.
pub fn side_by_side(widths: [F64], gap: F64, total_width: F64) -> List<Band> {
  claim result.size == widths.size

  var row = List<Band>(), low = 0.0
  for width in widths {
    high = min(low + width, total_width)
    row.push(Band { low, high })
    low = min(high + gap, total_width)
  }

  row
}
