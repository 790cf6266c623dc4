// Draws a polygon around a swarm.
//
// Each dot is treated as the octagon that just contains it. The value axis is cut into slices, the
// cuts are widened until every octagon is inside, and then the dents between dots are bridged.

import ../swarm { Dot, Point }

// An octagon's flat sides end this many radii from its center. It's the square root of 2, less 1.
const corner = 0.41421356237309515

// These are in typical radii. Slices are up to this long where cuts are plentiful.
const slice_length = 0.5
const bridge_length = 8.0

// The outline's reach at one position.
data Cut { position: F64, low: F64, high: F64 }

// Returns the corners, along the high side in order of position and then back along the low side.
pub fn around(dots: [Dot]) -> List<Point> {
  if dots.is_empty() { return [] }

  typical_radius = dots.map(dot => dot.radius).sorted()[dots.size / 2]
  var cuts = choose_cuts(dots, slice_length * typical_radius)
  for dot in dots { widen(edit cuts, dot) }

  longest = bridge_length * typical_radius
  high = bridged(cuts.map(cut => Point { position: cut.position, across: cut.high }), 1.0, longest)
  low = bridged(cuts.map(cut => Point { position: cut.position, across: cut.low }), -1.0, longest)
  high + low.reversed()
}

// Cuts at the octagons' corners, leaving out those that a slice of this length can span.
fn choose_cuts(dots: [Dot], length: F64) -> List<Cut> {
  var corners = List<Cut>()
  for dot in dots {
    for step in [-1.0, -corner, corner, 1.0] {
      position = dot.position + step * dot.radius
      corners.push(Cut { position, low: dot.across, high: dot.across })
    }
  }

  corners.sort_by(cut => (cut.position, cut.low))
  var cuts = List<Cut>()
  for at, cut in corners {
    is_spanned = cuts.last() is some(previous)
      and corners.get(at + 1) is some(next)
      and (next.position - previous.position <= length or cut.position == previous.position)
    if not is_spanned { cuts.push(cut) }
  }

  cuts
}

// In each slice that the dot touches, pushes both cuts out to one of its octagon's edges. The whole
// dot is behind any such edge, so it's behind the line between the two cuts.
fn widen(edit cuts: [Cut], dot: Dot) {
  first = cuts.partition_point(cut => cut.position < dot.position - dot.radius)
  for at in max(first, 1)..cuts.size {
    (start, end) = (cuts[at - 1].position, cuts[at].position)
    if start > dot.position + dot.radius { break }

    is_sloped =
      end <= dot.position - corner * dot.radius or start >= dot.position + corner * dot.radius
    for edit cut in cuts[at - 1..at + 1] {
      past_corner = (cut.position - dot.position).abs() - corner * dot.radius
      reach = if is_sloped { dot.radius - max(past_corner, 0.0) } else { dot.radius }
      cut.low = min(cut.low, dot.across - reach)
      cut.high = max(cut.high, dot.across + reach)
    }
  }
}

// Skips the points that a straight line of limited length can pass outside of. `outward` is 1 for
// the high side and -1 for the low.
fn bridged(side: [Point], outward: F64, longest: F64) -> List<Point> {
  var kept = List<Point>(), at = 0
  while at < side.size {
    from = side[at]
    kept.push(from)

    var best = at + 1
    for next in at + 2..side.size {
      if side[next].position - from.position > longest { break }
      if outward * turn(from, side[best], side[next]) >= 0.0 { best = next }
    }

    at = best
  }

  kept
}

// This is positive if c is on the high side of the line from a to b.
fn turn(a: Point, b: Point, c: Point) -> F64 {
  (b.position - a.position) * (c.across - a.across)
    - (c.position - a.position) * (b.across - a.across)
}
