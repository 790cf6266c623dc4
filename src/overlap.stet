// Checks a finished layout for overlaps. It shares no geometry with the packing, so a mistake there
// can't pass here for the same reason.

import ../swarm { Dot }

// The rule that the check is proved against. It calls none of the check's code, so that one slip
// can't change both. The order of a pair makes no difference, but the prover doesn't know that.
pub spec fn has_no_overlap(dots: [Dot], tolerance: F64) -> Bool {
  every a in dots {
    every b in dots {
      a.observation == b.observation or is_clear(a, b, tolerance) or is_clear(b, a, tolerance)
    }
  }
}

// The centers are at least the two radii apart, less the tolerance.
spec fn is_clear(a: Dot, b: Dot, tolerance: F64) -> Bool {
  least = a.radius + b.radius - tolerance
  along = (a.position - b.position).abs()
  across = (a.across - b.across).abs()
  along >= least or across >= least or along * along + across * across >= least * least
}

pub fn are_all_apart(dots: [Dot], tolerance: F64) -> Bool {
  claim if result { has_no_overlap(dots, tolerance) }
  claim if result {
    every dot in dots { dot.across.is_finite() }
  }

  if not (tolerance.is_finite() and dots.all(is_finite)) { return false }
  sorted = dots.sorted_by(dot => dot.position)

  for at in 0..sorted.size {
    invariant every i in 0..at { clears_smaller(sorted, i, tolerance) }

    if not is_apart_from_neighbors(sorted, at, tolerance) { return false }
  }

  prove every i in 0..sorted.size {
    every j in 0..sorted.size {
      i == j
        or is_clear(sorted[i], sorted[j], tolerance)
        or is_clear(sorted[j], sorted[i], tolerance)
    }
  }

  true
}

fn is_finite(dot: Dot) -> Bool {
  dot.position.is_finite() and dot.across.is_finite() and dot.radius.is_finite()
}

// A pair is always checked from its larger dot, so each only has to look as far along the axis as
// its own diameter.
fn is_apart_from_neighbors(sorted: [Dot], at: Size, tolerance: F64) -> Bool {
  require at < sorted.size
  proved require tolerance.is_finite() and is_in_order(sorted)
  proved require every i in 0..sorted.size { is_finite(sorted[i]) }

  claim if result { clears_smaller(sorted, at, tolerance) }

  dot = sorted[at]
  reach = dot.radius + dot.radius - tolerance
  for later in at + 1..sorted.size {
    invariant every j in at + 1..later {
      sorted[j].radius > dot.radius or is_clear(dot, sorted[j], tolerance)
    }

    other = sorted[later]
    if (dot.position - other.position).abs() >= reach {
      prove every j in later..sorted.size {
        sorted[j].radius > dot.radius or is_clear(dot, sorted[j], tolerance)
      } by {
        farther_is_clear(dot, other, sorted[j], tolerance)
      }

      break
    }

    if not are_apart(dot, other, tolerance) { return false }
  }

  for earlier in reverse 0..at {
    other = sorted[earlier]
    if (dot.position - other.position).abs() >= reach { break }

    if not are_apart(dot, other, tolerance) { return false }
  }

  true
}

fn are_apart(a: Dot, b: Dot, tolerance: F64) -> Bool {
  claim result == is_clear(a, b, tolerance)

  reach = a.radius + b.radius - tolerance
  across = (a.across - b.across).abs()
  if across >= reach { return true }

  along = (a.position - b.position).abs()
  along >= reach or along * along + across * across >= reach * reach
}

spec fn is_in_order(dots: [Dot]) -> Bool {
  every i in 0..dots.size {
    every j in i + 1..dots.size { dots[i].position <= dots[j].position }
  }
}

spec fn clears_smaller(dots: [Dot], at: Int, tolerance: F64) -> Bool {
  0 <= at < dots.size and every j in 0..dots.size {
    j == at or dots[j].radius > dots[at].radius or is_clear(dots[at], dots[j], tolerance)
  }
}

// Once one dot is out of reach along the axis, so is every dot beyond it that's no larger.
proof fn farther_is_clear(dot: Dot, near: Dot, far: Dot, tolerance: F64) {
  require is_finite(dot), is_finite(near), is_finite(far), tolerance.is_finite()
  require dot.position <= near.position <= far.position
    or far.position <= near.position <= dot.position
  require (dot.position - near.position).abs() >= dot.radius + dot.radius - tolerance

  claim far.radius > dot.radius or is_clear(dot, far, tolerance)

  prove if far.radius <= dot.radius { dot.radius + far.radius <= dot.radius + dot.radius }
  prove if far.radius <= dot.radius {
    dot.radius + far.radius - tolerance <= dot.radius + dot.radius - tolerance
  }

  prove if dot.position <= near.position <= far.position {
    dot.position - far.position <= dot.position - near.position <= 0.0
  }

  prove if far.position <= near.position <= dot.position {
    0.0 <= dot.position - near.position <= dot.position - far.position
  }
}
