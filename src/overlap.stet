// Checks a finished layout for overlaps. It shares no geometry with the packing, so a mistake there
// can't pass here for the same reason.

import ../swarm { Dot }

// Whether two dots overlap by no more than the tolerance.
pub fn are_apart(a: Dot, b: Dot, tolerance: F64) -> Bool {
  // These follow from the last test, and are what lets `are_all_apart` skip distant pairs.
  if end(a, tolerance) < start(b, tolerance) or end(b, tolerance) < start(a, tolerance) {
    return true
  }

  along = a.position - b.position
  across = a.across - b.across
  (along * along + across * across).sqrt() >= a.radius + b.radius - tolerance
}

fn start(dot: Dot, tolerance: F64) -> F64 { dot.position - (dot.radius - tolerance / 2.0) }
fn end(dot: Dot, tolerance: F64) -> F64 { dot.position + (dot.radius - tolerance / 2.0) }

// Two dots of different observations, in whichever order, are apart.
pub spec fn has_no_overlap(dots: [Dot], tolerance: F64) -> Bool {
  every a in dots {
    every b in dots {
      a.observation == b.observation or are_apart(a, b, tolerance) or are_apart(b, a, tolerance)
    }
  }
}

pub fn are_all_apart(dots: [Dot], tolerance: F64) -> Bool {
  claim if result { has_no_overlap(dots, tolerance) }

  if dots.any(dot => start(dot, tolerance).is_nan()) { return false }
  sorted = dots.sorted_by(dot => start(dot, tolerance))
  prove every i in 0..sorted.size {
    every j in i + 1..sorted.size { start(sorted[i], tolerance) <= start(sorted[j], tolerance) }
  }

  for at in 0..sorted.size {
    invariant every i in 0..at {
      every j in i + 1..sorted.size { are_apart(sorted[i], sorted[j], tolerance) }
    }

    for later in at + 1..sorted.size {
      if end(sorted[at], tolerance) < start(sorted[later], tolerance) { break }
      if not are_apart(sorted[at], sorted[later], tolerance) { return false }
    }
  }

  true
}
