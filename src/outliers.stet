// Finds the dots that are alone, which is to say that a marker would fit between them and any other
// along the value axis. No marker can reach such a dot, so it's free to use the markers' lane.

import ./exact { Sum }
import ./geometry { Disc }
import ./rounding { closeness }

// Says of each disc whether all the others are at least this far clear of it.
pub fn find_alone(discs: [Disc], gap: F64) -> List<Bool> {
  require 0.0 < gap

  claim result.size == discs.size

  // A disc is passed over only if another is too near.
  claim every at in 0..discs.size { result[at] or has_neighbor(discs, at, gap) }

  var order = List.filled_by(discs.size, at => (Size(at), discs[at]))

  // The first sort is only for speed, as in the packing.
  order.sort_by(((_, disc)) => disc.position - disc.radius)
  order.sort_by(((_, disc)) => start_of(disc))

  // Of the discs that start earlier, the one that ends last is the nearest. And if none of them is
  // near a disc, it becomes that one, and so is compared with the next.
  var alone = List.filled(discs.size, true), last = 0
  for next in 1..order.size {
    invariant last < next

    ((at, disc), (other_at, other)) = (order[next], order[last])
    if clear_gap(disc, other) < gap * (1.0 - closeness) {
      prove gap * (1.0 - closeness) <= gap
      prove at != other_at and identical(disc, discs[at]) and identical(other, discs[other_at])
      alone[at] = false
      alone[other_at] = false
    }

    if end_of(other) < end_of(disc) { last = next }
  }

  alone
}

// The space between two discs along the axis, which is negative if they meet.
pub fn clear_gap(a: Disc, b: Disc) -> F64 {
  max(start_of(a).minus(end_of(b)), start_of(b).minus(end_of(a)))
}

fn start_of(disc: Disc) -> Sum { exact.sum(disc.position, -disc.radius) }
fn end_of(disc: Disc) -> Sum { exact.sum(disc.position, disc.radius) }

pub spec fn has_neighbor(discs: [Disc], at: Int, gap: F64) -> Bool {
  0 <= at < discs.size
    and any other in 0..discs.size { other != at and clear_gap(discs[at], discs[other]) < gap }
}
