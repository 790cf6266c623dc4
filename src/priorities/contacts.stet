// Works out which size classes each disc could meet. A rare size's neighborhood is long, and this
// keeps it from listing every disc that lies between its members.

import ./queues { Pending }

// Classes share a bit only if their sizes are very far apart, and that only costs time.
internal fn bit_of(each: Pending) -> Int { Int(each.class).floor_mod(64) }

// Returns, for each turn, the bits of the classes that have a member which the core could meet.
// Sparse cores don't count as members.
internal fn of_turns(by_position: [Pending], turn_count: Size) -> List<u64> {
  proved require every each in by_position { each.turn < turn_count }

  claim result.size == turn_count

  var reaches = Reaches {}
  lower = by_position.map(each => reaches.pass(each, each.core.start(), each.core.end()))

  var contacts = List.filled(turn_count, u64(0))
  reaches = Reaches {}
  for at, each in reverse by_position {
    contacts[each.turn] = lower[at] | reaches.pass(each, -each.core.end(), -each.core.start())
  }

  contacts
}

// For each bit that a sweep along the axis has seen, how far ahead its members have reached.
type Reaches { seen: u64 = 0, ends: [F64; 64] = [-F64.infinity(); 64] }

// Returns the bits that have reached the core's start. Rounding can make two edges equal but never
// swaps them, so an equal edge counts.
fn Reaches.pass(edit self, each: Pending, start: F64, end: F64) -> u64 {
  var reached: u64 = 0, left = @seen
  while left != 0 {
    bit = left.trailing_zeros()
    reached |= u64(@ends[bit] >= start) << bit
    left &= left - 1
  }

  own = bit_of(each)
  if not each.is_sparse and end > @ends[own] {
    @seen |= 1 << own
    @ends[own] = end
  }

  reached
}
