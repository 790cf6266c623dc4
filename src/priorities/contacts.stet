// Works out which groups each disc could meet. A rare size's neighborhood is long, and this keeps
// it from listing every disc that lies between its members.

import ./grouping { Group }
import ./lineup { Lineup, Pending }

type Bit = u8 where it < 64

// The group is given by its index. If there are very many, some share a bit, which only costs time.
internal fn bit_of(group: Size) -> Bit { u8(group % 64) }

// Returns, for each turn, the bits of the groups that have a member which the core could meet.
internal fn of_turns(line: Lineup, groups: [Group]) -> List<u64> {
  proved require every group in groups { group.is_within(line.by_position.size) }

  claim result.size == line.by_position.size

  cores = line.by_position
  var contacts = List.filled(cores.size, u64(0))
  if groups.is_empty() { return contacts }

  var own_bits: List<Bit?> = List.filled(cores.size, none)
  for at, group in groups {
    for index in group.members { own_bits[index] = bit_of(at) }
  }

  var reaches = Reaches {}
  lower = line.placeable.map(index => {
    reaches.pass(own_bits[index], cores[index].core.start(), cores[index].core.end())
  })

  reaches = Reaches {}
  for at, index in reverse line.placeable {
    Pending { turn, core, .. } = cores[index]
    contacts[turn] = lower[at] | reaches.pass(own_bits[index], -core.end(), -core.start())
  }

  contacts
}

// For each bit that a sweep along the axis has seen, how far ahead its members have reached.
type Reaches { seen: u64 = 0, ends: [F64; 64] = [-F64.infinity(); 64] }

// Returns the bits that have reached the core's start. Rounding can make two edges equal but never
// swaps them, so an equal edge counts.
fn Reaches.pass(edit self, own_bit: Bit?, start: F64, end: F64) -> u64 {
  var reached: u64 = 0, left = @seen
  while left != 0 {
    bit = left.trailing_zeros()
    reached |= u64(@ends[bit] >= start) << bit
    left &= left - 1
  }

  if own_bit is some(own) and end > @ends[own] {
    @seen |= 1 << own
    @ends[own] = end
  }

  reached
}
