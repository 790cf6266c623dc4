// Packs one category's discs around a center line, one at a time. Each is given its place by one of
// two searches: the sweep if their priorities are all equal, and otherwise the one for priorities.

import ./float_bits { sort_key }
import ./geometry { Core, Disc, Window, core_of }
import ./priorities/surroundings { Surroundings }
import ./rounding { is_shorter }
import ./sweep { Front }

// The offsets are in the order of the discs, with none for a disc that found no place. The placed
// discs reach sideways from low to high.
pub data Packing { offsets: List<F64?>, low: F64, high: F64 }

pub fn Packing.width(self) -> F64 { @high - @low }

pub fn Packing.is_whole(self) -> Bool { @offsets.all(offset => offset is not none) }

// Gives each disc the nearest free offset that keeps the swarm no wider than the room, from the
// highest priority down. Two discs may overlap by the tolerance.
pub fn pack(discs: [Disc], room: F64, tolerance: F64) -> Packing {
  claim result.offsets.size == discs.size

  place(discs, room, tolerance, :carry_on)
}

// Does the same, but returns none as soon as a disc finds no place.
pub fn pack_all(discs: [Disc], room: F64, tolerance: F64) -> Packing? {
  claim if result is some(packing) { packing.is_whole() and packing.offsets.size == discs.size }
  claim if result is some(packing) { not (packing.width() < 0.0) }

  packing = place(discs, room, tolerance, :give_up)
  if packing.is_whole() { packing } else { none }
}

// Packs the discs with nothing to confine them, but returns none as soon as they spread over more
// than the limit.
pub fn spread(discs: [Disc], limit: F64, tolerance: F64) -> Packing? {
  claim if result is some(packing) { packing.is_whole() and packing.offsets.size == discs.size }
  claim if result is some(packing) { 0.0 <= packing.width() <= limit }

  packing = place(discs, F64.infinity(), tolerance, :give_up, limit)
  if packing.is_whole() and packing.width() <= limit { packing } else { none }
}

type WhenFull = carry_on | give_up

fn place(
  discs: [Disc],
  room: F64,
  tolerance: F64,
  when_full: WhenFull,
  limit: F64 = F64.infinity(),
) -> Packing {
  claim result.offsets.size == discs.size
  claim not (result.low > 0.0) and not (result.high < 0.0)

  is_sweep = discs.all(disc => disc.priority == discs[0].priority)
  order = placing_order(discs, tolerance, is_sweep)
  var obstacles: Obstacles = if is_sweep {
    :front(Front())
  } else {
    :surroundings(Surroundings(order.map(entry => entry.core(tolerance)), min(room, limit)))
  }

  var packing = Packing { offsets: List.filled(discs.size, none), low: 0.0, high: 0.0 }
  for turn, disc in order {
    invariant obstacles.has_turns(order.size)

    // It would pass the limit wherever it went, and the surroundings keep no list for it.
    if is_shorter(limit, 2.0 * disc.radius) { break }

    window = Window {
      lowest: packing.high - room + disc.radius,
      highest: packing.low + room - disc.radius,
      ties_go_low: is_shorter(-packing.low, packing.high),
    }

    if 2.0 * disc.radius <= room
        and obstacles.add_nearest(turn, disc.core(tolerance), window) is some(offset) {
      packing.offsets[disc.index] = offset
      packing.low = min(packing.low, offset - disc.radius)
      packing.high = max(packing.high, offset + disc.radius)
      if packing.width() > limit { break }
    } else if when_full is :give_up {
      break
    }
  }

  packing
}

// Discs of equal priority are placed in order of where they start, and not of their centers. So if
// they're all equal, the packing is one sweep along the axis, and can forget a disc that ends
// before the current one starts, however large the later ones are. The rest of the key keeps the
// picture from depending on the order of the input.
fn placing_order(discs: [Disc], tolerance: F64, is_sweep: Bool) -> List<Entry> {
  claim result.size == discs.size and every entry in result { entry.index < discs.size }

  var order = List.filled_by(discs.size, index => Entry {
    index,
    position: discs[index].position,
    radius: discs[index].radius,
  })

  // Sorting by one number is quicker, and leaves the whole key little to do.
  if is_sweep {
    order.sort_by(entry => entry.core(tolerance).start())
    order.sort_by(entry => entry.sweep_key(tolerance))
  } else {
    var ranked = order.map(entry => (sort_key(-discs[entry.index].priority), entry))
    ranked.sort_by_int(((rank, _)) => rank)
    ranked.sort_by(((rank, entry)) => (rank, entry.sweep_key(tolerance)))
    order = ranked.map(((_, entry)) => entry)
  }

  order
}

// A disc in the placing order. Its priority is left out, since smaller items sort faster.
data Entry { index: Size, position: F64, radius: F64 }

fn Entry.core(self, tolerance: F64) -> Core {
  core_of(Disc { position: @position, radius: @radius }, tolerance)
}

fn Entry.sweep_key(self, tolerance: F64) -> (F64, F64, F64) {
  (@core(tolerance).start(), -@radius, @position)
}

// The discs that have been placed. A front is quicker, but only serves for a sweep.
type Obstacles = front(Front) | surroundings(Surroundings)

spec fn Obstacles.has_turns(self, count: Int) -> Bool {
  match self {
    :front(_) => true
    :surroundings(surroundings) => count <= surroundings.turn_count()
  }
}

// Puts the core at the free offset in the window that's nearest to the center line, if there is
// one.
fn Obstacles.add_nearest(edit self, turn: Size, core: Core, window: Window) -> F64? {
  proved require @has_turns(turn + 1)

  claim every count: Int { @has_turns(count) == (old self).has_turns(count) }

  match edit self {
    :front(front) => front.add_nearest(turn, core, window)
    :surroundings(surroundings) => surroundings.add_nearest(turn, core, window)
  }
}
