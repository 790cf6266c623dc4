// Packs one category's dots around a center line. An offset is a sideways distance from that line,
// and is negative on its low side.

import ./rounding { closeness, is_shorter }
import ./surroundings { Surroundings }

// A dot that has yet to be placed.
pub data Disc { position: F64, radius: F64, priority: F64 = 0.0 }

// The offsets are in the order of the discs, with none for a disc that found no place. The placed
// discs reach sideways from low to high.
pub data Packing { offsets: List<F64?>, low: F64, high: F64 }

pub fn Packing.width(self) -> F64 { @high - @low }

pub fn Packing.is_whole(self) -> Bool { @offsets.all(offset => offset is not none) }

// Gives each disc the nearest free offset that keeps the swarm no wider than the room, from the
// highest priority down. Two discs may overlap by the tolerance.
pub fn pack(discs: [Disc], room: F64, tolerance: F64) -> Packing {
  claim result.offsets.size == discs.size

  place(discs, room, tolerance, :carry_on)
}

// Does the same, but returns none as soon as a disc finds no place.
pub fn pack_all(discs: [Disc], room: F64, tolerance: F64) -> Packing? {
  claim if result is some(packing) { packing.is_whole() and packing.offsets.size == discs.size }
  claim if result is some(packing) { not (packing.width() < 0.0) }

  packing = place(discs, room, tolerance, :give_up)
  if packing.is_whole() { packing } else { none }
}

// Packs the discs with nothing to confine them, but returns none as soon as they spread over more
// than the limit.
pub fn spread(discs: [Disc], limit: F64, tolerance: F64) -> Packing? {
  claim if result is some(packing) { packing.is_whole() and packing.offsets.size == discs.size }
  claim if result is some(packing) { 0.0 <= packing.width() <= limit }

  packing = place(discs, F64.infinity(), tolerance, :give_up, limit)
  if packing.is_whole() and packing.width() <= limit { packing } else { none }
}

type WhenFull = carry_on | give_up

fn place(
  discs: [Disc],
  room: F64,
  tolerance: F64,
  when_full: WhenFull,
  limit: F64 = F64.infinity(),
) -> Packing {
  claim result.offsets.size == discs.size
  claim not (result.low > 0.0) and not (result.high < 0.0)

  is_sweep = discs.all(disc => disc.priority == discs[0].priority)
  order = placing_order(discs, tolerance, is_sweep)
  var obstacles: Obstacles = if is_sweep {
    :front(Front {})
  } else {
    :surroundings(Surroundings(order.map(entry => entry.core(tolerance)), min(room, limit)))
  }

  var packing = Packing { offsets: List.filled(discs.size, none), low: 0.0, high: 0.0 }
  for turn, disc in order {
    invariant obstacles.has_turns(order.size)

    // It would pass the limit wherever it went, and the surroundings keep no list for it.
    if is_shorter(limit, 2.0 * disc.radius) { break }

    window = Window {
      lowest: packing.high - room + disc.radius,
      highest: packing.low + room - disc.radius,
      ties_go_low: is_shorter(-packing.low, packing.high),
    }

    if 2.0 * disc.radius <= room
        and obstacles.add_nearest(turn, disc.core(tolerance), window) is some(offset) {
      packing.offsets[disc.index] = offset
      packing.low = min(packing.low, offset - disc.radius)
      packing.high = max(packing.high, offset + disc.radius)
      if packing.width() > limit { break }
    } else if when_full is :give_up {
      break
    }
  }

  packing
}

// The part of a disc that no other core may enter. Its radius is negative if the disc is small
// enough to hide within the tolerance.
pub data Core { position: F64, radius: F64 }

pub fn core_of(disc: Disc, tolerance: F64) -> Core {
  Core { position: disc.position, radius: disc.radius - tolerance / 2.0 }
}

pub fn Core.start(self) -> F64 { @position - @radius }
pub fn Core.end(self) -> F64 { @position + @radius }

// Discs of equal priority are placed in order of where they start, and not of their centers. So if
// they're all equal, the packing is one sweep along the axis, and can forget a disc that ends
// before the current one starts, however large the later ones are. The rest of the key keeps the
// picture from depending on the order of the input.
fn placing_order(discs: [Disc], tolerance: F64, is_sweep: Bool) -> List<Entry> {
  claim result.size == discs.size and every entry in result { entry.index < discs.size }

  var order = List.filled_by(discs.size, index => Entry {
    index,
    position: discs[index].position,
    radius: discs[index].radius,
  })

  // Sorting by one number is quicker, and leaves the whole key little to do.
  if is_sweep {
    order.sort_by(entry => entry.core(tolerance).start())
    order.sort_by(entry => entry.sweep_key(tolerance))
  } else {
    var ranked = order.map(entry => (sort_key(-discs[entry.index].priority), entry))
    ranked.sort_by_int(((rank, _)) => rank)
    ranked.sort_by(((rank, entry)) => (rank, entry.sweep_key(tolerance)))
    order = ranked.map(((_, entry)) => entry)
  }

  order
}

// Numbers are in the same order as their keys, which sort faster. Adding 0 turns -0 into 0.
pub fn sort_key(number: F64) -> Int {
  bits = Int.wrap((number + 0.0).bits())
  if bits < 0 { bits ^ Int.max_value() } else { bits }
}

// A disc in the placing order. Its priority is left out, since smaller items sort faster.
data Entry { index: Size, position: F64, radius: F64 }

fn Entry.core(self, tolerance: F64) -> Core {
  core_of(Disc { position: @position, radius: @radius }, tolerance)
}

fn Entry.sweep_key(self, tolerance: F64) -> (F64, F64, F64) {
  (@core(tolerance).start(), -@radius, @position)
}

pub data Placed { core: Core, offset: F64 }

// A disc just touches another at the offsets low and high. Those in between are taken, unless
// they're within the margin of an end.
pub data Blocked { low: F64, high: F64, margin: F64 }

pub fn Blocked.takes(self, offset: F64) -> Bool { @low + @margin < offset < @high - @margin }

// They're near enough along the axis that they can't have the same offset.
pub fn Core.meets(self, other: Core) -> Bool {
  is_shorter((@position - other.position).abs(), @radius + other.radius)
}

// The answer means nothing unless the two cores meet.
pub fn Core.blocked_by(self, other: Placed) -> Blocked {
  reach = @radius + other.core.radius
  along = (@position - other.core.position).abs()
  across = ((reach - along) * (reach + along)).sqrt()
  Blocked { low: other.offset - across, high: other.offset + across, margin: closeness * reach }
}

// A disc keeps the swarm within its room at the offsets from lowest to highest.
pub data Window { lowest: F64, highest: F64, ties_go_low: Bool }

// Chooses between the first free offsets on each side, unless both are outside the window.
pub fn Window.nearer(self, below: F64, above: F64) -> F64? {
  if above > @highest {
    return if below < @lowest { none } else { below }
  }

  if below < @lowest { return above }
  if is_shorter(-below, above) { return below }
  if is_shorter(above, -below) { return above }
  if @ties_go_low { below } else { above }
}

// The discs that have been placed. A front is quicker, but only serves for a sweep.
type Obstacles = front(Front) | surroundings(Surroundings)

spec fn Obstacles.has_turns(self, count: Int) -> Bool {
  match self {
    :front(_) => true
    :surroundings(surroundings) => count <= surroundings.turn_count()
  }
}

// Puts the core at the free offset in the window that's nearest to the center line, if there is
// one.
fn Obstacles.add_nearest(edit self, turn: Size, core: Core, window: Window) -> F64? {
  proved require @has_turns(turn + 1)

  claim every count: Int { @has_turns(count) == (old self).has_turns(count) }

  match edit self {
    :front(front) => {
      front.advance_to(core)
      offset = try front.nearest_free(window)
      front.add(core, offset)
      offset
    }
    :surroundings(surroundings) => surroundings.add_nearest(turn, core, window)
  }
}

// The placed discs that the sweep hasn't yet passed, and what each denies to the current disc. Both
// lists are in order of the discs' offsets.
type Front { placed: List<Placed> = [], blocked: List<Blocked> = [] }

fn Front.advance_to(edit self, core: Core) {
  // Rounding can make two edges equal but never swaps them, so an equal edge has to stay.
  start = core.start()
  @placed.retain(other => other.core.end() >= start)

  @blocked.clear()
  for other in @placed {
    if core.meets(other.core) { @blocked.push(core.blocked_by(other)) }
  }
}

fn Front.nearest_free(self, window: Window) -> F64? {
  // One pass each way is enough. The spans are in order of their middles, so stepping over one
  // can't land in an earlier one, unless that contains it and was stepped over already.
  var above = max(0.0, window.lowest), below = min(0.0, window.highest)
  for span in @blocked {
    if span.takes(above) { above = span.high }
  }

  for span in reverse @blocked {
    if span.takes(below) { below = span.low }
  }

  window.nearer(below, above)
}

fn Front.add(edit self, core: Core, offset: F64) {
  // A core with no area blocks nothing that comes after it in the sweep.
  if core.radius <= 0.0 { return }
  @placed.insert(@placed.partition_point(other => other.offset < offset), Placed { core, offset })
}
