// Puts the cores in order of position, and divides them into queues, whose members are alike in
// size and position. The rest of the search is set up from this, and only reads it.
//
// A change to how they're divided changes the last bits of some layouts, as queues.stet explains.

import sorted
import ../float_bits { exponent_of, sort_key }
import ../geometry { Core }
import ../rounding { is_shorter }

// Fewer members than this aren't worth a queue of their own.
internal const fewest_members = 48

// What a disc will need is fetched from memory this many discs in advance.
internal const prefetch_distance = 8

// Cores with no area have a class of their own, since they never block each other however many
// there are. Any other's class holds the exponent of a radius.
internal type SizeClass = no_area | power_of_two(i16)

// A core that has yet to be placed. Its turn is its index in the order of placing.
internal data Pending { turn: Size, core: Core, class: SizeClass, queue: Size }

internal type Lineup {
  internal readonly by_position: List<Pending>,
  // These are the indexes of the cores that are no wider than the room. No other is ever placed.
  internal readonly placeable: List<Size>,
  internal readonly queue_count: Size,
  internal readonly class_count: Size,
}
  claim every each in @by_position { each.turn < @by_position.size and each.queue < @queue_count }
  claim every index in @placeable { index < @by_position.size }

// The position of a queue's first member, how many it has so far, and its class's largest radius.
data Filling { first: F64, count: Size, radius: F64 }

// The cores are in order of their turns.
internal fn Lineup.new(cores: [Core], room: F64) -> Lineup {
  require not cores.is_empty()

  claim result.by_position.size == cores.size

  var radii = cores.map(core => core.radius)
  sorted.select_nth(edit radii, cores.size / 2, (a, b) => a < b)
  typical = radii[cores.size / 2]

  // The largest radii only say when a queue is full, and with few cores none ever is.
  largest = if cores.size > fewest_members { largest_radii(radii, typical, room) } else { Map() }

  var turns = List.filled_by(cores.size, turn => (sort_key(cores[turn].position), Size(turn)))
  turns.sort_by_int(((key, _)) => key)

  var by_position = List<Pending>()
  var queues = List<Filling>()
  var latest_queues = Map<SizeClass, Size>()
  by_position.reserve(cores.size)
  for at, (_, turn) in turns {
    invariant by_position.size == at and every filling in queues { filling.count <= at }
    invariant every each in by_position { each.turn < cores.size and each.queue < queues.size }

    if turns.get(at + prefetch_distance) is some((_, later)) { cores.prefetch(later) }

    core = cores[turn]
    class = size_class(core.radius, typical, room)
    if latest_queues.get(class) is some(queue)
        and edit queues.get(queue) is some(filling)
        and not is_full(filling.count, core.position - filling.first, filling.radius) {
      filling.count += 1
      by_position.push(Pending { turn, core, class, queue })
    } else {
      latest_queues[class] = queues.size
      by_position.push(Pending { turn, core, class, queue: queues.size })
      radius = largest.get(class) else typical
      queues.push(Filling { first: core.position, count: 1, radius })
    }
  }

  var placeable = List.filled_by(by_position.size, index => Size(index))
  placeable.retain(index => not is_shorter(room, 2.0 * by_position[index].core.radius))
  Lineup { by_position, placeable, queue_count: queues.size, class_count: latest_queues.size }
}

// A group of cores up to this radius has no place for one that's this far from its first.
internal fn is_full(count: Int, distance: F64, radius: F64) -> Bool {
  count >= fewest_members and distance > 2.0 * radius
}

// Each class adds to the cost of placing a disc, so all that are smaller than typical share one,
// and so do all that are far too large for the room.
fn size_class(radius: F64, typical: F64, room: F64) -> SizeClass {
  if radius <= 0.0 { return :no_area }
  :power_of_two(exponent_of(min(max(radius, typical), room)))
}

// Returns each class's largest radius, but leaves out a class whose largest is the typical one.
// That saves looking up most of the radii.
fn largest_radii(radii: [F64], typical: F64, room: F64) -> Map<SizeClass, F64> {
  var largest = Map<SizeClass, F64>()
  for radius in radii {
    if 0.0 < radius <= typical { continue }
    edit most = largest.get_or_insert(size_class(radius, typical, room), radius)
    if radius > most { most = radius }
  }

  largest
}
