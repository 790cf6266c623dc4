// Divides discs that come in any order into queues, whose members are alike in size and position.
// A queue's members are searched for in batches.
//
// A search passes the discs that were placed before its batch began, and then goes on past the
// rest. Where two end at the same place but for rounding, it stops at the one that it comes to
// first. So a change to the queues or the batches changes the last bits of some layouts.

import sorted
import ../float_bits { exponent_of }
import ../geometry { Core }

// Fewer members than this aren't worth a queue of their own.
internal const fewest_members = 48

// This many suit the processor's vectors.
internal const batch_size = 8

// What a disc will need is fetched from memory this many turns before its own.
internal const turns_ahead = 8

// A core that has yet to be placed. Its turn is its index in the placing order. The queues fill in
// its class and its queue, and the row says if it's sparse.
internal data Pending {
  turn: Size,
  core: Core,
  class: i16 = 0,
  queue: Size = 0,
  is_sparse: Bool = false,
}

// Each one's turn is an index into a list as long as theirs.
internal spec fn have_turns(cores: [Pending]) -> Bool {
  every each in cores { each.turn < cores.size }
}

internal type Queues { all: List<Queue>, seats: List<Seat>, classes: Size }
  claim every seat in @seats { seat.queue < @all.size }

internal spec fn Queues.turn_count(self) -> Int { @seats.size }

internal fn Queues.class_count(self) -> Size { @classes }

// A queue's seats are numbered in order of their turns.
data Seat { queue: Size, number: Size = 0 }

type Queue {
  seat_count: Size = 0,
  // The latest batch began in this turn, and has the seats up to this one.
  batch_turn: Size = 0,
  batch_end: Int = 0,
  // The latest member that was searched for in vain.
  refused: Core? = none,
}

// The largest radius in a size class, and the queue that its next member may join.
type Filling { radius: F64, queue: Size = 0, first: F64 = 0.0, count: Size = 0 }

// Gives each core its size class and its queue. They have to be in order of position.
internal fn Queues.new(edit cores: [Pending], room: F64) -> Queues {
  require not cores.is_empty()
  proved require have_turns(cores)

  claim result.turn_count() == cores.size
  claim have_turns(cores)

  var radii = cores.map(each => each.core.radius)
  sorted.select_nth(edit radii, cores.size / 2, (a, b) => a < b)
  typical = radii[cores.size / 2]
  var classes = Map<i16, Filling>()
  for edit each in cores {
    each.class = size_class(each.core, typical, room)
    edit class = classes.get_or_insert(each.class, Filling { radius: each.core.radius })
    class.radius = max(class.radius, each.core.radius)
  }

  // Queue 0 has no members, and stands for none.
  var all = List.filled(1, Queue {}), seats = List.filled(cores.size, Seat { queue: 0 })
  for at, edit each in cores {
    invariant all.size > 0 and every seat in seats { seat.queue < all.size }
    invariant every _, open in classes { open.queue < all.size and open.count <= at }
    invariant every queue in all { queue.seat_count == 0 }

    edit open = classes.get_or_insert(each.class, Filling { radius: each.core.radius })
    if open.count == 0 or is_full(open.count, each.core.position - open.first, open.radius) {
      open = Filling { ..open, queue: all.size, first: each.core.position, count: 0 }
      all.push(Queue {})
    }

    open.count += 1
    each.queue = open.queue
    seats[each.turn].queue = open.queue
  }

  for at, edit seat in seats {
    invariant every queue in all { queue.seat_count <= at }

    seat.number = all[seat.queue].seat_count
    all[seat.queue].seat_count += 1
  }

  Queues { all, seats, classes: classes.size }
}

// A group of cores up to this radius has no place for one that's this far from its first.
internal fn is_full(count: Int, distance: F64, radius: F64) -> Bool {
  count >= fewest_members and distance > 2.0 * radius
}

// There's a class for each power of two. Each class adds to the cost of placing a disc, so all that
// are smaller than typical share one, and so do all that are far too large for the room. Cores with
// no area have their own, since they never block each other however many there are.
fn size_class(core: Core, typical: F64, room: F64) -> i16 {
  if core.radius <= 0.0 { return -1 }
  exponent_of(min(max(core.radius, typical), room))
}

// Returns the turn in which the core's batch began, or none if it's known to have no place.
internal fn Queues.call(edit self, turn: Size, core: Core) -> Size? {
  proved require turn < @turn_count()

  claim @turn_count() == (old self).turn_count()

  if @seats.get(turn + turns_ahead) is some(later) { @all.prefetch(later.queue) }

  seat = @seats[turn]
  edit queue = @all[seat.queue]

  // Where a core found no place, nor will a later one that contains it. This keeps a crowd of ties
  // from being searched again for each one that's withheld.
  if queue.refused is some(refused) and contains(core, refused) { return none }

  if seat.number >= queue.batch_end {
    (queue.batch_turn, queue.batch_end) = (turn, seat.number + batch_size)
  }

  queue.batch_turn
}

// Notes that the core was searched for in vain.
internal fn Queues.refuse(edit self, turn: Size, core: Core) {
  proved require turn < @turn_count()

  claim @turn_count() == (old self).turn_count()

  @all[@seats[turn].queue].refused = core
}

fn contains(outer: Core, inner: Core) -> Bool {
  (outer.position - inner.position).abs() <= outer.radius - inner.radius
}
