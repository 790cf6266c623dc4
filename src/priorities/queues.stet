// Keeps track of each queue as the discs are placed. Its members are searched for in batches.
//
// A search passes the discs that were placed before its batch began, and then goes on past the
// rest. Where two end at the same place but for rounding, it stops at the one that it comes to
// first. So a change to the queues or the batches changes the last bits of some layouts.

import ../geometry { Core }
import ./lineup { Lineup, prefetch_distance }

// This many suit the processor's vectors.
internal const batch_size = 8

internal type Queues { all: List<Queue>, seats: List<Seat> }
  claim every seat in @seats { seat.queue < @all.size }

internal spec fn Queues.turn_count(self) -> Int { @seats.size }

// A queue's seats are numbered in order of their turns.
data Seat { queue: Size, number: Size = 0 }

type Queue {
  seat_count: Size = 0,
  // The latest batch began in this turn, and has the seats up to this one.
  batch_turn: Size = 0,
  batch_end: Int = 0,
  // The latest member that was searched for in vain.
  refused: Core? = none,
}

internal fn Queues.new(line: Lineup) -> Queues {
  claim result.turn_count() == line.by_position.size

  var all = List.filled(line.queue_count, Queue {})
  var seats = List.filled(line.by_position.size, Seat { queue: 0 })
  for each in line.by_position {
    invariant every seat in seats { seat.queue < all.size }

    seats[each.turn].queue = each.queue
  }

  for at, edit seat in seats {
    invariant every queue in all { queue.seat_count <= at }

    seat.number = all[seat.queue].seat_count
    all[seat.queue].seat_count += 1
  }

  Queues { all, seats }
}

// Returns the turn in which the core's batch began, or none if it's known to have no place.
internal fn Queues.call(edit self, turn: Size, core: Core) -> Size? {
  proved require turn < @turn_count()

  claim @turn_count() == (old self).turn_count()

  if @seats.get(turn + prefetch_distance) is some(later) { @all.prefetch(later.queue) }

  seat = @seats[turn]
  edit queue = @all[seat.queue]

  // Where a core found no place, nor will a later one that contains it. This keeps a crowd of ties
  // from being searched again for each one that's withheld.
  if queue.refused is some(refused) and contains(core, refused) { return none }

  if seat.number >= queue.batch_end {
    (queue.batch_turn, queue.batch_end) = (turn, seat.number + batch_size)
  }

  queue.batch_turn
}

// Notes that the core was searched for in vain.
internal fn Queues.refuse(edit self, turn: Size, core: Core) {
  proved require turn < @turn_count()

  claim @turn_count() == (old self).turn_count()

  @all[@seats[turn].queue].refused = core
}

fn contains(outer: Core, inner: Core) -> Bool {
  (outer.position - inner.position).abs() <= outer.radius - inner.radius
}
