// Keeps every disc in order of position, so that one which meets only a few others can find them
// nearby. Along a sparse axis, that's several times as quick as keeping lists.

import ../geometry { Blocked, Core, Placed, Window }
import ./lineup { Pending, prefetch_distance }

// A disc is sparse if it takes no more steps than this, each way, to find all that it could meet.
const most_steps = 24

internal type Row { spots: List<Spot>, sparse: List<Bool>, visits: List<Visit>, found: List<Found> }
  claim every visit in @visits { visit.index < @spots.size }

internal spec fn Row.turn_count(self) -> Int { @visits.size }

// Says where a disc's spot is, and how many steps it takes each way if it's sparse.
data Visit { index: Size, steps: Steps = Steps {} }
data Steps { back: u8 = 0, on: u8 = 0 }

type Leap = u32 where it >= 1

// A leap that falls short only takes more steps.
fn leap_of(distance: Int) -> Leap { u32(distance.clamp(1, Int(u32.max_value()))) }

data Spot {
  disc: Occupant,
  // It's this far back to the nearest disc that ends later, and this far on to the nearest that
  // starts earlier. Whatever can't meet this disc from one side can't meet those in between.
  back: Leap = 1,
  on: Leap = 1,
}

type Occupant = waiting(Core) | placed(Placed)

fn Spot.core(self) -> Core {
  match @disc {
    :waiting(core) => core
    :placed(placed) => placed.core
  }
}

// The span that a placed disc denies to the current one, and the keys that it's sorted by.
data Found { offset: F64, turn: Int, span: Blocked }

// Lists are quicker if more than a quarter of the cores each cover a good part of their steps. The
// cores have to be in order of position.
internal fn is_worthwhile(cores: [Pending]) -> Bool {
  var crowded = 0
  for index, each in cores {
    if cores.get(index + most_steps / 3) is some(other) and other.core.position <= each.core.end() {
      crowded += 1
    }
  }

  crowded <= cores.size / 4
}

// The cores have to be in order of position.
internal fn Row.new(cores: [Pending]) -> Row {
  proved require every each in cores { each.turn < cores.size }

  claim result.turn_count() == cores.size

  var spots = cores.map(each => Spot { disc: :waiting(each.core) })
  for index in 0..spots.size {
    var at = index - 1
    while at >= 0 and spots[at].core().end() <= spots[index].core().end() { at -= spots[at].back }
    spots[index].back = leap_of(index - at)
  }

  for index in reverse 0..spots.size {
    var at = index + 1
    while at < spots.size and spots[at].core().start() >= spots[index].core().start() {
      at += spots[at].on
    }

    spots[index].on = leap_of(at - index)
  }

  var visits = List.filled(cores.size, Visit { index: 0 })
  var sparse = List.filled(cores.size, false)
  for index, each in cores {
    steps = visit_near(spots, index, _ => {})
    sparse[index] = steps is not none
    visits[each.turn] = Visit { index, steps: steps else Steps {} }
  }

  Row { spots, sparse, visits, found: [] }
}

// The index is in order of position.
internal fn Row.has_sparse_at(self, index: Size) -> Bool { @sparse.get(index) is some(true) }

// Visits each disc that could meet the one at the index, unless it runs out of steps and returns
// none. Rounding can make two edges equal but never swaps them, so an equal edge counts.
inline fn visit_near(spots: [Spot], index: Size, visit: fn(Spot)) -> Steps? {
  require index < spots.size

  core = spots[index].core()
  var before = index - 1, after = index + 1, steps = Steps {}
  while spots.get(before) is some(other) {
    if steps.back >= most_steps { return none }
    steps.back += 1
    if other.core().end() >= core.start() {
      visit(other)
      before -= 1
    } else {
      before -= other.back
    }
  }

  while spots.get(after) is some(other) {
    if steps.on >= most_steps { return none }
    steps.on += 1
    if other.core().start() <= core.end() {
      visit(other)
      after += 1
    } else {
      after += other.on
    }
  }

  steps
}

// Returns the free offset in the window that's nearest to the center line, if there is one. The
// core has to be sparse.
internal fn Row.nearest_free(
  edit self,
  turn: Size,
  batch_turn: Size,
  core: Core,
  window: Window,
) -> F64? {
  proved require turn < @turn_count()

  claim @turn_count() == (old self).turn_count()

  if @visits.get(turn + prefetch_distance) is some(Visit { index, steps }) {
    for at in index - steps.back..=index + steps.on { @spots.prefetch(at) }
  }

  @found.clear()
  _ = visit_near(@spots, @visits[turn].index, spot => {
    if spot.disc is :placed(other) and core.meets(other.core) {
      @found.push(Found { offset: other.offset, turn: other.turn, span: core.blocked_by(other) })
    }
  })

  @found.sort_by(each => (each.offset, each.turn))
  (taken_below, taken_above) = step_past(@found, batch_turn, 0.0, 0.0)
  (below, above) =
    step_past(@found, turn, min(taken_below, window.highest), max(taken_above, window.lowest))
  window.nearer(below, above)
}

// Returns the first offsets, from these on, that are free of the discs placed before the turn.
fn step_past(found: [Found], turn: Int, start_below: F64, start_above: F64) -> (F64, F64) {
  var below = start_below, above = start_above
  for each in found {
    if each.turn < turn and each.span.takes(above) { above = each.span.high }
  }

  for each in reverse found {
    if each.turn < turn and each.span.takes(below) { below = each.span.low }
  }

  (below, above)
}

internal fn Row.add(edit self, placed: Placed) {
  proved require placed.turn < @turn_count()

  claim @turn_count() == (old self).turn_count()

  @spots[@visits[placed.turn].index].disc = :placed(placed)
}
