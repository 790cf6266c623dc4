// Keeps every disc in order of position, so that one which meets only a few others can find them
// nearby. Along a sparse axis, that's several times as quick as keeping lists.

import ./packing { Blocked, Core, Placed, Window }
import ./queues { Pending }

// A disc is sparse if it takes no more steps than this, each way, to find all that it could meet.
const most_steps = 24

// The spot for the disc that's this many turns ahead is fetched from memory early.
const turns_ahead = 8

pub type Row { spots: List<Spot>, indexes: List<Size>, found: List<Found> }
  claim every index in @indexes { index < @spots.size }

pub spec fn Row.turn_count(self) -> Int { @indexes.size }

type Leap = Int where 1 <= it <= 1 << 57

data Spot {
  core: Core,
  // The offset means nothing until the disc is placed, and till then its turn is later than any.
  offset: F64 = 0.0,
  turn: Int = Int.max_value(),
  // It's this far back to the nearest disc that ends later, and this far on to the nearest that
  // starts earlier. Whatever can't meet this disc from one side can't meet those in between.
  back: Leap = 1,
  on: Leap = 1,
}

// A placed disc that's in the current one's way.
data Found { offset: F64, turn: Int, span: Blocked }

// The cores are in order of position.
pub fn Row.new(cores: [Pending]) -> Row {
  proved require every each in cores { each.turn < cores.size }

  claim result.turn_count() == cores.size

  var spots = cores.map(each => Spot { core: each.core })
  for index in 0..spots.size {
    var at = index - 1
    while at >= 0 and spots[at].core.end() <= spots[index].core.end() { at -= spots[at].back }
    spots[index].back = index - max(at, -1)
  }

  for index in reverse 0..spots.size {
    var at = index + 1
    while at < spots.size and spots[at].core.start() >= spots[index].core.start() {
      at += spots[at].on
    }

    spots[index].on = min(at, spots.size) - index
  }

  var indexes = List.filled(cores.size, Size(0))
  for index, each in cores { indexes[each.turn] = index }
  Row { spots, indexes, found: [] }
}

// The index is into the cores that the row was made from.
pub fn Row.is_sparse(self, index: Size) -> Bool {
  core = (@spots.get(index) else return false).core

  // This is a quick way to rule out most of a crowd.
  if @spots.get(index + most_steps) is some(other) and other.core.position <= core.end() {
    return false
  }

  visit_near(@spots, index, _ => {})
}

// Visits each disc that could meet the one at the index, unless it runs out of steps and returns
// false. Rounding can make two edges equal but never swaps them, so an equal edge counts.
inline fn visit_near(spots: [Spot], index: Size, visit: fn(Spot)) -> Bool {
  require index < spots.size

  core = spots[index].core
  var before = index - 1, after = index + 1
  for _ in 0..most_steps {
    other = spots.get(before) else break
    is_near = other.core.end() >= core.start()
    if is_near { visit(other) }
    before -= if is_near { 1 } else { other.back }
  }

  for _ in 0..most_steps {
    other = spots.get(after) else break
    is_near = other.core.start() <= core.end()
    if is_near { visit(other) }
    after += if is_near { 1 } else { other.on }
  }

  before < 0 and after >= spots.size
}

// Returns the free offset in the window that's nearest to the center line, if there is one. The
// core has to be sparse.
pub fn Row.nearest_free(
  edit self,
  turn: Size,
  batch_turn: Size,
  core: Core,
  window: Window,
) -> F64? {
  proved require turn < @turn_count()

  claim @turn_count() == (old self).turn_count()

  if @indexes.get(turn + turns_ahead) is some(index) {
    for at in index - 2..index + 3 { @spots.prefetch(at) }
  }

  @found.clear()
  _ = visit_near(@spots, @indexes[turn], other => {
    if other.turn < turn and core.meets(other.core) {
      span = core.blocked_by(Placed { core: other.core, offset: other.offset })
      @found.push(Found { offset: other.offset, turn: other.turn, span })
    }
  })

  @found.sort_by(each => (each.offset, each.turn))
  (taken_below, taken_above) = step_past(@found, batch_turn, 0.0, 0.0)
  (below, above) =
    step_past(@found, turn, min(taken_below, window.highest), max(taken_above, window.lowest))
  window.nearer(below, above)
}

// Returns the first offsets, from these on, that are free of the discs placed before the turn.
fn step_past(found: [Found], turn: Int, start_below: F64, start_above: F64) -> (F64, F64) {
  var below = start_below, above = start_above
  for each in found {
    if each.turn < turn and each.span.takes(above) { above = each.span.high }
  }

  for each in reverse found {
    if each.turn < turn and each.span.takes(below) { below = each.span.low }
  }

  (below, above)
}

pub fn Row.add(edit self, turn: Size, offset: F64) {
  proved require turn < @turn_count()

  claim @turn_count() == (old self).turn_count()

  edit spot = @spots[@indexes[turn]]
  (spot.turn, spot.offset) = (turn, offset)
}
