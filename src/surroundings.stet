// Finds free places for discs that come in any order along the axis, as priorities make them.

import ./neighborhoods { Neighborhoods }
import ./packing { Core, Placed, Window }
import ./queues { Pending, Queues }

pub type Surroundings { queues: Queues, neighborhoods: Neighborhoods }
  claim @neighborhoods.turn_count() == @queues.turn_count()

pub spec fn Surroundings.turn_count(self) -> Int { @queues.turn_count() }

// The cores are in the order in which they'll be placed, and a core's turn is its index.
pub fn Surroundings.new(cores: [Core], room: F64) -> Surroundings {
  require not cores.is_empty()

  claim result.turn_count() == cores.size

  var by_position = List.filled_by(cores.size, turn => Pending { turn, core: cores[turn] })
  by_position.sort_by(each => each.core.position)
  Surroundings {
    queues: Queues(edit by_position, room),
    neighborhoods: Neighborhoods(by_position, room),
  }
}

// Puts the core at the free offset in the window that's nearest to the center line, if there is
// one.
pub fn Surroundings.add_nearest(edit self, turn: Size, core: Core, window: Window) -> F64? {
  proved require turn < @turn_count()

  claim @turn_count() == (old self).turn_count()

  offset = try @queues.search(
    turn,
    core,
    batch_turn => @neighborhoods.nearest_free(turn, batch_turn, core, window),
  )

  @neighborhoods.add(turn, Placed { core, offset })
  offset
}
