// Finds free places for discs that come in any order along the axis, as priorities make them. The
// other files in this folder serve only this one.
//
// A disc that meets only a few others is sparse, and finds them in the row. Any other reads its
// neighborhood's list. Both give the same answer, to the bit, since the queues set the order in
// which a search passes what's in its way.
//
// It's set up in stages, and none changes what an earlier one made. The lineup comes first, then
// the row, then groups of the discs that aren't sparse, and last their neighborhoods.

import ../geometry { Core, Placed, Window }
import ./grouping { groups_of }
import ./lineup { Lineup }
import ./neighborhoods { Neighborhoods }
import ./queues { Queues }
import ./row { Row }

pub type Surroundings { queues: Queues, row: Row?, neighborhoods: Neighborhoods }
  claim @neighborhoods.turn_count() == @queues.turn_count()
  claim if @row is some(row) { row.turn_count() == @queues.turn_count() }

pub spec fn Surroundings.turn_count(self) -> Int { @queues.turn_count() }

// The cores are in the order in which they'll be placed, and a core's turn is its index.
pub fn Surroundings.new(cores: [Core], room: F64) -> Surroundings {
  require not cores.is_empty()

  claim result.turn_count() == cores.size

  line = Lineup(cores, room)
  whole_row: Row? = if row.is_worthwhile(line.by_position) { Row(line.by_position) } else { none }

  var crowded = copy line.placeable
  if whole_row is some(made) { crowded.retain(index => not made.has_sparse_at(index)) }

  Surroundings {
    queues: Queues(line),
    row: whole_row,
    neighborhoods: Neighborhoods(cores, line, groups_of(line, crowded), room),
  }
}

// Puts the core at the free offset in the window that's nearest to the center line, if there is
// one.
pub fn Surroundings.add_nearest(edit self, turn: Size, core: Core, window: Window) -> F64? {
  proved require turn < @turn_count()

  claim @turn_count() == (old self).turn_count()

  batch_turn = try @queues.call(turn, core)
  nearest = if not @neighborhoods.has_member(turn) and edit @row is some(whole_row) {
    whole_row.nearest_free(turn, batch_turn, core, window)
  } else {
    @neighborhoods.nearest_free(turn, batch_turn, core, window)
  }

  offset = nearest else {
    @queues.refuse(turn, core)
    return none
  }

  placed = Placed { core, offset, turn }
  if edit @row is some(whole_row) { whole_row.add(placed) }
  @neighborhoods.add(placed)
  offset
}
