// A list of placed discs, which a search passes along to find a free offset.

import ../geometry { Core, Placed, Window }
import ../rounding { closeness }
import ./queues { batch_size }

// The discs are in order of their offsets, and equal ones in the order that they came. None has a
// radius above the largest.
internal type Column { discs: List<Placed>, largest: F64 }

internal fn Column.new() -> Column { Column { discs: [], largest: -F64.infinity() } }

internal fn Column.size(self) -> Size { @discs.size }

// Adds them all at once, because there may be thousands. They have to be in order of their turns,
// and are left in another.
internal fn Column.merge(edit self, edit arrivals: [Placed]) {
  arrivals.sort_by(each => each.offset)
  var unmoved = @discs.size
  @discs.extend(arrivals)
  for at, placed in reverse arrivals {
    while unmoved > 0 and @discs[unmoved - 1].offset > placed.offset {
      @discs[unmoved + at] = @discs[unmoved - 1]
      unmoved -= 1
    }

    @discs[unmoved + at] = placed
    @largest = max(@largest, placed.core.radius)
  }
}

fn Column.insert(edit self, placed: Placed) {
  @discs.insert(@discs.partition_point(each => each.offset <= placed.offset), placed)
  @largest = max(@largest, placed.core.radius)
}

// The discs leave the core no place in the window.
internal fn Column.shuts_out(self, core: Core, window: Window) -> Bool {
  @free_above(core, max(0.0, window.lowest)) > window.highest
    and @free_below(core, min(0.0, window.highest)) < window.lowest
}

// Copies in as few discs from the other column as it takes to shut the core out, if they can.
internal fn Column.plug_holes(edit self, other: Column, core: Core, window: Window) {
  var above = max(0.0, window.lowest), below = min(0.0, window.highest)
  for _ in 0..other.size() {
    (below, above) = (@free_below(core, below), @free_above(core, above))
    plug = if above <= window.highest {
      other.in_way(core, above).max_by(each => core.blocked_by(each).high)
    } else if below >= window.lowest {
      other.in_way(core, below).min_by(each => core.blocked_by(each).low)
    } else {
      none
    }

    @insert(plug else return)
  }
}

fn Column.in_way(self, core: Core, offset: F64) -> List<Placed> {
  farthest = core.radius + @largest
  rest = @discs[@discs.partition_point(each => offset - each.offset >= farthest)..]
  rest[..rest.partition_point(each => each.offset - offset < farthest)].filter(
    each => core.meets(each.core) and core.blocked_by(each).takes(offset)
  )
}

// Searches from the center line for the first few cores at once, which takes about as long as it
// does for one. It heeds only the discs that were placed before the turn.
internal simd fn Column.look_ahead(
  self,
  cores: [Core],
  turn: Size,
) -> ([F64; batch_size], [F64; batch_size]) {
  var positions = [0.0; batch_size], radii = [0.0; batch_size]
  for at in 0..min(batch_size, cores.size) {
    positions[at] = cores[at].position
    radii[at] = cores[at].radius
  }

  farthest = (radii.max() else 0.0) + @largest
  var below = [0.0; batch_size], above = [0.0; batch_size]
  for other in reverse @discs[..@discs.partition_point(each => each.offset < farthest)] {
    if other.turn >= turn { continue }
    for at in 0..batch_size {
      below[at] = step_below(Core { position: positions[at], radius: radii[at] }, below[at], other)
    }
  }

  for other in @discs[@discs.partition_point(each => each.offset <= -farthest)..] {
    if other.turn >= turn { continue }
    for at in 0..batch_size {
      above[at] = step_above(Core { position: positions[at], radius: radii[at] }, above[at], other)
    }
  }

  (below, above)
}

// Returns the first free offset from the start up. One pass is enough, as it is for a sweep's
// front.
internal fn Column.free_above(self, core: Core, start: F64) -> F64 {
  farthest = core.radius + @largest
  var above = start
  for other in @discs[@discs.partition_point(each => start - each.offset >= farthest)..] {
    if other.offset - above >= farthest { break }
    if may_overlap(core, above, other) { above = step_above(core, above, other) }
  }

  above
}

internal fn Column.free_below(self, core: Core, start: F64) -> F64 {
  farthest = core.radius + @largest
  var below = start
  for other in reverse @discs[..@discs.partition_point(each => each.offset - start < farthest)] {
    if below - other.offset >= farthest { break }
    if may_overlap(core, below, other) { below = step_below(core, below, other) }
  }

  below
}

// This is a quick way to pass over most of a list, with no square root. It errs toward true.
fn may_overlap(core: Core, offset: F64, other: Placed) -> Bool {
  reach = core.radius + other.core.radius
  (along, across) = (core.position - other.core.position, offset - other.offset)
  across * across <= (reach - along) * (reach + along) * (1.0 + closeness)
}

// Moves the offset to just above the other disc, if that's in the way.
inline fn step_above(core: Core, offset: F64, other: Placed) -> F64 {
  span = core.blocked_by(other)
  if core.meets(other.core) & span.takes(offset) { span.high } else { offset }
}

inline fn step_below(core: Core, offset: F64, other: Placed) -> F64 {
  span = core.blocked_by(other)
  if core.meets(other.core) & span.takes(offset) { span.low } else { offset }
}
