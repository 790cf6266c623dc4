// Finds free places for discs that come in order of where they start along the axis.

import ./geometry { Blocked, Core, Placed, Window }

// The placed discs that the sweep hasn't yet passed, and what each denies to the current disc. Both
// lists are in order of the discs' offsets.
pub type Front { placed: List<Placed>, blocked: List<Blocked> }

pub fn Front.new() -> Front { Front { placed: [], blocked: [] } }

// Puts the core at the free offset in the window that's nearest to the center line, if there is
// one.
pub fn Front.add_nearest(edit self, turn: Size, core: Core, window: Window) -> F64? {
  @advance_to(core)
  offset = try @nearest_free(window)
  @add(Placed { core, offset, turn })
  offset
}

fn Front.advance_to(edit self, core: Core) {
  // Rounding can make two edges equal but never swaps them, so an equal edge has to stay.
  start = core.start()
  @placed.retain(other => other.core.end() >= start)

  @blocked.clear()
  for other in @placed {
    if core.meets(other.core) { @blocked.push(core.blocked_by(other)) }
  }
}

fn Front.nearest_free(self, window: Window) -> F64? {
  // One pass each way is enough. The spans are in order of their middles, so stepping over one
  // can't land in an earlier one, unless that contains it and was stepped over already.
  var above = max(0.0, window.lowest), below = min(0.0, window.highest)
  for span in @blocked {
    if span.takes(above) { above = span.high }
  }

  for span in reverse @blocked {
    if span.takes(below) { below = span.low }
  }

  window.nearer(below, above)
}

fn Front.add(edit self, disc: Placed) {
  // A core with no area blocks nothing that comes after it in the sweep.
  if disc.core.radius <= 0.0 { return }
  @placed.insert(@placed.partition_point(other => other.offset < disc.offset), disc)
}
