// Finds free places for discs that come in any order along the axis, as priorities make them.
//
// The discs are divided into neighborhoods, whose members are alike in size and position. Each
// neighborhood lists every placed disc that could reach a member. So a search reads one list, and a
// large disc costs the small ones nothing unless it's near them. How they're divided only affects
// the speed.

import ./packing { Core, Placed, Window }

// Fewer members than this aren't worth a list of their own.
const fewest_members = 48

// A look ahead is for this many members, which suits the processor's vectors.
const batch_size = 8

pub type Neighborhoods { all: List<Neighborhood>, classes: List<SizeClass>, homes: List<Home> }
  claim every class in @classes { class.start <= class.end <= @all.size }
  claim every home in @homes { home.is_in(@all) }

pub spec fn Neighborhoods.turn_count(self) -> Int { @homes.size }

// Says where a core is among a neighborhood's members.
data Home { neighborhood: Size, slot: Size = 0 }

spec fn Home.is_in(self, all: [Neighborhood]) -> Bool {
  @neighborhood < all.size and @slot < all[@neighborhood].members.size
}

// Its neighborhoods are those from start up to end, in order of position. The radius is that of
// their largest member.
data SizeClass { radius: F64, start: Size, end: Size }

type Neighborhood {
  // The members' positions are from first to last.
  first: F64,
  last: F64,
  // These are in order of their turns, and the first few have been looked ahead for.
  members: List<Member> = [],
  looked_ahead: Size = 0,
  // These are in order of their offsets, and none has a radius above the largest.
  placed: List<Placed> = [],
  largest: F64 = -F64.infinity(),
  // These were placed since the last search. They're merged in all at once, because a large disc's
  // neighborhood may get thousands.
  arrivals: List<Placed> = [],
  // The latest member that was searched for in vain.
  refused: Core? = none,
}

// Every offset between below and above is known to be taken.
data Member { core: Core, below: F64 = 0.0, above: F64 = 0.0 }

// The cores are in the order in which they'll be placed, and a core's turn is its index.
pub fn Neighborhoods.new(cores: [Core], room: F64) -> Neighborhoods {
  require not cores.is_empty()

  claim result.turn_count() == cores.size

  typical = cores.map(core => core.radius).sorted()[cores.size / 2]
  var order = List.filled_by(cores.size, turn => (Size(turn), cores[turn]))
  order.sort_by(((_, core)) => core.position)
  order.sort_by_int(((_, core)) => size_class(core, typical, room))

  var all = List<Neighborhood>(), classes = List<SizeClass>()
  var homes = List.filled(cores.size, Home { neighborhood: 0 })
  for alike in order.chunks_by(((_, core)) => size_class(core, typical, room)) {
    invariant every home in homes { home.neighborhood < max(all.size, 1) }

    radius = alike.map(((_, core)) => core.radius).max() else continue
    start = all.size
    var count = 0
    for (turn, core) in alike {
      if edit all[start..].last() is some(open)
          and (count < fewest_members or core.position - open.first <= 2.0 * radius) {
        open.last = core.position
        count += 1
      } else {
        all.push(Neighborhood { first: core.position, last: core.position })
        count = 1
      }

      homes[turn].neighborhood = all.size - 1
    }

    classes.push(SizeClass { radius, start, end: all.size })
  }

  for turn, edit home in homes {
    home.slot = all[home.neighborhood].members.size
    all[home.neighborhood].members.push(Member { core: cores[turn] })
  }

  Neighborhoods { all, classes, homes }
}

// There's a class for each power of two. Each class adds to the cost of placing a disc, so all that
// are smaller than typical share one, and so do all that are far too large for the room. Cores with
// no area have their own, since they never block each other however many there are.
fn size_class(core: Core, typical: F64, room: F64) -> Int {
  if core.radius <= 0.0 { return -1 }
  Int(min(max(core.radius, typical), room).bits() >> 52)
}

pub fn Neighborhoods.add(edit self, placed: Placed) {
  claim @turn_count() == (old self).turn_count()

  position = placed.core.position
  for class in @classes {
    reach = class.radius + placed.core.radius
    if reach <= 0.0 { continue }

    // These compare distances and not edges, as Core.meets does, so rounding can't hide a disc.
    edit alike = @all[class.start..class.end]
    nearest = alike.partition_point(each => position - each.last >= reach)
    for edit each in alike[nearest..] {
      if each.first - position >= reach { break }
      each.arrivals.push(placed)
    }
  }
}

// Returns the free offset in the window that's nearest to the center line, if there is one.
pub fn Neighborhoods.nearest_free(edit self, turn: Size, core: Core, window: Window) -> F64? {
  proved require turn < @turn_count()

  claim @turn_count() == (old self).turn_count()

  Home { neighborhood, slot } = @homes[turn]
  edit home = @all[neighborhood]

  // Where a core found no place, nor will a later one that contains it. This keeps a crowd of ties
  // from being searched again for each one that's withheld.
  if home.refused is some(refused) and contains(core, refused) { return none }

  nearest = home.search(slot, core, window)
  if nearest is none { home.refused = core }
  nearest
}

fn contains(outer: Core, inner: Core) -> Bool {
  (outer.position - inner.position).abs() <= outer.radius - inner.radius
}

fn Neighborhood.search(edit self, slot: Size, core: Core, window: Window) -> F64? {
  require slot < @members.size

  claim @members.size == old @members.size

  if slot >= @looked_ahead { @look_ahead(slot) }
  below = min(@members[slot].below, window.highest)
  above = max(@members[slot].above, window.lowest)
  if window.nearer(below, above) is none { return none }

  @merge_arrivals()
  window.nearer(@free_below(core, below), @free_above(core, above))
}

// Searches from the center line for the next few members at once, which takes about as long as it
// does for one. What's taken stays taken, so in its turn each only has to go on from there.
simd fn Neighborhood.look_ahead(edit self, slot: Size) {
  require slot < @members.size

  claim @members.size == old @members.size

  @merge_arrivals()
  count = min(batch_size, @members.size - slot)
  var positions = [0.0; batch_size], radii = [0.0; batch_size]
  for at in 0..count {
    positions[at] = @members[slot + at].core.position
    radii[at] = @members[slot + at].core.radius
  }

  farthest = (radii.max() else 0.0) + @largest
  var below = [0.0; batch_size], above = [0.0; batch_size]
  for other in reverse @placed[..@placed.partition_point(each => each.offset < farthest)] {
    for at in 0..batch_size {
      below[at] = step_below(Core { position: positions[at], radius: radii[at] }, below[at], other)
    }
  }

  for other in @placed[@placed.partition_point(each => each.offset <= -farthest)..] {
    for at in 0..batch_size {
      above[at] = step_above(Core { position: positions[at], radius: radii[at] }, above[at], other)
    }
  }

  for at in 0..count {
    @members[slot + at].below = below[at]
    @members[slot + at].above = above[at]
  }

  @looked_ahead = slot + count
}

fn Neighborhood.merge_arrivals(edit self) {
  @arrivals.sort_by(each => each.offset)
  var unmoved = @placed.size
  @placed.extend(@arrivals)
  for at, arrival in reverse @arrivals {
    while unmoved > 0 and @placed[unmoved - 1].offset > arrival.offset {
      @placed[unmoved + at] = @placed[unmoved - 1]
      unmoved -= 1
    }

    @placed[unmoved + at] = arrival
    @largest = max(@largest, arrival.core.radius)
  }

  @arrivals.clear()
}

// Returns the first free offset from the start up. One pass is enough, as it is for a sweep's
// front.
fn Neighborhood.free_above(self, core: Core, start: F64) -> F64 {
  farthest = core.radius + @largest
  var above = start
  for other in @placed[@placed.partition_point(each => start - each.offset >= farthest)..] {
    if other.offset - above >= farthest { break }
    if is_level(core, above, other) { above = step_above(core, above, other) }
  }

  above
}

fn Neighborhood.free_below(self, core: Core, start: F64) -> F64 {
  farthest = core.radius + @largest
  var below = start
  for other in reverse @placed[..@placed.partition_point(each => each.offset - start < farthest)] {
    if below - other.offset >= farthest { break }
    if is_level(core, below, other) { below = step_below(core, below, other) }
  }

  below
}

// This is a quick way to pass over most of a list whose largest disc is far larger than the rest.
fn is_level(core: Core, offset: F64, other: Placed) -> Bool {
  (offset - other.offset).abs() < core.radius + other.core.radius
}

// Moves the offset to just above the other disc, if that's in the way.
inline fn step_above(core: Core, offset: F64, other: Placed) -> F64 {
  span = core.blocked_by(other)
  if core.meets(other.core) & span.takes(offset) { span.high } else { offset }
}

inline fn step_below(core: Core, offset: F64, other: Placed) -> F64 {
  span = core.blocked_by(other)
  if core.meets(other.core) & span.takes(offset) { span.low } else { offset }
}
