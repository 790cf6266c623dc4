// Lists the placed discs that are in the way of those still to come.
//
// The discs are divided into neighborhoods, whose members are alike in size and position. Each
// neighborhood lists every placed disc that could reach a member. So a search reads one list, and a
// large disc costs the small ones nothing unless it's near them. How they're divided only affects
// the speed, which is best where a neighborhood is one whole queue.

import ../geometry { Core, Placed, Window }
import ../rounding { closeness }
import ./column { Column }
import ./contacts
import ./grouping { Group }
import ./lineup { Lineup, Pending }
import ./queues { batch_size }

// Blockers are only worth finding in a list that has this many times as many discs as a row of
// members would.
const long_list = 32.0

// Finding blockers costs several searches, and may help no later member, so it's done for at most
// one member in this many.
const plug_interval = 32

internal type Neighborhoods {
  all: List<Neighborhood>,
  // Each neighborhood has one. They're kept apart so that they're quick to search.
  extents: List<Extent>,
  districts: List<District>,
  // For each turn, these are the core's home, and the bits of the groups that it could meet.
  homes: List<Home?>,
  contacts: List<u64>,
  room: F64,
}
  claim @extents.size == @all.size and @contacts.size == @homes.size
  claim every district in @districts { district.start <= district.end <= @all.size }
  claim every entry in @homes {
    if entry is some(home) { home.is_in(@all) }
  }

internal spec fn Neighborhoods.turn_count(self) -> Int { @homes.size }

// Says where a core is among a neighborhood's members.
data Home { neighborhood: Size, slot: Size = 0 }

spec fn Home.is_in(self, all: [Neighborhood]) -> Bool {
  @neighborhood < all.size and @slot < all[@neighborhood].members.size
}

// One group's neighborhoods, which are those from start up to end, in order of position. The radius
// is that of their largest member.
data District { bit: u64, radius: F64, start: Size, end: Size }

// The positions of a neighborhood's members are from first to last.
data Extent { first: F64, last: F64 }

type Neighborhood {
  // These are in order of their turns.
  members: List<Core> = [],
  ahead: Ahead? = none,
  placed: Column = Column(),
  // These are yet to be merged into the placed ones, and are in order of their turns.
  arrivals: List<Placed> = [],
  // Just enough of the placed ones to shut out the members that were searched for in vain. A large
  // disc among many small ones is usually refused for these, and needn't pass the rest.
  blockers: Column = Column(),
  // No more are looked for until this slot.
  next_plug: Int = 0,
}

// For a few members from the first slot on, every offset between below and above was taken when
// this batch began.
data Ahead {
  batch_turn: Size,
  first_slot: Size,
  below: [F64; batch_size],
  above: [F64; batch_size],
}

// The cores are the lineup's, in order of their turns. Only those that are in a group get a home.
internal fn Neighborhoods.new(
  cores: [Core],
  line: Lineup,
  groups: [Group],
  room: F64,
) -> Neighborhoods {
  require line.by_position.size == cores.size
  proved require every group in groups { group.is_within(cores.size) }

  claim result.turn_count() == cores.size

  var extents = List<Extent>(), districts = List<District>()
  var homes: List<Home?> = List.filled(cores.size, none)
  for at, group in groups {
    invariant every district in districts { district.start <= district.end <= extents.size }

    start = extents.size
    divide(line, group, edit extents, edit homes)
    districts.push(District {
      bit: 1 << contacts.bit_of(at),
      radius: group.radius,
      start,
      end: extents.size,
    })
  }

  all = move_in(cores, edit homes, extents.size)
  Neighborhoods { all, extents, districts, homes, contacts: contacts.of_turns(line, groups), room }
}

// Gives the group's members homes in new neighborhoods. Only a coarse group's may mix queues.
fn divide(line: Lineup, group: Group, edit extents: List<Extent>, edit homes: [Home?]) {
  proved require line.by_position.size == homes.size and group.is_within(homes.size)
  proved require are_among(homes, extents.size)

  claim extents.size >= old extents.size and are_among(homes, extents.size)

  var count = 0, previous_queue: Size? = none
  for index in group.members {
    Pending { turn, core, queue, .. } = line.by_position[index]
    if previous_queue is some(previous)
        and (previous == queue or group.kind is :coarse(_))
        and edit extents.last() is some(open)
        and not lineup.is_full(count, core.position - open.first, group.radius) {
      open.last = core.position
      count += 1
    } else {
      extents.push(Extent { first: core.position, last: core.position })
      count = 1
    }

    homes[turn] = Home { neighborhood: extents.size - 1 }
    previous_queue = queue
  }
}

// Makes the neighborhoods, and gives each core that has a home its slot there.
fn move_in(cores: [Core], edit homes: [Home?], count: Size) -> List<Neighborhood> {
  proved require homes.size == cores.size and are_among(homes, count)

  claim result.size == count
  claim every entry in homes {
    if entry is some(home) { home.is_in(result) }
  }

  var all = List.filled(count, Neighborhood {})
  for turn in 0..homes.size {
    Home { neighborhood, .. } = homes[turn] else continue
    homes[turn] = Home { neighborhood, slot: all[neighborhood].members.size }
    all[neighborhood].members.push(cores[turn])
  }

  all
}

spec fn are_among(homes: [Home?], count: Int) -> Bool {
  every entry in homes {
    if entry is some(home) { home.neighborhood < count }
  }
}

internal fn Neighborhoods.add(edit self, placed: Placed) {
  proved require placed.turn < @turn_count()

  claim @turn_count() == (old self).turn_count()

  (position, bits) = (placed.core.position, @contacts[placed.turn])
  for district in @districts {
    reach = district.radius + placed.core.radius
    if bits & district.bit == 0 or reach <= 0.0 { continue }

    // These compare distances and not edges, as Core.meets does, so rounding can't hide a disc.
    own_extents = @extents[district.start..district.end]
    passed = own_extents.partition_point(each => position - each.last >= reach)
    for at in district.start + passed..district.end {
      if @extents[at].first - position >= reach { break }
      @all[at].arrivals.push(placed)
    }
  }
}

internal fn Neighborhoods.has_member(self, turn: Size) -> Bool { @homes.get(turn) is some(some(_)) }

// Returns the free offset in the window that's nearest to the center line, if there is one. The
// core mustn't be sparse. Any other that has no home is too wide for the room.
internal fn Neighborhoods.nearest_free(
  edit self,
  turn: Size,
  batch_turn: Size,
  core: Core,
  window: Window,
) -> F64? {
  proved require turn < @turn_count()

  claim @turn_count() == (old self).turn_count()

  Home { neighborhood, slot } = try @homes[turn]
  edit home = @all[neighborhood]

  // With this taken off, a place that's only just too tight is left for the full search to decide.
  slimmer = Core { ..core, radius: core.radius - 10.0 * closeness * @room }
  if home.blockers.shuts_out(slimmer, window) { return none }

  nearest = home.search(batch_turn, slot, window)
  if nearest is none
      and slot >= home.next_plug
      and F64(home.placed.size()) * 2.0 * core.radius > long_list * @room {
    home.blockers.plug_holes(home.placed, slimmer, window)
    home.next_plug = slot + plug_interval
  }

  nearest
}

fn Neighborhood.search(edit self, batch_turn: Size, slot: Size, window: Window) -> F64? {
  require slot < @members.size

  claim @members.size == old @members.size

  (taken_below, taken_above) = @taken_before(batch_turn, slot)
  (below, above) = (min(taken_below, window.highest), max(taken_above, window.lowest))
  if window.nearer(below, above) is none { return none }

  @merge_arrivals()
  core = @members[slot]
  window.nearer(@placed.free_below(core, below), @placed.free_above(core, above))
}

// Returns the first offsets below and above the center line that were free for the member when its
// batch began. What's taken stays taken, so its search only has to go on from there.
fn Neighborhood.taken_before(edit self, batch_turn: Size, slot: Size) -> (F64, F64) {
  require slot < @members.size

  claim @members.size == old @members.size

  if @ahead is some(ahead)
      and ahead.batch_turn == batch_turn
      and 0 <= slot - ahead.first_slot < batch_size {
    return (ahead.below[slot - ahead.first_slot], ahead.above[slot - ahead.first_slot])
  }

  @merge_arrivals()
  (below, above) = @placed.look_ahead(@members[slot..], batch_turn)
  @ahead = Ahead { batch_turn, first_slot: slot, below, above }
  (below[0], above[0])
}

fn Neighborhood.merge_arrivals(edit self) {
  @placed.merge(edit @arrivals)
  @arrivals.clear()
}
