// Sorts the cores that need a neighborhood into groups of like size. This only affects the speed.
//
// Most are grouped by their size class. Two kinds go into coarse groups, where that would be slow:
// - If a queue has many tiny cores, each would have to pass all that the queue's largest can reach.
// - If there are very many classes, each class of specks would need a copy of the same list.

import ../float_bits { exponent_of }
import ../geometry { Core }
import ./lineup { Lineup, Pending, SizeClass, fewest_members }

// A coarse group spans this many halvings, and a core is tiny if it's this many below its class.
const halvings = 4

// Fewer tiny cores than this in a queue can't make its list long enough to matter.
const fewest_tiny = 96

// Up to this many classes cost less than mixing queues in one list, which breaks up their batches.
const most_classes = 32

// The members are indexes into the lineup, in rising order. The radius is that of the largest.
internal data Group { kind: Kind, members: List<Size>, radius: F64 }

// A coarse group's number is the exponent of a radius, divided by the halvings.
internal type Kind = by_class(SizeClass) | coarse(i16)

internal spec fn Group.is_within(self, count: Int) -> Bool {
  every index in @members { index < count }
}

// Groups the cores that are at these indexes into the lineup.
internal fn groups_of(line: Lineup, indexes: [Size]) -> List<Group> {
  proved require every index in indexes { index < line.by_position.size }

  claim every group in result { group.is_within(line.by_position.size) }

  if indexes.is_empty() { return [] }

  var tiny_counts = List.filled(line.queue_count, 0)
  for index in indexes {
    each = line.by_position[index]
    if is_tiny(each.core.radius, each.class) { tiny_counts[each.queue] += 1 }
  }

  var groups = List<Group>(), group_of = Map<Kind, Size>(), current: Size = 0
  for index in indexes {
    Pending { core, queue, .. } = line.by_position[index]
    kind = kind_at(line, index, tiny_counts[queue])

    // Neighbors are usually of one kind, which saves looking it up.
    if groups.get(current)?.kind != kind { current = group_of.get(kind) else groups.size }
    if edit groups.get(current) is some(group) {
      group.members.push(index)
      if core.radius > group.radius { group.radius = core.radius }
    } else {
      group_of[kind] = groups.size
      groups.push(Group { kind, members: [index], radius: core.radius })
    }
  }

  groups
}

fn kind_at(line: Lineup, index: Size, tiny_in_queue: Int) -> Kind {
  require index < line.by_position.size

  Pending { core, class, .. } = line.by_position[index]
  is_among_tiny = tiny_in_queue >= fewest_tiny and is_tiny(core.radius, class)
  is_among_many_classes = line.class_count > most_classes and sets_its_class(core, class)
  if not is_among_tiny and not is_among_many_classes { return :by_class(class) }

  speck = speck_radius(line.by_position, index)
  radius = max(core.radius, speck)
  if is_tiny(radius, class) or (is_among_many_classes and radius == speck) {
    :coarse(exponent_of(radius) / halvings)
  } else {
    :by_class(class)
  }
}

fn is_tiny(radius: F64, class: SizeClass) -> Bool {
  class is :power_of_two(exponent) and Int(exponent) - exponent_of(radius) >= halvings
}

// It has an area, and isn't one of the many that share the typical core's class.
fn sets_its_class(core: Core, class: SizeClass) -> Bool {
  class == :power_of_two(exponent_of(core.radius))
}

// Near this core, a list would be no shorter for a radius below this.
fn speck_radius(cores: [Pending], index: Size) -> F64 {
  require index < cores.size

  // However small its members are, a neighborhood takes in the fewest allowed and all their ties.
  position = cores[index].core.position
  first_tie = cores.partition_point(each => each.core.position < position)
  past_ties = cores.partition_point(each => each.core.position <= position)
  before = cores[max(0, min(index - fewest_members / 2, first_tie - 1))]
  after = cores[min(cores.size - 1, max(index + fewest_members / 2, past_ties))]
  shortest = after.core.position - before.core.position

  // It's only made longer than that to span its group's largest diameter. In a coarse group, that
  // can be nearly a member's own diameter, doubled for each of the halvings.
  shortest / F64(2 << halvings)
}
