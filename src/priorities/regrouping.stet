// Takes two kinds of core out of their queues' size classes, where lists by those would be slow,
// and gives them coarse classes of their own. This only affects the speed.
//
// - If a queue has many tiny cores, each would have to pass all that the queue's largest can reach.
// - If there are very many classes, each class of specks would need a copy of the same list.

import ../float_bits { exponent_of }
import ./queues { Pending, fewest_members, have_turns }

// A coarse class spans this many halvings, and a core is tiny if it's this many below its class.
const halvings = 4

// Fewer tiny cores than this in a queue can't make its list long enough to matter.
const fewest_tiny = 96

// Up to this many classes cost less than mixing queues in one list, which breaks up their batches.
const most_classes = 32

// The cores have to be in order of position.
internal fn regroup(edit cores: [Pending], class_count: Size) {
  proved require have_turns(cores)

  claim have_turns(cores)

  var tiny_counts = Map<Size, Int>()
  for each in cores {
    if is_tiny(each, each.core.radius) { tiny_counts.increment(each.queue) }
  }

  tiny_counts.retain((_, count) => count >= fewest_tiny)
  has_many_classes = class_count > most_classes
  if tiny_counts.is_empty() and not has_many_classes { return }

  for index in 0..cores.size {
    each = cores[index]
    is_among_tiny = is_tiny(each, each.core.radius) and tiny_counts.has(each.queue)
    if not is_among_tiny and not (has_many_classes and sets_its_class(each)) { continue }

    speck = speck_radius(cores, index)
    radius = max(each.core.radius, speck)
    if is_tiny(each, radius) or (has_many_classes and sets_its_class(each) and radius == speck) {
      // These are below every queue's class.
      cores[index].class = -2 - exponent_of(radius) / halvings
      cores[index].queue = 0
    }
  }
}

fn is_tiny(each: Pending, radius: F64) -> Bool {
  not each.is_sparse and radius > 0.0 and Int(each.class) - exponent_of(radius) >= halvings
}

// It has an area, and isn't one of the many that share the typical core's class.
fn sets_its_class(each: Pending) -> Bool { each.class == exponent_of(each.core.radius) }

// Near this core, a list would be no shorter for a radius below this, since a neighborhood takes in
// a least number of members and all their ties.
fn speck_radius(cores: [Pending], index: Size) -> F64 {
  require index < cores.size

  position = cores[index].core.position
  first_tie = cores.partition_point(each => each.core.position < position)
  past_ties = cores.partition_point(each => each.core.position <= position)
  before = cores[max(0, min(index - fewest_members / 2, first_tie - 1))]
  after = cores[min(cores.size - 1, max(index + fewest_members / 2, past_ties))]
  (after.core.position - before.core.position) / 32.0
}
