// Compares the needs of swarms that are too large to measure. A swarm's need is the width that it
// spreads over when nothing confines it, and packing it to find out can take time that's quadratic
// in its number of dots.

import ./packing { Disc, core_of }

// The true need is somewhere from least to most.
pub data Range { least: F64, most: F64 }

pub fn Range.at_least(self, limit: F64) -> Range {
  Range { least: max(@least, limit), most: max(@most, limit) }
}

pub fn range_of(discs: [Disc], tolerance: F64) -> Range {
  cores = discs.map(disc => core_of(disc, tolerance)).filter(core => core.radius > 0.0)
  crowd = densest_crowd(cores)

  // Cores don't overlap, so those that one line crosses need at least their chords along it.
  centers = cores
    .filter(core => core.start() <= crowd.position <= core.end())
    .map(core => core.position)
    .sorted()
  line = centers.get(centers.size / 2) else crowd.position
  least = cores.sum(core => chord(core, line))

  // A disc leaves the center line only as far as every place on both sides is blocked. Each core
  // that the sweep hasn't passed blocks at most its own diameter and the disc's.
  largest = discs.map(disc => disc.radius).max() else 0.0
  Range { least, most: crowd.diameters + 2.0 * largest * (crowd.count + 1.0) }
}

// The most that the diameters add up to at one position, where that is, and the most cores that are
// at any one position.
data Crowd { diameters: F64 = 0.0, position: F64 = 0.0, count: F64 = 0.0 }

fn densest_crowd(cores: [Disc]) -> Crowd {
  var changes = List<(F64, F64)>()
  for core in cores {
    changes.extend([(core.start(), 2.0 * core.radius), (core.end(), -2.0 * core.radius)])
  }

  changes.sort_by(((position, change)) => (position, -change))
  var crowd = Crowd {}, diameters = 0.0, count = 0.0
  for (position, change) in changes {
    diameters += change
    count += change.sign()
    crowd.count = max(crowd.count, count)
    if diameters > crowd.diameters { crowd = Crowd { ..crowd, diameters, position } }
  }

  crowd
}

fn chord(core: Disc, line: F64) -> F64 {
  along = (core.position - line).abs()
  if along < core.radius {
    2.0 * ((core.radius - along) * (core.radius + along)).sqrt()
  } else {
    0.0
  }
}

// Returns a need for each range. If two ranges overlap, either swarm could be the busier, so they
// get the same one.
pub fn settle(ranges: [Range]) -> List<F64> {
  claim result.size == ranges.size

  // A swarm that could be as busy as another never gets less.
  claim if are_proper(ranges) {
    every i, a in ranges {
      every j, b in ranges {
        if a.most >= b.least { result[i] >= result[j] }
      }
    }
  }

  starts = starts_of_runs(ranges)
  ranges.map(range => last_start(starts, range.least))
}

// Returns where each run of overlapping ranges starts, unless that's at 0.
fn starts_of_runs(ranges: [Range]) -> List<F64> {
  claim if are_proper(ranges) { are_rising(result) and split_none(result, ranges) }

  var starts = List<F64>(), reach = 0.0
  sorted = ranges.sorted_by(range => range.least)

  for at, range in sorted {
    invariant if are_proper(ranges) {
      0.0 <= reach and every i in 0..at { sorted[i].most <= reach }
    }

    invariant if are_proper(ranges) {
      every start in starts { start <= reach }
    }

    // A new start is past the ends of the earlier ranges, and no later range begins before it.
    invariant if are_proper(ranges) { split_none(starts, sorted) }

    if range.least > reach { starts.push(range.least) }
    reach = max(reach, range.most)
  }

  starts
}

fn last_start(starts: [F64], need: F64) -> F64 {
  claim if are_rising(starts) {
    result == 0.0 or (result <= need and any start in starts { start == result })
  }

  claim if are_rising(starts) {
    0.0 <= result and every start in starts {
      if start <= need { start <= result }
    }
  }

  starts[..starts.partition_point(start => start <= need)].last() else 0.0
}

spec fn are_proper(ranges: [Range]) -> Bool {
  every range in ranges { 0.0 <= range.least <= range.most }
}

spec fn are_rising(starts: [F64]) -> Bool {
  every i in 0..starts.size {
    every j in i..starts.size { 0.0 <= starts[i] <= starts[j] }
  }
}

// No start lies inside a range.
spec fn split_none(starts: [F64], ranges: [Range]) -> Bool {
  every start in starts {
    every range in ranges { start <= range.least or start > range.most }
  }
}
