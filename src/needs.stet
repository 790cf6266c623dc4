// Compares the needs of swarms that are too large to measure. A swarm's need is the width that it
// spreads over when nothing confines it, and packing it to find out can take time that's quadratic
// in its number of dots.

import ./packing { Disc, core_of }

// The true need is somewhere from least to most.
pub data Range { least: F64, most: F64 }

pub fn Range.at_least(self, limit: F64) -> Range {
  Range { least: max(@least, limit), most: max(@most, limit) }
}

pub fn range_of(discs: [Disc], tolerance: F64) -> Range {
  cores = discs.map(disc => core_of(disc, tolerance)).filter(core => core.radius > 0.0)
  crowd = densest_crowd(cores)

  // Cores don't overlap, so those that one line crosses need at least their chords along it.
  centers = cores
    .filter(core => core.start() <= crowd.position <= core.end())
    .map(core => core.position)
    .sorted()
  line = centers.get(centers.size / 2) else crowd.position
  least = cores.sum(core => chord(core, line))

  // A disc leaves the center line only as far as every place on both sides is blocked. Each core
  // that the sweep hasn't passed blocks at most its own diameter and the disc's.
  largest = discs.map(disc => disc.radius).max() else 0.0
  Range { least, most: crowd.diameters + 2.0 * largest * (crowd.count + 1.0) }
}

// The most that the diameters add up to at one position, where that is, and the most cores that are
// at any one position.
data Crowd { diameters: F64 = 0.0, position: F64 = 0.0, count: F64 = 0.0 }

fn densest_crowd(cores: [Disc]) -> Crowd {
  var changes = List<(F64, F64)>()
  for core in cores {
    changes.extend([(core.start(), 2.0 * core.radius), (core.end(), -2.0 * core.radius)])
  }

  changes.sort_by(((position, change)) => (position, -change))
  var crowd = Crowd {}, diameters = 0.0, count = 0.0
  for (position, change) in changes {
    diameters += change
    count += change.sign()
    crowd.count = max(crowd.count, count)
    if diameters > crowd.diameters { crowd = Crowd { ..crowd, diameters, position } }
  }

  crowd
}

fn chord(core: Disc, line: F64) -> F64 {
  along = (core.position - line).abs()
  if along < core.radius {
    2.0 * ((core.radius - along) * (core.radius + along)).sqrt()
  } else {
    0.0
  }
}

// Returns a need for each range. If two ranges overlap, either swarm could be the busier, so they
// get the same one.
pub fn settle(ranges: [Range]) -> List<F64> {
  claim result.size == ranges.size

  // Each run of overlapping ranges gets the need at which it starts. Only those above 0 are listed.
  var levels = List<F64>(), reach = 0.0
  for range in ranges.sorted_by(range => range.least) {
    if range.least > reach { levels.push(range.least) }
    reach = max(reach, range.most)
  }

  ranges.map(
    range => levels[..levels.partition_point(level => level <= range.least)].last() else 0.0
  )
}
