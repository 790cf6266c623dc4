// Builds small plots by hand, and reads layouts, for the other tests in this folder.
import swarm { Layout, Observation, Swarm }

pub fn tied(count: Size, category: Str = "", position: F64 = 0.0) -> List<Observation> {
  List.filled(count, Observation { position, radius: 5.0, category })
}

pub fn ranked(position: F64, priority: F64, category: Str = "") -> Observation {
  Observation { position, radius: 5.0, category, priority }
}

pub fn observations_at(positions: [F64], radius: F64) -> List<Observation> {
  positions.map(position => Observation { position, radius })
}

pub fn only_swarm(layout: Layout) -> Swarm {
  expect layout.swarms.size == 1
  layout.swarms[0]
}

pub fn widths_of(layout: Layout) -> List<F64> { layout.swarms.map(group => group.band.width()) }

pub fn bands_of(layout: Layout) -> List<(F64, F64)> {
  layout.swarms.map(group => (group.band.low, group.band.high))
}

pub fn acrosses_of(layout: Layout) -> List<F64> {
  layout.swarms.flat_map(group => group.dots.map(dot => dot.across))
}

pub fn marker_counts(group: Swarm) -> List<Size> { group.markers.map(marker => marker.count()) }
