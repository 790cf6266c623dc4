// How priorities decide where dots go, and which are withheld.
import swarm { Dot, Marker, Observation, Options, lay_out }
import ../helpers { acrosses_of, bands_of, only_swarm, ranked, tied, widths_of }

test "the higher priority takes the center line" {
  (low, high) = each((0.0, 1.0), (-2.5, 0.0), (-1e100, 1e100), (0.0, 5e-324))
  expect acrosses_of(lay_out([ranked(0.0, low), ranked(6.0, high)], 100.0)) == [58.0, 50.0]
}

test "priorities of -0 and 0 are equal, even beside others" {
  pair = [ranked(0.0, -0.0), ranked(6.0, 0.0)]
  expect acrosses_of(lay_out(pair, 100.0)) == [50.0, 58.0]
  expect acrosses_of(lay_out(pair[..] + [ranked(99.0, 1.0)], 100.0)) == [50.0, 58.0, 50.0]
}

test "the lowest priorities are withheld, and their marker lists the highest of them first" {
  observations = List.filled_by(10, i => ranked(0.0, F64(i % 5)))
  group = only_swarm(lay_out(observations, 50.0, Options { min_scale: 1.0 }))
  expect group.dots.map(dot => (dot.observation, dot.across)) == [(3, 5.0), (4, 15.0), (9, 25.0)]
  expect group.markers
    == [Marker { observations: [8, 2, 7, 1, 6, 0, 5], position: 0.0, across: 40.0, radius: 10.0 }]
}

test "a crowd makes way for a higher priority that's farther along the axis" {
  options = Options { min_scale: 1.0 }
  group = only_swarm(lay_out(tied(6) + [ranked(8.0, 1.0)], 50.0, options))
  expect group.center_line == 19.0
  expect group.dots.map(dot => (dot.observation, dot.across)) == [(0, 25.0), (1, 13.0), (6, 19.0)]
  expect group.markers.map(marker => (marker.position, marker.observations))
    == [(0.0, [2, 3, 4, 5])]

  plain = lay_out(tied(6) + [ranked(8.0, 0.0)], 50.0, options)
  expect plain.swarms[0].markers[0].observations.has(6)
}

test "a swarm's need is its width in order of priority" {
  a = [ranked(0.0, 0.0, "a"), ranked(6.0, 1.0, "a"), ranked(12.0, 0.0, "a")]
  b = [ranked(0.0, 7.0, "b"), ranked(6.0, 7.0, "b"), ranked(12.0, 7.0, "b")]
  layout = lay_out(a[..] + b, 100.0)
  expect widths_of(layout) == [54.0, 46.0]
  expect acrosses_of(layout) == [35.0, 27.0, 19.0, 77.0, 85.0, 77.0]
}

test "priorities work in a category that comes after the listed ones" {
  observations = [ranked(0.0, 0.0, "a"), ranked(0.0, 1.0, "a"), ranked(0.0, 0.0, "b")]
  layout = lay_out(observations, 100.0, Options { gap: 5.0, categories: ["z", "b"] })
  expect layout.swarms.map(group => group.category) == ["z", "b", "a"]
  expect bands_of(layout) == [(0.0, 20.0), (25.0, 55.0), (60.0, 100.0)]
  expect layout.swarms.flat_map(group => group.dots.map(dot => (dot.observation, dot.across)))
    == [(2, 40.0), (0, 90.0), (1, 80.0)]
}

test "a dot that's within the tolerance still keeps a larger one off" {
  small = Observation { position: 0.0, radius: 1.0 }
  large = Observation { position: 0.0, radius: 10.0 }
  options = Options { tolerance: 4.0 }
  expect acrosses_of(lay_out([Observation { ..small, priority: 1.0 }, large], 100.0, options))
    == [50.0, 57.0]
  expect acrosses_of(lay_out([small, large], 100.0, options)) == [57.0, 50.0]
}

test "priority doesn't open the lane, or keep an outlier from being drawn" {
  observations = [ranked(0.0, 9.0), ranked(0.0, 9.0), ranked(100.0, -1.0)]
  group = only_swarm(lay_out(observations, 13.0, Options { min_scale: 1.0 }))
  expect group.dots == [Dot { observation: 2, position: 100.0, across: 6.5, radius: 5.0 }]
  expect group.markers.map(marker => (marker.radius, marker.observations)) == [(3.25, [0, 1])]

  // Nor does it open a narrower one.
  wider = only_swarm(lay_out(observations, 19.0, Options { min_scale: 1.0 }))
  expect wider.dots.map(dot => (dot.observation, dot.across)) == [(0, 5.0), (2, 5.0)]
  expect wider.markers.map(marker => (marker.radius, marker.observations)) == [(4.5, [1])]
}
