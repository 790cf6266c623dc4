// What's withheld, the markers that count it, and the outliers that may use their lane.
import swarm { Dot, Marker, Observation, Options, lay_out }
import ../helpers { marker_counts, observations_at, only_swarm, tied }

test "what doesn't fit at the smallest size is counted beside the swarm" {
  layout = lay_out(tied(21) + tied(1, position: 500.0), 100.0)
  expect layout.scale == 0.5
  expect layout.swarms[0].dots.size == 17
  expect layout.swarms[0].dots.last()?.position == 500.0
  expect layout.swarms[0].markers
    == [Marker { observations: [16, 17, 18, 19, 20], position: 0.0, across: 90.0, radius: 10.0 }]
}

test "a swarm that can squeeze into its band gives up no lane" {
  lopsided = tied(2) + [Observation { position: 50.0, radius: 10.0 }]
  expect lay_out(lopsided, 1000.0).swarms[0].dots.map(dot => dot.across) == [500.0, 510.0, 500.0]

  layout = lay_out(lopsided + tied(3, "other"), 46.0, Options { min_scale: 1.0 })
  expect 20.0 < layout.swarms[0].band.width() < 25.0
  expect layout.swarms[0].dots.size == 3
}

test "a swarm that's too large to measure can squeeze into a band of under half its crowd" {
  rows = tied(2) + observations_at([5.95; 3], 1.0) + tied(2, position: 9.9)
  lopsided = rows + [Observation { position: 50.0, radius: 10.0 }]
  others = List.filled_by(20_000, i => Observation {
    position: 2.0 * F64(i),
    radius: 1.0,
    category: "file",
  })

  // It needs more than the whole width, and its crowd is 46.
  layout = lay_out(lopsided + others, 24.0, Options { min_scale: 1.0 })
  expect layout.swarms[0].band.width() == 22.0 and layout.swarms[0].dots.size == 8
}

test "a dot that's wider than its band is counted, by a marker that fits" {
  group = only_swarm(lay_out(tied(1), 4.0))
  expect group.dots.is_empty()
  expect group.markers == [Marker { observations: [0], position: 0.0, across: 3.0, radius: 1.0 }]
}

test "markers of no size take no width from the dots, and still count what's withheld" {
  group = only_swarm(lay_out(tied(3), 20.0, Options { min_scale: 1.0, marker_radius: 0.0 }))
  expect group.dots.map(dot => dot.across) == [5.0, 15.0]
  expect group.markers == [Marker { observations: [2], position: 0.0, across: 20.0, radius: 0.0 }]
}

test "each of eleven narrow bands shows a dot, beside a smaller marker" {
  layout = lay_out(List.filled_by(11, i => tied(2, "{i}")).flat_map(pair => pair), 100.0)
  expect layout.scale == 0.5 and layout.swarms.size == 11
  for at, group in layout.swarms {
    expect group.band.width().is_near(100.0 / 11.0, 1e-9)
    expect group.dots.map(dot => dot.observation) == [2 * at]
    expect group.dots[0].across.is_near(group.band.low + 2.5, 1e-9)

    expect group.markers.size == 1
    marker = group.markers[0]
    expect marker.observations == [2 * at + 1] and marker.radius.is_near(45.0 / 22.0, 1e-9)
    expect marker.across.is_near(group.band.low + 5.0 + 45.0 / 22.0, 1e-9)
  }
}

test "markers shrink to exactly half of their size" {
  layout = lay_out(observations_at([0.0; 3], 15.0), 20.0)
  expect layout.scale == 0.5
  expect layout.swarms[0].dots == [Dot { observation: 0, position: 0.0, across: 7.5, radius: 7.5 }]
  expect layout.swarms[0].markers
    == [Marker { observations: [1, 2], position: 0.0, across: 17.5, radius: 2.5 }]
}

test "markers keep their size if half of it wouldn't do, or a dot fits already" {
  marker = Marker { observations: [0, 1, 2], position: 0.0, across: 15.0, radius: 5.0 }
  too_wide = only_swarm(lay_out(observations_at([0.0; 3], 16.0), 20.0))
  expect too_wide.dots.is_empty() and too_wide.markers == [marker]

  fitting = only_swarm(lay_out(observations_at([0.0; 3], 10.0), 20.0))
  expect fitting.dots == [Dot { observation: 0, position: 0.0, across: 5.0, radius: 5.0 }]
  expect fitting.markers == [Marker { ..marker, observations: [1, 2] }]
}

test "markers shrink only for the smallest dot of their category" {
  (large, options) = (observations_at([0.0; 3], 42.0), Options { min_scale: 1.0 })
  alike = only_swarm(lay_out(large, 100.0, options))
  expect alike.dots == [Dot { observation: 0, position: 0.0, across: 42.0, radius: 42.0 }]
  expect alike.markers
    == [Marker { observations: [1, 2], position: 0.0, across: 92.0, radius: 8.0 }]

  mixed = only_swarm(lay_out(large + tied(1), 100.0, options))
  expect mixed.dots == [Dot { observation: 3, position: 0.0, across: 50.0, radius: 5.0 }]
  expect mixed.markers
    == [Marker { observations: [0, 1, 2], position: 0.0, across: 90.0, radius: 10.0 }]
}

test "markers don't shrink if the smallest dot has no radius, even if it's alone" {
  observations = observations_at([0.0; 3], 15.0) + observations_at([100.0], 0.0)
  group = only_swarm(lay_out(observations, 20.0))
  expect group.dots == [Dot { observation: 3, position: 100.0, across: 10.0, radius: 0.0 }]
  expect group.markers
    == [Marker { observations: [0, 1, 2], position: 0.0, across: 15.0, radius: 5.0 }]
}

test "a dot is alone if it's clear by the diameter of the smaller markers" {
  observations = observations_at([0.0; 2], 42.0) + observations_at([105.0], 45.0)
  group = only_swarm(lay_out(observations, 100.0, Options { min_scale: 1.0 }))
  expect group.dots.map(dot => (dot.observation, dot.across)) == [(0, 42.0), (2, 45.0)]
  expect group.markers == [Marker { observations: [1], position: 0.0, across: 92.0, radius: 8.0 }]
}

test "one tied pair doesn't hide the dots that stand alone" {
  // The markers shrink for a dot in the first width, but not in the second.
  (width, across, radius, withheld) = each((19.0, 5.0, 4.5, 1), (13.0, 6.5, 3.25, 2))
  lone = observations_at(List.filled_by(49, i => 20.0 * F64(i + 1)), 5.0)
  observations = tied(2) + lone
  group = only_swarm(lay_out(observations, width, Options { min_scale: 1.0 }))

  indexes = List.filled_by(observations.size, i => Size(i))
  drawn = indexes[..2 - withheld] + indexes[2..]
  expect group.dots == drawn.map(i => Dot {
    observation: i,
    position: observations[i].position,
    across,
    radius: 5.0,
  })

  expect group.markers == [
    Marker {
      observations: indexes[2 - withheld..2],
      position: 0.0,
      across: width - radius,
      radius,
    },
  ]

  expect group.outline.all(point => across - 5.0 <= point.across <= across + 5.0)
  expect group.outline.map(point => point.position).min() == group.dots[0].position - 5.0
  expect group.outline.map(point => point.position).max() == 985.0
}

test "an outlier is drawn if it fits in its band at the smallest size" {
  observations = tied(3) + tied(1, position: 100.0)
  layout = lay_out(observations, 6.0)
  expect layout.scale == 0.5
  expect layout.swarms[0].dots
    == [Dot { observation: 3, position: 100.0, across: 3.0, radius: 2.5 }]
  expect marker_counts(layout.swarms[0]) == [3]

  // Here the markers shrink, and one of the ties is drawn too.
  wider = only_swarm(lay_out(observations, 9.0))
  expect wider.dots.map(dot => (dot.observation, dot.across)) == [(0, 2.5), (3, 2.5)]
  expect wider.markers.map(marker => (marker.radius, marker.count())) == [(2.0, 2)]
}
