import ./tests/helpers {
  acrosses_of, bands_of, observations_at, only_swarm, ranked, tied, widths_of,
}

// Observation i is at i mod the period.
fn cycling(count: Size, period: Int, category: Str) -> List<Observation> {
  List.filled_by(count, i => Observation { position: F64(i % period), radius: 4.0, category })
}

test "one category spreads out from the middle of the width" {
  swarm = only_swarm(lay_out(tied(3, position: 42.0), 100.0))
  expect swarm.center_line == 50.0
  expect swarm.dots == [
    Dot { observation: 0, position: 42.0, across: 50.0, radius: 5.0 },
    Dot { observation: 1, position: 42.0, across: 60.0, radius: 5.0 },
    Dot { observation: 2, position: 42.0, across: 40.0, radius: 5.0 },
  ]
}

test "the center line moves aside for a lopsided swarm that just fits" {
  expect lay_out(tied(2), 20.0).swarms[0].dots.map(dot => dot.across) == [5.0, 15.0]
}

test "a busy category gets a wider band" {
  layout = lay_out(tied(1, "quiet") + tied(7, "busy"), 104.0, Options { gap: 4.0 })
  expect bands_of(layout) == [(0.0, 20.0), (24.0, 104.0)]
}

test "dots keep their size if a wider band is enough" {
  expect lay_out(tied(1, "quiet") + tied(9, "busy"), 100.0).scale == 1.0
}

test "an exact fit isn't lost to rounding" (count: u8) {
  observations = List.filled(count, Observation { position: 0.3, radius: 0.1 })
  expect lay_out(observations, F64(max(count, 1)) / 5.0).scale == 1.0
}

test "a dot takes a place that it fits exactly" {
  observations = observations_at([0.0, 7.0, 7.0, 7.0, 14.0, 14.0, 14.0], 4.0)
  swarm = only_swarm(lay_out(observations, 100.0))
  expect swarm.dots[4..].map(dot => dot.across.round_to(6)) == [50.0, 42.0, 58.0]

  // The swarm is 27.9 wide.
  expect lay_out(observations, 28.0).scale == 1.0
  expect lay_out(observations, 28.0, Options { min_scale: 1.0 }).swarms[0].dots.size == 7
}

test "dots that just touch along the axis stay in single file" {
  layout = lay_out(observations_at([100.0, 106.6], 3.3), 6.6, Options { min_scale: 1.0 })
  expect layout.swarms[0].dots.map(dot => dot.across) == [3.3, 3.3]
}

test "a dot that's as near on both sides goes to the narrower one" {
  layout = lay_out(observations_at([0.0, 4.0, 4.0, 4.0, 8.0, 8.0], 5.0), 100.0)
  expect layout.swarms[0].dots.map(dot => dot.across.round())
    == [50.0, 59.0, 41.0, 69.0, 32.0, 22.0]
}

test "all dots shrink together, and hardly more than they have to" {
  layout = lay_out(tied(1, "quiet") + tied(9, "busy"), 80.0)
  expect 0.796 <= layout.scale <= 0.8
  expect layout.swarms.all(swarm => swarm.dots.all(dot => dot.radius == 5.0 * layout.scale))
  expect layout.swarms.map(swarm => swarm.dots.size) == [1, 9]
}

test "the search is as close from a tiny min_scale" {
  options = Options { min_scale: each(1e-3, 1e-300, 5e-324) }
  expect 0.0995 <= lay_out(tied(100), 100.0, options).scale <= 0.1
}

test "nothing is withheld if the dots fit at their smallest" {
  layout = lay_out(tied(20), 100.0)
  expect layout.scale == 0.5 and layout.swarms[0].dots.size == 20
}

test "what doesn't fit at the smallest size is counted beside the swarm" {
  layout = lay_out(tied(21) + tied(1, position: 500.0), 100.0)
  expect layout.scale == 0.5
  expect layout.swarms[0].dots.size == 17
  expect layout.swarms[0].dots.last()?.position == 500.0
  expect layout.swarms[0].markers
    == [Marker { observations: [16, 17, 18, 19, 20], position: 0.0, across: 90.0, radius: 10.0 }]
}

test "a quiet category loses nothing to an overcrowded one" {
  layout = lay_out(tied(10, "quiet") + tied(5000, "busy"), 100.0)
  expect layout.swarms.map(swarm => swarm.dots.size) == [10, 6]
  expect layout.swarms.map(swarm => swarm.markers.sum(marker => marker.count())) == [0, 4994]
}

test "a category that fills an equal share exactly loses nothing to rounding" {
  count = Size(each(1..20))
  quiet = List.filled(count, Observation { position: 0.3, radius: 0.1, category: "quiet" })
  layout = lay_out(quiet + tied(50, "busy"), F64(count) * 2.0 / 5.0, Options { min_scale: 1.0 })
  expect layout.swarms[0].dots.size == count
}

test "the more overcrowded category gets the wider band" {
  layout = lay_out(tied(100, "busy") + tied(300, "busier"), 200.0)
  expect 50.0 < layout.swarms[0].band.width() < layout.swarms[1].band.width()
}

test "two rows that barely meet are less busy than one longer row" {
  observations = tied(12, "a") + tied(12, "a", position: 9.9) + tied(20, "b")
  layout = lay_out(observations, 100.0, Options { min_scale: 1.0 })

  // They need 121.4 and 200. Each gets 25, and the other 50 go by what they lack.
  expect widths_of(layout).map(width => width.round_to(2)) == [42.76, 57.24]
}

test "of swarms that are too large to measure, rows that barely meet are one crowd" {
  observations = tied(6000, "a") + tied(6000, "a", position: 9.9) + tied(10_000, "b")
  layout = lay_out(observations + tied(30_000, "c"), 300.0, Options { min_scale: 1.0 })
  widths = widths_of(layout)

  // They need about 60,000, 100,000 and 300,000, but the first one's crowd is 120,000.
  expect widths.size == 3 and widths[1] < widths[0] < widths[2]
}

test "much busier categories get wider bands, though they're too large to measure" {
  observations = cycling(16_000, 50, "a") + cycling(8000, 50, "b") + cycling(4000, 50, "c")
  widths = widths_of(lay_out(observations + cycling(2000, 50, "d"), 400.0))
  expect widths.size == 4 and widths[0] > widths[1] > widths[2] > widths[3] >= 50.0
  expect widths[0] >= 2.0 * widths[3]
}

test "the larger crowd gets the wider band, even with fewer observations" {
  layout = lay_out(cycling(12_000, 50, "a") + cycling(80_000, 1000, "b"), 400.0)
  widths = widths_of(layout)
  expect widths.size == 2 and widths[0] > widths[1]
}

test "a swarm that can squeeze into its band gives up no lane" {
  lopsided = tied(2) + [Observation { position: 50.0, radius: 10.0 }]
  expect lay_out(lopsided, 1000.0).swarms[0].dots.map(dot => dot.across) == [500.0, 510.0, 500.0]

  layout = lay_out(lopsided + tied(3, "other"), 46.0, Options { min_scale: 1.0 })
  expect 20.0 < layout.swarms[0].band.width() < 25.0
  expect layout.swarms[0].dots.size == 3
}

test "so does one that's too large to measure, with a crowd of over twice its band" {
  rows = tied(2) + observations_at([5.95; 3], 1.0) + tied(2, position: 9.9)
  lopsided = rows + [Observation { position: 50.0, radius: 10.0 }]
  others = List.filled_by(20_000, i => Observation {
    position: 2.0 * F64(i),
    radius: 1.0,
    category: "file",
  })

  // It needs more than the whole width, and its crowd is 46.
  layout = lay_out(lopsided + others, 24.0, Options { min_scale: 1.0 })
  expect layout.swarms[0].band.width() == 22.0 and layout.swarms[0].dots.size == 8
}

test "a dot that's wider than its band is counted, by a marker that fits" {
  swarm = only_swarm(lay_out(tied(1), 4.0))
  expect swarm.dots.is_empty()
  expect swarm.markers == [Marker { observations: [0], position: 0.0, across: 3.0, radius: 1.0 }]
}

test "each of eleven narrow bands shows a dot, beside a smaller marker" {
  layout = lay_out(List.filled_by(11, i => tied(2, "{i}")).flat_map(pair => pair), 100.0)
  expect layout.scale == 0.5 and layout.swarms.size == 11
  for at, swarm in layout.swarms {
    expect swarm.band.width().is_near(100.0 / 11.0, 1e-9)
    expect swarm.dots.map(dot => dot.observation) == [2 * at]
    expect swarm.dots[0].across.is_near(swarm.band.low + 2.5, 1e-9)

    expect swarm.markers.size == 1
    marker = swarm.markers[0]
    expect marker.observations == [2 * at + 1] and marker.radius.is_near(45.0 / 22.0, 1e-9)
    expect marker.across.is_near(swarm.band.low + 5.0 + 45.0 / 22.0, 1e-9)
  }
}

test "markers shrink to exactly half of their size" {
  layout = lay_out(observations_at([0.0; 3], 15.0), 20.0)
  expect layout.scale == 0.5
  expect layout.swarms[0].dots == [Dot { observation: 0, position: 0.0, across: 7.5, radius: 7.5 }]
  expect layout.swarms[0].markers
    == [Marker { observations: [1, 2], position: 0.0, across: 17.5, radius: 2.5 }]
}

test "markers keep their size if half of it wouldn't do, or a dot fits already" {
  marker = Marker { observations: [0, 1, 2], position: 0.0, across: 15.0, radius: 5.0 }
  too_wide = only_swarm(lay_out(observations_at([0.0; 3], 16.0), 20.0))
  expect too_wide.dots.is_empty() and too_wide.markers == [marker]

  fitting = only_swarm(lay_out(observations_at([0.0; 3], 10.0), 20.0))
  expect fitting.dots == [Dot { observation: 0, position: 0.0, across: 5.0, radius: 5.0 }]
  expect fitting.markers == [Marker { ..marker, observations: [1, 2] }]
}

test "markers shrink only for the smallest dot of their category" {
  (large, options) = (observations_at([0.0; 3], 42.0), Options { min_scale: 1.0 })
  alike = only_swarm(lay_out(large, 100.0, options))
  expect alike.dots == [Dot { observation: 0, position: 0.0, across: 42.0, radius: 42.0 }]
  expect alike.markers
    == [Marker { observations: [1, 2], position: 0.0, across: 92.0, radius: 8.0 }]

  mixed = only_swarm(lay_out(large + tied(1), 100.0, options))
  expect mixed.dots == [Dot { observation: 3, position: 0.0, across: 50.0, radius: 5.0 }]
  expect mixed.markers
    == [Marker { observations: [0, 1, 2], position: 0.0, across: 90.0, radius: 10.0 }]
}

test "a dot is alone if it's clear by the diameter of the smaller markers" {
  observations = observations_at([0.0; 2], 42.0) + observations_at([105.0], 45.0)
  swarm = only_swarm(lay_out(observations, 100.0, Options { min_scale: 1.0 }))
  expect swarm.dots.map(dot => (dot.observation, dot.across)) == [(0, 42.0), (2, 45.0)]
  expect swarm.markers == [Marker { observations: [1], position: 0.0, across: 92.0, radius: 8.0 }]
}

test "one tied pair doesn't hide the dots that stand alone" {
  // The markers shrink for a dot in the first width, but not in the second.
  (width, across, radius, withheld) = each((19.0, 5.0, 4.5, 1), (13.0, 6.5, 3.25, 2))
  lone = observations_at(List.filled_by(49, i => 20.0 * F64(i + 1)), 5.0)
  observations = tied(2) + lone
  swarm = only_swarm(lay_out(observations, width, Options { min_scale: 1.0 }))

  indexes = List.filled_by(observations.size, i => Size(i))
  drawn = indexes[..2 - withheld] + indexes[2..]
  expect swarm.dots == drawn.map(i => Dot {
    observation: i,
    position: observations[i].position,
    across,
    radius: 5.0,
  })

  expect swarm.markers == [
    Marker {
      observations: indexes[2 - withheld..2],
      position: 0.0,
      across: width - radius,
      radius,
    },
  ]

  expect swarm.outline.all(point => across - 5.0 <= point.across <= across + 5.0)
  expect swarm.outline.map(point => point.position).min() == swarm.dots[0].position - 5.0
  expect swarm.outline.map(point => point.position).max() == 985.0
}

test "an outlier is drawn if it fits in its band at the smallest size" {
  observations = tied(3) + tied(1, position: 100.0)
  layout = lay_out(observations, 6.0)
  expect layout.scale == 0.5
  expect layout.swarms[0].dots
    == [Dot { observation: 3, position: 100.0, across: 3.0, radius: 2.5 }]
  expect layout.swarms[0].markers.map(marker => marker.count()) == [3]

  // Here the markers shrink, and one of the ties is drawn too.
  wider = only_swarm(lay_out(observations, 9.0))
  expect wider.dots.map(dot => (dot.observation, dot.across)) == [(0, 2.5), (3, 2.5)]
  expect wider.markers.map(marker => (marker.radius, marker.count())) == [(2.0, 2)]
}

test "the higher priority takes the center line" {
  (low, high) = each((0.0, 1.0), (-2.5, 0.0), (-1e100, 1e100), (0.0, 5e-324))
  expect acrosses_of(lay_out([ranked(0.0, low), ranked(6.0, high)], 100.0)) == [58.0, 50.0]
}

test "priorities of -0 and 0 are equal, even beside others" {
  pair = [ranked(0.0, -0.0), ranked(6.0, 0.0)]
  expect acrosses_of(lay_out(pair, 100.0)) == [50.0, 58.0]
  expect acrosses_of(lay_out(pair[..] + [ranked(99.0, 1.0)], 100.0)) == [50.0, 58.0, 50.0]
}

test "the lowest priorities are withheld, and their marker lists the highest of them first" {
  observations = List.filled_by(10, i => ranked(0.0, F64(i % 5)))
  swarm = only_swarm(lay_out(observations, 50.0, Options { min_scale: 1.0 }))
  expect swarm.dots.map(dot => (dot.observation, dot.across)) == [(3, 5.0), (4, 15.0), (9, 25.0)]
  expect swarm.markers
    == [Marker { observations: [8, 2, 7, 1, 6, 0, 5], position: 0.0, across: 40.0, radius: 10.0 }]
}

test "a crowd makes way for a higher priority that's farther along the axis" {
  options = Options { min_scale: 1.0 }
  swarm = only_swarm(lay_out(tied(6) + [ranked(8.0, 1.0)], 50.0, options))
  expect swarm.center_line == 19.0
  expect swarm.dots.map(dot => (dot.observation, dot.across)) == [(0, 25.0), (1, 13.0), (6, 19.0)]
  expect swarm.markers.map(marker => (marker.position, marker.observations))
    == [(0.0, [2, 3, 4, 5])]

  plain = lay_out(tied(6) + [ranked(8.0, 0.0)], 50.0, options)
  expect plain.swarms[0].markers[0].observations.has(6)
}

test "a swarm's need is its width in order of priority" {
  a = [ranked(0.0, 0.0, "a"), ranked(6.0, 1.0, "a"), ranked(12.0, 0.0, "a")]
  b = [ranked(0.0, 7.0, "b"), ranked(6.0, 7.0, "b"), ranked(12.0, 7.0, "b")]
  layout = lay_out(a[..] + b, 100.0)
  expect widths_of(layout) == [54.0, 46.0]
  expect acrosses_of(layout) == [35.0, 27.0, 19.0, 77.0, 85.0, 77.0]
}

test "priorities work in a category that comes after the listed ones" {
  observations = [ranked(0.0, 0.0, "a"), ranked(0.0, 1.0, "a"), ranked(0.0, 0.0, "b")]
  layout = lay_out(observations, 100.0, Options { gap: 5.0, categories: ["z", "b"] })
  expect layout.swarms.map(swarm => swarm.category) == ["z", "b", "a"]
  expect bands_of(layout) == [(0.0, 20.0), (25.0, 55.0), (60.0, 100.0)]
  expect layout.swarms.flat_map(swarm => swarm.dots.map(dot => (dot.observation, dot.across)))
    == [(2, 40.0), (0, 90.0), (1, 80.0)]
}

test "a dot that's within the tolerance still keeps a larger one off" {
  small = Observation { position: 0.0, radius: 1.0 }
  large = Observation { position: 0.0, radius: 10.0 }
  options = Options { tolerance: 4.0 }
  expect acrosses_of(lay_out([Observation { ..small, priority: 1.0 }, large], 100.0, options))
    == [50.0, 57.0]
  expect acrosses_of(lay_out([small, large], 100.0, options)) == [57.0, 50.0]
}

test "priority doesn't open the lane, or keep an outlier from being drawn" {
  observations = [ranked(0.0, 9.0), ranked(0.0, 9.0), ranked(100.0, -1.0)]
  swarm = only_swarm(lay_out(observations, 13.0, Options { min_scale: 1.0 }))
  expect swarm.dots == [Dot { observation: 2, position: 100.0, across: 6.5, radius: 5.0 }]
  expect swarm.markers.map(marker => (marker.radius, marker.observations)) == [(3.25, [0, 1])]

  // Nor does it open a narrower one.
  wider = only_swarm(lay_out(observations, 19.0, Options { min_scale: 1.0 }))
  expect wider.dots.map(dot => (dot.observation, dot.across)) == [(0, 5.0), (2, 5.0)]
  expect wider.markers.map(marker => (marker.radius, marker.observations)) == [(4.5, [1])]
}

test "a narrow band is widened to the least width" {
  layout = lay_out(tied(7, "a") + tied(1, "b"), 120.0, Options { min_band_width: 40.0 })
  expect bands_of(layout) == [(0.0, 80.0), (80.0, 120.0)]
  expect acrosses_of(layout) == [40.0, 50.0, 30.0, 60.0, 20.0, 70.0, 10.0, 100.0]
}

test "bands that are wide enough stay as they are" {
  observations = tied(7, "a") + tied(1, "b")
  layout = lay_out(observations, 120.0, Options { min_band_width: 30.0 })
  expect bands_of(layout) == [(0.0, 90.0), (90.0, 120.0)] and layout == lay_out(observations, 120.0)
}

test "an empty category's band is widened, and only the widest gives way" {
  observations = tied(6, "a") + tied(3, "b")
  options = Options { categories: ["a", "b", "c"], gap: 5.0 }
  expect widths_of(lay_out(observations, 220.0, options)) == [100.0, 70.0, 40.0]
  expect bands_of(lay_out(observations, 220.0, Options { ..options, min_band_width: 50.0 }))
    == [(0.0, 90.0), (95.0, 165.0), (170.0, 220.0)]
}

test "the two widest bands give equally once they're level, down to an equal share" {
  observations = tied(6, "a") + tied(5, "b") + tied(1, "c")
  expect widths_of(lay_out(observations, 300.0)) == [120.0, 110.0, 70.0]
  expect bands_of(lay_out(observations, 300.0, Options { min_band_width: 90.0 }))
    == [(0.0, 105.0), (105.0, 210.0), (210.0, 300.0)]
  expect widths_of(lay_out(observations, 300.0, Options { min_band_width: 500.0 })) == [100.0; 3]
}

test "a lopsided swarm squeezes into less than its need for a least width" {
  lopsided = tied(2) + [Observation { position: 50.0, radius: 10.0 }]
  layout = lay_out(lopsided + tied(1, "other"), 40.0, Options { min_band_width: 20.0 })
  expect layout.scale == 1.0 and widths_of(layout) == [20.0, 20.0]
  expect acrosses_of(layout).map(across => across.round_to(9)) == [5.0, 15.0, 10.0, 30.0]
}

test "dots that fit at full size neither shrink nor go for a least width" {
  options = Options { min_band_width: 40.0, min_scale: each(0.5, 1.0) }
  count = each(9, 10, 11)
  layout = lay_out(tied(count, "a") + tied(1, "b"), 120.0, options)
  expect layout.scale == 1.0 and layout.swarms.map(swarm => swarm.dots.size) == [count, 1]
  expect widths_of(layout) == [10.0 * F64(count), 120.0 - 10.0 * F64(count)]
}

test "the next widest band gives what the widest needs for its dots" {
  observations = tied(10, "a") + tied(5, "b") + tied(1, "c")
  expect widths_of(lay_out(observations, 190.0)) == [110.0, 60.0, 20.0]
  expect widths_of(lay_out(observations, 190.0, Options { min_band_width: 35.0 }))
    == [100.0, 55.0, 35.0]
}

test "dots that have shrunk shrink further, to fit the bands that a least width leaves" {
  observations = tied(20, "a") + tied(10, "b") + tied(1, "c")
  before = lay_out(observations, 248.0)
  layout = lay_out(observations, 248.0, Options { min_band_width: 40.0 })
  widths = widths_of(layout)
  expect widths[1].is_near(widths_of(before)[1], 1e-9) and widths[2].is_near(40.0, 1e-9)
  expect 0.995 * widths[0] <= 200.0 * layout.scale <= widths[0]
  expect layout.swarms.map(swarm => swarm.dots.size) == [20, 10, 1]
}

test "dots that all fit at their smallest aren't withheld for a least width" {
  count = each(16, 17, 23)
  layout = lay_out(tied(count, "a") + tied(1, "b"), 120.0, Options { min_band_width: 40.0 })
  expect layout.scale == 0.5 and layout.swarms.map(swarm => swarm.dots.size) == [count, 1]
  expect widths_of(layout) == [5.0 * F64(count), 120.0 - 5.0 * F64(count)]
}

test "a plot that shrinks or overflows anyway gets its least width" {
  layout = lay_out(tied(each(12, 24), "a") + tied(1, "b"), 120.0, Options { min_band_width: 40.0 })
  expect widths_of(layout).map(width => width.round_to(9)) == [80.0, 40.0]
}

test "a swarm that becomes the busier as the dots shrink further gets the wider band" {
  // The large dot of b is clear of its row once the scale is below 0.675.
  rows = tied(6, "b") + [Observation { position: 13.5, radius: 15.0, category: "b" }]
  observations = tied(20, "a") + rows + tied(7, "c") + tied(1, "d")
  before = widths_of(lay_out(observations, 300.0))
  after = widths_of(lay_out(observations, 300.0, Options { min_band_width: 50.0 }))
  expect before[1] > before[2] and after[2] > after[1]
  expect after.size == 4 and after[3].is_near(50.0, 1e-9)
}

test "an overcrowded category gives way to a least width, and withholds more" {
  observations = tied(30, "bus", 120.0) + tied(1, "bus", 300.0) + tied(1, "train", 80.0)
  layout = lay_out(observations, 100.0, Options { gap: 10.0, min_band_width: 20.0 })
  (bus, train) = (layout.swarms[0], layout.swarms[1])
  expect layout.scale == 0.5 and bands_of(layout) == [(0.0, 70.0), (80.0, 100.0)]
  expect bus.dots.size == 11
  expect bus.markers.map(marker => (marker.count(), marker.across, marker.position))
    == [(20, 60.0, 120.0)]
  expect train.dots.map(dot => dot.across) == [90.0]
}

test "a crowded band that's widened has room for more dots" {
  observations = tied(11, "a") + tied(500, "b")
  expect lay_out(observations, 100.0).swarms.map(swarm => swarm.dots.size) == [2, 10]

  layout = lay_out(observations, 100.0, Options { min_band_width: 40.0 })
  expect widths_of(layout) == [40.0, 60.0]
  expect layout.swarms.map(swarm => swarm.dots.size) == [4, 8]
}

test "min_scale has to be a fraction" {
  options = Options { min_scale: each(0.0, -0.5, 1.01, F64.nan()) }
  expect lay_out([], 100.0, options) fails :bad_min_scale
}

test "listed categories come first, once each, even if they're empty" {
  observations = tied(1, "z") + tied(1, "a") + tied(1, "b") + tied(1, "z")
  layout = lay_out(observations, 400.0, Options { categories: ["b", "empty", "b"] })
  expect layout.swarms.map(swarm => swarm.category) == ["b", "empty", "z", "a"]
  expect layout.swarms.map(swarm => swarm.dots.map(dot => dot.observation))
    == [[2], [], [0, 3], [1]]
}

test "no observations make no swarms" { expect lay_out([], 100.0).swarms.is_empty() }

test "the layout states its tolerance" {
  expect lay_out(tied(2), 1000.0, Options { tolerance: 0.5 }).tolerance.is_near(0.500001, 1e-12)
}

test "shrunken dots don't pile up within the tolerance" {
  observations = List.filled(10_000, Observation { position: 0.0, radius: 1.0 })
  layout = lay_out(observations, 100.0, Options { tolerance: 1.0 })
  expect layout.scale == 0.5 and layout.tolerance.is_near(0.5000001, 1e-15)

  row = layout.swarms[0].dots.map(dot => dot.across).sorted()
  expect row.size == 159
  for at in 1..row.size { expect (row[at] - row[at - 1]).is_near(0.5, 1e-9) }
  expect layout.swarms[0].markers.map(marker => marker.count()) == [9841]
}

test "the tolerance shrinks with the dots" {
  options = Options { tolerance: 2.0 }
  expect lay_out(tied(3), 26.0, options).scale == 1.0

  layout = lay_out(tied(3), 21.0, options)
  expect 0.803 <= layout.scale <= 0.808 and layout.swarms[0].dots.size == 3
  expect layout.tolerance.is_near(2.0 * layout.scale + 0.000000021, 1e-15)
}

test "a number that can't be a length is refused, and named" {
  bad = each(F64.nan(), F64.infinity(), -F64.infinity(), 1e101, -1e101)
  expect lay_out(tied(2) + tied(1, position: bad), 100.0) fails :bad_position(2)
  expect lay_out(tied(1) + [Observation { position: 0.0, radius: bad }], 100.0) fails :bad_radius(1)
  expect lay_out([], bad) fails :bad_width
  expect lay_out([], 100.0, Options { marker_radius: bad }) fails :bad_marker_radius
  expect lay_out([], 100.0, Options { gap: bad }) fails :bad_gap
  expect lay_out([], 100.0, Options { tolerance: bad }) fails :bad_tolerance
}

test "a priority that's out of range is refused, and named" {
  bad = each(F64.nan(), F64.infinity(), -F64.infinity(), -2e100, 2e100)
  expect lay_out(tied(2) + [ranked(0.0, bad)], 100.0) fails :bad_priority(2)
  expect "{Problem.bad_priority(2)}".starts_with("the priority of observation 2 ")
}

test "a priority at either end of the range is accepted" {
  expect lay_out(tied(2) + [ranked(0.0, each(1e100, -1e100))], 100.0).swarms[0].dots.size == 3
}

test "a least width that's out of range is refused, and named" {
  options = Options { min_band_width: each(-1.0, F64.nan(), 1e101, F64.infinity()) }
  expect lay_out(tied(1), 100.0, options) fails :bad_min_band_width
  expect "{Problem.bad_min_band_width}" == "min_band_width must be from 0 to 1e100"
}

test "a least width at either end of the range is accepted, even with no categories" {
  options = Options { min_band_width: each(0.0, 1e100) }
  expect bands_of(lay_out(tied(1), 100.0, options)) == [(0.0, 100.0)]
  expect lay_out([], 100.0, options).swarms.is_empty()
}

test "only a position may be negative, and the width can't be 0" {
  expect lay_out(tied(1, position: -1.0), 100.0).swarms[0].dots[0].position == -1.0
  expect lay_out([Observation { position: 0.0, radius: -1.0 }], 100.0) fails :bad_radius(0)
  expect lay_out([], each(0.0, -1.0)) fails :bad_width
  expect lay_out([], 100.0, Options { gap: -1.0 }) fails :bad_gap
  expect lay_out([], 100.0, Options { tolerance: -1.0 }) fails :bad_tolerance
}

test "gaps that leave no room are refused" {
  options = Options { categories: ["a", "b", "c"], gap: 50.0 }
  expect lay_out([], 100.0, options) fails :gaps_fill_width
}
