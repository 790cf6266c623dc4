// How min_band_width widens the narrow bands, and what gives way.
import swarm { Marker, Observation, Options, lay_out }
import ../helpers { acrosses_of, bands_of, tied, widths_of }

test "a narrow band is widened to the least width" {
  layout = lay_out(tied(7, "a") + tied(1, "b"), 120.0, Options { min_band_width: 40.0 })
  expect bands_of(layout) == [(0.0, 80.0), (80.0, 120.0)]
  expect acrosses_of(layout) == [40.0, 50.0, 30.0, 60.0, 20.0, 70.0, 10.0, 100.0]
}

test "bands that are wide enough stay as they are" {
  observations = tied(7, "a") + tied(1, "b")
  layout = lay_out(observations, 120.0, Options { min_band_width: 30.0 })
  expect bands_of(layout) == [(0.0, 90.0), (90.0, 120.0)] and layout == lay_out(observations, 120.0)
}

test "an empty category's band is widened, and only the widest gives way" {
  observations = tied(6, "a") + tied(3, "b")
  options = Options { categories: ["a", "b", "c"], gap: 5.0 }
  expect widths_of(lay_out(observations, 220.0, options)) == [100.0, 70.0, 40.0]
  expect bands_of(lay_out(observations, 220.0, Options { ..options, min_band_width: 50.0 }))
    == [(0.0, 90.0), (95.0, 165.0), (170.0, 220.0)]
}

test "the two widest bands give equally once they're level, down to an equal share" {
  observations = tied(6, "a") + tied(5, "b") + tied(1, "c")
  expect widths_of(lay_out(observations, 300.0)) == [120.0, 110.0, 70.0]
  expect bands_of(lay_out(observations, 300.0, Options { min_band_width: 90.0 }))
    == [(0.0, 105.0), (105.0, 210.0), (210.0, 300.0)]
  expect widths_of(lay_out(observations, 300.0, Options { min_band_width: 500.0 })) == [100.0; 3]
}

test "a lopsided swarm squeezes into less than its need for a least width" {
  lopsided = tied(2) + [Observation { position: 50.0, radius: 10.0 }]
  layout = lay_out(lopsided + tied(1, "other"), 40.0, Options { min_band_width: 20.0 })
  expect layout.scale == 1.0 and widths_of(layout) == [20.0, 20.0]
  expect acrosses_of(layout).map(across => across.round_to(9)) == [5.0, 15.0, 10.0, 30.0]
}

test "dots that fit at full size neither shrink nor go for a least width" {
  options = Options { min_band_width: 40.0, min_scale: each(0.5, 1.0) }
  count = each(9, 10, 11)
  layout = lay_out(tied(count, "a") + tied(1, "b"), 120.0, options)
  expect layout.scale == 1.0 and layout.swarms.map(group => group.dots.size) == [count, 1]
  expect widths_of(layout) == [10.0 * F64(count), 120.0 - 10.0 * F64(count)]
}

test "the next widest band gives what the widest needs for its dots" {
  observations = tied(10, "a") + tied(5, "b") + tied(1, "c")
  expect widths_of(lay_out(observations, 190.0)) == [110.0, 60.0, 20.0]
  expect widths_of(lay_out(observations, 190.0, Options { min_band_width: 35.0 }))
    == [100.0, 55.0, 35.0]
}

test "dots that have shrunk shrink further, to fit the bands that a least width leaves" {
  observations = tied(20, "a") + tied(10, "b") + tied(1, "c")
  before = lay_out(observations, 248.0)
  layout = lay_out(observations, 248.0, Options { min_band_width: 40.0 })
  widths = widths_of(layout)
  expect widths[1].is_near(widths_of(before)[1], 1e-9) and widths[2].is_near(40.0, 1e-9)
  expect 0.995 * widths[0] <= 200.0 * layout.scale <= widths[0]
  expect layout.swarms.map(group => group.dots.size) == [20, 10, 1]
}

test "dots that all fit at their smallest aren't withheld for a least width" {
  count = each(16, 17, 23)
  layout = lay_out(tied(count, "a") + tied(1, "b"), 120.0, Options { min_band_width: 40.0 })
  expect layout.scale == 0.5 and layout.swarms.map(group => group.dots.size) == [count, 1]
  expect widths_of(layout) == [5.0 * F64(count), 120.0 - 5.0 * F64(count)]
}

test "a plot that shrinks or overflows anyway gets its least width" {
  layout = lay_out(tied(each(12, 24), "a") + tied(1, "b"), 120.0, Options { min_band_width: 40.0 })
  expect widths_of(layout).map(width => width.round_to(9)) == [80.0, 40.0]
}

test "a swarm that becomes the busier as the dots shrink further gets the wider band" {
  // The large dot of b is clear of its row once the scale is below 0.675.
  rows = tied(6, "b") + [Observation { position: 13.5, radius: 15.0, category: "b" }]
  observations = tied(20, "a") + rows + tied(7, "c") + tied(1, "d")
  before = widths_of(lay_out(observations, 300.0))
  after = widths_of(lay_out(observations, 300.0, Options { min_band_width: 50.0 }))
  expect before[1] > before[2] and after[2] > after[1]
  expect after.size == 4 and after[3].is_near(50.0, 1e-9)
}

test "an overcrowded category gives way to a least width, and withholds more" {
  observations = tied(30, "bus", 120.0) + tied(1, "bus", 300.0) + tied(1, "train", 80.0)
  layout = lay_out(observations, 100.0, Options { gap: 10.0, min_band_width: 20.0 })
  (bus, train) = (layout.swarms[0], layout.swarms[1])
  expect layout.scale == 0.5 and bands_of(layout) == [(0.0, 70.0), (80.0, 100.0)]
  expect bus.dots.size == 11
  expect bus.markers.map(marker => (marker.count(), marker.across, marker.position))
    == [(20, 60.0, 120.0)]
  expect train.dots.map(dot => dot.across) == [90.0]
}

test "a least width can withhold a dot from a swarm that had only just squeezed in" {
  large = Observation { position: 5.0, radius: 10.0, category: "a" }
  observations = [large][..] + tied(1, "a", 5.0) + tied(1, "a", 10.0) + tied(1, "b")
  before = lay_out(observations, 20.0)
  expect before.scale == 0.5 and widths_of(before) == [15.0, 5.0]
  expect before.swarms.map(group => group.dots.size) == [3, 1]

  layout = lay_out(observations, 20.0, Options { min_band_width: 10.0 })
  expect widths_of(layout) == [10.0, 10.0]
  expect layout.swarms.flat_map(group => group.markers)
    == [Marker { observations: [0], position: 5.0, across: 7.5, radius: 2.5 }]
}

test "a crowded band that's widened has room for more dots" {
  observations = tied(11, "a") + tied(500, "b")
  expect lay_out(observations, 100.0).swarms.map(group => group.dots.size) == [2, 10]

  layout = lay_out(observations, 100.0, Options { min_band_width: 40.0 })
  expect widths_of(layout) == [40.0, 60.0]
  expect layout.swarms.map(group => group.dots.size) == [4, 8]
}
