// Which categories get bands, and how the width is shared among them.
import swarm { Observation, Options, lay_out }
import ../helpers { acrosses_of, bands_of, marker_counts, tied, widths_of }

// Observation i is at i mod the period.
fn cycling(count: Size, period: Int, category: Str) -> List<Observation> {
  List.filled_by(count, i => Observation { position: F64(i % period), radius: 4.0, category })
}

test "listed categories come first, once each, even if they're empty" {
  observations = tied(1, "z") + tied(1, "a") + tied(1, "b") + tied(1, "z")
  layout = lay_out(observations, 400.0, Options { categories: ["b", "empty", "b"] })
  expect layout.swarms.map(group => group.category) == ["b", "empty", "z", "a"]
  expect layout.swarms.map(group => group.dots.map(dot => dot.observation))
    == [[2], [], [0, 3], [1]]
}

test "categories are the same only if their names are the same bytes" {
  names = ["a", "A", "\u{e9}", "e\u{301}"]
  layout = lay_out(names.flat_map(name => tied(1, name)), 100.0)
  expect layout.swarms.size == 4 and acrosses_of(layout) == [12.5, 37.5, 62.5, 87.5]
}

test "no observations make no swarms" { expect lay_out([], 100.0).swarms.is_empty() }

test "a busy category gets a wider band" {
  layout = lay_out(tied(1, "quiet") + tied(7, "busy"), 104.0, Options { gap: 4.0 })
  expect bands_of(layout) == [(0.0, 20.0), (24.0, 104.0)]
}

test "a quiet category loses nothing to an overcrowded one" {
  layout = lay_out(tied(10, "quiet") + tied(5000, "busy"), 100.0)
  expect layout.swarms.map(group => group.dots.size) == [10, 6]
  expect layout.swarms.map(group => group.markers.sum(marker => marker.count())) == [0, 4994]
}

test "a category that fills an equal share exactly loses nothing to rounding" {
  count = Size(each(1..20))
  quiet = List.filled(count, Observation { position: 0.3, radius: 0.1, category: "quiet" })
  layout = lay_out(quiet + tied(50, "busy"), F64(count) * 2.0 / 5.0, Options { min_scale: 1.0 })
  expect layout.swarms[0].dots.size == count
}

test "a category that outgrows an equal share by one observation can lose most of its dots" {
  fitting = lay_out(tied(1000, "a") + tied(20, "b"), 200.0)
  expect widths_of(fitting) == [100.0, 100.0] and fitting.swarms[1].dots.size == 20

  layout = lay_out(tied(1000, "a") + tied(21, "b"), 200.0)
  expect layout.swarms[1].band.width().is_near(51.10, 0.005)
  expect layout.swarms.map(group => group.dots.size) == [25, 6]
  expect layout.swarms.map(marker_counts) == [[975], [15]]
}

test "a dot that's too large ever to be drawn still widens its band" {
  vast = Observation { position: 0.0, radius: 5000.0, category: "a" }
  layout = lay_out([vast][..] + tied(30, "b"), 100.0)
  expect layout.swarms.map(marker_counts) == [[1], [28]]

  (a, b) = (layout.swarms[0], layout.swarms[1])
  expect a.band.width().is_near(73.77, 0.005) and a.markers[0].radius == 10.0
  expect a.dots.is_empty() and a.outline.is_empty()
  expect b.dots.size == 2 and b.markers[0].radius.is_near(6.556, 0.0005)
}

test "an empty category's band has no width in an overcrowded plot, but keeps its gap" {
  layout = lay_out(tied(30, "a"), 100.0, Options { categories: ["empty"], gap: 10.0 })
  expect bands_of(layout) == [(0.0, 0.0), (10.0, 100.0)]
  expect layout.swarms.map(group => group.dots.size) == [0, 14]
  expect layout.swarms.map(marker_counts) == [[], [16]]
  expect layout.swarms[0].outline.is_empty()
}

test "the more overcrowded category gets the wider band" {
  layout = lay_out(tied(100, "busy") + tied(300, "busier"), 200.0)
  expect 50.0 < layout.swarms[0].band.width() < layout.swarms[1].band.width()
}

test "two rows that barely meet are less busy than one longer row" {
  observations = tied(12, "a") + tied(12, "a", position: 9.9) + tied(20, "b")
  layout = lay_out(observations, 100.0, Options { min_scale: 1.0 })

  // They need 121.4 and 200. Each gets 25, and the other 50 go by what they lack.
  expect widths_of(layout).map(width => width.round_to(2)) == [42.76, 57.24]
}

test "of swarms that are too large to measure, rows that barely meet are one crowd" {
  observations = tied(6000, "a") + tied(6000, "a", position: 9.9) + tied(10_000, "b")
  layout = lay_out(observations + tied(30_000, "c"), 300.0, Options { min_scale: 1.0 })
  widths = widths_of(layout)

  // They need about 60,000, 100,000 and 300,000, but the first one's crowd is 120,000.
  expect widths.size == 3 and widths[1] < widths[0] < widths[2]
}

test "much busier categories get wider bands, though they're too large to measure" {
  observations = cycling(16_000, 50, "a") + cycling(8000, 50, "b") + cycling(4000, 50, "c")
  widths = widths_of(lay_out(observations + cycling(2000, 50, "d"), 400.0))
  expect widths.size == 4 and widths[0] > widths[1] > widths[2] > widths[3] >= 50.0
  expect widths[0] >= 2.0 * widths[3]
}

test "the larger crowd gets the wider band, even with fewer observations" {
  layout = lay_out(cycling(12_000, 50, "a") + cycling(80_000, 1000, "b"), 400.0)
  widths = widths_of(layout)
  expect widths.size == 2 and widths[0] > widths[1]
}
