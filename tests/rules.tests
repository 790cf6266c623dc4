// Tries the rules in NOTES.md on whole layouts, by comparing everything with everything. It uses
// only what a caller can see.
import random
import swarm { Dot, Layout, Observation, Options, Point, Swarm }
import ./helpers { only_swarm }
import ./plots {
  Plot, grid_plot, has_overflow, narrow_plot, outlier_plot, random_plot, uneven_plot,
}

fn overlap(a: Dot, b: Dot) -> F64 {
  a.radius + b.radius - (a.position - b.position).hypot(a.across - b.across)
}

fn expect_true_dots(plot: Plot, layout: Layout) {
  expect plot.options.min_scale <= layout.scale <= 1.0
  if has_overflow(layout) { expect layout.scale == plot.options.min_scale }
  for dot in layout.swarms.flat_map(group => group.dots) {
    expect dot.position.bits() == plot.observations[dot.observation].position.bits()
    expect dot.radius == plot.observations[dot.observation].radius * layout.scale
  }
}

fn expect_no_overlap(plot: Plot, layout: Layout) {
  expect layout.tolerance == plot.options.tolerance * layout.scale + plot.width * 1e-9
  dots = layout.swarms.flat_map(group => group.dots)
  for at, dot in dots {
    for other in dots[..at] { expect overlap(dot, other) <= layout.tolerance }
  }
}

fn expect_each_shown_once(plot: Plot, layout: Layout) {
  var shown = List<(Size, Text)>()
  for group in layout.swarms {
    for dot in group.dots { shown.push((dot.observation, group.category)) }
    for index in group.markers.flat_map(marker => marker.observations) {
      shown.push((index, group.category))
    }
  }

  expect shown.sorted()
    == List.filled_by(plot.observations.size, at => (Size(at), plot.observations[at].category))
}

fn expect_own_bands(plot: Plot, layout: Layout) {
  rounding = plot.width * 1e-9
  var edge = 0.0
  for group in layout.swarms {
    expect group.band.low.is_near(edge, rounding)
      and group.band.low <= group.band.high <= plot.width
    edge = group.band.high + plot.options.gap
    for dot in group.dots {
      expect dot.across - dot.radius >= group.band.low - rounding
      is_outlier =
        clear_gap(plot, layout, dot.observation) >= lane_of(plot, layout, group) - rounding
      limit = if is_outlier { group.band.high } else { dot_limit(group) }
      expect dot.across + dot.radius <= limit + rounding
    }
  }

  if layout.swarms.last() is some(last) { expect last.band.high.is_near(plot.width, rounding) }
}

// Where the markers' lane begins, or else where the band ends.
fn dot_limit(group: Swarm) -> F64 {
  marker = group.markers.first() else return group.band.high
  marker.across - marker.radius
}

// The lane also stays if all that it would have counted were outliers too wide to go beside it.
// There's then no marker to show it, but the other dots keep out of it.
fn crowd_limit(plot: Plot, layout: Layout, group: Swarm) -> F64 {
  (lane, rounding) = (lane_of(plot, layout, group), plot.width * 1e-9)
  lane_low = group.band.high - lane
  has_empty_lane = layout.scale == plot.options.min_scale
    and group.dots.any(dot => 2.0 * dot.radius > lane_low - group.band.low)
    and group.dots.all(dot => {
      dot.across + dot.radius <= lane_low + rounding
        or clear_gap(plot, layout, dot.observation) >= lane - rounding
    })

  if has_empty_lane { lane_low } else { dot_limit(group) }
}

// The diameter that the band's markers have, or would have.
fn lane_of(plot: Plot, layout: Layout, group: Swarm) -> F64 {
  (full, left) = (full_lane_of(plot, group), width_left(plot, layout, group))
  if left < full and fits_half_lane(plot, layout, group) { max(left, full / 2.0) } else { full }
}

fn full_lane_of(plot: Plot, group: Swarm) -> F64 {
  min(2.0 * plot.options.marker_radius, group.band.width() / 2.0)
}

// How much of the band is left beside its category's smallest dot.
fn width_left(plot: Plot, layout: Layout, group: Swarm) -> F64 {
  own = plot.observations.filter(each => each.category == group.category)
  group.band.width() - 2.0 * (own.map(each => each.radius).min() else F64.infinity()) * layout.scale
}

fn fits_half_lane(plot: Plot, layout: Layout, group: Swarm) -> Bool {
  width_left(plot, layout, group) >= full_lane_of(plot, group) / 2.0 - group.band.width() * 1e-13
}

fn expect_no_needlessly_bare_band(plot: Plot, layout: Layout) {
  for group in layout.swarms {
    if fits_half_lane(plot, layout, group) { expect not group.dots.is_empty() }
  }
}

// The gap along the axis between an observation's dot and the nearest other one of its category.
fn clear_gap(plot: Plot, layout: Layout, index: Size) -> F64 {
  own = plot.observations[index]
  var gap = F64.infinity()
  for at, other in plot.observations {
    if at == index or other.category != own.category { continue }

    // The larger numbers go first, so that they cancel before the smaller ones are lost.
    (low, high) = (min(own.position, other.position), max(own.position, other.position))
    var parts = [high, -low, -own.radius * layout.scale, -other.radius * layout.scale]
    parts.sort_by(part => -part.abs())
    gap = min(gap, parts.sum())
  }

  gap
}

fn expect_outliers_drawn(plot: Plot, layout: Layout) {
  for group in layout.swarms {
    for index, observation in plot.observations {
      radius = observation.radius * layout.scale
      if observation.category != group.category or 2.0 * radius > group.band.width() { continue }
      if clear_gap(plot, layout, index) < lane_of(plot, layout, group) * (1.0 - 1e-11) { continue }

      nearest = group.center_line.clamp(group.band.low + radius, group.band.high - radius)
      expect group.dots.any(
        dot => dot.observation == index and dot.across.is_near(nearest, plot.width * 1e-9)
      )
    }
  }
}

fn expect_clear_markers(plot: Plot, layout: Layout) {
  for group in layout.swarms {
    for at, marker in group.markers {
      rounding = plot.width * 1e-9 + marker.position.abs() * 1e-15
      expect marker.count() > 0
      expect (2.0 * marker.radius).is_near(lane_of(plot, layout, group), plot.width * 1e-9)
      expect (marker.across + marker.radius).is_near(group.band.high, plot.width * 1e-9)
      expect marker.across - marker.radius >= group.band.low
      if at > 0 {
        expect marker.position - group.markers[at - 1].position >= 2.0 * marker.radius - rounding
      }

      for dot in group.dots {
        distance = (dot.position - marker.position).hypot(dot.across - marker.across)
        expect distance >= dot.radius + marker.radius - rounding
      }

      for index in marker.observations {
        expect plot.observations[index].position.is_near(marker.position, marker.radius + rounding)
      }

      expect marker.observations.is_sorted_by(index => {
        (-plot.observations[index].priority, plot.observations[index].position, index)
      })
    }
  }
}

// Returns the lowest and highest places at which the polygon's edges cross a position.
fn span_at(polygon: [Point], position: F64) -> (F64, F64) {
  var low = F64.infinity(), high = -F64.infinity()
  for at, a in polygon {
    b = polygon[(at + 1) % polygon.size]
    if not (min(a.position, b.position) <= position <= max(a.position, b.position)) { continue }
    part = if position == a.position {
      0.0
    } else {
      (position - a.position) / (b.position - a.position)
    }

    across = a.across + part * (b.across - a.across)
    (low, high) = (min(low, across), max(high, across))
  }

  (low, high)
}

fn expect_outlines(plot: Plot, layout: Layout) {
  for group in layout.swarms {
    expect group.outline.is_empty() == group.dots.is_empty()

    // It enters the lane no farther than an outlier does.
    limit = max(dot_limit(group), group.dots.map(dot => dot.across + dot.radius).max() else 0.0)
    for point in group.outline {
      expect group.band.low - plot.width * 1e-9 <= point.across <= limit + plot.width * 1e-9
    }

    for dot in group.dots {
      rounding = plot.width * 1e-9 + dot.position.abs() * 1e-15
      for degrees in 0..=180 by 15 {
        angle = F64(degrees).to_radians()
        (low, high) = span_at(group.outline, dot.position + dot.radius * angle.cos())
        reach = dot.radius * angle.sin() - rounding
        expect low <= dot.across - reach and dot.across + reach <= high
      }
    }
  }
}

// Returns the places in the band where a dot would be clear of all the others of its own priority
// or higher, with this much to spare. If there's any, the nearest to the center line is among
// these.
fn free_places(
  plot: Plot,
  tolerance: F64,
  group: Swarm,
  limit: F64,
  dot: Dot,
  spare: F64,
) -> List<F64> {
  low = group.band.low + dot.radius + spare
  high = limit - dot.radius - spare
  others = group.dots.filter(other => {
    other.observation != dot.observation
      and plot.observations[other.observation].priority
        >= plot.observations[dot.observation].priority
  })

  var places: List<F64> = [group.center_line, low, high]
  for other in others {
    reach = dot.radius + other.radius - tolerance + 2.0 * max(spare, 0.0)
    square = reach * reach - (dot.position - other.position).powi(2)
    if square > 0.0 {
      places.extend([other.across - square.sqrt(), other.across + square.sqrt()])
    }
  }

  places.filter(
    across => low <= across <= high
      and others.all(other => { overlap(Dot { ..dot, across }, other) <= tolerance - spare })
  )
}

fn expect_no_better_place(plot: Plot, layout: Layout, spare: F64) {
  tolerance = plot.options.tolerance * layout.scale
  for group in layout.swarms {
    limit = crowd_limit(plot, layout, group)
    for dot in group.dots {
      distance = (dot.across - group.center_line).abs() - plot.width * 1e-9
      for place in free_places(plot, tolerance, group, limit, dot, spare) {
        expect (place - group.center_line).abs() >= distance
      }
    }

    for index in group.markers.flat_map(marker => marker.observations) {
      Observation { position, radius, .. } = plot.observations[index]
      dot = Dot { observation: index, position, across: 0.0, radius: radius * layout.scale }
      expect free_places(plot, tolerance, group, limit, dot, spare) == []
    }
  }
}

// The center line is off the band's middle only if a dot would otherwise stick out.
fn expect_centered(plot: Plot, layout: Layout) {
  rounding = plot.width * 1e-9
  for group in layout.swarms {
    if group.center_line > group.band.middle() + rounding {
      expect group.dots.any(dot => dot.across - dot.radius <= group.band.low + rounding)
    }

    if group.center_line < group.band.middle() - rounding {
      limit = crowd_limit(plot, layout, group)
      expect group.dots.any(dot => dot.across + dot.radius >= limit - rounding)
    }
  }
}

fn expect_rules(plot: Plot) {
  layout = plot.layout()
  expect_true_dots(plot, layout)
  expect_no_overlap(plot, layout)
  expect_each_shown_once(plot, layout)
  expect_no_needlessly_bare_band(plot, layout)
  expect_own_bands(plot, layout)
  expect_outliers_drawn(plot, layout)
  expect_clear_markers(plot, layout)
  expect_outlines(plot, layout)
  expect_no_better_place(plot, layout, spare: plot.width * 1e-7)
  expect_centered(plot, layout)
}

test "the rules hold for random plots" (seed: Int) { expect_rules(random_plot(seed)) }

test "the rules hold for uneven plots" (seed: Int) { expect_rules(uneven_plot(seed)) }

test "the rules hold for evenly spaced values, where an exact fit is a free place" (seed: Int) {
  plot = grid_plot(seed)
  expect_rules(plot)

  // A little less than nothing to spare keeps this test's own rounding from hiding a place.
  expect_no_better_place(plot, plot.layout(), spare: -1e-12)
}

test "the rules hold for outliers beside a crowd" (seed: Int) {
  var rng = random.new(seed)
  plot = outlier_plot(seed)
  expect_rules(plot)
  expect_rules(plot.converted(0.3, 0.1))
  expect_rules(plot.converted(F64(10.0).pow(14.0 + 4.0 * rng.float()), 1.0))
}

test "the rules hold for bands that are about as wide as a dot, in any unit" (seed: Int) {
  var rng = random.new(seed)
  unit = F64(10.0).pow(-100.0 + 180.0 * rng.float())
  for plot in [narrow_plot(seed), narrow_plot(seed).ranked(seed), narrow_plot(seed).labeled(seed)] {
    expect_rules(plot)
    expect_rules(plot.converted(0.3, unit))
  }
}

test "the narrow plots have markers of full size, of half size and in between" {
  var fractions = List<F64>()
  for seed in 0..200 {
    plot = narrow_plot(seed)
    for group in plot.layout().swarms {
      if group.markers.first() is some(marker) and marker.radius > 0.0 {
        fractions.push((2.0 * marker.radius / full_lane_of(plot, group)).round_to(9))
      }
    }
  }

  expect fractions.count(fraction => fraction == 1.0) >= 100
  expect fractions.count(fraction => fraction == 0.5) >= 5
  expect fractions.count(fraction => 0.5 < fraction < 1.0) >= 50
}

test "the rules hold with priorities" (seed: Int) {
  for plot in [random_plot(seed), uneven_plot(seed), outlier_plot(seed)] {
    expect_rules(plot.ranked(seed))
  }
}

test "an exact fit is a free place for dots that have priorities" (seed: Int) {
  plot = grid_plot(seed).ranked(seed)
  expect_rules(plot)
  expect_no_better_place(plot, plot.layout(), spare: -1e-12)
}

test "the rules hold with priorities when many dots are within the tolerance" (seed: Int) {
  var plot = random_plot(seed).ranked(seed)
  plot.options.tolerance = each(2.0, 6.0)
  expect_rules(plot)
}

test "the rules hold with a least width" (seed: Int) {
  for plot in [random_plot(seed), uneven_plot(seed), outlier_plot(seed), grid_plot(seed)] {
    expect_rules(plot.labeled(seed))
  }
}

test "the rules hold with a least width and priorities, in any unit" (seed: Int) {
  var rng = random.new(seed)
  unit = F64(10.0).pow(-100.0 + 180.0 * rng.float())
  for plot in [random_plot(seed), uneven_plot(seed)] {
    expect_rules(plot.ranked(seed).labeled(seed).converted(0.3, unit))
  }
}

test "the rules hold with a least width at the extremes of size" {
  var plot = uneven_plot(each(0..4)).converted(0.0, each(1e-100, 1.0, 1e97))
  plot.options.categories = ["empty"]
  plot.options.min_band_width = each(5e-324, 1e-100, 1.0, 1e100)
  expect_rules(plot)
}

test "priorities that are equal within each category change nothing" (seed: Int) {
  var plot = random_plot(seed)
  before = plot.layout()
  for edit each in plot.observations { each.priority = F64(each.category.bytes[0]) - 98.0 }
  expect plot.layout() == before
}

test "only the order of the priorities within a category matters" (seed: Int) {
  plot = random_plot(seed).ranked(seed)
  observations = plot.observations.map(own => {
    rank = plot.observations.count(other => other.priority < own.priority)
    Observation { ..own, priority: F64(rank) - 1000.0 * F64(own.category.bytes[0]) }
  })

  expect Plot { ..plot, observations }.layout() == plot.layout()
}

test "with width to spare, no dot moves off for those of lower priority" (seed: Int) {
  var plot = Plot { ..random_plot(seed).ranked(seed), width: 1e5 }, rng = random.new(seed)
  plot.options.categories = ["a", "b", "c", "d"]
  cutoff = rng.choice(plot.observations)?.priority else 0.0
  higher = Plot { ..plot, observations: plot.observations.filter(each => each.priority >= cutoff) }

  expected = higher.layout()
  for at, group in plot.layout().swarms {
    dots = group.dots.filter(dot => plot.observations[dot.observation].priority >= cutoff)
    own = expected.swarms[at]
    expect dots.size == own.dots.size
    for index, dot in dots {
      expect (dot.across - group.center_line).is_near(
        own.dots[index].across - own.center_line,
        1e-9,
      )
    }
  }
}

test "the lane stays, even if drawing an outlier leaves it with no marker" {
  circles = [(0.0, 10.0), (32.0, 5.0), (32.0, 4.0)]
  observations = circles.map(((position, radius)) => Observation { position, radius })
  plot = Plot { observations, width: 21.0, options: Options { min_scale: 1.0, marker_radius: 1.0 } }
  expect_rules(plot)

  group = only_swarm(plot.layout())
  expect group.markers.is_empty() and group.center_line == 6.0
  expect group.dots.map(dot => dot.across) == [10.0, 6.0, 15.0]
}

test "many of the outlier plots have a dot that reaches into the lane" {
  swarms = List.filled_by(100, seed => outlier_plot(seed).layout()).flat_map(each => each.swarms)
  expect swarms.count(
    group => group.dots.any(dot => dot.across + dot.radius > dot_limit(group) + 0.01)
  ) >= 20
}

test "the random plots include ones that fit, shrink and overflow" {
  layouts = List.filled_by(100, seed => random_plot(seed).layout())
  expect layouts.count(layout => not has_overflow(layout) and layout.scale == 1.0) >= 15
  expect layouts.count(layout => not has_overflow(layout) and layout.scale < 1.0) >= 15
  expect layouts.count(has_overflow) >= 15
}

test "the rules hold at the extremes of size" {
  lengths = [0.0, 5e-324, 1e-100, 1e-9, 1.0, 1e17, 1e100]
  width = each(1e-100, 1.0, 1e17, 1e100)
  position = each(0.0, 1.0, 1e17, 1e100)
  var observations = List<Observation>()
  for radius in lengths[..] + [width / 7.0, width / 11.0] {
    for at in [position, position, -position, position.nextafter(0.0)] {
      observations.push(Observation { position: at, radius })
    }
  }

  plot = Plot { observations, width, options: Options { tolerance: each(0.0, 1.0, 1e100) } }
  expect_rules(plot)
  for seed in 0..5 { expect_rules(plot.ranked(seed)) }
}

// That the packing passes the overlap check isn't proved, and rounding is the likeliest way to
// fail.
test "the rules hold in any unit, and however far along the axis" (seed: Int) {
  var rng = random.new(seed)
  plot = if rng.chance(0.5) { random_plot(seed) } else { uneven_plot(seed) }
  unit = F64(10.0).pow(-100.0 + 180.0 * rng.float())
  origin = F64(10.0).pow(19.0 * rng.float())
  expect_rules(plot.converted(origin, unit))
  expect_rules(plot.ranked(seed).converted(origin, unit))
}

// Each unit rounds in its own way, so this fails if rounding decides where any dot goes.
test "the picture is the same in any unit" (seed: Int) {
  var rng = random.new(seed)
  plot = each(grid_plot(seed), grid_plot(seed).ranked(seed), grid_plot(seed).labeled(seed))
  unit = F64(10.0).pow(-3.0 + 6.0 * rng.float())
  before = plot.layout()
  after = plot.converted(100.0 * rng.float(), unit).layout()
  expect after.scale == before.scale
  for at, group in after.swarms {
    dots = before.swarms[at].dots
    expect group.dots.map(dot => dot.observation) == dots.map(dot => dot.observation)
    for index, dot in group.dots { expect (dot.across / unit).is_near(dots[index].across, 1e-8) }
  }
}

test "shrinking only zooms out, so it hides no more of a dot than full size does" (seed: Int) {
  var plot = uneven_plot(seed)
  plot.options.tolerance = each(0.7, 3.0)
  layout = plot.layout()
  if has_overflow(layout) { return }

  // The positions and the width grow, in place of the dots shrinking.
  var zoomed = plot.converted(0.0, 1.0 / layout.scale)
  for at, observation in plot.observations { zoomed.observations[at].radius = observation.radius }
  zoomed.options = Options { ..zoomed.options, tolerance: plot.options.tolerance, min_scale: 1.0 }

  for at, group in zoomed.layout().swarms {
    dots = layout.swarms[at].dots
    expect group.dots.size == dots.size
    for index, dot in group.dots {
      expect (dot.across * layout.scale).is_near(dots[index].across, 1e-6)
    }
  }
}

test "the order of the observations doesn't change the picture" (seed: Int) {
  var plot = each(random_plot(seed), random_plot(seed).ranked(seed)), rng = random.new(seed)
  plot.options.categories = ["a", "b", "c", "d"]
  before = circles(plot.layout())
  rng.shuffle(edit plot.observations)
  expect circles(plot.layout()) == before
}

fn circles(layout: Layout) -> List<(F64, F64, F64)> {
  dots = layout.swarms.flat_map(group => group.dots)
  dots.map(dot => (dot.position, dot.across, dot.radius)).sorted()
}
