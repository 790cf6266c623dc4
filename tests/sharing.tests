// Tries the rules about sharing the width on whole layouts. It finds what a swarm needs as a caller
// could, by laying it out alone with width to spare and measuring the dots.
import random
import swarm { Layout, Observation, Options }
import ./helpers { widths_of }
import ./plots { Plot, grid_plot, has_overflow, random_plot, uneven_plot }

fn need_of(plot: Plot, category: Str, scale: F64) -> F64 {
  alone = plot.observations
    .filter(each => each.category == category)
    .map(each => Observation { ..each, radius: each.radius * scale })
  if alone.is_empty() { return 0.0 }

  // This is twice what the dots would take in one row, so none has a reason to shrink or go.
  ample = 1.0 + 4.0 * alone.sum(each => each.radius)
  layout = swarm.lay_out(alone, ample, Options { tolerance: plot.options.tolerance * scale })
  dots = layout.swarms[0].dots
  expect layout.scale == 1.0 and dots.size == alone.size

  edges = dots.flat_map(dot => [dot.across - dot.radius, dot.across + dot.radius]).sorted()
  edges[edges.size - 1] - edges[0]
}

fn needs_of(plot: Plot, layout: Layout, scale: F64) -> List<F64> {
  layout.swarms.map(group => need_of(plot, group.category, scale))
}

fn room_of(plot: Plot, layout: Layout) -> F64 {
  plot.width - plot.options.gap * F64(max(layout.swarms.size - 1, 0))
}

// Returns the plot with just this much room for its bands.
fn with_room(plot: Plot, room: F64) -> Plot {
  Plot { ..plot, width: plot.width - room_of(plot, plot.layout()) + room }
}

fn expect_no_needless_loss(plot: Plot) {
  layout = plot.layout()
  room = room_of(plot, layout)
  if needs_of(plot, layout, 1.0).sum() <= room { expect layout.scale == 1.0 }

  needs_at_min_scale = needs_of(plot, layout, plot.options.min_scale)
  if needs_at_min_scale.sum() <= room { expect not has_overflow(layout) }
  for at, group in layout.swarms {
    if needs_at_min_scale[at] <= room / F64(layout.swarms.size) { expect group.markers.is_empty() }
  }
}

test "dots shrink or are withheld only for want of room" (seed: Int) {
  expect_no_needless_loss(random_plot(seed))
  expect_no_needless_loss(uneven_plot(seed))
}

test "dots keep their size if there's only just room" (seed: Int) {
  for plot in [random_plot(seed), uneven_plot(seed)] {
    layout = with_room(plot, needs_of(plot, plot.layout(), 1.0).sum() + 1e-9).layout()
    expect layout.scale == 1.0 and not has_overflow(layout)
  }
}

test "nothing is withheld if there's only just room at min_scale" (seed: Int) {
  for plot in [random_plot(seed), uneven_plot(seed)] {
    room = needs_of(plot, plot.layout(), plot.options.min_scale).sum() + 1e-9
    expect not has_overflow(with_room(plot, room).layout())
  }
}

test "a category that only just fits in an equal share keeps its dots" (seed: Int) {
  for plot in [random_plot(seed), uneven_plot(seed)] {
    needs = needs_of(plot, plot.layout(), plot.options.min_scale)
    for at, need in needs {
      layout = with_room(plot, need * F64(needs.size) + 1e-9).layout()
      expect layout.swarms[at].markers.is_empty()
    }
  }
}

// The packing is greedy, so some of the larger scales may happen to fit.
test "dots that shrink are within half a percent of a size that doesn't fit" {
  var shrunk_count = 0
  for seed in 0..100 {
    plot = random_plot(seed)
    layout = plot.layout()
    if layout.scale == 1.0 { continue }

    shrunk_count += 1
    larger = List.filled_by(5, step => min(layout.scale * (1.005 - 0.001 * F64(step)), 1.0))
    expect larger.any(scale => needs_of(plot, layout, scale).sum() > room_of(plot, layout))
  }

  expect shrunk_count >= 30
}

// A swarm is the busier if it needs more by over this fraction.
fn expect_busier_no_narrower(plot: Plot, margin: F64 = 0.0) {
  layout = plot.layout()
  needs = needs_of(plot, layout, layout.scale)
  rounding = plot.width * 1e-9
  for at, group in layout.swarms {
    for other_at, other in layout.swarms {
      if needs[at] > needs[other_at] * (1.0 + margin) {
        expect group.band.width() >= other.band.width() - rounding
      }
    }
  }
}

test "a busier category never gets a narrower band" (seed: Int) {
  expect_busier_no_narrower(random_plot(seed))
  expect_busier_no_narrower(uneven_plot(seed))
}

test "the scale and the bands follow from the needs in order of priority" (seed: Int) {
  for plot in [random_plot(seed).ranked(seed), uneven_plot(seed).ranked(seed)] {
    expect_no_needless_loss(plot)
    expect_busier_no_narrower(plot)
  }
}

test "a least width costs no dots that fit, and gives a busier category no less" (seed: Int) {
  for plot in [random_plot(seed), uneven_plot(seed), uneven_plot(seed).ranked(seed)] {
    expect_no_needless_loss(plot.labeled(seed))
    expect_busier_no_narrower(plot.labeled(seed), margin: 1e-10)
  }
}

test "a least width that every band has already changes nothing" (seed: Int) {
  for plot in [random_plot(seed), uneven_plot(seed)] {
    before = plot.layout()
    narrowest = widths_of(before).min() else 0.0
    for min_band_width in [narrowest, narrowest / 2.0] {
      expect Plot { ..plot, options: Options { ..plot.options, min_band_width } }.layout() == before
    }
  }
}

// Widens the narrow bands, and then has the widest give way, with the next joining in once they're
// level.
fn widened(widths: [F64], least: F64) -> List<F64> {
  owed = widths.sum(width => max(least - width, 0.0))
  widest_first = widths.sorted().reversed()
  var level = 0.0
  for count in 1..=widths.size {
    level = (widest_first[..count].sum() - owed) / F64(count)
    if widest_first.get(count) is some(next) and level >= next { break }
  }

  widths.map(width => if width < least { least } else { min(width, level) })
}

// Says why the bands aren't just those that were asked for, if they aren't.
type Outcome = wide_enough | as_asked | shrunk_further | dots_kept | busier_first

fn expect_least_width(plot: Plot) -> Outcome {
  before = Plot { ..plot, options: Options { ..plot.options, min_band_width: 0.0 } }.layout()
  layout = plot.layout()
  (room, rounding) = (room_of(plot, layout), plot.width * 1e-9)
  least = min(plot.options.min_band_width, room / F64(layout.swarms.size))
  if widths_of(before).all(width => width >= least) {
    expect layout == before
    return :wide_enough
  }

  (asked, widths) = (widened(widths_of(before), least), widths_of(layout))
  needs = needs_of(plot, layout, layout.scale)
  bands = List.filled_by(widths.size, at => at)
  if layout.scale != before.scale {
    expect layout.scale < before.scale < 1.0
    needs_before = needs_of(plot, layout, before.scale)
    expect bands.any(at => needs_before[at] > asked[at])
  }

  if bands.all(at => widths[at].is_near(asked[at], rounding)) {
    return if layout.scale == before.scale { :as_asked } else { :shrunk_further }
  }

  // A band is left too narrow only if no wider one has anything to spare.
  expect not has_overflow(before) and not has_overflow(layout)
  narrowest = widths.min() else panic("there's a band")
  if narrowest < least - rounding {
    expect bands.all(at => widths[at] <= max(needs[at], narrowest) + rounding)
  }

  if bands.any(at => needs[at] > asked[at]) {
    expect layout.scale == if before.scale == 1.0 { 1.0 } else { plot.options.min_scale }
    return :dots_kept
  }

  expect bands.any(i => bands.any(j => needs[i] > needs[j] and asked[i] < asked[j]))
  :busier_first
}

test "narrow bands are widened and the widest give way, unless a rule forbids it" (seed: Int) {
  for plot in [random_plot(seed), uneven_plot(seed), uneven_plot(seed).ranked(seed)] {
    _ = expect_least_width(plot.labeled(seed))
  }
}

test "swarms whose needs become equal, but for rounding, keep the bands that were asked for" {
  plot = each(uneven_plot(2403).labeled(2403), random_plot(9797).labeled(9797))
  expect expect_least_width(plot) == :shrunk_further
  expect_busier_no_narrower(plot, margin: 1e-10)
}

test "the random plots include every way that a least width can turn out" {
  outcomes = List.filled_by(400, seed => expect_least_width(random_plot(seed).labeled(seed)))
  for outcome in Outcome.all { expect outcomes.has(outcome) }
}

// Tries a line just inside each dot's low edge, so that one which ends there doesn't count.
fn crowd_of(plot: Plot, category: Str) -> F64 {
  Options { min_scale, tolerance, .. } = plot.options
  dots = plot.observations
    .filter(each => each.category == category)
    .map(each => (each.position, (2.0 * each.radius - tolerance) * min_scale))
    .filter(((_, diameter)) => diameter > 0.0)
  lines = dots.map(((position, diameter)) => position - diameter / 2.0 + 1e-9)
  sums = lines.map(line => dots.sum(((position, diameter)) => {
    if (position - line).abs() < diameter / 2.0 { diameter } else { 0.0 }
  }))

  sums.max() else 0.0
}

// The specks need no width, but with so many of them no swarm is measured beyond the room.
fn expect_crowds_decide(plot: Plot) {
  specks = List.filled(20_000, Observation { position: 0.0, radius: 0.0, category: "specks" })
  layout = Plot { ..plot, observations: plot.observations + specks }.layout()
  (room, rounding) = (room_of(plot, layout), plot.width * 1e-9)
  needs = needs_of(plot, layout, layout.scale)
  crowds = layout.swarms.map(group => crowd_of(plot, group.category))
  is_measured = needs.map(need => need <= room + rounding)
  for at, group in layout.swarms {
    for other_at, other in layout.swarms {
      lead = group.band.width() - other.band.width()
      if is_measured[other_at] {
        if needs[at] > needs[other_at] { expect lead >= -rounding }
      } else if not is_measured[at] {
        // The specks leave their whole share, so there's always width beyond the floors.
        if crowds[at].is_near(crowds[other_at], 1e-9) {
          expect lead.abs() <= rounding
        } else {
          expect (lead > 0.0) == (crowds[at] > crowds[other_at]) and lead.abs() > rounding
        }
      }
    }
  }
}

test "of swarms that are too large to measure, the larger crowd gets the wider band" {
  expect_crowds_decide(uneven_plot(each(0..12)))
}

test "crowds take no account of priority" {
  seed = each(0..6)
  expect_crowds_decide(uneven_plot(seed).ranked(seed))
}

// In so narrow a width, most swarms are too large to measure.
test "crowds decide the bands of random plots, and leave out a dot that's only touched" (
  seed: Int,
) {
  var rng = random.new(seed)
  plot = [uneven_plot(seed), grid_plot(seed), random_plot(seed)][rng.below(3)]
  expect_crowds_decide(Plot { ..plot, width: 12.0 + 30.0 * rng.float() }.converted(0.3, 0.1))
}
