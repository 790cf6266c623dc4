// Makes plots for the other tests in this folder.
import random
import swarm { Layout, Observation, Options }

pub data Plot { observations: List<Observation>, width: F64, options: Options }

// Between them, the seeds give plots that fit, shrink and overflow, with ties, clusters, mixed
// radii and empty categories.
pub fn random_plot(seed: Int) -> Plot {
  var rng = random.new(seed)
  names: List<Text> = ["a", "b", "c", "d"]
  category_count = 1 + rng.below(4)
  spread = [0.0, 3.0, 20.0, 200.0][rng.below(4)]
  has_ties = rng.chance(0.4)
  has_mixed_radii = rng.chance(0.5)

  var observations = List<Observation>()
  for _ in 0..rng.below(90) {
    position = spread * rng.normal()
    observations.push(Observation {
      position: if has_ties { position.round() } else { position },
      radius: if has_mixed_radii { rng.normal().exp() * F64(rng.below(5)) } else { 3.0 },
      category: names[min(rng.below(category_count), rng.below(category_count))],
    })
  }

  options = Options {
    categories: if rng.chance(0.2) { ["empty", "b"] } else { [] },
    gap: F64(rng.below(3)),
    min_scale: [0.1, 0.5, 1.0][rng.below(3)],
    tolerance: [0.0, 0.0, 0.7][rng.below(3)],
    marker_radius: [0.0, 4.0, 10.0][rng.below(3)],
  }

  Plot { observations, width: 10.0 + 200.0 * rng.float(), options }
}

// Each category has a shape of its own: a few rows of ties, which may be blurred, and may just
// touch or just miss. So the category with the most observations often isn't the busiest.
pub fn uneven_plot(seed: Int) -> Plot {
  var rng = random.new(seed), observations = List<Observation>()
  for category in 0..2 + rng.below(3) {
    radius = [2.0, 5.0][rng.below(2)]
    spacing = radius * [0.5, 1.0, 1.98, 2.1][rng.below(4)]
    blur = [0.0, 0.0, 0.3, 2.0][rng.below(4)]
    variation = [0.0, 0.0, 0.5][rng.below(3)]
    row_count = 1 + rng.below(3)
    for _ in 0..1 + rng.below(30) {
      observations.push(Observation {
        position: spacing * F64(rng.below(row_count)) + blur * rng.normal(),
        radius: radius * (variation * rng.normal()).exp(),
        category: "{category}",
      })
    }
  }

  options = Options {
    gap: F64(rng.below(3)),
    min_scale: [0.5, 1.0][rng.below(2)],
    tolerance: [0.0, 0.0, 0.7][rng.below(3)],
  }

  Plot { observations, width: 20.0 + 200.0 * rng.float().powi(2), options }
}

// The values are evenly spaced, as ratings and counts are, and the dots are all one size. So many
// of them have a place that they fit exactly, or one as near on each side.
pub fn grid_plot(seed: Int) -> Plot {
  var rng = random.new(seed)
  radius = F64(2 + rng.below(4))
  spacing = F64(1 + rng.below(10))
  row_count = 2 + rng.below(10)
  category_count = 1 + rng.below(2)
  observations = List.filled_by(20 + rng.below(60), _ => Observation {
    position: spacing * F64(rng.below(row_count)),
    radius,
    category: "{rng.below(category_count)}",
  })

  options = Options {
    min_scale: [0.5, 1.0][rng.below(2)],
    tolerance: [0.0, 0.0, 1.0][rng.below(3)],
  }

  Plot { observations, width: F64(20 + rng.below(300)), options }
}

// Each category has a crowd, and stragglers that are about a marker's diameter apart, many of them
// exactly. The bands are narrow, so the lane often leaves no room for a dot, and the band may not.
pub fn outlier_plot(seed: Int) -> Plot {
  var rng = random.new(seed), observations = List<Observation>()
  options = Options {
    min_scale: [0.5, 1.0][rng.below(2)],
    tolerance: [0.0, 0.0, 0.7][rng.below(3)],
    marker_radius: [0.0, 1.0, 2.0, 2.0, 10.0][rng.below(5)],
  }

  category_count = 1 + rng.below(2)
  for category in 0..category_count {
    var edge = 0.0
    for _ in 0..2 + rng.below(12) {
      radius = F64(rng.below(13))
      position = edge + radius * options.min_scale
      count = if rng.chance(0.2) { 2 + rng.below(4) } else { 1 }
      observations.grow_by(count, Observation { position, radius, category: "{category}" })

      gap = options.marker_radius * [-1.0, 1.0, 1.99, 2.0, 2.0, 5.0][rng.below(6)]
      edge = position + radius * options.min_scale + gap
    }
  }

  rng.shuffle(edit observations)
  Plot { observations, width: F64(category_count * (6 + rng.below(24))), options }
}

// Many crowded categories have bands that are about as wide as a dot, as in a chart of weeks. Half
// of the plots have equal bands, where a dot may fit exactly beside markers of full or half size.
pub fn narrow_plot(seed: Int) -> Plot {
  var rng = random.new(seed), observations = List<Observation>()
  category_count = 1 + rng.below(8)
  for category in 0..category_count {
    (least, variation) = (4 + rng.below(6), [1, 1, 4][rng.below(3)])
    for _ in 0..2 + rng.below(8) {
      observations.push(Observation {
        position: F64([0, 0, 1, 7][rng.below(4)] * rng.below(8)),
        radius: F64(least + rng.below(variation)),
        category: "{category}",
      })
    }
  }

  options = Options {
    min_band_width: [0.0, 100.0][rng.below(2)],
    min_scale: [0.5, 1.0][rng.below(2)],
    tolerance: [0.0, 0.0, 0.7][rng.below(3)],
    marker_radius: [0.0, 1.0, 2.0, 10.0, 10.0][rng.below(5)],
  }

  width = F64(category_count * (8 + rng.below(20))) * options.min_scale
  Plot { observations, width, options }
}

// Returns the plot with priorities: for a few observations, at a few levels, one for each, or by
// size either way round.
pub fn Plot.ranked(self, seed: Int) -> Plot {
  var rng = random.new(~seed)
  kind = rng.below(5)
  observations = @observations.map(each => Observation {
    ..each,
    priority: match kind {
      0 => if rng.chance(0.05) { 1.0 } else { 0.0 }
      1 => [-1.0, -0.0, 0.0, 1e100][rng.below(4)]
      2 => rng.normal()
      3 => each.radius
      else => -each.radius
    },
  })

  Plot { ..self, observations }
}

// Returns the plot with a least width for its bands, which is now and then over an equal share.
pub fn Plot.labeled(self, seed: Int) -> Plot {
  var rng = random.new(seed ^ 1), plot = self
  count = Set.of(@observations.map(each => each.category) + @options.categories).size
  plot.options.min_band_width = 1.2 * rng.float().sqrt() * @width / F64(max(count, 1))
  plot
}

// Returns the plot moved along the axis, and then with every length multiplied by the unit.
pub fn Plot.converted(self, origin: F64, unit: F64) -> Plot {
  Plot {
    observations: @observations.map(each => Observation {
      ..each,
      position: (origin + each.position) * unit,
      radius: each.radius * unit,
    }),
    width: @width * unit,
    options: Options {
      ..@options,
      gap: @options.gap * unit,
      tolerance: @options.tolerance * unit,
      marker_radius: @options.marker_radius * unit,
      min_band_width: @options.min_band_width * unit,
    },
  }
}

pub fn Plot.layout(self) -> Layout { swarm.lay_out(@observations, @width, @options) }

pub fn has_overflow(layout: Layout) -> Bool {
  layout.swarms.any(group => not group.markers.is_empty())
}
