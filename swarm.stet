// Lays out swarm plots, in which every observation is a dot of its own.
//
// A `position` is along the value axis, and `across` is sideways, from 0 to the width. Draw either
// one as x. Every length is in the same unit, which is usually the pixel.

pub module

must only panic explicitly

import ./src/bands
import ./src/fitting/fitting
import ./src/fitting/overcrowding
import ./src/fitting/scaling
import ./src/fitting/sharing { Share }
import ./src/geometry { Disc }
import ./src/input
import ./src/markers
import ./src/outliers
import ./src/outline
import ./src/overlap
import ./src/rounding { rounding_slack, tolerance_per_width }

pub data Observation {
  position: F64,
  radius: F64,
  category: Text = "",
  // Higher ones are placed first, so they're nearer the center line and the last to be withheld.
  // Only their order within a category matters.
  priority: F64 = 0.0,
}

pub data Options {
  // These get the first bands, in this order, even if they have no observations. Other categories
  // follow in order of their first observations.
  categories: List<Text> = [],
  // The space between one band and the next.
  gap: F64 = 0.0,
  // How far the dots may shrink, as a fraction of their radii. At 1, they never do.
  min_scale: F64 = 0.5,
  // How deeply two dots may overlap at full size. It shrinks with them. At 0, they just touch.
  tolerance: F64 = 0.0,
  // The size of an overflow marker. It's reduced if markers would take over half of their band, and
  // then by up to half again if that makes room for the category's smallest dot.
  marker_radius: F64 = 10.0,
  // Narrower bands are widened to this, or to an equal share if that's less, and the widest give
  // way. It stops short of shrinking dots that fit, or withholding any if all fit at min_scale.
  min_band_width: F64 = 0.0,
}

pub data Layout {
  swarms: List<Swarm>,
  // What every radius was multiplied by, from min_scale to 1.
  scale: F64,
  // No two dots overlap more deeply than this. It's the tolerance that was asked for times the
  // scale, plus a billionth of the width for rounding.
  tolerance: F64,
}

pub data Swarm {
  category: Text,
  band: Band,
  // Where a dot goes if nothing is in its way. It's as near the band's middle as the dots and the
  // markers' lane allow.
  center_line: F64,
  // These are in the order of the observations.
  dots: List<Dot>,
  // The corners of a polygon that has all the dots inside it, and stays in the band. The last
  // corner joins the first. It's empty if there are no dots.
  outline: List<Point>,
  // These count the observations that have no dot, and are in order of position.
  markers: List<Marker>,
}

// A category's share of the width.
pub data Band { low: F64, high: F64 }

pub fn Band.width(self) -> F64 { @high - @low }
pub fn Band.middle(self) -> F64 { (@low + @high) / 2.0 }

// `observation` is an index into the observations that were laid out.
pub data Dot { observation: Size, position: F64, across: F64, radius: F64 }

pub data Point { position: F64, across: F64 }

// Stands for withheld observations, whose positions are all within its radius of its own. It's a
// circle beside the swarm, clear of every dot and every other marker. It lists them from the
// highest priority down, and equal ones by position and then as given.
pub data Marker { observations: List<Size>, position: F64, across: F64, radius: F64 }

pub fn Marker.count(self) -> Size { @observations.size }

// A case's number is the index of the observation.
pub type Problem =
  | bad_position(Size)
  | bad_radius(Size)
  | bad_priority(Size)
  | bad_width
  | bad_gap
  | bad_min_scale
  | bad_tolerance
  | bad_marker_radius
  | bad_min_band_width
  | gaps_fill_width

Problem is Shown {
  fn text(self) -> Text {
    match self {
      :bad_position(index) => "the position of observation {index} must be from -1e100 to 1e100"
      :bad_radius(index) => "the radius of observation {index} must be from 0 to 1e100"
      :bad_priority(index) => "the priority of observation {index} must be from -1e100 to 1e100"
      :bad_width => "the width must be from 1e-100 to 1e100"
      :bad_gap => "the gap must be from 0 to 1e100"
      :bad_min_scale => "min_scale must be above 0 and at most 1"
      :bad_tolerance => "the tolerance must be from 0 to 1e100"
      :bad_marker_radius => "marker_radius must be from 0 to 1e100"
      :bad_min_band_width => "min_band_width must be from 0 to 1e100"
      :gaps_fill_width => "the gaps between the bands take up the whole width"
    }
  }
}

// Lays out one swarm for each category, side by side in the width. If they don't fit, all the dots
// shrink together. If they still don't fit at min_scale, markers count the ones that are left over.
pub fn lay_out(observations: [Observation], width: F64, options: Options = Options {}) -> Layout
    fails Problem {
  // Every call comes to an end, and only the last check, for overlaps, can panic.
  claim terminates
  claim never panics except [dots_overlap]

  // No position is altered, and all the dots shrink together.
  claim if succeeds {
    every each in result.swarms { are_true_dots(each.dots, observations, result.scale) }
  }

  // Dots shrink as far as they may, and no farther, before any is withheld.
  claim if succeeds { options.min_scale <= result.scale <= 1.0 }
  claim if succeeds {
    every each in result.swarms { each.markers.is_empty() or result.scale == options.min_scale }
  }

  // They shrink only if they don't fit, and none is withheld if they all fit at min_scale.
  claim if succeeds and would_fit(result.swarms, observations, width, options, 1.0) {
    result.scale == 1.0 and every each in result.swarms { each.markers.is_empty() }
  }

  claim if succeeds and would_fit(result.swarms, observations, width, options, options.min_scale) {
    every each in result.swarms { each.markers.is_empty() }
  }

  // A category that fits in an equal share keeps all of its dots, however crowded the others are.
  claim if succeeds {
    every at, each in result.swarms {
      if fits_equal_share(result.swarms, at, observations, width, options) {
        each.markers.is_empty()
      }
    }
  }

  // An observation that's alone, and no wider than its band, is drawn.
  claim if succeeds {
    every each in result.swarms { each.withholds_no_outlier(observations, result.scale) }
  }

  // A marker lists its observations from the highest priority down.
  claim if succeeds {
    every each in result.swarms { each.has_ranked_markers(observations) }
  }

  // Each category has one swarm, which draws or counts each of its observations once, and no other.
  claim if succeeds { has_each_category_once(result.swarms, observations) }
  claim if succeeds {
    has_just_the_categories_given(result.swarms, observations, options.categories)
  }

  claim if succeeds {
    every each in result.swarms { each.accounts_for(observations) }
  }

  // A number that's out of range is always refused.
  claim if succeeds { input.is_valid(observations, width, options) }

  // Crowding is never a reason to fail.
  claim if input.is_valid(observations, width, options) { succeeds or fails :gaps_fill_width }

  // Nor is a gap, if the bands are left some width.
  spec gap_count = max(input.group(observations, options.categories).size - 1, 0)
  claim if input.is_valid(observations, width, options)
      and width - options.gap * F64(gap_count) > 0.0 {
    succeeds
  }

  // No two dots overlap by more than the tolerance times the scale, and none is off at infinity.
  // This holds because every call checks it at the end.
  claim if succeeds {
    identical(result.tolerance, options.tolerance * result.scale + width * 1e-9)
  }

  claim if succeeds {
    overlap.has_no_overlap(result.swarms.flat_map(each => each.dots), result.tolerance)
  }

  claim if succeeds {
    every dot in result.swarms.flat_map(each => each.dots) { dot.across.is_finite() }
  }

  input.check(observations, width, options)
  groups = input.group(observations, options.categories)
  room = width - options.gap * F64(max(groups.size - 1, 0))
  if room <= 0.0 { fail :gaps_fill_width }

  discs = groups.map(group => discs_of(observations, group.members))
  fit = fitting.fit(discs, room, options)
  widths = fit.shares.map(share => share.width)

  var swarms = List<Swarm>()
  for at, band in bands.side_by_side(widths, options.gap, width) {
    invariant swarms.size == at and every i in 0..at { swarms[i].category == groups[i].category }

    swarms.push(build_swarm(observations, groups[at], fit.shares[at], fit.scale, band))
  }

  prove identical(discs, swarms.map(each => discs_in(each.category, observations)))

  tolerance = options.tolerance * fit.scale + width * tolerance_per_width
  if not overlap.are_all_apart(swarms.flat_map(each => each.dots), tolerance) { dots_overlap() }

  Layout { swarms, scale: fit.scale, tolerance }
}

fn dots_overlap() -> never {
  panic("two dots overlap, which is a bug in the swarm package")
}

fn discs_of(observations: [Observation], members: [Size]) -> List<Disc> {
  proved require every index in members { index < observations.size }

  members.map(index => Disc {
    position: observations[index].position,
    radius: observations[index].radius,
    priority: observations[index].priority,
  })
}

fn disc_at(observation: Observation, scale: F64) -> Disc {
  Disc { position: observation.position, radius: observation.radius * scale }
}

fn build_swarm(
  observations: [Observation],
  group: input.Group,
  share: Share,
  scale: F64,
  band: Band,
) -> Swarm {
  proved require every index in group.members { index < observations.size }
  proved require input.are_members(group.members, group.category, observations)
  proved require share.packed.offsets.size == group.members.size
  proved require share.has_lane_if_needed()

  claim result.category == group.category and result.total() == group.members.size
  claim every index in 0..observations.size {
    result.times_shown(index) == group.members.count_of(index)
  }

  claim are_true_dots(result.dots, observations, scale)
  claim if share.packed.is_whole() { result.markers.is_empty() }
  claim result.withholds_no_outlier(observations, scale)
  claim result.has_ranked_markers(observations)

  packed = share.packed
  high_limit = share.lane?.low_edge(band) else band.high
  center_line = min(max(band.middle(), band.low - packed.low), high_limit - packed.high)

  // The packing keeps every dot out of the lane, but those that are alone may have the whole band.
  // They're in no other dot's way, so nothing else moves for them. Beside a lane of no width,
  // they had the whole band already.
  is_alone = if share.lane is some(lane) and lane.marker_radius > 0.0 {
    discs = group.members.map(index => disc_at(observations[index], scale))
    outliers.find_alone(discs, lane.width())
  } else {
    List.filled(group.members.size, false)
  }

  var dots = List<Dot>(), withheld = List<Size>()
  for at, index in group.members {
    invariant every i in 0..observations.size {
      dots.count(dot => dot.observation == i) + withheld.count_of(i)
        == group.members[..at].count_of(i)
    }

    invariant if packed.is_whole() { withheld.is_empty() }
    invariant every i in withheld {
      share.lane is some(lane) and may_be_withheld(i, observations, scale, band, lane.marker_radius)
    }

    Disc { position, radius, .. } = disc_at(observations[index], scale)

    // Rounding can leave the band a little wider or narrower than its share.
    fits_band = 2.0 * radius <= band.width() or 2.0 * radius <= share.width * rounding_slack
    if is_alone[at] and fits_band {
      across = center_line.clamp(band.low + radius, band.high - radius)
      dots.push(Dot { observation: index, position, across, radius })
    } else if packed.offsets[at] is some(offset) {
      dots.push(Dot { observation: index, position, across: center_line + offset, radius })
    } else {
      withheld.push(index)
    }
  }

  Swarm {
    category: group.category,
    band,
    center_line,
    outline: outline.around(dots),
    dots,
    markers: match share.lane {
      some(lane) => markers.gather(observations, withheld, lane.middle(band), lane.marker_radius)
      none => []
    },
  }
}

// The claims above are written in terms of these definitions, which are never compiled.

// Each dot has its observation's position, bit for bit, and its radius times the scale.
spec fn are_true_dots(dots: [Dot], observations: [Observation], scale: F64) -> Bool {
  every dot in dots {
    dot.observation < observations.size
      and identical(dot.position, observations[dot.observation].position)
      and identical(dot.radius, observations[dot.observation].radius * scale)
  }
}

// Only the swarms' categories are read, and not how they were laid out.
spec fn would_fit(
  swarms: [Swarm],
  observations: [Observation],
  width: F64,
  options: Options,
  scale: F64,
) -> Bool {
  categories = swarms.map(each => discs_in(each.category, observations))
  room = width - options.gap * F64(max(swarms.size - 1, 0))
  scaling.fits(categories, room, scale, options.tolerance)
}

spec fn fits_equal_share(
  swarms: [Swarm],
  at: Int,
  observations: [Observation],
  width: F64,
  options: Options,
) -> Bool {
  categories = swarms.map(each => discs_in(each.category, observations))
  room = width - options.gap * F64(max(swarms.size - 1, 0))
  overcrowding.is_quiet(categories, at, room, options)
}

spec fn discs_in(category: Str, observations: [Observation]) -> [Disc] {
  input.indexes_in(category, observations, observations.size).map(index => Disc {
    position: observations[index].position,
    radius: observations[index].radius,
    priority: observations[index].priority,
  })
}

spec fn has_each_category_once(swarms: [Swarm], observations: [Observation]) -> Bool {
  (every observation in observations {
    any each in swarms { each.category == observation.category }
  })
    and every i in 0..swarms.size {
      every j in 0..i { swarms[i].category != swarms[j].category }
    }
}

spec fn has_just_the_categories_given(
  swarms: [Swarm],
  observations: [Observation],
  listed: [Text],
) -> Bool {
  (every category in listed {
    any each in swarms { each.category == category }
  }) and every each in swarms { input.is_given(each.category, observations, listed) }
}

spec fn Swarm.accounts_for(self, observations: [Observation]) -> Bool {
  @total() == observations.count(observation => observation.category == @category)
    and every index, observation in observations {
      @times_shown(index) == if observation.category == @category { 1 } else { 0 }
    }
}

spec fn Swarm.withholds_no_outlier(self, observations: [Observation], scale: F64) -> Bool {
  every marker in @markers {
    every index in marker.observations {
      may_be_withheld(index, observations, scale, @band, marker.radius)
    }
  }
}

// Its dot is wider than the band, or another of its category is within a marker's diameter. Markers
// with no size are left out, since there's then no lane, and it's the packing that places the dot.
spec fn may_be_withheld(
  index: Int,
  observations: [Observation],
  scale: F64,
  band: Band,
  marker_radius: F64,
) -> Bool {
  own = observations.get(index) else return false
  not (marker_radius > 0.0 and 2.0 * (own.radius * scale) <= band.width())
    or any at, other in observations {
      at != index
        and other.category == own.category
        and outliers.clear_gap(disc_at(own, scale), disc_at(other, scale)) < 2.0 * marker_radius
    }
}

spec fn Swarm.has_ranked_markers(self, observations: [Observation]) -> Bool {
  every marker in @markers { markers.is_ranked(marker.observations, observations) }
}

spec fn Swarm.total(self) -> Int { @dots.size + @markers.sum(marker => marker.count()) }

spec fn Swarm.times_shown(self, index: Int) -> Int {
  @dots.count(dot => dot.observation == index)
    + @markers.sum(marker => marker.observations.count_of(index))
}
