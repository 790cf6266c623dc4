// Lays out swarm plots, in which every observation is a dot of its own.
//
// A `position` is along the value axis, and `across` is sideways, from 0 to the width. Draw either
// one as x. Every length is in the same unit, which is usually the pixel.

pub module

import ./src/bands
import ./src/fitting
import ./src/input
import ./src/packing { Disc, Packing }

pub data Observation { position: F64, radius: F64, category: Text = "" }

pub data Options {
  // These get the first bands, in this order, even if they have no observations. Other categories
  // follow in order of their first observations.
  categories: List<Text> = [],
  // The space between one band and the next.
  gap: F64 = 0.0,
  // How far the dots may shrink, as a fraction of their radii. At 1, they never do.
  min_scale: F64 = 0.5,
  // How deeply two dots may overlap. At 0, they just touch.
  tolerance: F64 = 0.0,
}

pub data Layout {
  swarms: List<Swarm>,
  // What every radius was multiplied by, from min_scale to 1.
  scale: F64,
  // No two dots overlap more deeply than this. It's the tolerance that was asked for, plus a
  // billionth of the width for rounding.
  tolerance: F64,
}

pub data Swarm {
  category: Text,
  band: Band,
  // Where a dot goes if nothing is in its way. It's as near the band's middle as the dots allow.
  center_line: F64,
  // These are in the order of the observations.
  dots: List<Dot>,
}

// A category's share of the width.
pub data Band { low: F64, high: F64 }

pub fn Band.width(self) -> F64 { @high - @low }
pub fn Band.middle(self) -> F64 { (@low + @high) / 2.0 }

// `observation` is an index into the observations that were laid out.
pub data Dot { observation: Size, position: F64, across: F64, radius: F64 }

// A case's number is the index of the observation.
pub type Problem =
  | bad_position(Size)
  | bad_radius(Size)
  | bad_width
  | bad_gap
  | bad_min_scale
  | bad_tolerance
  | gaps_fill_width
  | too_crowded

Problem is Shown {
  fn text(self) -> Text {
    match self {
      :bad_position(index) => "the position of observation {index} must be from -1e100 to 1e100"
      :bad_radius(index) => "the radius of observation {index} must be from 0 to 1e100"
      :bad_width => "the width must be from 1e-100 to 1e100"
      :bad_gap => "the gap must be from 0 to 1e100"
      :bad_min_scale => "min_scale must be above 0 and at most 1"
      :bad_tolerance => "the tolerance must be from 0 to 1e100"
      :gaps_fill_width => "the gaps between the bands take up the whole width"
      :too_crowded => "the dots don't fit in the width"
    }
  }
}

// Lays out one swarm for each category, side by side in the width.
pub fn lay_out(observations: [Observation], width: F64, options: Options = Options {}) -> Layout
    fails Problem {
  input.check(observations, width, options)
  groups = input.group(observations, options.categories)
  room = width - options.gap * F64(max(groups.size - 1, 0))
  if room <= 0.0 { fail :gaps_fill_width }

  discs = groups.map(group => group.members.map(index => disc_of(observations[index])))
  fit = fitting.largest(discs, room, options.min_scale, options.tolerance) else fail :too_crowded
  widths = bands.share_spare(fit.packings.map(packed => packed.width()), room)

  var swarms = List<Swarm>()
  for at, band in bands.side_by_side(widths, options.gap, width) {
    swarms.push(build_swarm(observations, groups[at], fit.packings[at], fit.scale, band))
  }

  Layout { swarms, scale: fit.scale, tolerance: options.tolerance + width * 1e-9 }
}

fn disc_of(observation: Observation) -> Disc {
  Disc { position: observation.position, radius: observation.radius }
}

fn build_swarm(
  observations: [Observation],
  group: input.Group,
  packed: Packing,
  scale: F64,
  band: Band,
) -> Swarm {
  center_line = min(max(band.middle(), band.low - packed.low), band.high - packed.high)
  var dots = List<Dot>()
  for at, index in group.members {
    offset = packed.offsets[at] else continue
    dots.push(Dot {
      observation: index,
      position: observations[index].position,
      across: center_line + offset,
      radius: observations[index].radius * scale,
    })
  }

  Swarm { category: group.category, band, center_line, dots }
}
