// Finds how large the dots can be and how wide each band is, and packs every category to suit.

import ../../swarm { Options }
import ../bands
import ../geometry { Disc }
import ./overcrowding { favors_the_busy, has_wide_bands, overcrowded_fit, spares_the_quiet }
import ./scaling { fits, largest_fit }
import ./sharing { Fit }
import ./widening { fit_with_min_band_width }

pub fn fit(categories: [List<Disc>], room: F64, options: Options) -> Fit {
  proved require 0.0 < options.min_scale <= 1.0

  // `covers` says this too, but proving a caller's index from that takes a search, which may fail
  // in a user's `stet add`. Each function that returns a Fit repeats this claim, so that it needs
  // no search either.
  claim result.shares.size == categories.size

  claim result.covers(categories)
  claim every share in result.shares { share.has_lane_if_needed() }
  claim options.min_scale <= result.scale <= 1.0
  claim result.scale == options.min_scale
    or every share in result.shares { share.packed.is_whole() }

  // Dots shrink only if they don't fit, and are withheld only if they don't fit at min_scale.
  claim if fits(categories, room, 1.0, options.tolerance) {
    result.scale == 1.0 and result.is_whole()
  }

  claim if fits(categories, room, options.min_scale, options.tolerance) { result.is_whole() }
  claim spares_the_quiet(result, categories, room, options)
  claim result.is_whole() or favors_the_busy(result, categories, room, options)
  claim result.is_whole() or has_wide_bands(result, room, options)

  found =
    largest_fit(categories, room, options) else return overcrowded_fit(categories, room, options)
  if bands.are_wide_enough(found.widths(), options.min_band_width, room) { return found }
  fit_with_min_band_width(categories, found, room, options)
}
