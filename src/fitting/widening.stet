// Applies min_band_width to a plot that withholds nothing, which may shrink its dots further.

import ../../swarm { Options }
import ../bands
import ../geometry { Disc }
import ../rounding { rounding_slack }
import ./scaling { fit_at_scale, largest_fit_from, pack_at }
import ./sharing { Fit, Share }

// Widens the narrow bands of a fit in which every dot has a place, and withholds none to do so.
internal fn fit_with_min_band_width(
  categories: [List<Disc>],
  found: Fit,
  room: F64,
  options: Options,
) -> Fit {
  require found.shares.size == categories.size
  proved require found.covers(categories) and found.is_whole() and options.min_scale <= found.scale

  claim result.shares.size == categories.size
  claim result.covers(categories) and result.is_whole()
  claim options.min_scale <= result.scale <= found.scale
  claim if found.scale == 1.0 { result.scale == 1.0 }

  asked = bands.widen(found.widths(), options.min_band_width, room)
  if fit_in_bands(categories, found, asked, options.tolerance) is some(moved) { return moved }

  resized = smaller_fit_for(asked, categories, found.scale, room, options) else found
  if bands.are_in_order(asked, resized.needs())
      and fit_in_bands(categories, resized, asked, options.tolerance) is some(moved) {
    return moved
  }

  // Those bands would cost dots, or give a busier swarm less.
  widths = bands.widen_from_spare(resized.widths(), resized.needs(), options.min_band_width, room)
  shares = List.filled_by(widths.size, at => Share { ..resized.shares[at], width: widths[at] })
  Fit { scale: resized.scale, shares }
}

// Shrinks the dots further, until no swarm needs more than its width or they reach min_scale.
// Returns none for dots that fit at full size, which never shrink.
fn smaller_fit_for(
  widths: [F64],
  categories: [List<Disc>],
  scale: F64,
  room: F64,
  options: Options,
) -> Fit? {
  require widths.size == categories.size
  proved require options.min_scale <= scale

  claim if result is some(found) { found.shares.size == categories.size }
  claim if result is some(found) { found.covers(categories) and found.is_whole() }
  claim if result is some(found) { options.min_scale <= found.scale <= scale and scale != 1.0 }

  if scale == 1.0 { return none }

  smallest = try fit_at_scale(categories, room, options.min_scale, options.tolerance)
  largest_fit_from(
    categories,
    smallest,
    scale,
    room,
    options.tolerance,
    found => bands.are_needs_met(widths, found.needs()),
  )
}

// Moves the swarms to bands of these widths, or returns none if one can't even squeeze in.
fn fit_in_bands(categories: [List<Disc>], found: Fit, widths: [F64], tolerance: F64) -> Fit? {
  require found.shares.size == categories.size and widths.size == categories.size
  proved require found.covers(categories) and found.is_whole()

  claim if result is some(moved) { moved.shares.size == categories.size }
  claim if result is some(moved) { moved.covers(categories) }
  claim if result is some(moved) { moved.is_whole() and identical(moved.scale, found.scale) }

  var shares = List<Share>()
  for at, width in widths {
    if found.shares[at].packed.width() <= width * rounding_slack {
      shares.push(Share { packed: found.shares[at].packed, width })
    } else {
      shares.push(Share {
        packed: try pack_at(categories[at], width, found.scale, tolerance),
        width,
      })
    }
  }

  Fit { scale: found.scale, shares }
}
