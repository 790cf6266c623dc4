// Searches for the largest scale at which every dot has a place.

import ../../swarm { Options }
import ../bands
import ../geometry { Disc, scaled }
import ../packing { Packing }
import ../rounding { rounding_slack }
import ./sharing { Fit, Share }

// The search stops when the scale that fits is within half a percent of one that doesn't.
const scale_precision = 1.005

// That takes this many rounds from the smallest scale that a float can hold.
const most_rounds = 18

// Returns none if the dots don't fit even at min_scale.
internal fn largest_fit(categories: [List<Disc>], room: F64, options: Options) -> Fit? {
  require options.min_scale <= 1.0

  claim if result is some(found) { found.shares.size == categories.size }
  claim if result is some(found) { found.covers(categories) }
  claim if result is some(found) { found.is_whole() and options.min_scale <= found.scale <= 1.0 }
  claim if fits(categories, room, 1.0, options.tolerance) {
    result is some(found) and found.scale == 1.0
  }

  claim if fits(categories, room, options.min_scale, options.tolerance) { result is not none }

  if fit_at_scale(categories, room, 1.0, options.tolerance) is some(full_size) { return full_size }

  smallest = try fit_at_scale(categories, room, options.min_scale, options.tolerance)
  largest_fit_from(categories, smallest, 1.0, room, options.tolerance, _ => true)
}

// Returns the largest fit that it finds which will do, or else the smallest. A smaller scale nearly
// always needs less room, so it searches by halves.
internal fn largest_fit_from(
  categories: [List<Disc>],
  take smallest: Fit,
  top_scale: F64,
  room: F64,
  tolerance: F64,
  will_do: fn(Fit) -> Bool,
) -> Fit {
  require smallest.shares.size == categories.size
  proved require smallest.covers(categories) and smallest.is_whole() and smallest.scale <= top_scale

  claim result.shares.size == categories.size
  claim result.covers(categories) and result.is_whole()
  claim smallest.scale <= result.scale <= top_scale

  var best = smallest, too_large = top_scale
  for _ in 0..most_rounds {
    invariant best.is_whole() and (old smallest).scale <= best.scale <= too_large <= top_scale

    scale = best.scale.sqrt() * too_large.sqrt()
    if too_large <= best.scale * scale_precision or not (best.scale < scale < too_large) { break }
    match fit_at_scale(categories, room, scale, tolerance) {
      some(larger) if will_do(larger) => best = larger
      else => too_large = scale
    }
  }

  best
}

internal fn fit_at_scale(categories: [List<Disc>], room: F64, scale: F64, tolerance: F64) -> Fit? {
  claim if result is some(found) { found.shares.size == categories.size }
  claim if result is some(found) { found.covers(categories) }
  claim if result is some(found) { found.is_whole() and identical(found.scale, scale) }
  claim if fits(categories, room, scale, tolerance) { result is not none }

  var packings = List<Packing>(), used = 0.0
  for at, discs in categories {
    invariant packings.size == at
    invariant every i in 0..at { packings[i].offsets.size == categories[i].size }

    invariant identical(used, width_of(categories[..at], room, scale, tolerance))

    packed = try pack_at(discs, room, scale, tolerance)
    used += packed.width()
    prove identical(used, width_of(categories[..at + 1], room, scale, tolerance))
    proof first_few_fit(categories, at + 1, room, scale, tolerance)
    proof first_few_fit(categories, 0, room, scale, tolerance)
    prove if 0.0 <= room {
      room <= room * rounding_slack <= room * rounding_slack * rounding_slack
    }

    if used > room * rounding_slack * rounding_slack { return none }
    packings.push(packed)
  }

  widths = bands.share_spare(packings.map(packed => packed.width()), room)
  shares = List.filled_by(packings.size, i => Share { packed: packings[i], width: widths[i] })
  Fit { scale, shares }
}

// The tolerance is for dots at full size, and shrinks with them.
internal fn pack_at(discs: [Disc], room: F64, scale: F64, tolerance: F64) -> Packing? {
  packing.pack_all(scaled(discs, scale), room * rounding_slack, tolerance * scale)
}

// The claims above are written in terms of these definitions, which are never compiled.

// The packing can place every category's discs at this scale, and the swarms add up to no more than
// the room.
pub spec fn fits(categories: [List<Disc>], room: F64, scale: F64, tolerance: F64) -> Bool {
  (every discs in categories { packed_width(discs, room, scale, tolerance) is not none })
    and width_of(categories, room, scale, tolerance) <= room
}

spec fn width_of(categories: [List<Disc>], room: F64, scale: F64, tolerance: F64) -> F64 {
  categories.sum(discs => packed_width(discs, room, scale, tolerance) else 0.0)
}

spec fn packed_width(discs: [Disc], room: F64, scale: F64, tolerance: F64) -> F64? {
  if discs.size > Size.max_items() { return none }
  (try pack_at(discs, room, scale, tolerance)).width()
}

// No swarm has a negative width, so the first few take no more than all of them.
proof fn first_few_fit(
  categories: [List<Disc>],
  count: Int,
  room: F64,
  scale: F64,
  tolerance: F64,
) {
  require 0 <= count <= categories.size
  decreases categories.size - count

  claim if width_of(categories, room, scale, tolerance) <= room {
    width_of(categories[..count], room, scale, tolerance) <= room
  }

  if count < categories.size {
    first_few_fit(categories, count + 1, room, scale, tolerance)
    spec width = packed_width(categories[count], room, scale, tolerance) else 0.0
    prove not (width < 0.0)
    prove identical(
      width_of(categories[..count + 1], room, scale, tolerance),
      width_of(categories[..count], room, scale, tolerance) + width,
    )
  }
}
