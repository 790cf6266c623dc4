// Finds how large the dots can be and how wide each band is, and packs every category to suit.

import ../swarm { Options }
import ./bands
import ./geometry { Disc }
import ./lanes { Lane }
import ./needs
import ./packing { Packing }
import ./rounding { rounding_slack }

// The search stops when the scale that fits is within half a percent of one that doesn't.
const scale_precision = 1.005

// That takes this many rounds from the smallest scale that a float can hold.
const most_rounds = 18

// A plot of fewer dots than this has time to measure swarms that are wider than its room.
const measuring_budget = 20_000.0

// There's a share for each category.
pub data Fit { scale: F64, shares: List<Share> }

fn Fit.widths(self) -> List<F64> {
  claim result.size == @shares.size

  @shares.map(share => share.width)
}

fn Fit.needs(self) -> List<F64> {
  claim result.size == @shares.size

  @shares.map(share => share.packed.width())
}

spec fn Fit.is_whole(self) -> Bool {
  every share in @shares { share.packed.is_whole() }
}

// Each category has a share, with an entry for each of its discs.
pub spec fn Fit.covers(self, categories: [List<Disc>]) -> Bool {
  @shares.size == categories.size
    and every at, share in @shares { share.packed.offsets.size == categories[at].size }
}

// The width includes any lane.
pub data Share { packed: Packing, width: F64, lane: Lane? = none }

pub spec fn Share.has_lane_if_needed(self) -> Bool { @packed.is_whole() or @lane is not none }

pub fn fit(categories: [List<Disc>], room: F64, options: Options) -> Fit {
  proved require 0.0 < options.min_scale <= 1.0

  // `covers` says this too, but proving a caller's index from that takes a search, which may fail
  // in a user's `stet add`. The helpers below repeat this claim so that it needs no search either.
  claim result.shares.size == categories.size

  claim result.covers(categories)
  claim every share in result.shares { share.has_lane_if_needed() }
  claim options.min_scale <= result.scale <= 1.0
  claim result.scale == options.min_scale
    or every share in result.shares { share.packed.is_whole() }

  // Dots shrink only if they don't fit, and are withheld only if they don't fit at min_scale.
  claim if fits(categories, room, 1.0, options.tolerance) {
    result.scale == 1.0 and result.is_whole()
  }

  claim if fits(categories, room, options.min_scale, options.tolerance) { result.is_whole() }
  claim result.spares_the_quiet(categories, room, options)
  claim result.is_whole() or result.favors_the_busy(categories, room, options)
  claim result.is_whole() or result.has_wide_bands(room, options)

  found =
    largest_fit(categories, room, options) else return overcrowded_fit(categories, room, options)
  if bands.are_wide_enough(found.widths(), options.min_band_width, room) { return found }
  fit_with_min_band_width(categories, found, room, options)
}

// Returns the largest scale that it finds at which every dot has a place, or none if they don't fit
// even at min_scale.
fn largest_fit(categories: [List<Disc>], room: F64, options: Options) -> Fit? {
  require options.min_scale <= 1.0

  claim if result is some(found) { found.shares.size == categories.size }
  claim if result is some(found) { found.covers(categories) }
  claim if result is some(found) { found.is_whole() and options.min_scale <= found.scale <= 1.0 }
  claim if fits(categories, room, 1.0, options.tolerance) {
    result is some(found) and found.scale == 1.0
  }

  claim if fits(categories, room, options.min_scale, options.tolerance) { result is not none }

  if fit_at_scale(categories, room, 1.0, options.tolerance) is some(full_size) { return full_size }

  smallest = try fit_at_scale(categories, room, options.min_scale, options.tolerance)
  largest_fit_from(categories, smallest, 1.0, room, options.tolerance, _ => true)
}

// Returns the largest fit that it finds which will do, or else the smallest. A smaller scale nearly
// always needs less room, so it searches by halves.
fn largest_fit_from(
  categories: [List<Disc>],
  take smallest: Fit,
  top_scale: F64,
  room: F64,
  tolerance: F64,
  will_do: fn(Fit) -> Bool,
) -> Fit {
  require smallest.shares.size == categories.size
  proved require smallest.covers(categories) and smallest.is_whole() and smallest.scale <= top_scale

  claim result.shares.size == categories.size
  claim result.covers(categories) and result.is_whole()
  claim smallest.scale <= result.scale <= top_scale

  var best = smallest, too_large = top_scale
  for _ in 0..most_rounds {
    invariant best.is_whole() and (old smallest).scale <= best.scale <= too_large <= top_scale

    scale = best.scale.sqrt() * too_large.sqrt()
    if too_large <= best.scale * scale_precision or not (best.scale < scale < too_large) { break }
    match fit_at_scale(categories, room, scale, tolerance) {
      some(larger) if will_do(larger) => best = larger
      else => too_large = scale
    }
  }

  best
}

fn fit_at_scale(categories: [List<Disc>], room: F64, scale: F64, tolerance: F64) -> Fit? {
  claim if result is some(found) { found.shares.size == categories.size }
  claim if result is some(found) { found.covers(categories) }
  claim if result is some(found) { found.is_whole() and identical(found.scale, scale) }
  claim if fits(categories, room, scale, tolerance) { result is not none }

  var packings = List<Packing>(), used = 0.0
  for at, discs in categories {
    invariant packings.size == at
    invariant every i in 0..at { packings[i].offsets.size == categories[i].size }

    invariant identical(used, width_of(categories[..at], room, scale, tolerance))

    packed = try pack_at(discs, room, scale, tolerance)
    used += packed.width()
    prove identical(used, width_of(categories[..at + 1], room, scale, tolerance))
    proof first_few_fit(categories, at + 1, room, scale, tolerance)
    proof first_few_fit(categories, 0, room, scale, tolerance)
    prove if 0.0 <= room {
      room <= room * rounding_slack <= room * rounding_slack * rounding_slack
    }

    if used > room * rounding_slack * rounding_slack { return none }
    packings.push(packed)
  }

  widths = bands.share_spare(packings.map(packed => packed.width()), room)
  shares = List.filled_by(packings.size, i => Share { packed: packings[i], width: widths[i] })
  Fit { scale, shares }
}

// Widens the narrow bands of a fit in which every dot has a place, and withholds none to do so.
fn fit_with_min_band_width(
  categories: [List<Disc>],
  found: Fit,
  room: F64,
  options: Options,
) -> Fit {
  require found.shares.size == categories.size
  proved require found.covers(categories) and found.is_whole() and options.min_scale <= found.scale

  claim result.shares.size == categories.size
  claim result.covers(categories) and result.is_whole()
  claim options.min_scale <= result.scale <= found.scale
  claim if found.scale == 1.0 { result.scale == 1.0 }

  asked = bands.widen(found.widths(), options.min_band_width, room)
  if fit_in_bands(categories, found, asked, options.tolerance) is some(moved) { return moved }

  resized = smaller_fit_for(asked, categories, found.scale, room, options) else found
  if bands.are_in_order(asked, resized.needs())
      and fit_in_bands(categories, resized, asked, options.tolerance) is some(moved) {
    return moved
  }

  // Those bands would cost dots, or give a busier swarm less.
  widths = bands.widen_from_spare(resized.widths(), resized.needs(), options.min_band_width, room)
  shares = List.filled_by(widths.size, at => Share { ..resized.shares[at], width: widths[at] })
  Fit { scale: resized.scale, shares }
}

// Shrinks the dots further, until no swarm needs more than its width or they reach min_scale.
// Returns none for dots that fit at full size, which never shrink.
fn smaller_fit_for(
  widths: [F64],
  categories: [List<Disc>],
  scale: F64,
  room: F64,
  options: Options,
) -> Fit? {
  require widths.size == categories.size
  proved require options.min_scale <= scale

  claim if result is some(found) { found.shares.size == categories.size }
  claim if result is some(found) { found.covers(categories) and found.is_whole() }
  claim if result is some(found) { options.min_scale <= found.scale <= scale and scale != 1.0 }

  if scale == 1.0 { return none }

  smallest = try fit_at_scale(categories, room, options.min_scale, options.tolerance)
  largest_fit_from(
    categories,
    smallest,
    scale,
    room,
    options.tolerance,
    found => bands.are_needs_met(widths, found.needs()),
  )
}

// Moves the swarms to bands of these widths, or returns none if one can't even squeeze in.
fn fit_in_bands(categories: [List<Disc>], found: Fit, widths: [F64], tolerance: F64) -> Fit? {
  require found.shares.size == categories.size and widths.size == categories.size
  proved require found.covers(categories) and found.is_whole()

  claim if result is some(moved) { moved.shares.size == categories.size }
  claim if result is some(moved) { moved.covers(categories) }
  claim if result is some(moved) { moved.is_whole() and identical(moved.scale, found.scale) }

  var shares = List<Share>()
  for at, width in widths {
    if found.shares[at].packed.width() <= width * rounding_slack {
      shares.push(Share { packed: found.shares[at].packed, width })
    } else {
      shares.push(Share {
        packed: try pack_at(categories[at], width, found.scale, tolerance),
        width,
      })
    }
  }

  Fit { scale: found.scale, shares }
}

// The tolerance is for dots at full size, and shrinks with them.
fn pack_at(discs: [Disc], room: F64, scale: F64, tolerance: F64) -> Packing? {
  packing.pack_all(scaled(discs, scale), room * rounding_slack, tolerance * scale)
}

// Packs the dots at their smallest, and withholds those that their bands have no place for.
fn overcrowded_fit(categories: [List<Disc>], room: F64, options: Options) -> Fit {
  claim result.shares.size == categories.size
  claim result.covers(categories) and identical(result.scale, options.min_scale)
  claim every share in result.shares { share.has_lane_if_needed() }
  claim result.spares_the_quiet(categories, room, options)
  claim result.favors_the_busy(categories, room, options)
  claim result.has_wide_bands(room, options)

  limit = measuring_limit(categories.sum(discs => F64(discs.size)), room)
  spreads = categories.map(discs => spread_at_min_scale(discs, limit, options))
  wanted = needs_of(categories, spreads, limit, options)
  widths = bands.widen(bands.ration(wanted, room), options.min_band_width, room)

  var shares = List<Share>()
  for at, width in widths {
    invariant shares.size == at and every i in 0..at { identical(shares[i].width, widths[i]) }

    // Neither rationing nor widening leaves a quiet category less than it needs.
    prove if is_quiet(categories, at, room, options) {
      spreads[at] is some(packed) and 0.0 <= packed.width() <= width
    }

    prove if 0.0 <= width { width <= width * rounding_slack }
    if spreads[at] is some(packed) and packed.width() <= width * rounding_slack {
      shares.push(Share { packed, width })
    } else {
      // A crowd can be more than the need, so only the limit is sure for an unmeasured swarm.
      need_lower_bound = min(wanted[at], limit)
      shares.push(
        confined_share(scaled(categories[at], options.min_scale), need_lower_bound, width, options)
      )
    }
  }

  Fit { scale: options.min_scale, shares }
}

// Returns each swarm's need at min_scale. One with no spread was too wide to measure, so its crowd
// stands in for that.
fn needs_of(
  categories: [List<Disc>],
  spreads: [Packing?],
  limit: F64,
  options: Options,
) -> List<F64> {
  require spreads.size == categories.size

  claim result.size == spreads.size
  claim every i, a in spreads {
    every j, b in spreads {
      if a is none
          and b is none
          and crowd_at_min_scale(categories[i], options)
            <= crowd_at_min_scale(categories[j], options) {
        result[i] <= result[j]
      }
    }
  }

  claim every at, spread in spreads {
    if spread is none and 0.0 <= limit { limit <= result[at] }
  }

  claim every at, spread in spreads {
    if spread is some(packed) { identical(result[at], packed.width()) }
  }

  crowds = List.filled_by(spreads.size, at => {
    if spreads[at] is none { crowd_at_min_scale(categories[at], options) } else { F64.infinity() }
  })

  smallest = crowds.min() else limit
  prove every a in crowds {
    every b in crowds {
      if a <= b {
        needs.stand_in(a, smallest, limit) <= needs.stand_in(b, smallest, limit)
      }
    }
  } by {
    needs.keeps_order(a, b, smallest, limit)
  }

  List.filled_by(
    spreads.size,
    at => spreads[at]?.width() else needs.stand_in(crowds[at], smallest, limit),
  )
}

fn crowd_at_min_scale(discs: [Disc], options: Options) -> F64 {
  needs.crowd_of(scaled(discs, options.min_scale), tolerance_at_min_scale(options))
}

fn spread_at_min_scale(discs: [Disc], limit: F64, options: Options) -> Packing? {
  packing.spread(scaled(discs, options.min_scale), limit, tolerance_at_min_scale(options))
}

fn tolerance_at_min_scale(options: Options) -> F64 { options.tolerance * options.min_scale }

// Packing takes time in proportion to the number of dots and their swarm's width, so the fewer dots
// there are, the wider a swarm can be measured.
fn measuring_limit(count: F64, room: F64) -> F64 {
  claim if 0.0 <= count and 0.0 < room { room <= result }

  room * rounding_slack * max(measuring_budget / (count + 1.0), 1.0)
}

// Packs a swarm whose band is narrower than its need, with a lane for markers unless it squeezes
// in.
fn confined_share(discs: [Disc], need_lower_bound: F64, width: F64, options: Options) -> Share {
  claim result.packed.offsets.size == discs.size
  claim result.has_lane_if_needed()

  // Squeezing only evens out a lopsided swarm, so one that needs twice its band isn't worth a try.
  if need_lower_bound <= 2.0 * width
      and packing.pack_all(discs, width * rounding_slack, tolerance_at_min_scale(options))
        is some(packed) {
    return Share { packed, width }
  }

  lane = Lane(discs, width, options.marker_radius)
  Share {
    packed: packing.pack(discs, lane.room_beside(width), tolerance_at_min_scale(options)),
    width,
    lane,
  }
}

fn scaled(discs: [Disc], scale: F64) -> List<Disc> {
  discs.map(disc => Disc { ..disc, radius: disc.radius * scale })
}

// The claims above are written in terms of these definitions, which are never compiled.

// The packing can place every category's discs at this scale, and the swarms add up to no more than
// the room.
pub spec fn fits(categories: [List<Disc>], room: F64, scale: F64, tolerance: F64) -> Bool {
  (every discs in categories { packed_width(discs, room, scale, tolerance) is not none })
    and width_of(categories, room, scale, tolerance) <= room
}

spec fn width_of(categories: [List<Disc>], room: F64, scale: F64, tolerance: F64) -> F64 {
  categories.sum(discs => packed_width(discs, room, scale, tolerance) else 0.0)
}

spec fn packed_width(discs: [Disc], room: F64, scale: F64, tolerance: F64) -> F64? {
  if discs.size > Size.max_items() { return none }
  (try pack_at(discs, room, scale, tolerance)).width()
}

spec fn Fit.spares_the_quiet(self, categories: [List<Disc>], room: F64, options: Options) -> Bool {
  every at, share in @shares {
    if is_quiet(categories, at, room, options) { share.packed.is_whole() }
  }
}

spec fn Fit.has_wide_bands(self, room: F64, options: Options) -> Bool {
  every share in @shares {
    not bands.is_too_narrow(share.width, options.min_band_width, room, @shares.size)
  }
}

// A busier category's share is never narrower.
spec fn Fit.favors_the_busy(self, categories: [List<Disc>], room: F64, options: Options) -> Bool {
  limit = measuring_limit(categories.sum(each => F64(each.size)), room)
  @shares.size == categories.size and every i, a in categories {
    every j, b in categories {
      if is_no_busier(a, b, limit, options) { not (@shares[j].width < @shares[i].width) }
    }
  }
}

// Measured swarms go by need, and the others come after them and go by crowd.
spec fn is_no_busier(a: [Disc], b: [Disc], limit: F64, options: Options) -> Bool {
  if a.size > Size.max_items() or b.size > Size.max_items() { return false }

  match (spread_at_min_scale(a, limit, options), spread_at_min_scale(b, limit, options)) {
    (some(of_a), some(of_b)) => of_a.width() <= of_b.width()
    (some(_), none) => true
    (none, some(_)) => false
    (none, none) => crowd_at_min_scale(a, options) <= crowd_at_min_scale(b, options)
  }
}

// At min_scale, the category's swarm is measured to need no more than an equal share of the room.
pub spec fn is_quiet(categories: [List<Disc>], at: Int, room: F64, options: Options) -> Bool {
  discs = categories.get(at) else return false
  if discs.size > Size.max_items() or not room.is_finite() { return false }

  limit = measuring_limit(categories.sum(each => F64(each.size)), room)
  spread_at_min_scale(discs, limit, options) is some(packed)
    and packed.width() <= room / F64(categories.size)
}

// No swarm has a negative width, so the first few take no more than all of them.
proof fn first_few_fit(
  categories: [List<Disc>],
  count: Int,
  room: F64,
  scale: F64,
  tolerance: F64,
) {
  require 0 <= count <= categories.size
  decreases categories.size - count

  claim if width_of(categories, room, scale, tolerance) <= room {
    width_of(categories[..count], room, scale, tolerance) <= room
  }

  if count < categories.size {
    first_few_fit(categories, count + 1, room, scale, tolerance)
    spec width = packed_width(categories[count], room, scale, tolerance) else 0.0
    prove not (width < 0.0)
    prove identical(
      width_of(categories[..count + 1], room, scale, tolerance),
      width_of(categories[..count], room, scale, tolerance) + width,
    )
  }
}
