// Shares the width among swarms that don't fit even at min_scale.

import ../../swarm { Options }
import ../bands
import ../geometry { Disc, scaled }
import ../lanes { Lane }
import ../packing { Packing }
import ../rounding { rounding_slack }
import ./needs
import ./sharing { Fit, Share }

// A plot of fewer dots than this has time to measure swarms that are wider than its room.
const measuring_budget = 20_000.0

// Packs the dots at their smallest, and withholds those that their bands have no place for.
internal fn overcrowded_fit(categories: [List<Disc>], room: F64, options: Options) -> Fit {
  claim result.shares.size == categories.size
  claim result.covers(categories) and identical(result.scale, options.min_scale)
  claim every share in result.shares { share.has_lane_if_needed() }
  claim spares_the_quiet(result, categories, room, options)
  claim favors_the_busy(result, categories, room, options)
  claim has_wide_bands(result, room, options)

  limit = measuring_limit(categories.sum(discs => F64(discs.size)), room)
  spreads = categories.map(discs => spread_at_min_scale(discs, limit, options))
  wanted = needs_of(categories, spreads, limit, options)
  widths = bands.widen(bands.ration(wanted, room), options.min_band_width, room)

  var shares = List<Share>()
  for at, width in widths {
    invariant shares.size == at and every i in 0..at { identical(shares[i].width, widths[i]) }

    // Neither rationing nor widening leaves a quiet category less than it needs.
    prove if is_quiet(categories, at, room, options) {
      spreads[at] is some(packed) and 0.0 <= packed.width() <= width
    }

    prove if 0.0 <= width { width <= width * rounding_slack }
    if spreads[at] is some(packed) and packed.width() <= width * rounding_slack {
      shares.push(Share { packed, width })
    } else {
      // A crowd can be more than the need, so only the limit is sure for an unmeasured swarm.
      need_lower_bound = min(wanted[at], limit)
      shares.push(
        confined_share(scaled(categories[at], options.min_scale), need_lower_bound, width, options)
      )
    }
  }

  Fit { scale: options.min_scale, shares }
}

// Returns each swarm's need at min_scale. One with no spread was too wide to measure, so its crowd
// stands in for that.
fn needs_of(
  categories: [List<Disc>],
  spreads: [Packing?],
  limit: F64,
  options: Options,
) -> List<F64> {
  require spreads.size == categories.size

  claim result.size == spreads.size
  claim every i, a in spreads {
    every j, b in spreads {
      if a is none
          and b is none
          and crowd_at_min_scale(categories[i], options)
            <= crowd_at_min_scale(categories[j], options) {
        result[i] <= result[j]
      }
    }
  }

  claim every at, spread in spreads {
    if spread is none and 0.0 <= limit { limit <= result[at] }
  }

  claim every at, spread in spreads {
    if spread is some(packed) { identical(result[at], packed.width()) }
  }

  crowds = List.filled_by(spreads.size, at => {
    if spreads[at] is none { crowd_at_min_scale(categories[at], options) } else { F64.infinity() }
  })

  smallest = crowds.min() else limit
  prove every a in crowds {
    every b in crowds {
      if a <= b {
        needs.stand_in(a, smallest, limit) <= needs.stand_in(b, smallest, limit)
      }
    }
  } by {
    needs.keeps_order(a, b, smallest, limit)
  }

  List.filled_by(
    spreads.size,
    at => spreads[at]?.width() else needs.stand_in(crowds[at], smallest, limit),
  )
}

fn crowd_at_min_scale(discs: [Disc], options: Options) -> F64 {
  needs.crowd_of(scaled(discs, options.min_scale), tolerance_at_min_scale(options))
}

fn spread_at_min_scale(discs: [Disc], limit: F64, options: Options) -> Packing? {
  packing.spread(scaled(discs, options.min_scale), limit, tolerance_at_min_scale(options))
}

fn tolerance_at_min_scale(options: Options) -> F64 { options.tolerance * options.min_scale }

// Packing takes time in proportion to the number of dots and their swarm's width, so the fewer dots
// there are, the wider a swarm can be measured.
fn measuring_limit(count: F64, room: F64) -> F64 {
  claim if 0.0 <= count and 0.0 < room { room <= result }

  room * rounding_slack * max(measuring_budget / (count + 1.0), 1.0)
}

// Packs a swarm whose band is narrower than its need, with a lane for markers unless it squeezes
// in.
fn confined_share(discs: [Disc], need_lower_bound: F64, width: F64, options: Options) -> Share {
  claim result.packed.offsets.size == discs.size
  claim result.has_lane_if_needed()

  // Squeezing only evens out a lopsided swarm, so one that needs twice its band isn't worth a try.
  if need_lower_bound <= 2.0 * width
      and packing.pack_all(discs, width * rounding_slack, tolerance_at_min_scale(options))
        is some(packed) {
    return Share { packed, width }
  }

  lane = Lane(discs, width, options.marker_radius)
  Share {
    packed: packing.pack(discs, lane.room_beside(width), tolerance_at_min_scale(options)),
    width,
    lane,
  }
}

// The claims above are written in terms of these definitions, which are never compiled.

internal spec fn spares_the_quiet(
  fit: Fit,
  categories: [List<Disc>],
  room: F64,
  options: Options,
) -> Bool {
  every at, share in fit.shares {
    if is_quiet(categories, at, room, options) { share.packed.is_whole() }
  }
}

internal spec fn has_wide_bands(fit: Fit, room: F64, options: Options) -> Bool {
  every share in fit.shares {
    not bands.is_too_narrow(share.width, options.min_band_width, room, fit.shares.size)
  }
}

// A busier category's share is never narrower.
internal spec fn favors_the_busy(
  fit: Fit,
  categories: [List<Disc>],
  room: F64,
  options: Options,
) -> Bool {
  limit = measuring_limit(categories.sum(each => F64(each.size)), room)
  fit.shares.size == categories.size and every i, a in categories {
    every j, b in categories {
      if is_no_busier(a, b, limit, options) { not (fit.shares[j].width < fit.shares[i].width) }
    }
  }
}

// Measured swarms go by need, and the others come after them and go by crowd.
spec fn is_no_busier(a: [Disc], b: [Disc], limit: F64, options: Options) -> Bool {
  if a.size > Size.max_items() or b.size > Size.max_items() { return false }

  match (spread_at_min_scale(a, limit, options), spread_at_min_scale(b, limit, options)) {
    (some(of_a), some(of_b)) => of_a.width() <= of_b.width()
    (some(_), none) => true
    (none, some(_)) => false
    (none, none) => crowd_at_min_scale(a, options) <= crowd_at_min_scale(b, options)
  }
}

// At min_scale, the category's swarm is measured to need no more than an equal share of the room.
pub spec fn is_quiet(categories: [List<Disc>], at: Int, room: F64, options: Options) -> Bool {
  discs = categories.get(at) else return false
  if discs.size > Size.max_items() or not room.is_finite() { return false }

  limit = measuring_limit(categories.sum(each => F64(each.size)), room)
  spread_at_min_scale(discs, limit, options) is some(packed)
    and packed.width() <= room / F64(categories.size)
}
