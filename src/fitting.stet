// Finds how large the dots can be, and packs every category at that size.

import ./packing { Disc, Packing }

// The search stops when the scale that fits is within half a percent of one that doesn't.
const scale_precision = 1.005

// That takes this many rounds from the smallest scale that a float can hold.
const most_rounds = 18

// A swarm that fits exactly, such as three dots of radius 0.1 in a width of 0.6, may seem too wide
// after rounding. This factor forgives that, and stays far inside the layout's tolerance.
const rounding_slack = 1.0 + 1e-12

// There's a packing for each category.
pub data Fit { scale: F64, packings: List<Packing> }

// Returns the largest scale that it finds at which every dot has a place, or none if they don't fit
// even at min_scale. A smaller scale nearly always needs less room, so it searches by halves.
pub fn largest(categories: [List<Disc>], room: F64, min_scale: F64, tolerance: F64) -> Fit? {
  if at_scale(categories, room, 1.0, tolerance) is some(full_size) { return full_size }

  var best = try at_scale(categories, room, min_scale, tolerance), too_large = 1.0
  for _ in 0..most_rounds {
    scale = best.scale.sqrt() * too_large.sqrt()
    if too_large <= best.scale * scale_precision or not (best.scale < scale < too_large) { break }
    match at_scale(categories, room, scale, tolerance) {
      some(fit) => best = fit
      none => too_large = scale
    }
  }

  best
}

fn at_scale(categories: [List<Disc>], room: F64, scale: F64, tolerance: F64) -> Fit? {
  var packings = List<Packing>(), used = 0.0
  for discs in categories {
    packed = try packing.pack_all(scaled(discs, scale), room * rounding_slack, tolerance)
    used += packed.width()
    if used > room * rounding_slack * rounding_slack { return none }
    packings.push(packed)
  }

  Fit { scale, packings }
}

fn scaled(discs: [Disc], scale: F64) -> List<Disc> {
  discs.map(disc => Disc { position: disc.position, radius: disc.radius * scale })
}
