import random

test "needs and crowds keep their order, wherever measuring stops" (seed: Int) {
  var rng = random.new(seed), categories = List<List<Disc>>()
  for _ in 0..4 {
    (radius, blur) = (1.0 + 4.0 * rng.float(), 10.0 * rng.float().powi(3))
    categories.push(List.filled_by(rng.below(40), _ => Disc {
      position: blur * rng.normal(),
      radius,
    }))
  }

  options = Options { min_scale: 0.2 + 0.8 * rng.float(), tolerance: F64(rng.below(3)) }
  limit = 100.0 * rng.float().powi(2)
  found = needs_of(
    categories,
    categories.map(discs => spread_at_min_scale(discs, limit, options)),
    limit,
    options,
  )
  tolerance = options.tolerance * options.min_scale
  true_needs =
    categories.map(discs => packing.pack(scaled(discs, options.min_scale), 1e9, tolerance).width())
  crowds = categories.map(discs => needs.crowd_of(scaled(discs, options.min_scale), tolerance))
  for at, need in true_needs {
    expect if need <= limit { found[at] == need } else { found[at] >= limit }
    for other, other_need in true_needs {
      if other_need <= limit {
        if need > other_need { expect found[at] > found[other] }
      } else if need > limit {
        if crowds[at] == crowds[other] { expect found[at] == found[other] }
        if crowds[at] > crowds[other] + 1e-9 { expect found[at] > found[other] }
      }
    }
  }
}
