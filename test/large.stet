// Lays out large plots, prints how long each took, and checks that no observation went missing.
import random
import swarm { Observation, Options }

type Shape = bell | ratings | mixed_radii

fn observations_of(
  shape: Shape,
  count: Size,
  category_count: Int,
  radius: F64,
) -> List<Observation> {
  var rng = random.new(1)
  List.filled_by(count, _ => Observation {
    position: if shape is :ratings { 200.0 * F64(rng.below(5)) } else { 150.0 * rng.normal() },
    radius: if shape is :mixed_radii { radius * rng.normal().exp() } else { radius },
    category: "{rng.below(category_count)}",
  })
}

fn run(shape: Shape, count: Size, category_count: Int, radius: F64) {
  observations = observations_of(shape, count, category_count, radius)
  start = Clock.monotonic()
  layout = swarm.lay_out(observations, 1200.0, Options { min_scale: 0.25 })
  elapsed = Clock.monotonic() - start

  drawn = layout.swarms.sum(each => each.dots.size)
  counted = layout.swarms.sum(each => each.markers.sum(marker => marker.count()))
  if drawn + counted != count { panic("{drawn} drawn and {counted} counted, out of {count}") }
  Console.print(
    "{shape}, {count} in {category_count}: {drawn} drawn at {layout.scale.to_fixed(3)}, {elapsed}"
  )
}

// One listed category is empty, so the others have to give up the whole of the least width.
fn run_labeled(count: Size, category_count: Int, radius: F64, min_band_width: F64) {
  observations = observations_of(:bell, count, category_count, radius)
  options = Options { categories: ["empty"], min_scale: 0.25, min_band_width }
  start = Clock.monotonic()
  layout = swarm.lay_out(observations, 1200.0, options)
  elapsed = Clock.monotonic() - start

  narrowest = layout.swarms.map(each => each.band.width()).min() else panic("there are bands")
  if not narrowest.is_near(min_band_width, 1e-6) { panic("a band is {narrowest} wide") }
  Console.print("labeled, {count} in {category_count}: scale {layout.scale.to_fixed(3)}, {elapsed}")
}

fn main() {
  for shape in Shape.all {
    run(shape, 10_000, 4, 4.0)
    run(shape, 100_000, 4, 2.0)
    run(shape, 1_000_000, 4, 4.0)
  }

  run(:bell, 100_000, 1, 2.0)
  run(:bell, 100_000, 50_000, 2.0)

  run_labeled(100_000, 4, 2.0, 200.0)
  run_labeled(1_000_000, 4, 4.0, 200.0)
  run_labeled(1_000_000, 50_000, 2.0, 0.02)
  run_labeled(100_000, 50_000, 0.01, 0.02)
}
