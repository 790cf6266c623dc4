// Times every mix of sizes below on every shape of data, with priorities and with none. It fails if
// priorities take over ten times as long, unless one of the two exceptions in README.md applies.
import random
import swarm { Layout, Observation }

const count = 100_000

// The shapes run from a crowd to dots that are far apart.
type Shape = bell | ties | dense_line | loose_line | pairs

type Mix =
  | mostly_large
  | mostly_too_large
  | few_large
  | few_large_among_specks
  | three_sizes
  | log_normal
  | four_powers_of_ten
  | fifteen_powers_of_ten
  | growing
  | three_hundred_powers_of_ten

type Order = shuffled | largest_first | smallest_first | backward | few_chosen

fn position_of(shape: Shape, index: Int, edit rng: random.Rng) -> F64 {
  match shape {
    :bell => 150.0 * rng.normal()
    :ties => F64(rng.below(800))
    :dense_line => 0.1 * F64(index)
    :loose_line => 10.0 * F64(index)
    :pairs => 300.0 * F64(index / 2)
  }
}

fn radius_of(mix: Mix, index: Int, edit rng: random.Rng) -> F64 {
  match mix {
    :mostly_large => if rng.chance(0.6) { 100.0 } else { 0.1 }
    :mostly_too_large => if rng.chance(0.6) { 5000.0 } else { 0.2 }
    :few_large => if rng.chance(0.002) { 4.0 * F64(2.0).powi(rng.below(7)) } else { 2.0 }
    :few_large_among_specks => if rng.chance(0.002) { spread_over(7.0, edit rng) } else { 1e-5 }
    :three_sizes => [0.02, 1.0, 60.0][rng.below(3)]
    :log_normal => (2.0 * rng.normal()).exp()
    :four_powers_of_ten => spread_over(4.0, edit rng)
    :fifteen_powers_of_ten => spread_over(15.0, edit rng)
    :growing => 0.05 * F64(2000.0).pow(F64(index) / F64(count))
    :three_hundred_powers_of_ten => spread_over(300.0, edit rng)
  }
}

fn spread_over(powers_of_ten: F64, edit rng: random.Rng) -> F64 {
  250.0 * F64(0.1).pow(powers_of_ten * rng.float())
}

fn observations_of(shape: Shape, mix: Mix, order: Order) -> List<Observation> {
  var rng = random.new(1)
  List.filled_by(count, index => {
    (position, radius) = (position_of(shape, index, edit rng), radius_of(mix, index, edit rng))
    priority = match order {
      :shuffled => rng.float()
      :largest_first => radius
      :smallest_first => -radius
      :backward => position
      :few_chosen => if rng.chance(0.001) { 1.0 } else { 0.0 }
    }

    Observation { position, radius, priority }
  })
}

fn timed(observations: [Observation], width: F64) -> (Layout, Duration) {
  start = Clock.monotonic()
  layout = swarm.lay_out(observations, width)
  (layout, Clock.monotonic() - start)
}

// The priorities make the dots shrink, or draw far more of them.
fn is_excepted(layout: Layout, plain: Layout) -> Bool {
  (plain.scale == 1.0 and layout.scale < 1.0)
    or layout.swarms[0].dots.size > 10 * plain.swarms[0].dots.size
}

// Has up to three tries, since the machine may be busy.
fn is_quick(name: Str, observations: [Observation], width: F64) -> Bool {
  plain_observations = observations.map(each => Observation { ..each, priority: 0.0 })
  var best = 1h, plain_best = 1h
  for _ in 0..3 {
    (plain, plain_time) = timed(plain_observations, width)
    (layout, time) = timed(observations, width)
    (best, plain_best) = (min(best, time), min(plain_best, plain_time))
    Console.print("{name}: {time} with priorities, and {plain_time} with none")
    if best <= plain_best * 10 or is_excepted(layout, plain) { return true }
  }

  false
}

fn main() {
  var slow = List<Text>()
  for shape in Shape.all {
    for mix in Mix.all {
      // Each mix gets each order once.
      order = Order.all[(Int(shape) + Int(mix)) % Order.all.size]
      for width in [400.0, 1200.0] {
        name = "{shape}, {mix}, {order}, {width} wide"
        if not is_quick(name, observations_of(shape, mix, order), width) { slow.push(name) }
      }
    }
  }

  for name in slow { Console.print("TOO SLOW: {name}") }
  if not slow.is_empty() { panic("some plots took over ten times as long") }
}
