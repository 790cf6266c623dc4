// Times every mix of sizes below on every shape of data, with priorities and with none. It fails if
// priorities take over ten times as long, unless `is_excepted` excuses them.
import random
import swarm { Observation }
import ./timing { Comparison }

const count = 100_000

// The shapes run from a crowd to dots that are far apart.
type Shape = bell | ties | dense_line | loose_line | pairs

type Mix =
  | mostly_large
  | mostly_too_large
  | few_large
  | few_large_among_specks
  | three_sizes
  | log_normal
  | four_powers_of_ten
  | fifteen_powers_of_ten
  | growing
  | three_hundred_powers_of_ten

type Order = shuffled | largest_first | smallest_first | backward | few_chosen

fn position_of(shape: Shape, index: Int, edit rng: random.Rng) -> F64 {
  match shape {
    :bell => 150.0 * rng.normal()
    :ties => F64(rng.below(800))
    :dense_line => 0.1 * F64(index)
    :loose_line => 10.0 * F64(index)
    :pairs => 300.0 * F64(index / 2)
  }
}

fn radius_of(mix: Mix, index: Int, edit rng: random.Rng) -> F64 {
  match mix {
    :mostly_large => if rng.chance(0.6) { 100.0 } else { 0.1 }
    :mostly_too_large => if rng.chance(0.6) { 5000.0 } else { 0.2 }
    :few_large => if rng.chance(0.002) { 4.0 * F64(2.0).powi(rng.below(7)) } else { 2.0 }
    :few_large_among_specks => if rng.chance(0.002) { spread_over(7.0, edit rng) } else { 1e-5 }
    :three_sizes => [0.02, 1.0, 60.0][rng.below(3)]
    :log_normal => (2.0 * rng.normal()).exp()
    :four_powers_of_ten => spread_over(4.0, edit rng)
    :fifteen_powers_of_ten => spread_over(15.0, edit rng)
    :growing => 0.05 * F64(2000.0).pow(F64(index) / F64(count))
    :three_hundred_powers_of_ten => spread_over(300.0, edit rng)
  }
}

fn spread_over(powers_of_ten: F64, edit rng: random.Rng) -> F64 {
  250.0 * F64(0.1).pow(powers_of_ten * rng.float())
}

fn observations_of(shape: Shape, mix: Mix, order: Order) -> List<Observation> {
  var rng = random.new(1)
  List.filled_by(count, index => {
    (position, radius) = (position_of(shape, index, edit rng), radius_of(mix, index, edit rng))
    priority = match order {
      :shuffled => rng.float()
      :largest_first => radius
      :smallest_first => -radius
      :backward => position
      :few_chosen => if rng.chance(0.001) { 1.0 } else { 0.0 }
    }

    Observation { position, radius, priority }
  })
}

// README.md excuses priorities that make the dots shrink, and putting the smallest first if that
// draws far more. It also excuses that order for radii over 15 or more powers of ten, but the ones
// here don't need that, so they're held to the limit.
fn is_excepted(order: Order, found: Comparison) -> Bool {
  Comparison { layout, plain, .. } = found
  (plain.scale == 1.0 and layout.scale < 1.0)
    or (order is :smallest_first and layout.swarms[0].dots.size > 10 * plain.swarms[0].dots.size)
}

fn passes(order: Order, found: Comparison) -> Bool { found.is_quick() or is_excepted(order, found) }

fn main() {
  var slow = List<Text>()
  for shape in Shape.all {
    for mix in Mix.all {
      // Each mix gets each order once.
      order = Order.all[(Int(shape) + Int(mix)) % Order.all.size]
      for width in [400.0, 1200.0] {
        name = "{shape}, {mix}, {order}, {width} wide"
        observations = observations_of(shape, mix, order)
        best = timing.compare(name, observations, width, found => passes(order, found))
        if not passes(order, best) { slow.push(name) }
      }
    }
  }

  for name in slow { Console.print("TOO SLOW: {name}") }
  if not slow.is_empty() { panic("some plots took over ten times as long") }
}
