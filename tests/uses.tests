// Tries the three uses of priority that README.md shows, and the limits that it warns of.
import random
import swarm { Observation }
import ./helpers { marker_counts, only_swarm }

fn rounded_values(count: Size) -> List<Observation> {
  var rng = random.new(1)
  List.filled_by(count, _ => Observation {
    position: 10.0 * (2.0 * rng.normal()).round(),
    radius: 4.0,
  })
}

test "a few observations stay in view, though they're listed last in a crowd" {
  var observations = rounded_values(3520)
  chosen: List<Size> = [3500, 3510, 3519]
  before = swarm.lay_out(observations, 300.0).swarms[0].dots.map(dot => dot.observation)
  expect not chosen.all(index => before.has(index))

  for index in chosen { observations[index].priority = 1.0 }
  drawn = swarm.lay_out(observations, 300.0).swarms[0].dots.map(dot => dot.observation)
  expect chosen.all(index => drawn.has(index))
}

test "the largest dot is in the middle, though smaller ones start before it" {
  circles = [(0.0, 3.0), (5.0, 4.0), (9.0, 6.0)]
  var observations = circles.map(((position, radius)) => Observation { position, radius })
  expect swarm.lay_out(observations, 100.0).swarms[0].dots[2].across != 50.0

  for edit each in observations { each.priority = each.radius }
  expect swarm.lay_out(observations, 100.0).swarms[0].dots[2].across == 50.0
}

test "random priorities draw about as many from each of two like groups" {
  var observations = rounded_values(600) + rounded_values(600)
  before = swarm.lay_out(observations, 300.0).swarms[0].dots
  expect before.count(dot => dot.observation < 600)
    > 2 * before.count(dot => dot.observation >= 600)

  var rng = random.new(each(1..=5))
  for edit each in observations { each.priority = rng.float() }
  dots = swarm.lay_out(observations, 300.0).swarms[0].dots
  expect (F64(dots.count(dot => dot.observation < 600)) / F64(dots.size)).is_near(0.5, 0.05)
}

fn with_random_priorities(observations: [Observation], seed: Int) -> List<Observation> {
  var rng = random.new(seed)
  observations.map(each => Observation { ..each, priority: rng.float() })
}

fn rows_of(counts: [Size]) -> List<Observation> {
  var observations = List<Observation>()
  for at, count in counts {
    observations.grow_by(count, Observation { position: F64(at), radius: 5.0 })
  }

  observations
}

test "lower positions crowd out a commoner value, unless priorities are random" {
  observations = rows_of([40, 0, 1000])
  plain = only_swarm(swarm.lay_out(observations, 200.0))
  expect plain.dots.map(dot => dot.position) == [0.0; 36]
  expect marker_counts(plain) == [1004]

  dots = swarm.lay_out(with_random_priorities(observations, each(1..=5)), 200.0).swarms[0].dots
  expect dots.count(dot => dot.position == 2.0) >= 30
}

test "even whole numbers look like four clusters, unless priorities are random" {
  observations = rows_of([100; 20])
  plain = swarm.lay_out(observations, 200.0).swarms[0].dots
  expect plain.map(dot => dot.position) == List.filled_by(4 * 36, i => 5.0 * F64(i / 36))

  dots = swarm.lay_out(with_random_priorities(observations, each(1..=5)), 200.0).swarms[0].dots
  expect Set.of(dots.map(dot => dot.position.bits())).size >= 18
}

fn percent_large(observations: [Observation]) -> F64 {
  dots = swarm.lay_out(observations, 600.0).swarms[0].dots
  100.0 * F64(dots.count(dot => dot.radius == 3.0)) / F64(dots.size)
}

test "small dots crowd out large ones, and random priorities mend only part of that" {
  observations = List.filled_by(100_000, i => Observation {
    position: 0.008 * F64(i),
    radius: [2.0, 6.0][i % 2],
  })

  expect percent_large(observations).round() == 14.0
  expect percent_large(with_random_priorities(observations, 1)).is_near(30.0, 1.0)
}
