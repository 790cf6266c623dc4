// Tries the three uses of priority that README.md shows.
import random
import swarm { Observation }

fn rounded_values(count: Size) -> List<Observation> {
  var rng = random.new(1)
  List.filled_by(count, _ => Observation {
    position: 10.0 * (2.0 * rng.normal()).round(),
    radius: 4.0,
  })
}

test "a few observations stay in view, though they're listed last in a crowd" {
  var observations = rounded_values(3520)
  chosen: List<Size> = [3500, 3510, 3519]
  before = swarm.lay_out(observations, 300.0).swarms[0].dots.map(dot => dot.observation)
  expect not chosen.all(index => before.has(index))

  for index in chosen { observations[index].priority = 1.0 }
  drawn = swarm.lay_out(observations, 300.0).swarms[0].dots.map(dot => dot.observation)
  expect chosen.all(index => drawn.has(index))
}

test "the largest dot is in the middle, though smaller ones start before it" {
  circles = [(0.0, 3.0), (5.0, 4.0), (9.0, 6.0)]
  var observations = circles.map(((position, radius)) => Observation { position, radius })
  expect swarm.lay_out(observations, 100.0).swarms[0].dots[2].across != 50.0

  for edit each in observations { each.priority = each.radius }
  expect swarm.lay_out(observations, 100.0).swarms[0].dots[2].across == 50.0
}

test "random priorities draw about as many from each of two like groups" {
  var observations = rounded_values(600) + rounded_values(600)
  before = swarm.lay_out(observations, 300.0).swarms[0].dots
  expect before.count(dot => dot.observation < 600)
    > 2 * before.count(dot => dot.observation >= 600)

  var rng = random.new(each(1..=5))
  for edit each in observations { each.priority = rng.float() }
  dots = swarm.lay_out(observations, 300.0).swarms[0].dots
  expect (F64(dots.count(dot => dot.observation < 600)) / F64(dots.size)).is_near(0.5, 0.05)
}
