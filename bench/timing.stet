// Times a plot with its priorities and with none, for the rule that they take at most ten times as
// long.
import swarm { Layout, Observation }

// The plain layout is the one with no priorities. Each time is the best of its tries.
pub data Comparison { layout: Layout, plain: Layout, time: Duration, plain_time: Duration }

pub fn Comparison.is_quick(self) -> Bool { @time <= @plain_time * 10 }

// Has three tries, since the machine may be busy, unless an earlier one will do.
pub fn compare(
  name: Str,
  observations: [Observation],
  width: F64,
  will_do: fn(Comparison) -> Bool,
) -> Comparison {
  plain_observations = observations.map(each => Observation { ..each, priority: 0.0 })
  (plain, plain_time) = timed(plain_observations, width)
  (layout, time) = timed(observations, width)

  var best = Comparison { layout, plain, time, plain_time }
  for _ in 2..=3 {
    if will_do(best) { break }
    best.plain_time = min(best.plain_time, timed(plain_observations, width).1)
    best.time = min(best.time, timed(observations, width).1)
  }

  Console.print("{name}: {best.time} with priorities, and {best.plain_time} with none")
  best
}

// Takes the best of all three tries, and allows no exception to the rule.
pub fn check_quick(name: Str, observations: [Observation], width: F64) -> Comparison {
  best = compare(name, observations, width, _ => false)
  if not best.is_quick() { panic("that's over ten times as long") }
  best
}

fn timed(observations: [Observation], width: F64) -> (Layout, Duration) {
  start = Clock.monotonic()
  layout = swarm.lay_out(observations, width)
  (layout, Clock.monotonic() - start)
}
