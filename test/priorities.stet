// Times large plots in which every observation has a priority of its own, against the same plots
// with none, and checks that the highest priorities stay in view.
import swarm { Layout, Observation }

// Takes the best of three, since the machine may be busy.
fn timed(observations: [Observation], width: F64) -> (Layout, Duration) {
  var layout: Layout? = none, best = 1h
  for _ in 0..3 {
    start = Clock.monotonic()
    layout = swarm.lay_out(observations, width)
    best = min(best, Clock.monotonic() - start)
  }

  (layout else panic("it ran three times"), best)
}

// Returns the layouts with priorities and with none.
fn compare(name: Str, observations: [Observation], width: F64) -> (Layout, Layout) {
  (plain, plain_time) =
    timed(observations.map(each => Observation { ..each, priority: 0.0 }), width)
  (layout, time) = timed(observations, width)
  Console.print("{name}: {time} with priorities, and {plain_time} with none")
  if time > plain_time * 10 { panic("that's over ten times as long") }
  (layout, plain)
}

fn run(name: Str, observations: [Observation]) -> Layout { compare(name, observations, 600.0).0 }

// Returns how many dots are drawn with priorities, and how many with none.
fn run_two_sizes(count: Size, large: F64, small: F64) -> (Int, Int) {
  observations = List.filled_by(count, i => Observation {
    position: 800.0 * F64(i) / F64(count),
    radius: if i % 5 < 3 { large } else { small },
    priority: F64(7919 * i % count),
  })

  (layout, plain) = compare("{count} of two sizes", observations, 1200.0)
  if layout.scale != 0.5 or plain.scale != 0.5 { panic("the scale isn't 0.5") }
  (layout.swarms[0].dots.size, plain.swarms[0].dots.size)
}

fn run_long_axis(count: Size) {
  period = count / 250
  observations = List.filled_by(count, i => Observation {
    position: 300.0 * F64(i),
    radius: if i % period == 0 { 4.0 * F64(2.0).powi(i / period % 7) } else { 2.0 },
    priority: F64(7919 * i % count),
  })

  (layout, plain) = compare("{count} along a long axis", observations, 400.0)
  group = layout.swarms[0]
  if layout != plain { panic("the priorities changed the layout") }
  if not layout.scale.is_near(0.7795, 1e-4) { panic("the scale is {layout.scale}") }
  if group.dots.count(dot => dot.across == group.center_line) != count {
    panic("not every dot is on the center line")
  }
}

fn check_highest_drawn(observations: [Observation], layout: Layout) {
  if layout.scale != 0.5 { panic("the scale is {layout.scale}") }
  drawn = layout.swarms[0].dots.count(dot => observations[dot.observation].priority >= 99_000.0)
  if drawn != 1000 { panic("only {drawn} of the 1,000 highest are drawn") }
}

fn main() {
  // test/million.sh asks for these, which take a minute in a development build.
  if Env.args().first() is some("million") {
    _ = run_two_sizes(1_000_000, 40.0, 0.2)
    run_long_axis(1_000_000)
    return
  }

  crowd = List.filled_by(100_000, i => Observation {
    position: F64(i % 8000) / 10.0,
    radius: 3.0,
    priority: F64(7919 * i % 100_000),
  })

  check_highest_drawn(crowd, run("a crowd", crowd))

  with_outlier = crowd + [Observation { position: 5000.0, radius: 400.0, priority: -1.0 }]
  layout = run("a large outlier", with_outlier)
  check_highest_drawn(with_outlier, layout)
  if layout.swarms[0].dots.last()?.observation != 100_000 { panic("the outlier isn't drawn") }

  // These come first, last and in between, and some are wider than the plot.
  large = List.filled_by(21, i => Observation {
    position: 40.0 * F64(i),
    radius: 30.0 * F64(1.2).powi(i),
    priority: 5500.0 * F64(i * 8 % 21) - 0.5,
  })

  _ = run("large dots in the crowd", crowd + large)

  // Dots of no size always have a place, so there's no limit to how many are drawn at one value.
  ties = List.filled_by(crowd.size, i => Observation {
    ..crowd[i],
    position: 100.0 * F64(i % 5),
    radius: 3.0 * F64(i % 2),
  })

  _ = run("ties, half of them specks", ties)

  drawn = run_two_sizes(100_000, 100.0, 0.1)
  if drawn != (40_079, 40_106) { panic("{drawn} dots are drawn") }

  // Each large dot covers a few hundred small ones, all of which are placed before it.
  small_first = List.filled_by(100_000, i => {
    radius = if i % 5 < 3 { 100.0 } else { 0.1 }
    Observation { position: 0.1 * F64(i), radius, priority: -radius }
  })

  _ = compare("two sizes, the smallest first", small_first, 400.0)

  run_long_axis(100_000)
}
