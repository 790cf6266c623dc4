// Times large plots in which every observation has a priority of its own, against the same plots
// with none, and checks that the highest priorities stay in view.
import swarm { Layout, Observation }
import ../bench/hard_plots { run_long_axis, run_two_sizes }
import ../bench/timing { check_quick }

fn run(name: Str, observations: [Observation]) -> Layout {
  check_quick(name, observations, 600.0).layout
}

fn check_highest_drawn(observations: [Observation], layout: Layout) {
  if layout.scale != 0.5 { panic("the scale is {layout.scale}") }
  drawn = layout.swarms[0].dots.count(dot => observations[dot.observation].priority >= 99_000.0)
  if drawn != 1000 { panic("only {drawn} of the 1,000 highest are drawn") }
}

fn main() {
  crowd = List.filled_by(100_000, i => Observation {
    position: F64(i % 8000) / 10.0,
    radius: 3.0,
    priority: F64(7919 * i % 100_000),
  })

  check_highest_drawn(crowd, run("a crowd", crowd))

  with_outlier = crowd + [Observation { position: 5000.0, radius: 400.0, priority: -1.0 }]
  layout = run("a large outlier", with_outlier)
  check_highest_drawn(with_outlier, layout)
  if layout.swarms[0].dots.last()?.observation != 100_000 { panic("the outlier isn't drawn") }

  // These come first, last and in between, and some are wider than the plot.
  large = List.filled_by(21, i => Observation {
    position: 40.0 * F64(i),
    radius: 30.0 * F64(1.2).powi(i),
    priority: 5500.0 * F64(i * 8 % 21) - 0.5,
  })

  _ = run("large dots in the crowd", crowd + large)

  // Dots of no size always have a place, so there's no limit to how many are drawn at one value.
  ties = List.filled_by(crowd.size, i => Observation {
    ..crowd[i],
    position: 100.0 * F64(i % 5),
    radius: 3.0 * F64(i % 2),
  })

  _ = run("ties, half of them specks", ties)

  drawn = run_two_sizes(100_000, 100.0, 0.1)
  if drawn != (40_079, 40_106) { panic("{drawn} dots are drawn") }

  // Each large dot covers a few hundred small ones, all of which are placed before it.
  small_first = List.filled_by(100_000, i => {
    radius = if i % 5 < 3 { 100.0 } else { 0.1 }
    Observation { position: 0.1 * F64(i), radius, priority: -radius }
  })

  _ = check_quick("two sizes, the smallest first", small_first, 400.0)

  run_long_axis(100_000)
}
