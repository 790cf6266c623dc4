// Times two plots on which priorities are easily made slow, at any number of observations.
import swarm { Observation }
import ./timing { Comparison, check_quick }

// Returns how many dots are drawn with priorities, and how many with none.
pub fn run_two_sizes(count: Size, large: F64, small: F64) -> (Int, Int) {
  observations = List.filled_by(count, i => Observation {
    position: 800.0 * F64(i) / F64(count),
    radius: if i % 5 < 3 { large } else { small },
    priority: F64(7919 * i % count),
  })

  Comparison { layout, plain, .. } = check_quick("{count} of two sizes", observations, 1200.0)
  if layout.scale != 0.5 or plain.scale != 0.5 { panic("the scale isn't 0.5") }
  (layout.swarms[0].dots.size, plain.swarms[0].dots.size)
}

pub fn run_long_axis(count: Size) {
  period = count / 250
  observations = List.filled_by(count, i => Observation {
    position: 300.0 * F64(i),
    radius: if i % period == 0 { 4.0 * F64(2.0).powi(i / period % 7) } else { 2.0 },
    priority: F64(7919 * i % count),
  })

  Comparison { layout, plain, .. } = check_quick("{count} along a long axis", observations, 400.0)
  group = layout.swarms[0]
  if layout != plain { panic("the priorities changed the layout") }
  if not layout.scale.is_near(0.7795, 1e-4) { panic("the scale is {layout.scale}") }
  if group.dots.count(dot => dot.across == group.center_line) != count {
    panic("not every dot is on the center line")
  }
}
