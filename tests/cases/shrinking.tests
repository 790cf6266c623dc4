// When dots shrink and how far, and how the tolerance shrinks with them.
import swarm { Observation, Options, lay_out }
import ../helpers { marker_counts, tied }

test "dots keep their size if a wider band is enough" {
  expect lay_out(tied(1, "quiet") + tied(9, "busy"), 100.0).scale == 1.0
}

test "an exact fit isn't lost to rounding" (count: u8) {
  observations = List.filled(count, Observation { position: 0.3, radius: 0.1 })
  expect lay_out(observations, F64(max(count, 1)) / 5.0).scale == 1.0
}

test "all dots shrink together, and hardly more than they have to" {
  layout = lay_out(tied(1, "quiet") + tied(9, "busy"), 80.0)
  expect 0.796 <= layout.scale <= 0.8
  expect layout.swarms.all(group => group.dots.all(dot => dot.radius == 5.0 * layout.scale))
  expect layout.swarms.map(group => group.dots.size) == [1, 9]
}

test "dots shrink hardly more than they have to, however tiny min_scale is" {
  options = Options { min_scale: each(1e-3, 1e-300, 5e-324) }
  expect 0.0995 <= lay_out(tied(100), 100.0, options).scale <= 0.1
}

test "nothing is withheld if the dots fit at their smallest" {
  layout = lay_out(tied(20), 100.0)
  expect layout.scale == 0.5 and layout.swarms[0].dots.size == 20
}

test "the layout states its tolerance" {
  expect lay_out(tied(2), 1000.0, Options { tolerance: 0.5 }).tolerance.is_near(0.500001, 1e-12)
}

test "the tolerance shrinks with the dots" {
  options = Options { tolerance: 2.0 }
  expect lay_out(tied(3), 26.0, options).scale == 1.0

  layout = lay_out(tied(3), 21.0, options)
  expect 0.803 <= layout.scale <= 0.808 and layout.swarms[0].dots.size == 3
  expect layout.tolerance.is_near(2.0 * layout.scale + 0.000000021, 1e-15)
}

test "shrunken dots don't pile up within the tolerance" {
  observations = List.filled(10_000, Observation { position: 0.0, radius: 1.0 })
  layout = lay_out(observations, 100.0, Options { tolerance: 1.0 })
  expect layout.scale == 0.5 and layout.tolerance.is_near(0.5000001, 1e-15)

  row = layout.swarms[0].dots.map(dot => dot.across).sorted()
  expect row.size == 159
  for at in 1..row.size { expect (row[at] - row[at - 1]).is_near(0.5, 1e-9) }
  expect marker_counts(layout.swarms[0]) == [9841]
}
