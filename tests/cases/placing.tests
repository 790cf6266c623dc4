// Where dots go in a plot that has room for them.
import swarm { Dot, Options, lay_out }
import ../helpers { acrosses_of, observations_at, only_swarm, tied }

test "one category spreads out from the middle of the width" {
  group = only_swarm(lay_out(tied(3, position: 42.0), 100.0))
  expect group.center_line == 50.0
  expect group.dots == [
    Dot { observation: 0, position: 42.0, across: 50.0, radius: 5.0 },
    Dot { observation: 1, position: 42.0, across: 60.0, radius: 5.0 },
    Dot { observation: 2, position: 42.0, across: 40.0, radius: 5.0 },
  ]
}

test "the center line moves aside for a lopsided swarm that just fits" {
  expect lay_out(tied(2), 20.0).swarms[0].dots.map(dot => dot.across) == [5.0, 15.0]
}

test "a dot takes a place that it fits exactly" {
  observations = observations_at([0.0, 7.0, 7.0, 7.0, 14.0, 14.0, 14.0], 4.0)
  group = only_swarm(lay_out(observations, 100.0))
  expect group.dots[4..].map(dot => dot.across.round_to(6)) == [50.0, 42.0, 58.0]

  // The swarm is 27.9 wide.
  expect lay_out(observations, 28.0).scale == 1.0
  expect lay_out(observations, 28.0, Options { min_scale: 1.0 }).swarms[0].dots.size == 7
}

test "dots that just touch along the axis stay in single file" {
  layout = lay_out(observations_at([100.0, 106.6], 3.3), 6.6, Options { min_scale: 1.0 })
  expect layout.swarms[0].dots.map(dot => dot.across) == [3.3, 3.3]
}

test "a dot that's as near on both sides goes to the narrower one" {
  layout = lay_out(observations_at([0.0, 4.0, 4.0, 4.0, 8.0, 8.0], 5.0), 100.0)
  expect layout.swarms[0].dots.map(dot => dot.across.round())
    == [50.0, 59.0, 41.0, 69.0, 32.0, 22.0]
}

test "ties are drawn in one place if the width is so vast that rounding hides them" {
  layout = lay_out(tied(3), 1e18)
  expect layout.scale == 1.0 and layout.tolerance.is_near(1e9, 1e-6)
  expect acrosses_of(layout) == [5e17; 3]
}
