// Which input is refused, and what the Problem says.
import swarm { Observation, Options, Problem, lay_out }
import ../helpers { bands_of, ranked, tied }

test "a number that can't be a length is refused, and named" {
  bad = each(F64.nan(), F64.infinity(), -F64.infinity(), 1e101, -1e101)
  expect lay_out(tied(2) + tied(1, position: bad), 100.0) fails :bad_position(2)
  expect lay_out(tied(1) + [Observation { position: 0.0, radius: bad }], 100.0) fails :bad_radius(1)
  expect lay_out([], bad) fails :bad_width
  expect lay_out([], 100.0, Options { marker_radius: bad }) fails :bad_marker_radius
  expect lay_out([], 100.0, Options { gap: bad }) fails :bad_gap
  expect lay_out([], 100.0, Options { tolerance: bad }) fails :bad_tolerance
}

test "only a position may be negative, and the width can't be 0" {
  expect lay_out(tied(1, position: -1.0), 100.0).swarms[0].dots[0].position == -1.0
  expect lay_out([Observation { position: 0.0, radius: -1.0 }], 100.0) fails :bad_radius(0)
  expect lay_out([], each(0.0, -1.0)) fails :bad_width
  expect lay_out([], 100.0, Options { gap: -1.0 }) fails :bad_gap
  expect lay_out([], 100.0, Options { tolerance: -1.0 }) fails :bad_tolerance
}

test "min_scale has to be a fraction" {
  options = Options { min_scale: each(0.0, -0.5, 1.01, F64.nan()) }
  expect lay_out([], 100.0, options) fails :bad_min_scale
}

test "a priority that's out of range is refused, and named" {
  bad = each(F64.nan(), F64.infinity(), -F64.infinity(), -2e100, 2e100)
  expect lay_out(tied(2) + [ranked(0.0, bad)], 100.0) fails :bad_priority(2)
  expect "{Problem.bad_priority(2)}".starts_with("the priority of observation 2 ")
}

test "a priority at either end of the range is accepted" {
  expect lay_out(tied(2) + [ranked(0.0, each(1e100, -1e100))], 100.0).swarms[0].dots.size == 3
}

test "a least width that's out of range is refused, and named" {
  options = Options { min_band_width: each(-1.0, F64.nan(), 1e101, F64.infinity()) }
  expect lay_out(tied(1), 100.0, options) fails :bad_min_band_width
  expect "{Problem.bad_min_band_width}" == "min_band_width must be from 0 to 1e100"
}

test "a least width at either end of the range is accepted, even with no categories" {
  options = Options { min_band_width: each(0.0, 1e100) }
  expect bands_of(lay_out(tied(1), 100.0, options)) == [(0.0, 100.0)]
  expect lay_out([], 100.0, options).swarms.is_empty()
}

test "gaps that leave no room are refused" {
  options = Options { categories: ["a", "b", "c"], gap: 50.0 }
  expect lay_out([], 100.0, options) fails :gaps_fill_width
}

// Returns what the Problem says, or none if the plot is laid out.
fn refusal_of(observations: [Observation], options: Options = Options {}) -> Text? {
  _ = lay_out(observations, 100.0, options) catch problem { return "{problem}" }
  none
}

test "a Problem says in words what's wrong" {
  expect refusal_of(tied(1) + [Observation { position: 0.0, radius: -1.0 }])
    == "the radius of observation 1 must be from 0 to 1e100"
  expect refusal_of(tied(1), Options { marker_radius: -1.0 })
    == "marker_radius must be from 0 to 1e100"
  expect refusal_of(tied(1, "a") + tied(1, "b"), Options { gap: 100.0 })
    == "the gaps between the bands take up the whole width"
}
