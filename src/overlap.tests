fn dots_of(circles: [(F64, F64, F64)]) -> List<Dot> {
  List.filled_by(circles.size, observation => {
    (position, across, radius) = circles[observation]
    Dot { observation, position, across, radius }
  })
}

test "dots may touch, or overlap by the tolerance, but no more" {
  expect are_all_apart(dots_of([(0.0, 0.0, 2.0), (3.0, 4.0, 3.0)]), 0.0)
  expect are_all_apart(dots_of([(0.0, 0.0, 3.0), (3.0, 4.0, 3.0)]), 1.0)
  expect not are_all_apart(dots_of([(0.0, 0.0, 3.0), (3.0, 4.0, 3.0)]), 0.99)
}

test "a dot that's nowhere doesn't pass" {
  expect not are_all_apart(dots_of([(0.0, 0.0, 1.0), (F64.nan(), 9.0, 1.0)]), 0.0)
  expect not are_all_apart(dots_of([(0.0, 0.0, 1.0), (0.0, F64.nan(), 1.0)]), 0.0)
  expect not are_all_apart(dots_of([(0.0, 0.0, 1.0), (0.0, F64.infinity(), 1.0)]), 0.0)
}

test "a large dot is checked against a small one, past others, on either side" {
  side = each(-1.0, 1.0)
  between = [(0.0, 0.0, 10.0), (side, 50.0, 0.1), (5.0 * side, 50.0, 0.1)]
  expect are_all_apart(dots_of(between[..] + [(11.0 * side, 0.0, 1.0)]), 0.0)
  expect not are_all_apart(dots_of(between[..] + [(10.9 * side, 0.0, 1.0)]), 0.0)
}

test "dots are checked at positions too large for their radii to register" {
  expect not are_all_apart(dots_of([(1e30, 0.0, 1.0), (1e30, 1.9, 1.0)]), 0.0)
}

test "the overlap check agrees with exact arithmetic" (circles: List<(u8, u8, u8)>, depth: u8) {
  small = circles.map(((x, y, radius)) => (Int(x % 64), Int(y % 64), Int(radius % 16)))
  tolerance = Int(depth % 4)
  var expected = true
  for at, a in small {
    for b in small[..at] {
      reach = max(a.2 + b.2 - tolerance, 0)
      if (a.0 - b.0).pow(2) + (a.1 - b.1).pow(2) < reach.pow(2) { expected = false }
    }
  }

  dots = dots_of(small.map(((x, y, radius)) => (F64(x), F64(y), F64(radius))))
  expect are_all_apart(dots, F64(tolerance)) == expected
}
