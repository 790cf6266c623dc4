fn alone_among(circles: [(F64, F64)], gap: F64) -> List<Bool> {
  find_alone(circles.map(((position, radius)) => Disc { position, radius }), gap)
}

test "a gap of exactly a marker's diameter is enough, whatever the rounding" {
  expect alone_among([(0.0, 5.0), (14.0, 5.0), (27.9, 5.0)], 4.0) == [true, false, false]
  expect alone_among([(0.1, 0.05), (0.3, 0.05)], 0.1) == [true, true]
}

test "a large disc is near others, past those in between, on either side" {
  side = each(-1.0, 1.0)
  circles = [
    (0.0, 50.0),
    (10.0 * side, 1.0),
    (30.0 * side, 1.0),
    (52.0 * side, 1.0),
    (70.0 * side, 1.0),
  ]
  expect alone_among(circles, 4.0) == [false, false, false, false, true]
}

test "the edge of a vast disc is where it is" {
  expect alone_among([(-1e17, 1e17), (4.0, 1.0), (10.0, 1.0)], 4.0) == [false, false, true]
}

// Far along the axis, rounding would move the discs' ends, or make them one point.
test "the discs that are alone agree with exact arithmetic" (
  cells: List<(u8, u8)>,
  size: u8,
  far: u8,
) {
  (origin, step) = [(0.0, 1), (1e16, 2), (1e17, 16), (1e30, 0)][far % 4]
  gap = 1 + Int(size % 16)
  small = cells.map(((position, radius)) => (step * Int(position), Int(radius % 24)))
  expected = List.filled_by(small.size, at => {
    (position, radius) = small[at]
    others = small[..at] + small[at + 1..]
    others.all(other => (position - other.0).abs() - radius - other.1 >= gap)
  })

  circles = small.map(((position, radius)) => (origin + F64(position), F64(radius)))
  expect alone_among(circles, F64(gap)) == expected
}
