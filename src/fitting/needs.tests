fn rows_at(positions: [F64], count: Size, radius: F64) -> List<Disc> {
  positions.flat_map(position => List.filled(count, Disc { position, radius }))
}

test "a row of ties is a crowd of its diameters, less the tolerance" {
  row = rows_at([each(7.0, 1e30)], 20, 5.0)
  expect crowd_of(row, 0.0) == 200.0 and crowd_of(row, 1.0) == 180.0
  expect crowd_of(row, 11.0) == 0.0
}

test "rows that barely meet are one crowd, and rows that only touch aren't" {
  expect crowd_of(rows_at([0.0, 9.9], 12, 5.0), 0.0) == 240.0
  expect crowd_of(rows_at([0.0, 10.0], 12, 5.0), 0.0) == 120.0
  expect crowd_of(rows_at([100.0, 106.6], 10, 3.3), 0.0) == 66.0
}

test "equal crowds are equal however they add up" {
  expect crowd_of(rows_at([0.0], 30_000, 0.05), 0.0) == 3000.0
  expect crowd_of(rows_at([0.0], 10_000, 0.15), 0.0) == 3000.0
}

// Far along the axis, rounding would move the cores' ends, or make them one point.
test "the crowd agrees with exact arithmetic" (cells: List<(u8, u8)>, depth: u8, far: u8) {
  (origin, step) = [(0.0, 1), (1e16, 2), (1e17, 16), (1e30, 0)][far % 4]
  tolerance = Int(depth % 4)
  small = cells.map(((position, radius)) => (step * Int(position % 16), Int(radius % 16)))

  // Lines are a quarter apart, and the cores end at halves.
  var expected = 0
  for line in -64..4 * (16 * step + 16) {
    expected = max(expected, small.sum(((position, radius)) => {
      diameter = 2 * radius - tolerance
      if (4 * position - line).abs() < 2 * diameter { diameter } else { 0 }
    }))
  }

  discs = small.map(((position, radius)) => Disc {
    position: origin + F64(position),
    radius: F64(radius),
  })

  expect crowd_of(discs, F64(tolerance)) == F64(expected)
}

test "crowds stand in for needs as they are, unless one is under the limit" {
  expect [500.0, 900.0].map(crowd => stand_in(crowd, 500.0, 400.0)) == [500.0, 900.0]
  expect [300.0, 350.0].map(crowd => stand_in(crowd, 300.0, 400.0)) == [400.0, 450.0]
}
