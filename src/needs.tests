fn settled(ranges: [(F64, F64)]) -> List<F64> {
  settle(ranges.map(((least, most)) => Range { least, most }))
}

test "ranges that are apart keep their own needs" {
  expect settled([(30.0, 70.0), (5.0, 5.0), (10.0, 25.0)]) == [30.0, 5.0, 10.0]
}

test "ranges that overlap get the same need, even by way of a third" {
  expect settled([(30.0, 70.0), (10.0, 25.0), (20.0, 45.0), (80.0, 90.0)])
    == [10.0, 10.0, 10.0, 80.0]
  expect settled([(10.0, 90.0), (20.0, 30.0), (40.0, 50.0)]) == [10.0, 10.0, 10.0]
}

test "a row of ties needs from its own length to about twice that" {
  row = List.filled(20, Disc { position: 7.0, radius: 5.0 })
  expect range_of(row, 0.0) == Range { least: 200.0, most: 410.0 }
}

test "rows that barely meet aren't added together" {
  rows = List.filled_by(24, at => Disc { position: if at < 12 { 0.0 } else { 9.9 }, radius: 5.0 })
  expect range_of(rows, 0.0).least == 120.0
}

// Far along the axis, rounding moves the cores' ends, or makes them one point.
test "the range has the true need in it" (cells: List<(u8, u8)>, sizes: u8, depth: u8, far: u8) {
  origin = [0.0, 1e16, 1e30][far % 3]
  tolerance = F64(depth % 4)
  discs = cells.map(((position, radius)) => Disc {
    position: origin + F64(position % 64) / 4.0,
    radius: F64(radius % (sizes % 16 + 1)) / 2.0 + F64(sizes / 128),
  })

  need = packing.pack(discs, 1e9, tolerance).width()
  range = range_of(discs, tolerance)
  expect range.least - 1e-6 <= need <= range.most
}
