fn dot_at(position: F64, across: F64, radius: F64) -> Dot {
  Dot { observation: 0, position, across, radius }
}

fn rounded(points: [Point]) -> List<(F64, F64)> {
  points.map(point => (point.position.round(), point.across.round()))
}

test "no dots have no outline" { expect around([]).is_empty() }

test "one dot's outline is an octagon" {
  high: List<(F64, F64)> = [(-100.0, 41.0), (-41.0, 100.0), (41.0, 100.0), (100.0, 41.0)]
  low = high.reversed().map(((position, across)) => (position, -across))
  expect rounded(around([dot_at(0.0, 0.0, 100.0)])) == high + low
}

test "the dent between two neighbors is bridged" {
  outline = around([dot_at(0.0, 0.0, 100.0), dot_at(200.0, 0.0, 100.0)])
  expect rounded(outline[..4]) == [(-100.0, 41.0), (-41.0, 100.0), (241.0, 100.0), (300.0, 41.0)]
}

test "the outline narrows to a neck on the way to an outlier, however far off that is" {
  outline = around([dot_at(0.0, 0.0, 100.0), dot_at(1e12, 0.0, 100.0)])
  expect outline.size == 16
  expect rounded(outline[3..5]) == [(100.0, 41.0), (1e12 - 100.0, 41.0)]
}
