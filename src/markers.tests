// Returns each marker's position and observations.
fn gathered(positions: [F64], radius: F64) -> List<(F64, List<Size>)> {
  observations = positions.map(position => Observation { position, radius: 1.0 })
  withheld = List.filled_by(positions.size, index => Size(index))
  gather(observations, withheld, 0.0, radius).map(marker => (marker.position, marker.observations))
}

test "nearby observations share a marker, which stands midway" {
  expect gathered([8.0, 100.0, 0.0, 1.0], 5.0) == [(4.0, [2, 3, 0]), (100.0, [1])]
}

test "a marker moves along to clear the one before it" {
  expect gathered([0.0, 10.0, 11.0], 5.0) == [(5.0, [0, 1]), (15.0, [2])]
}

test "markers with no radius only gather ties" {
  expect gathered([2.0, 1.0, 2.0], 0.0) == [(1.0, [1]), (2.0, [0, 2])]
}

test "a marker lists its own by priority, then by position, and then as given" {
  given = [(3.0, 0.0), (1.0, -1.0), (2.0, 0.0), (100.0, 9.0), (3.0, 0.0), (8.0, 2.0)]
  observations =
    given.map(((position, priority)) => Observation { position, radius: 1.0, priority })
  markers = gather(observations, [0, 1, 2, 3, 4, 5], 0.0, 5.0)
  expect markers.map(marker => (marker.position, marker.observations))
    == [(4.5, [5, 2, 0, 4, 1]), (100.0, [3])]
}

test "priorities of -0 and 0 are equal, in a list of any length" {
  withheld = List.filled_by(each(3, 50, 5000), index => Size(index))
  observations = withheld.map(index => Observation {
    position: 0.0,
    radius: 1.0,
    priority: [-0.0, 0.0, 1.0][index % 3],
  })

  expect gather(observations, withheld, 0.0, 5.0)[0].observations
    == withheld.filter(index => index % 3 == 2) + withheld.filter(index => index % 3 != 2)
}
