// Returns how many members each queue has.
fn queue_sizes(cores: [Core]) -> List<Int> {
  line = Lineup(cores, 1000.0)
  List.filled_by(line.queue_count, queue => line.by_position.count(each => each.queue == queue))
}

fn in_file(count: Size, radius: F64) -> List<Core> {
  List.filled_by(count, i => Core { position: F64(i), radius })
}

test "a queue has the fewest members allowed, or enough to span its class's largest diameter" {
  expect queue_sizes(in_file(100, each(-1.0, 0.0, 1.0))) == [48, 48, 4]

  var cores = in_file(100, 32.0)
  expect queue_sizes(cores) == [65, 35]

  cores[99].radius = 40.0
  expect queue_sizes(cores) == [81, 19]
}

test "small cores share the typical one's queue, unless they have no area" {
  cores = [0.0, 0.1, 2.0, 8.0, 600.0].map(radius => Core { position: 0.0, radius })
  line = Lineup(cores, 1000.0)
  expect line.by_position.map(each => each.queue) == [0, 1, 1, 2, 3]
  expect line.placeable == [0, 1, 2, 3]
}
