import random

// Also says which of the cores are sparse. A row takes no notice of classes or queues.
fn row_of(cores: [Core]) -> (Row, List<Bool>) {
  row = Row(List.filled_by(cores.size, turn => Pending {
    turn,
    core: cores[turn],
    class: :no_area,
    queue: 0,
  }))

  (row, List.filled_by(cores.size, index => row.has_sparse_at(index)))
}

test "a sparse disc visits every disc that it meets, however far off that is" (seed: Int) {
  var rng = random.new(seed)
  (origin, variation) = ([0.0, 1e17][rng.below(2)], [0.0, 1.0, 3.0][rng.below(3)])
  cores = List
    .filled_by(rng.below(200), _ => Core {
      position: origin + F64(rng.below(500)),
      radius: (variation * rng.normal()).exp() - 0.3,
    })
    .sorted_by(core => core.position)

  var (row, sparse) = row_of(cores)
  for turn, core in cores { row.add(Placed { core, offset: 0.0, turn }) }
  for index, core in cores {
    if not sparse[index] { continue }

    var visited = List<Int>()
    _ = visit_near(row.spots, index, spot => {
      if spot.disc is :placed(other) { visited.push(other.turn) }
    })

    for at, other in cores {
      if at != index and core.meets(other) { expect visited.count(turn => turn == at) == 1 }
    }
  }
}

test "specks in single file are sparse, even under one disc that covers them all" {
  specks = List.filled_by(1000, i => Core { position: F64(i + 1), radius: 0.1 })
  (_, sparse) = row_of([Core { position: 0.0, radius: 2000.0 }][..] + specks)
  expect not sparse[0]
  for index in 1..=1000 { expect sparse[index] }
}
