fn discs_at(positions: [F64], radius: F64) -> List<Disc> {
  positions.map(position => Disc { position, radius })
}

test "discs that don't touch stay on the center line" {
  expect pack(discs_at([30.0, 0.0, 10.0], 5.0), 100.0, 0.0).offsets == [0.0, 0.0, 0.0]
}

test "tied discs go to each side in turn" {
  packing = pack(discs_at([7.0; 5], 1.0), 100.0, 0.0)
  expect packing.offsets == [0.0, 2.0, -2.0, 4.0, -4.0]
  expect packing.width() == 10.0
}

test "a disc moves just far enough to clear its neighbor" {
  expect pack(discs_at([0.0, 3.0], 2.5), 100.0, 0.0).offsets == [0.0, 4.0]
}

test "discs overlap by the tolerance" {
  expect pack(discs_at([0.0, 0.0], 5.0), 100.0, 1.0).offsets == [0.0, 9.0]
}

test "a disc with no place is left out, and later ones are still placed" {
  expect pack(discs_at([0.0, 0.0, 0.0, 9.0], 1.0), 4.0, 0.0).offsets == [0.0, 2.0, none, 0.0]
}

test "a disc that's wider than the room is left out" {
  expect pack(discs_at([0.0], 3.0), 5.0, 0.0).offsets == [none]
}

test "a large disc leaves the center line if the swarm would otherwise be too wide" {
  discs = discs_at([0.0, 0.0], 5.0) + [Disc { position: 50.0, radius: 10.0 }]
  expect pack(discs, 20.0, 0.0).offsets == [0.0, 10.0, 5.0]
}

test "discs are kept apart at positions too large for their radii to register" {
  expect pack(discs_at([1e30; 3], 1.0), 100.0, 0.0).offsets == [0.0, 2.0, -2.0]
}

// The plain version tries the center line and each offset that touches an earlier disc.
fn plain_distance(disc: Disc, earlier: [(Disc, F64)]) -> F64 {
  var candidates: List<F64> = [0.0]
  for (other, offset) in earlier {
    square = (disc.radius + other.radius).powi(2) - (disc.position - other.position).powi(2)
    if square > 0.0 {
      candidates.extend([offset - square.sqrt(), offset + square.sqrt()])
    }
  }

  free = candidates.filter(candidate => earlier.all(((other, offset)) => {
    (candidate - offset).hypot(disc.position - other.position) >= disc.radius + other.radius - 1e-12
  }))

  free.map(offset => offset.abs()).min() else panic("the outermost candidate is always free")
}

test "each disc is as near as a plain search can put it" (cells: List<(u8, u8)>) {
  // With no nudge, many holes fit a disc exactly. With one, no two radii are the same.
  nudge = each(0.0, 0.01)
  levels = each(1, 3, 32)
  discs = List.filled_by(cells.size, index => Disc {
    position: F64(cells[index].0 % 32),
    radius: 0.5 + F64(cells[index].1 % 8) + nudge * F64(index + 2).sqrt(),
    priority: F64(Int(cells[index].1 / 8) % levels),
  })

  packing = pack(discs, 1e6, 0.0)
  var earlier = List<(Disc, F64)>()
  order = List.filled_by(discs.size, i => i).sorted_by(i => {
    (-discs[i].priority, discs[i].position - discs[i].radius, -discs[i].radius)
  })

  for index in order {
    offset = packing.offsets[index] else panic("there's room for all of them")
    expect offset.abs().is_near(plain_distance(discs[index], earlier), 1e-9)
    earlier.push((discs[index], offset))
  }
}

test "sort keys are in the order of their numbers" {
  numbers = [-1e100, -1.5, -1.0, -5e-324, -0.0, 0.0, 5e-324, 1.0, 1.5, 1e100]
  for a in numbers {
    for b in numbers { expect (sort_key(a) < sort_key(b)) == (a < b) }
  }
}
