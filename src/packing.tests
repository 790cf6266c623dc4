import random

fn discs_at(positions: [F64], radius: F64) -> List<Disc> {
  positions.map(position => Disc { position, radius })
}

test "discs that don't touch stay on the center line" {
  expect pack(discs_at([30.0, 0.0, 10.0], 5.0), 100.0, 0.0).offsets == [0.0, 0.0, 0.0]
}

test "tied discs go to each side in turn" {
  packing = pack(discs_at([7.0; 5], 1.0), 100.0, 0.0)
  expect packing.offsets == [0.0, 2.0, -2.0, 4.0, -4.0]
  expect packing.width() == 10.0
}

test "a disc moves just far enough to clear its neighbor" {
  expect pack(discs_at([0.0, 3.0], 2.5), 100.0, 0.0).offsets == [0.0, 4.0]
}

test "discs overlap by the tolerance" {
  expect pack(discs_at([0.0, 0.0], 5.0), 100.0, 1.0).offsets == [0.0, 9.0]
}

test "a disc with no place is left out, and later ones are still placed" {
  expect pack(discs_at([0.0, 0.0, 0.0, 9.0], 1.0), 4.0, 0.0).offsets == [0.0, 2.0, none, 0.0]
}

test "a disc that's wider than the room is left out" {
  expect pack(discs_at([0.0], 3.0), 5.0, 0.0).offsets == [none]
}

test "a large disc leaves the center line if the swarm would otherwise be too wide" {
  discs = discs_at([0.0, 0.0], 5.0) + [Disc { position: 50.0, radius: 10.0 }]
  expect pack(discs, 20.0, 0.0).offsets == [0.0, 10.0, 5.0]
}

test "discs are kept apart at positions too large for their radii to register" {
  expect pack(discs_at([1e30; 3], 1.0), 100.0, 0.0).offsets == [0.0, 2.0, -2.0]
}

// The plain version tries the center line and each offset that touches an earlier disc.
fn plain_distance(disc: Disc, earlier: [(Disc, F64)]) -> F64 {
  var candidates: List<F64> = [0.0]
  for (other, offset) in earlier {
    square = (disc.radius + other.radius).powi(2) - (disc.position - other.position).powi(2)
    if square > 0.0 {
      candidates.extend([offset - square.sqrt(), offset + square.sqrt()])
    }
  }

  free = candidates.filter(candidate => earlier.all(((other, offset)) => {
    (candidate - offset).hypot(disc.position - other.position) >= disc.radius + other.radius - 1e-12
  }))

  free.map(offset => offset.abs()).min() else panic("the outermost candidate is always free")
}

test "each disc is as near as a plain search can put it" (cells: List<(u8, u8)>) {
  // With no nudge, many holes fit a disc exactly. With one, no two radii are the same.
  nudge = each(0.0, 0.01)
  levels = each(1, 3, 32)
  discs = List.filled_by(cells.size, index => Disc {
    position: F64(cells[index].0 % 32),
    radius: 0.5 + F64(cells[index].1 % 8) + nudge * F64(index + 2).sqrt(),
    priority: F64(Int(cells[index].1 / 8) % levels),
  })

  packing = pack(discs, 1e6, 0.0)
  var earlier = List<(Disc, F64)>()
  order = List.filled_by(discs.size, i => i).sorted_by(i => {
    (-discs[i].priority, discs[i].position - discs[i].radius, -discs[i].radius)
  })

  for index in order {
    offset = packing.offsets[index] else panic("there's room for all of them")
    expect offset.abs().is_near(plain_distance(discs[index], earlier), 1e-9)
    earlier.push((discs[index], offset))
  }
}

// For each disc in turn, tries the center line, the ends of the window and each offset that touches
// an earlier disc. The packing may take a place that's too tight by one part in ten billion, and
// has to find every one that isn't too tight at all.
fn expect_plain_packing(discs: [Disc], room: F64, tolerance: F64) {
  found = pack(discs, room, tolerance).offsets
  order = List.filled_by(discs.size, i => i).sorted_by(i => {
    Disc { position, radius, priority } = discs[i]
    (-priority, position - (radius - tolerance / 2.0), -radius, position)
  })

  var earlier = List<(Disc, F64)>(), low = 0.0, high = 0.0
  for index in order {
    disc = discs[index]
    spans = earlier.filter_map(((other, offset)) => {
      (reach, along) = (disc.radius + other.radius - tolerance, disc.position - other.position)
      if along.abs() >= reach { return none }
      across = (reach * reach - along * along).sqrt()
      (offset - across, offset + across)
    })

    (lowest, highest) = (high - room + disc.radius, low + room - disc.radius)
    var free = spans.flat_map(span => [span.0, span.1]) + [0.0, lowest, highest]
    free.retain(offset => {
      2.0 * disc.radius <= room
        and lowest <= offset <= highest
        and spans.all(span => offset <= span.0 + 1e-12 or offset >= span.1 - 1e-12)
    })

    offset = found[index] else {
      expect free == []
      continue
    }

    expect 2.0 * disc.radius <= room and lowest <= offset <= highest
    expect earlier.all(((other, other_offset)) => {
      reach = disc.radius + other.radius - tolerance
      (offset - other_offset).hypot(disc.position - other.position) >= reach * (1.0 - 2e-10) - 1e-12
    })

    expect free.all(other => other.abs() >= offset.abs() * (1.0 - 2e-10) - 1e-12)

    // A tie goes to the narrower side, or else to the high one.
    if offset != 0.0 and free.any(other => other.is_near(-offset, 1e-12 * offset.abs())) {
      expect (offset < 0.0) == (-low < high * (1.0 - 1e-10))
    }

    earlier.push((disc, offset))
    (low, high) = (min(low, offset - disc.radius), max(high, offset + disc.radius))
  }
}

// There are enough discs to make many neighborhoods. Far along the axis, rounding makes ties of the
// positions, and would move the discs' edges.
test "discs of every size go where a plain search puts them" (seed: Int) {
  var rng = random.new(seed)
  origin = [0.0, 0.0, 1e17][rng.below(3)]
  length = [60.0, 300.0, 2000.0][rng.below(3)]
  variation = [0.0, 0.3, 1.5][rng.below(3)]
  has_ties = rng.chance(0.3)
  levels = [2, 5, 1_000_000][rng.below(3)]
  discs = List.filled_by(rng.below(400), _ => {
    position = length * rng.float()
    size = if rng.chance(0.02) { [0.0, 1e-9, 10.0, 60.0, 1e9][rng.below(5)] } else { 1.0 }
    Disc {
      position: origin + if has_ties { 7.0 * (position / 7.0).round() } else { position },
      radius: 2.0 * size * (variation * rng.normal()).exp(),
      priority: F64(rng.below(levels)),
    }
  })

  room = [20.0, 60.0, 1000.0][rng.below(3)] * (1.0 + rng.float())
  expect_plain_packing(discs, room, [0.0, 0.0, 1.1, 4.3][rng.below(4)])
}

test "a large disc and many small ones keep clear, whichever comes first" {
  small =
    List.filled_by(300, i => Disc { position: F64(i), radius: 0.7, priority: F64(i * 7 % 300) })
  large = Disc {
    position: each(-90.0, 150.0, 390.0),
    radius: 100.0,
    priority: each(-1.0, 150.5, 300.0),
  }

  expect_plain_packing(small + [large], 1000.0, 0.0)
}

test "a disc at the far end of the axis doesn't change the rest, though it ends the sweep" (
  seed: Int,
) {
  var rng = random.new(seed)
  discs =
    List.filled_by(300, _ => Disc { position: F64(rng.below(60)), radius: F64(1 + rng.below(4)) })

  (room, tolerance) = (each(40.5, 1e6), each(0.0, 3.0))
  swept = pack(discs, room, tolerance).offsets
  last = Disc { position: 1e100, radius: 1.0, priority: -1.0 }
  for at, offset in pack(discs + [last], room, tolerance).offsets[..discs.size] {
    expect (offset is none) == (swept[at] is none)
    if offset is some(a) and swept[at] is some(b) { expect a.is_near(b, 1e-9) }
  }
}

test "a disc that finds no place doesn't stop one that's smaller, or a little farther on" {
  (position, radius) = each((8.0, 4.1), (9.9, 5.0))
  discs = [
    Disc { position: 0.0, radius: 5.0, priority: 3.0 },
    Disc { position: 8.0, radius: 5.0, priority: 2.0 },
    Disc { position: 8.0, radius: 5.0, priority: 1.0 },
    Disc { position, radius },
  ]

  offsets = pack(discs, 14.0, 0.0).offsets
  expect offsets.map(offset => offset is not none) == [true, false, false, true]
}

// There are enough tiny ones to get lists of their own, and to have blockers found among them.
test "large discs among a great many tiny ones go where a plain search puts them" {
  var rng = random.new(each(1, 2))
  tiny_lead = each(-1.0, 0.0, 1.0)
  discs = List.filled_by(1100, i => {
    is_tiny = i < 540
    Disc {
      position: 30.0 * rng.float(),
      radius: if is_tiny { 0.05 + 0.2 * rng.float() } else { 8.0 + 7.0 * rng.float() },
      priority: rng.float() + if is_tiny { tiny_lead } else { 0.0 },
    }
  })

  expect_plain_packing(discs, 90.0, 0.0)
}

// There are enough size classes for the specks among them to share lists. The smallest is still far
// larger than what the plain search allows for rounding.
test "discs of three dozen sizes go where a plain search puts them" {
  var rng = random.new(each(1, 2))
  discs = List.filled_by(600, _ => Disc {
    position: 3.0 * F64(rng.below(6)),
    radius: 8.0 * F64(0.5).powi(min(rng.below(80), 35)),
    priority: rng.float(),
  })

  expect_plain_packing(discs, 30.0, 0.0)
}
