test "a category that fits in an equal share keeps all that it needs" {
  expect ration([30.0, 1e6, 0.0], 90.0) == [30.0, 60.0, 0.0]
}

test "the more crowded of two categories gets more" {
  expect ration([125.0, 425.0], 100.0) == [35.0, 65.0]
}

test "a crowded category gets only an equal share if the others need theirs" {
  expect ration([10.0, 10.0, 11.0], 30.0) == [10.0, 10.0, 10.0]
}

test "rations fill the room, waste none of it and favor the busy" (amounts: List<u8>, size: u8) {
  needs = amounts.map(amount => F64(amount))
  room = F64(size) + 1.0
  if needs.sum() <= room { return }

  widths = ration(needs, room)
  equal_share = room / F64(needs.size)
  expect widths.sum().is_near(room, 1e-9)
  for at, need in needs {
    expect min(need, equal_share / 2.0) <= widths[at] <= need + 1e-9
    for other in 0..needs.size {
      if needs[other] >= need { continue }

      // Categories that each keep a whole equal share may leave only the same for a busier one.
      expect widths[other] < widths[at] or (widths[other] == widths[at] and needs.has(equal_share))
    }
  }
}

test "the widest bands give way to the narrow ones, and come down to one level" {
  widths: List<F64> = [20.0, 60.0, 0.0, 80.0, 40.0]
  expect widen(widths, 10.0, 200.0) == [20.0, 60.0, 10.0, 70.0, 40.0]
  expect widen(widths, 30.0, 200.0) == [30.0, 50.0, 30.0, 50.0, 40.0]
  expect widen(widths, each(40.0, 1e100), 200.0) == [40.0; 5]
}

test "widening is like moving a little at a time from the widest" (amounts: List<u8>, least: u8) {
  widths = amounts.first_items(8).map(amount => F64(amount))
  room = widths.sum()
  target = min(F64(least), room / F64(widths.size))

  var expected = copy widths
  for at in 0..widths.size {
    while expected[at] < target - 1e-9 {
      widest = expected.find_max_by(width => width) else panic("there's a band")
      step = min(target - expected[at], 0.05)
      expected[widest] -= step
      expected[at] += step
    }
  }

  found = widen(widths, F64(least), room)
  expect found.sum().is_near(room, 1e-9)
  for at, width in found {
    expect if widths[at] <= target { width == target } else { width.is_near(expected[at], 0.051) }
  }
}

test "a band gives only its spare, and the narrow ones share what there is" {
  (widths, needs) = ([110.0, 50.0, 20.0, 10.0], [100.0, 40.0, 10.0, 0.0])
  expect widen_from_spare(widths, needs, 15.0, 190.0) == [105.0, 50.0, 20.0, 15.0]
  expect widen_from_spare(widths, needs, 22.0, 190.0) == [100.0, 46.0, 22.0, 22.0]
  expect widen_from_spare(widths, needs, each(25.0, 1e100), 190.0) == [100.0, 40.0, 25.0, 25.0]
}

test "bands are in order unless a busier swarm has a narrower one" (drawn: List<(u8, u8)>) {
  pairs = drawn.first_items(4).map(((width, need)) => (F64(width % 4), F64(need % 4)))
  is_reversed = pairs.any(a => pairs.any(b => a.0 < b.0 and a.1 > b.1))
  expect are_in_order(pairs.map(pair => pair.0), pairs.map(pair => pair.1)) != is_reversed
}

test "rounding doesn't put bands out of order" {
  expect are_in_order([80.0, 80.0 + 1e-13], [64.0, 60.0])
  expect are_in_order([70.0, 80.0], [60.0 + 1e-13, 60.0])
}
