test "a category that fits in an equal share keeps all that it needs" {
  expect ration([30.0, 1e6, 0.0], 90.0) == [30.0, 60.0, 0.0]
}

test "the more crowded of two categories gets more" {
  expect ration([125.0, 425.0], 100.0) == [35.0, 65.0]
}

test "a crowded category gets only an equal share if the others need theirs" {
  expect ration([10.0, 10.0, 11.0], 30.0) == [10.0, 10.0, 10.0]
}

test "rations fill the room, waste none of it and favor the busy" (amounts: List<u8>, size: u8) {
  needs = amounts.map(amount => F64(amount))
  room = F64(size) + 1.0
  if needs.sum() <= room { return }

  widths = ration(needs, room)
  equal_share = room / F64(needs.size)
  expect widths.sum().is_near(room, 1e-9)
  for at, need in needs {
    expect min(need, equal_share / 2.0) <= widths[at] <= need + 1e-9
    for other in 0..needs.size {
      if needs[other] >= need { continue }

      // Categories that each keep a whole equal share may leave only the same for a busier one.
      expect widths[other] < widths[at] or (widths[other] == widths[at] and needs.has(equal_share))
    }
  }
}
