import random

test "a few of a column's discs shut out just what all of them do" (seed: Int) {
  var rng = random.new(seed)
  var arrivals = List.filled_by(rng.below(300), turn => Placed {
    turn,
    core: Core { position: 20.0 * rng.normal(), radius: rng.float() },
    offset: 120.0 * rng.float() - 60.0,
  })

  var all = Column(), few = Column()
  all.merge(edit arrivals)
  for _ in 0..10 {
    core = Core { position: 5.0 * rng.normal(), radius: 5.0 + 10.0 * rng.float() }
    lowest = 60.0 * rng.float() - 50.0
    window = Window { lowest, highest: lowest + 50.0, ties_go_low: false }
    size_before = few.size()
    few.plug_holes(all, core, window)
    expect few.shuts_out(core, window) == all.shuts_out(core, window)
    expect few.size() <= size_before + 15
  }
}
