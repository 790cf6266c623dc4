import system { FakeLog, FakeStdout }

test "the demo's three plots fit, shrink and overflow" {
  var stdout = FakeStdout.new()
  code = with Console = edit stdout, Log = FakeLog.new() { main() }
  picture = stdout.out.utf8_lossy()
  expect code == 0 and picture.starts_with("<svg")

  [_, wide, medium, narrow] = picture.split_text("<g ").list() else panic("there are three plots")
  expect wide.contains("dots at 100%") and wide.count("<circle") == 428
  expect not medium.contains("dots at 100%") and medium.count("<circle") == 428
  expect narrow.contains("dots at 50%") and narrow.contains(">+")
  for plot in [wide, medium, narrow] {
    expect plot.count("black") == 3
    expect ["Cake", "Yours", "Sofa"].all(label => plot.count(">{label}</text>") == 1)
  }
}

test "it's their priority that keeps the featured deliveries in the narrowest plot" {
  plain = deliveries().map(each => Observation { ..each, priority: 0.0 })
  layout = swarm.lay_out(plain, 170.0, options)
  expect layout.swarms.all(group => group.dots.all(dot => dot.observation >= featured.size))
}

test "every delivery is on the axis" {
  expect deliveries().all(delivery => y_of(65.0) <= delivery.position <= y_of(5.0))
}
