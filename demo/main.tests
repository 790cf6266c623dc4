import system { FakeLog, FakeStdout }

test "the three plots fit, shrink and overflow" {
  var stdout = FakeStdout.new()
  code = with Console = edit stdout, Log = FakeLog.new() { main() }
  picture = stdout.out.utf8_lossy()
  expect code == 0 and picture.starts_with("<svg")

  [_, wide, medium, narrow] = picture.split_text("<g ").list() else panic("there are three plots")
  expect wide.contains("dots at 100%") and wide.count("<circle") == 425
  expect not medium.contains("dots at 100%") and medium.count("<circle") == 425
  expect narrow.contains("dots at 50%") and narrow.contains(">+")
}

test "every delivery is on the axis" {
  expect deliveries().all(delivery => y_of(65.0) <= delivery.position <= y_of(5.0))
}
