import system { FakeLog, FakeStdout }

test "the gale warning joins the screen without delaying the safety notice" {
  var stdout = FakeStdout.new()
  code = with Console = edit stdout, Log = FakeLog.new() { main() }
  expect code == 0

  shown = stdout.out.utf8_lossy()
  for second in [0, 60, 120] { expect shown.contains(" {second}s  Life jackets") }
  for second in [65, 95, 125] { expect shown.contains(" {second}s  Gale warning") }
  expect shown.contains("The film is refused")
  expect shown.contains("safety: 30.0s on average, and 60s at most")
}
