import system { FakeEnv, FakeLog, FakeStdout }

with Env = FakeEnv.new(), Log = FakeLog.new(), Stdout, Console = FakeStdout.new()

test "it prints a line for each piece that isn't lost" {
  run_as_written()
  (loss, lines) = each(("0", 1000), ("100", 0))
  Env.arguments = ["--laps", "1", "--loss", loss]
  expect main() == 0 and Stdout.out.utf8_lossy().lines().size == lines
  expect lines == 0 or Stdout.out.ends_with("Z manuals.zip c0de55 40/40\n")
}
