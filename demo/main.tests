import system { FakeLog, FakeStdout }

test "the demo repairs its three faults and keeps the disputed receipt" {
  var stdout = FakeStdout.new()
  code = with Console = edit stdout, Log = FakeLog.new() { main() }
  expect code == 0
  expect stdout.out.utf8_lossy().lines() == [
    "block 3999: unused but marked used, now free",
    "block 4: in use but marked free, now marked used",
    "inode 9: link count was 1, now 2",
    "checked in 17 steps, with a new receipt after each",
    "receipt 7: KES 350",
  ]
}
