import system { FakeLog, FakeStdout }

test "the demo ignores a stranger, finds the loop, connects Bo and hangs up Ann" {
  var stdout = FakeStdout.new()
  with Console = edit stdout, Log = FakeLog.new() { main() }

  output = stdout.out.utf8_lossy()
  expect output.contains("home: refused (forwarding_loop)") and output.contains("phone: looped")
  expect output.lines().filter(line => line.contains("->")) == [
    "    0s  -> invite desk",
    "   10s  -> invite phone",
    "   11s  -> invite home",
    "   11s  -> invite car",
    "   15s  -> cancel desk (timed_out)",
    "   17s  -> invite ann",
    "   17s  -> invite bo",
    "   21s  -> cancel ann (accepted_elsewhere)",
    "   21s  -> answer the caller: accepted by bo on headset",
    " 21.1s  -> hang up ann on laptop",
  ]
}
