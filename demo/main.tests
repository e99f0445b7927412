import system { FakeLog, FakeStdout }

// Returns what the demo prints of its call by day, and of its call by night.
fn run_demo() -> (Text, Text) {
  var stdout = FakeStdout.new()
  with Console = edit stdout, Log = FakeLog.new() { main() }

  printed = stdout.out.utf8_lossy()
  (day, night) = printed.cut_text("A call by night")
  (day, night else panic("there was only one call"))
}

test "the demo ignores a stranger, finds the loop, connects Bo and hangs up Ann" {
  (output, _) = run_demo()
  expect output.contains("home: refused (forwarding_loop)") and output.contains("phone: looped")
  expect output.lines().filter(line => line.contains("->")) == [
    "    0s  -> invite desk",
    "   10s  -> invite phone",
    "   11s  -> invite home",
    "   11s  -> invite car",
    "   15s  -> cancel desk (timed_out)",
    "   17s  -> invite ann",
    "   17s  -> invite bo",
    "   21s  -> cancel ann (accepted_elsewhere)",
    "   21s  -> answer the caller: accepted by bo on headset",
    " 21.1s  -> hang up ann on laptop",
  ]
}

test "at night the demo rings everyone before it lets voicemail answer" {
  (_, output) = run_demo()
  expect output.contains("forward to voicemail: held")
    and output.contains("last resort (no_answer)")
  expect output.lines().filter(line => line.contains("->")) == [
    "    0s  -> invite desk",
    "    1s  -> invite phone",
    "   21s  -> cancel phone (timed_out)",
    "   21s  -> invite ann",
    "   21s  -> invite bo",
    "   41s  -> invite manager",
    "   60s  -> cancel ann (timed_out)",
    "   60s  -> cancel bo (timed_out)",
    "   60s  -> cancel manager (timed_out)",
    "   60s  -> invite voicemail, to say: Nobody is in.",
    "   61s  -> answer the caller: accepted by voicemail",
  ]
}
