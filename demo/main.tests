import system { FakeLog, FakeStdout }

test "the demo reports on its week" {
  var stdout = FakeStdout.new()
  code = with Console = edit stdout, Log = FakeLog.new() { main() }
  expect code == 0
  expect stdout.out.utf8_lossy().lines() == [
    "18,144,000 frames in 512 bouts",
    "On the second day:",
    "  resting   1238.0 min",
    "  grooming   120.0 min",
    "  eating      72.0 min",
    "  unscored    10.0 min",
    "The hundredth grooming bout starts at frame 10,729,800",
    "From tone to meal: 161 delays are known, and 7 unknown",
    "  The known ones average 28.0 min",
    "A second scorer disagrees on 56.0 min",
    "  Cohen's kappa is 0.976",
    "  Frames 36000..36600 are grooming to one, and resting to the other",
  ]
}
