import system { FakeLog, FakeStdout }

test "the notebook page" {
  var stdout = FakeStdout.new()
  code = with Console = edit stdout, Log = FakeLog.new() { main() }
  expect code == 0
  expect stdout.out.utf8_lossy().lines() == [
    "Mass in g:        43.8828 (6 significant digits, limited by the cold weighing)",
    "Volume in cm³:    16.4, rounded from 16.387064",
    "Density in g/cm³: 2.68 (3 significant digits, limited by the ruler)",
    "Density in kg/m³: 2.68e3",
    "Change in g:      0.00 (every significant digit cancelled, known to the nearest 0.01, "
      + "limited by the hot weighing)",
    "Any change was too small for that balance to show.",
  ]
}
