import system { FakeLog, FakeStdout }

test "the demo reports each pressure, in the order asked" {
  var stdout = FakeStdout.new()
  code = with Console = edit stdout, Log = FakeLog.new() { main() }
  expect code == 0
  expect stdout.out.utf8_lossy().lines() == [
    "750 kPa: boils at about 168 C, between entries 5 and 6",
    "0.5 kPa: below the table",
    "100 kPa: boils at 99.6 C",
    "16500 kPa: boils at about 351 C, between entries 9 and 10",
    "30000 kPa: above the table",
    "750 kPa: 0.285 m3/kg, 2762.5 kJ/kg",
    "0.5 kPa: NaN m3/kg, NaN kJ/kg",
    "100 kPa: 1.694 m3/kg, 2675.0 kJ/kg",
    "16500 kPa: 0.010 m3/kg, 2379.6 kJ/kg",
    "30000 kPa: NaN m3/kg, NaN kJ/kg",
  ]
}
