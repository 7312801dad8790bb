import system { FakeStdout }

test "the demo packs a step, checks three readings and shows a refusal" {
  var stdout = FakeStdout.new()
  code = with Console = edit stdout { main() }
  expect code == 0
  expect stdout.out.utf8_lossy().lines() == [
    "-273.15 < coolant < 81.5 is packed as -273 to 81.4375",
    "2.1 <= pressure <= 3.8 is packed as 2.1015625 to 3.7988281",
    "0 <= duty <= 100 is packed as 0 to 100",
    "[64, 3, 80] is accepted",
    "[81.5, 3, 80] is rejected for its coolant",
    "[64, 3.8, 80] is rejected for its pressure",
    "Dosing is refused. flow: no 16-bit number lies between its limits",
  ]
}
