import system { FakeLog, FakeStdout }

test "the demo finds its sales" {
  var stdout = FakeStdout.new()
  code = with Console = edit stdout, Log = FakeLog.new() { main() }
  expect code == 0
  expect stdout.out.utf8_lossy() == """
    3286 sales in [east, north, west] (4 seeks)
    Tea or unknown on day 200 (10 seeks):
      [east, 200, tea]: 4
      [north, 200, (missing)]: 4
      [north, 200, tea]: 5
      [west, 200, tea]: 4
    Cocoa after day 363, backward (7 seeks):
      [west, 364, cocoa]: 24
      [west, 365, cocoa]: 29
      [north, 364, cocoa]: 25
      [north, 365, cocoa]: 30
      [east, 364, cocoa]: 24
      [east, 365, cocoa]: 29
    First from m on, in January: [north, 31, cocoa] (2 seeks)
    The latest sale in each region (4 seeks):
      [east, 365, cocoa]: 29
      [north, 365, cocoa]: 30
      [west, 365, cocoa]: 29
    A page of day 200 (4 seeks):
      [east, 200, cocoa]: 4
      [east, 200, coffee]: 4
      [east, 200, tea]: 4
      [north, 200, (missing)]: 4
    A page of day 200 (3 seeks):
      [north, 200, cocoa]: 5
      [north, 200, coffee]: 5
      [north, 200, tea]: 5
      [west, 200, cocoa]: 4
    A page of day 200 (2 seeks):
      [west, 200, coffee]: 4
      [west, 200, tea]: 4

    """
}
