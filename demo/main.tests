import system { FakeLog, FakeStdout }

test "two calls settle which vans to send" {
  var stdout = FakeStdout.new()
  code = with Console = edit stdout, Log = FakeLog.new() { main() }
  expect code == 0
  expect stdout.out.utf8_lossy().trim_end() == """
    From the last reports:
      Ada 100%  closest two 1, nearest 3/5
      Bo   46%  closest two 91/200, nearest 0
      Cy   41%  closest two 41/100, nearest 2/5
      Dee  14%  closest two 27/200, nearest 0
      Out of the running: Eli
    After a call to Cy:
      Ada 100%  closest two 1, nearest 1
      Bo   78%  closest two 31/40, nearest 0
      Dee  23%  closest two 9/40, nearest 0
      Out of the running: Cy, Eli
    After a call to Bo:
      Ada 100%  closest two 1, nearest 1
      Bo  100%  closest two 1, nearest 0
      Out of the running: Cy, Dee, Eli
    Send Ada, Bo.
    """
}
