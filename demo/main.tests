import system { FakeLog, FakeStdout }

test "the demo shows every chain and total" {
  var stdout = FakeStdout.new()
  code = with Console = edit stdout, Log = FakeLog.new() { main() }
  expect code == 0
  expect stdout.out.utf8_lossy() == """
    On the budget:
      3  Ann
      2  Bo
      4  Cy > Bo
      1  Di > Ed > Cy > Bo
      2  Ed > Cy > Bo
      5  Flo > Bo
      3  Gus reaches nobody
      Of 20 shares: Ann 3, Bo 14, unused 3
    On the garden:
      3  Ann
      2  Bo
      4  Cy > Ann
      1  Di > Ed > Cy > Ann
      2  Ed > Cy > Ann
      5  Flo > Bo
      3  Gus reaches nobody
      Of 20 shares: Ann 10, Bo 7, unused 3

    """
}
