import system { FakeLog, FakeStdout }

test "the report covers each kind of period" {
  var stdout = FakeStdout.new()
  code = with Console = edit stdout, Log = FakeLog.new() { main() }
  expect code == 0
  report = stdout.out.utf8_lossy()
  expect report.lines().size == 23
  expect report.contains("""
    This month (2027-05-01 to 2027-05-31): 24,556 so far
      24,556 against 24,079 from 2027-04-01: 2.0%
      24,556 against 23,105 from 2027-03-01: 6.3%
      heading for 37,973
        with Memorial Day on 2027-05-31, the first on record
      the target of 42,000 needs 1,939 a day for 9 working days
    """)
}
