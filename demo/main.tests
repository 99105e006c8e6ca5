import system { FakeLog, FakeStdout }

expect terms_of("Fares to rise, says the MAYOR") == ["fares", "rise", "says", "mayor"]

test "the demo shows each verdict, a merge and a retirement" {
  var stdout = FakeStdout.new()
  code = with Console = edit stdout, Log = FakeLog.new() { main() }
  expect code == 0
  lines = stdout.out.utf8_lossy()
  for line in [
    " 1h  story 1  repeat        Council debates transit budget tonight\n",
    " 9h  story 1  development   Council passes transit budget, fares to rise\n",
    "new: fares, passes, rise\n",
    "(story 2 has merged into story 0)\n",
    "(story 1 has retired)\n",
    "61h  story 3  first report  Council debates the transit budget\n",
    "story 0, 10 items: warehouse, arson, police, charge\n",
  ] {
    expect lines.contains(line)
  }
}
