import system { FakeLog, FakeStdout }

test "the demo narrows the catalog down to one car" {
  var stdout = FakeStdout.new()
  code = with Console = edit stdout, Log = FakeLog.new() { main() }
  expect code == 0
  expect stdout.out.utf8_lossy() == """
    Every car:
      battery  lithium   sport
      battery  80 Ah     (towbar and not sport) or (winter and not sport)
      battery  60 Ah     not sport and not towbar and not winter
      hitch    (absent)  sport or not towbar
      hitch    ball      towbar and not sport
      roof     glass     sunroof
      roof     steel     not sunroof
    Winter cars that aren't sporty:
      battery  80 Ah     always
      hitch    ball      towbar
      hitch    (absent)  not towbar
      roof     glass     sunroof
      roof     steel     not sunroof
    One of those, with a towbar:
      battery  80 Ah
      hitch    ball
      roof     steel

    """
}
