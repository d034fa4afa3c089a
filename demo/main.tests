import system { FakeEnv, FakeLog, FakeStdout }

fn output(arguments: List<Text>) -> Text {
  var stdout = FakeStdout.new()
  _ = with Console = edit stdout, Env = FakeEnv { arguments }, Log = FakeLog.new() { main() }
  stdout.out.utf8_lossy()
}

test "each drag says what came of it" {
  expect output([]).trim() == """
    Drag past the bottom edge
      create: Sat 6 Mar 22:00 to Sun 07:00
    Into the strip
      move: all day, 2027-03-01 to 2027-03-01
    Into the strip and back
      move: Wed 3 Mar 10:00 to Wed 10:50
    Stretch toward lunch
      stretch: Tue 2 Mar 13:00 to Tue 16:00
    Move onto lunch
      forbidden: Mon 1 Mar 12:00 to Mon 12:50
    Drop a copy
      copy: Wed 3 Mar 09:00 to Wed 09:50
    Linger at the side
      turned to the week of 2027-03-08
      move: Sun 14 Mar 09:00 to Sun 09:50
    Use the keys
      turned to the week of 2027-03-01
      stretch: Thu 4 Mar 07:00 to Thu 09:15
    """
}

test "the picture has two ghosts and a conflict mark" {
  svg = output(["picture"])
  expect svg.count(`stroke="#2563eb"`) == 2 and svg.count(`stroke="#dc2626"`) == 1
}
