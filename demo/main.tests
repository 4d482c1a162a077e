import system { FakeStdout }

test "the night goes as the scripts say" {
  var stdout = FakeStdout.new()
  with Console = edit stdout { main() }
  expect stdout.out.utf8_lossy() == """
    frame 121: The guard nods off.
    frame 181: The guard jerks awake.
    frame 200: The player unbars the door.
    frame 241: The rival gives up and goes home.
    frame 301: The guard nods off.
    frame 301: The thief slips in.
    frame 316: The thief takes the crown.
    frame 317: The curator finds the crown gone, and runs for the bell.
    frame 337: 50,000 windows light up.
    The scripts took 100,014 turns in 360 frames.

    """
}
