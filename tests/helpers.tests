import waituntil { Happening, Runtime }

fn word_for(what: Happening<Text>) -> Text {
  match what {
    :emitted(cue) => cue
    :finished => "finished"
    :failed(:missing(_)) => "missing!"
    :failed(:overflow) => "overflow!"
    :failed(:division_by_zero) => "zero!"
  }
}

// Runs a frame, and returns its cues and failures as words.
pub fn frame(edit game: Runtime<Text>) -> Text {
  game.tick()
    .filter(event => event.what is not :finished)
    .map(event => word_for(event.what))
    .join(" ")
}

// Runs the frames up to `last`, and returns every event of each that has any, as in "4: a
// finished".
pub fn story(edit game: Runtime<Text>, last: Int) -> Text {
  var lines = List<Text>()
  while game.frame() < last {
    words = game.tick().map(event => word_for(event.what))
    if not words.is_empty() { lines.push("{game.frame()}: {words.join(" ")}") }
  }

  lines.join(", ")
}

// Runs several frames, and puts a bar between one frame's words and the next's.
pub fn frames(edit game: Runtime<Text>, count: Size) -> Text {
  var all = List<Text>()
  for _ in 0..count { all.push(frame(edit game)) }
  all.join("|")
}
