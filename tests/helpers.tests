import waituntil { Runtime }

// Runs a frame, and returns its cues and failures as words.
pub fn frame(edit game: Runtime<Text>) -> Text {
  var words = List<Text>()
  for event in game.tick() {
    match event.what {
      :emitted(cue) => words.push(cue)
      :finished => {}
      :failed(:missing(_)) => words.push("missing!")
      :failed(:overflow) => words.push("overflow!")
      :failed(:division_by_zero) => words.push("zero!")
    }
  }

  words.join(" ")
}

// Runs several frames, and puts a bar between one frame's words and the next's.
pub fn frames(edit game: Runtime<Text>, count: Size) -> Text {
  var all = List<Text>()
  for _ in 0..count { all.push(frame(edit game)) }
  all.join("|")
}
