import waituntil { Branch, Happening, Runtime, Step, race }

fn word_for(what: Happening<Text>) -> Text {
  match what {
    :emitted(cue) => cue
    :finished => "finished"
    :failed(:missing(_)) => "missing!"
    :failed(:overflow) => "overflow!"
    :failed(:division_by_zero) => "zero!"
  }
}

// Plays to the end of frame `last`, and returns all the events by frame, as in "1: a, 4: finished".
pub fn story(edit game: Runtime<Text>, last: Int) -> Text {
  var lines = List<Text>()
  while game.frame() < last {
    words = game.tick().map(event => word_for(event.what))
    if not words.is_empty() { lines.push("{game.frame()}: {words.join(" ")}") }
  }

  lines.join(", ")
}

// A race of the branches as they're listed, or else in the opposite order.
pub fn race_of(take branches: List<Branch<Text>>, is_swapped: Bool) -> Step<Text> {
  race(if is_swapped { branches.reversed() } else { branches })
}
