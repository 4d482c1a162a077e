// Times the frames of a benchmark's game.

import waituntil { Runtime }

// Prints the mean time and turns of so many frames. The time includes the work that `prepare` does
// before each, which is given that frame's number among them, from 1.
pub fn measure<Cue: Owned + Copy, E>(
  edit game: Runtime<Cue>,
  label: Str,
  frames: Size,
  prepare: fn(edit Runtime<Cue>, Int) fails E,
) {
  _ = game.tick()  // New scripts' first turns aren't timed.
  turns_before = game.turns()
  start = Clock.monotonic()
  for frame in 1..=frames {
    prepare(edit game, frame)
    _ = game.tick()
  }

  nanoseconds = (Clock.monotonic() - start).micros() * 1000 / frames
  turns = (game.turns() - turns_before) / frames
  Console.print("{label.pad_end(52)}{nanoseconds.with_commas().pad_start(12)} ns {turns} turns")
}

// Times frames between which the game does nothing.
pub fn measure_alone<Cue: Owned + Copy>(edit game: Runtime<Cue>, label: Str, frames: Size) {
  measure(edit game, label, frames, (edit _game, _) => {})
}
