// Times README.md's interrupted patrol, with 50,000 guards.

import waituntil { Runtime, emit, forever, race, sleep, when, when_done }

const crowd = 50_000

type Cue = left | right | chase

// Prints the mean time of so many frames.
fn measure(edit game: Runtime<Cue>, label: Str, frames: Size) {
  turns_before = game.turns()
  start = Clock.monotonic()
  for _ in 0..frames { _ = game.tick() }
  nanoseconds = (Clock.monotonic() - start).micros() * 1000 / frames
  turns = (game.turns() - turns_before) / frames
  Console.print("{label.pad_end(44)}{nanoseconds.with_commas().pad_start(12)} ns {turns} turns")
}

// Each guard walks for `leg` frames each way. They set out over `spread` frames.
fn patrol(leg: Size, spread: Size) -> (Runtime<Cue>, waituntil.Variable<Bool>) {
  var game = Runtime<Cue>.new()
  alarm = game.add_variable(false)
  guard = game.define([
    race([
      when(alarm, [emit(:chase)]),
      when_done([forever([emit(:left), sleep(leg), emit(:right), sleep(leg)])], []),
    ]),
  ])

  for _ in 0..spread {
    for _ in 0..crowd / spread { game.start(guard, game.create()) }
    _ = game.tick()
  }

  (game, alarm)
}

fn stand_still() {
  var game = patrol(2_000_000, 1).0
  measure(edit game, "everyone is asleep", 1_000_000)
}

fn turn_in_turns() {
  var game = patrol(500, 500).0
  measure(edit game, "100 guards turn round", 10_000)
}

fn turn_as_one() {
  (built, alarm) = patrol(1, 1)
  var game = take built
  measure(edit game, "everyone turns round", 50)
  game.set(alarm, true)
  measure(edit game, "the alarm interrupts everyone", 1)
}

fn main() {
  Console.print("A frame with {crowd.with_commas()} guards on patrol, when:")
  stand_still()
  turn_in_turns()
  turn_as_one()
}
