// Times README.md's interrupted patrol, with 50,000 guards.

import waituntil { Runtime, emit, forever, race, sleep, when, when_done }
import ./measuring { measure, measure_alone }

const crowd = 50_000

type Cue = left | right | chase

// Each guard walks for `leg` frames each way. They set out over `spread` frames.
fn patrol(leg: Size, spread: Size) -> (Runtime<Cue>, waituntil.Variable<Bool>) {
  var game = Runtime<Cue>.new()
  alarm = game.add_variable(false)
  guard = game.define([
    race([
      when(alarm, [emit(:chase)]),
      when_done([forever([emit(:left), sleep(leg), emit(:right), sleep(leg)])], []),
    ]),
  ])

  for _ in 0..spread {
    for _ in 0..crowd / spread { game.start(guard, game.create()) }
    _ = game.tick()
  }

  (game, alarm)
}

fn stand_still() {
  var game = patrol(2_000_000, 1).0
  measure_alone(edit game, "everyone is asleep", 1_000_000)
}

fn turn_in_turns() {
  var game = patrol(500, 500).0
  measure_alone(edit game, "100 guards turn round", 10_000)
}

fn turn_as_one() {
  (built, alarm) = patrol(1, 1)
  var game = take built
  measure_alone(edit game, "everyone turns round", 50)
  measure(edit game, "the alarm interrupts everyone", 1, (edit runtime, _) => {
    runtime.set(alarm, true)
  })
}

fn main() {
  Console.print("A frame with {crowd.with_commas()} guards on patrol, when:")
  stand_still()
  turn_in_turns()
  turn_as_one()
}
