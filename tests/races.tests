// Races of conditions and fixed timers.

import waituntil { Operand, Runtime, after, emit, race, sleep, when }
import ./helpers { story }

test "of the branches that hold, the first listed wins" (flags: [Bool; 3]) {
  var game = Runtime<Text>.new()
  variables = List.filled_by(3, _ => game.add_variable(false))
  branches = List.filled_by(3, i => when<Text>(variables[i], [emit("{i}")]))
  game.start(game.define([race(branches), emit("on")]))
  _ = game.tick()
  for i in reverse 0..3 { game.set(variables[i], flags[i]) }
  expect story(edit game, 2)
    == if flags.find(true) is some(first) { "2: {first} on finished" } else { "" }
}

test "a tie between a timer and a condition goes to the first listed" {
  var game = Runtime<Text>.new()
  is_open = game.add_variable(false)
  game.start(game.define([race([when(is_open, [emit("open")]), after(2, [emit("late")])])]))
  game.start(game.define([race([after(2, [emit("late")]), when(is_open, [emit("open")])])]))
  expect story(edit game, 2) == ""
  game.set(is_open, true)
  expect story(edit game, 3) == "3: open finished late finished"
}

test "a check that comes out false doesn't restart the timer" {
  var game = Runtime<Text>.new()
  noise = game.add_variable(0)
  game.start(game.define([
    race([when(noise.at_least(99), []), after(9, [emit("long")]), after(3, [emit("short")])]),
  ]))

  for level in 1..=4 {
    game.set(noise, level)
    expect story(edit game, level) == if level == 4 { "4: short finished" } else { "" }
  }
}

test "the losers of a race don't disturb the next wait" {
  var game = Runtime<Text>.new()
  won = game.add_variable(false)
  lost = game.add_variable(false)
  game.start(game.define([
    race([when(lost, []), when(won, []), after(2, [])]),
    sleep(4),
    emit("up"),
  ]))
  _ = game.tick()
  game.set(won, true)
  _ = game.tick()
  game.set(lost, true)
  expect story(edit game, 6) == "6: up finished" and game.turns() == 3
}

test "a race with no branches just goes on sleeping" {
  var game = Runtime<Text>.new()
  game.start(game.define([race([]), emit("never")]))
  expect story(edit game, 3) == "" and game.running == 1 and game.turns() == 1
}
