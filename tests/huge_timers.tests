// Timers that are too long to come due in any game. Those that need the frame to be set by hand are
// in waituntil.tests.

import waituntil { Branch, Operand, Runtime, after, after_waiting, emit, race, sleep, sleep_for }
import waituntil { when, when_done }
import ./helpers { story }

test "a huge fixed sleep just goes on, whichever frame it's reached in" {
  length = each(Int.max_value(), Int.max_value() - 1, (1 << 56) + 1, 1 << 56)
  var game = Runtime<Text>.new()
  script = game.define([sleep(length), emit("up")])
  game.start(script)
  expect story(edit game, 3) == ""
  game.start(script)
  expect story(edit game, 10_000) == "" and game.running == 2 and game.turns() == 2
}

test "a huge fixed timer loses its race to a condition" {
  var game = Runtime<Text>.new()
  is_open = game.add_variable(false)
  var branches: List<Branch<Text>> = [
    after(Int.max_value(), [emit("late")]),
    when(is_open, [emit("enter")]),
  ]

  if each(false, true) { branches.push(when_done([sleep(Int.max_value())], [])) }
  expect story(edit game, 3) == ""
  game.start(game.define([race(branches)]))
  expect story(edit game, 7) == ""
  game.set(is_open, true)
  expect story(edit game, 40) == "8: enter finished"
}

test "a huge fixed timer loses its race to a short one that's listed after it" {
  var game = Runtime<Text>.new()
  expect story(edit game, 3) == ""
  game.start(game.define([
    race([after(Int.max_value(), [emit("never")]), after(3, [emit("soon")])]),
  ]))

  expect story(edit game, 40) == "7: soon finished" and game.turns() == 2
}

test "a huge worked-out timer just goes on, alone or in a race" {
  var game = Runtime<Text>.new()
  n = game.add_variable(each(1 << 56, Int.max_value() - 1, Int.max_value()))
  noise = game.add_variable(0)
  run = game.start(game.define([sleep_for(n)]))
  game.start(game.define([race([after_waiting(n, []), when(noise.equals(2), [emit("up")])])]))
  expect story(edit game, 3) == ""
  game.set(noise, 1)
  expect story(edit game, 5000) == "" and game.turns() == 3
  game.set(noise, 2)
  expect story(edit game, 5001) == "5001: up finished" and game.stop(run)
}
