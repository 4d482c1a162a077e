// A copy of a runtime is a runtime of its own, in which what was made before the copy still works.

import waituntil { Operand, Runtime, emit, me, sleep_for, together, wait_until }
import ./helpers { story }

test "a guard that's deleted in the original lives on in the copy, with his script" {
  var game = Runtime<Text>.new()
  (health, guard) = (game.add_field(5), game.create())
  game.start(game.define([wait_until(me().field(health).equals(0)), emit("down")]), guard)
  expect story(edit game, 1) == ""
  var checkpoint = copy game
  game.delete(guard)
  expect story(edit game, 2) == "2: missing!"
  expect checkpoint.exists(guard) and checkpoint.get_field(guard, health) == 5
  checkpoint.set_field(guard, health, 0)
  expect story(edit checkpoint, 2) == "2: down finished"
}

test "a run that's stopped in the original goes on in the copy, with its activities and deadline" {
  var game = Runtime<Text>.new()
  (n, is_open) = (game.add_variable(5), game.add_variable(false))
  both = together<Text>([[sleep_for(n), emit("a")], [wait_until(is_open), emit("b")]])
  run = game.start(game.define([both]))
  expect story(edit game, 2) == ""
  var checkpoint = copy game
  expect game.stop(run) and story(edit game, 40) == ""
  expect checkpoint.is_running(run)
  checkpoint.set(n, 1)
  checkpoint.set(is_open, true)
  expect story(edit checkpoint, 40) == "3: b, 6: a finished" and checkpoint.turns() == 3
}
