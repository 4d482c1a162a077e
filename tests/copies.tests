// A copy of a runtime is a runtime of its own, in which what was made before the copy still works.

import waituntil { Operand, Runtime, emit, me, wait_until }
import ./helpers { story }

test "a guard that's deleted in the original lives on in the copy, with his script" {
  var game = Runtime<Text>.new()
  (health, guard) = (game.add_field(5), game.create())
  game.start(game.define([wait_until(me().field(health).equals(0)), emit("down")]), guard)
  expect story(edit game, 1) == ""
  var checkpoint = copy game
  game.delete(guard)
  expect story(edit game, 2) == "2: missing!"
  expect checkpoint.exists(guard) and checkpoint.get_field(guard, health) == 5
  checkpoint.set_field(guard, health, 0)
  expect story(edit checkpoint, 2) == "2: down finished"
}
