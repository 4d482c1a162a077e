import waituntil {
  Operand, Runtime, emit, finish, forever, if_then, repeat_while, set, sleep, wait_until,
}
import ./helpers { frame, frames }

test "if_then runs one side and goes on" (flag: Bool) {
  var game = Runtime<Text>.new()
  game.start(game.define([
    if_then(flag, [emit("yes")], [emit("no")]),
    if_then(flag, [finish()]),
    emit("on"),
  ]))
  expect frame(edit game) == if flag { "yes" } else { "no on" }
  expect game.running == 0
}

test "a loop with no wait makes one pass in each frame" {
  var game = Runtime<Text>.new()
  left = game.add_variable(3)
  game.start(game.define([forever([])]))
  game.start(game.define([
    repeat_while(left.greater_than(0), [set(left, left.minus(1)), emit("pass")]),
    emit("done"),
  ]))

  expect frames(edit game, 5) == "pass|pass|pass|done|"
}

test "a loop loses no frames between its sleeps" {
  var game = Runtime<Text>.new()
  game.start(game.define([forever([emit("a"), sleep(2)])]))
  game.start(game.define([forever([sleep(1), emit("b")])]))
  expect frames(edit game, 5) == "a|b|a b|b|a b" and game.turns() == 8
}

test "a loop around a condition that stays true acts once in each frame" {
  var game = Runtime<Text>.new()
  is_on = game.add_variable(false)
  game.start(game.define([forever([wait_until(is_on), emit("hum")])]))
  _ = game.tick()
  game.set(is_on, true)
  expect frames(edit game, 3) == "hum|hum|hum"
  game.set(is_on, false)
  expect frames(edit game, 3) == "||" and game.turns() == 5
}

test "a loop that clears its own condition takes one turn each time" {
  var game = Runtime<Text>.new()
  is_rung = game.add_variable(false)
  game.start(game.define([forever([wait_until(is_rung), set(is_rung, false), emit("ding")])]))
  _ = game.tick()
  game.set(is_rung, true)
  expect frames(edit game, 3) == "ding||" and game.turns() == 2
}

test "two runs of one script each get their own pass" {
  var game = Runtime<Text>.new()
  script = game.define([forever([wait_until(true), emit("pass")])])
  game.start(script)
  game.start(script)
  expect frames(edit game, 2) == "pass pass|pass pass"
}
