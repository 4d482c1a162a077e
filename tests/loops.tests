import waituntil {
  Operand, Runtime, emit, finish, forever, if_then, repeat_while, set, sleep, wait_until,
}
import ./helpers { story }

test "if_then runs one side and goes on" (flag: Bool) {
  var game = Runtime<Text>.new()
  game.start(game.define([
    if_then(flag, [emit("yes")], [emit("no")]),
    if_then(flag, [finish()]),
    emit("on"),
  ]))
  expect story(edit game, 1) == if flag { "1: yes finished" } else { "1: no on finished" }
  expect game.running == 0
}

test "a loop with no wait makes one pass in each frame" {
  var game = Runtime<Text>.new()
  left = game.add_variable(3)
  game.start(game.define([forever([])]))
  game.start(game.define([
    repeat_while(left.greater_than(0), [set(left, left.minus(1)), emit("pass")]),
    emit("done"),
  ]))

  expect story(edit game, 5) == "1: pass, 2: pass, 3: pass, 4: done finished"
}

test "a loop loses no frames between its sleeps" {
  var game = Runtime<Text>.new()
  game.start(game.define([forever([emit("a"), sleep(2)])]))
  game.start(game.define([forever([sleep(1), emit("b")])]))
  expect story(edit game, 5) == "1: a, 2: b, 3: a b, 4: b, 5: a b" and game.turns() == 8
}

test "a loop around a condition that stays true acts once in each frame" {
  var game = Runtime<Text>.new()
  is_on = game.add_variable(false)
  game.start(game.define([forever([wait_until(is_on), emit("hum")])]))
  _ = game.tick()
  game.set(is_on, true)
  expect story(edit game, 4) == "2: hum, 3: hum, 4: hum"
  game.set(is_on, false)
  expect story(edit game, 7) == "" and game.turns() == 5
}

test "a loop that clears its own condition takes one turn each time" {
  var game = Runtime<Text>.new()
  is_rung = game.add_variable(false)
  game.start(game.define([forever([wait_until(is_rung), set(is_rung, false), emit("ding")])]))
  _ = game.tick()
  game.set(is_rung, true)
  expect story(edit game, 4) == "2: ding" and game.turns() == 2
}

test "two runs of one script each get their own pass" {
  var game = Runtime<Text>.new()
  script = game.define([forever([wait_until(true), emit("pass")])])
  game.start(script)
  game.start(script)
  expect story(edit game, 2) == "1: pass pass, 2: pass pass"
}
