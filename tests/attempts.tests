import waituntil {
  Operand, Runtime, after, attempt, emit, forever, nobody, race, set, set_field, sleep, wait_until,
  when,
}
import ./helpers { story }

test "a script recovers when the object that it waits on is deleted" {
  var game = Runtime<Text>.new()
  is_asleep = game.add_field(false)
  guard = game.create()
  game.start(game.define([
    attempt(
      [race([when(guard.field(is_asleep), []), after(2, [])]), emit("skipped")],
      [emit("gone")],
    ),
    sleep(3),
    emit("on"),
  ]))

  _ = game.tick()
  game.delete(guard)
  expect story(edit game, 5) == "2: gone, 5: on finished" and game.turns() == 3
}

test "a handler isn't run if nothing is missing" {
  var game = Runtime<Text>.new()
  game.start(game.define([attempt([emit("body")], [emit("handler")]), emit("on")]))
  expect story(edit game, 1) == "1: body on finished"
}

test "the nearest handler runs, and its own failure goes to the next one out" {
  var game = Runtime<Text>.new()
  health = game.add_field(0)
  bad = set_field<Text, Int>(nobody(), health, 1)
  game.start(game.define([attempt([attempt([bad], [emit("inner"), bad])], [emit("outer"), bad])]))
  expect story(edit game, 1) == "1: inner outer missing!"
}

test "a handler doesn't hide bad arithmetic" {
  var game = Runtime<Text>.new()
  count = game.add_variable(0)
  game.start(game.define([attempt([set(count, count.divided_by(0))], [emit("handler")])]))
  expect story(edit game, 1) == "1: zero!"
}

test "a loop that keeps failing does so once in each frame" {
  var game = Runtime<Text>.new()
  is_asleep = game.add_field(false)
  guard = game.create()
  game.start(game.define([
    forever([attempt([wait_until(guard.field(is_asleep))], [emit("gone")])]),
  ]))
  _ = game.tick()
  game.delete(guard)
  expect story(edit game, 4) == "2: gone, 3: gone, 4: gone"
}
