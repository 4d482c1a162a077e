import waituntil { Event, Operand, Runtime, emit, set, wait_until }
import ./helpers { story }

test "a script waits until the door is open and the guard is asleep" {
  var game = Runtime<Text>.new()
  is_open = game.add_variable(false)
  is_asleep = game.add_field(false)
  guard = game.create()
  thief = game.create()
  sneak = game.define([wait_until(is_open.and_also(guard.field(is_asleep))), emit("in")])
  instance = game.start(sneak, thief)
  expect story(edit game, 1) == ""
  game.set(is_open, true)
  expect story(edit game, 2) == "" and game.running == 1
  game.set_field(guard, is_asleep, true)
  expect game.tick() == [
    Event<Text> { instance, me: thief, what: :emitted("in") },
    Event<Text> { instance, me: thief, what: :finished },
  ]

  expect game.running == 0
}

test "a sleeper is checked only when something that it read changes" {
  var game = Runtime<Text>.new()
  is_open = game.add_variable(false)
  is_asleep = game.add_field(false)
  guard = game.create()
  other = game.create()
  game.start(game.define([wait_until(is_open.and_also(guard.field(is_asleep)))]))
  _ = game.tick()

  // The door was shut, so the guard wasn't read, and this write to the door changes nothing.
  game.set_field(guard, is_asleep, true)
  game.set_field(guard, is_asleep, false)
  game.set(is_open, false)
  expect game.tick().is_empty() and game.turns() == 1
  game.set(is_open, true)
  expect game.tick().is_empty() and game.turns() == 2
  game.set_field(other, is_asleep, true)
  expect game.tick().is_empty() and game.turns() == 2

  // Once the door has shut again, the guard is forgotten.
  game.set(is_open, false)
  expect game.tick().is_empty() and game.turns() == 3
  game.set_field(guard, is_asleep, true)
  expect game.tick().is_empty() and game.turns() == 3
}

test "a sleeper follows a variable to the object that it refers to now" {
  var game = Runtime<Text>.new()
  health = game.add_field(5)
  first = game.create()
  second = game.create()
  target = game.add_variable(first)
  game.start(game.define([wait_until(target.field(health).at_most(0)), emit("won")]))
  _ = game.tick()
  game.set(target, second)
  _ = game.tick()
  game.delete(first)
  expect story(edit game, 3) == "" and game.turns() == 2
  game.set_field(second, health, 0)
  expect story(edit game, 4) == "4: won finished"
}

test "scripts wake in the order they were started, whatever the order of the writes" {
  var game = Runtime<Text>.new()
  first = game.add_variable(false)
  second = game.add_variable(false)
  game.start(game.define([wait_until(first), emit("a")]))
  game.start(game.define([wait_until(second), emit("b")]))
  game.start(game.define([wait_until(first), emit("c")]))
  _ = game.tick()
  game.set(second, true)
  game.set(first, true)
  expect story(edit game, 2) == "2: a finished b finished c finished"
}

test "a script's write reaches later scripts in this frame, and earlier ones in the next" {
  var game = Runtime<Text>.new()
  go = game.add_variable(false)
  alarm = game.add_variable(false)
  game.start(game.define([wait_until(alarm), emit("before")]))
  game.start(game.define([wait_until(go), set(alarm, true), emit("writer")]))
  game.start(game.define([wait_until(alarm), emit("after")]))
  _ = game.tick()
  game.set(go, true)
  expect story(edit game, 4) == "2: writer finished after finished, 3: before finished"
}

test "a condition that's false again by the script's turn doesn't wake it" {
  var game = Runtime<Text>.new()
  has_key = game.add_variable(false)
  game.start(game.define([wait_until(has_key), set(has_key, false), emit("first")]))
  game.start(game.define([wait_until(has_key), set(has_key, false), emit("second")]))
  _ = game.tick()
  game.set(has_key, true)
  expect story(edit game, 3) == "2: first finished"
  game.set(has_key, true)
  expect story(edit game, 5) == "4: second finished"
}

test "a change that's undone between two frames costs its sleeper one check" {
  var game = Runtime<Text>.new()
  is_open = game.add_variable(false)
  run = game.start(game.define([wait_until(is_open), emit("in")]))
  expect story(edit game, 1) == ""
  game.set(is_open, true)
  game.set(is_open, false)
  expect story(edit game, 40) == "" and game.is_running(run) and game.turns() == 2
}

test "bad arithmetic ends only the script that did it" {
  var game = Runtime<Text>.new()
  count = game.add_variable(0)
  game.start(game.define([set(count, count.divided_by(0)), emit("unreached")]))
  game.start(game.define([wait_until(count.plus(2).times(Int.max_value()).at_least(0))]))
  game.start(game.define([emit("fine")]))
  expect story(edit game, 1) == "1: zero! overflow! fine finished"
}

test "a sleeper follows a new target that has taken its old one's memory" {
  var game = Runtime<Text>.new()
  health = game.add_field(5)
  target = game.add_variable(game.create())
  game.start(game.define([wait_until(target.field(health).at_most(0)), emit("won")]))
  _ = game.tick()
  game.delete(game.get(target))
  game.set(target, game.create())
  expect story(edit game, 2) == "" and game.turns() == 2
  game.set_field(game.get(target), health, 0)
  expect story(edit game, 3) == "3: won finished"
}
