// Timers whose lengths are fixed.

import sim
import tasks
import waituntil { Runtime, after, emit, forever, race, sleep, when }
import ./helpers { story }

test "a sleep lasts its number of frames, and costs no turns in between" {
  var game = Runtime<Text>.new()
  game.start(game.define([sleep(0), emit("a"), sleep(1), emit("b"), sleep(3), emit("c")]))
  expect story(edit game, 6) == "1: a, 2: b, 5: c finished"
    and game.turns() == 3
    and game.frame() == 6
}

test "timers on each side of the wheel's size are on time, lap after lap" {
  length = each(4095, 4096, 4097, 8192)
  var game = Runtime<Text>.new()
  game.start(game.define([forever([sleep(length), emit("up")])]))
  expect story(edit game, 3 * length + 1)
    == "{length + 1}: up, {2 * length + 1}: up, {3 * length + 1}: up"
  expect game.turns() == 4
}

test "a canceled timer wakes nobody, and the next one counts afresh" {
  length = each(100, 4095, 4096, 5000)
  var game = Runtime<Text>.new()
  poke = game.add_variable(false)
  doomed = List.filled_by(9, _ => game.start(game.define([sleep(length)])))
  game.start(game.define([race([when(poke, []), after(length, [])]), sleep(length), emit("up")]))
  expect story(edit game, 10) == ""
  game.set(poke, true)
  expect story(edit game, 20) == ""
  for instance in doomed { game.stop(instance) }
  expect story(edit game, 2 * length + 20) == "{length + 11}: up finished"
  expect game.turns() == 12
}

test "a timer survives the clearing out of many canceled ones" {
  var game = Runtime<Text>.new()
  poke = game.add_variable(false)
  game.start(game.define([sleep(500), emit("up")]))
  game.start(game.define([
    forever([race([when(poke, [waituntil.set(poke, false)]), after(300, [emit("late")])])]),
  ]))

  for frame in 1..=400 {
    game.set(poke, true)
    expect story(edit game, frame) == ""
  }

  // The second script was held at its loop's test in frame 400, so its race starts in frame 401.
  expect story(edit game, 800) == "501: up finished, 701: late" and game.turns() == 404
}

test "a wait that was held back for a frame has been waiting for that frame" {
  var game = Runtime<Text>.new()
  is_on = game.add_variable(false)
  game.start(game.define([forever([race([when(is_on, [emit("on")]), after(3, [emit("late")])])])]))
  _ = game.tick()
  game.set(is_on, true)
  expect story(edit game, 2) == "2: on"
  game.set(is_on, false)
  expect story(edit game, 5) == "5: late"
}

test "the frame for which a wait was held back counts toward its distant timer" {
  length = each(4096, 4097, 5000)
  var game = Runtime<Text>.new()
  is_on = game.add_variable(false)
  game.start(game.define([forever([race([when(is_on, []), after(length, [emit("late")])])])]))
  _ = game.tick()
  game.set(is_on, true)
  _ = game.tick()
  game.set(is_on, false)
  expect story(edit game, length + 7) == "{length + 2}: late"
}

test "a negative fixed length panics when its step is built" {
  (length, is_raced) = (each(-1, Int.min_value()), each(false, true))
  sim.allow_panics(1)
  expect tasks.isolated(() => {
    _ = if is_raced { race([after<Text>(length, [])]) } else { sleep<Text>(length) }
  }) fails tasks.StopReport { .. }
}
