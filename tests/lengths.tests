// Timers whose lengths are worked out.

import waituntil { Operand, Runtime, after, after_waiting, attempt, emit, forever, me }
import waituntil { nobody, race, set, sleep, sleep_for, together, when, when_done }
import ./helpers { race_of, story }

test "each run of a script sleeps for its own object's delay" {
  var game = Runtime<Text>.new()
  delay = game.add_field(0)
  script = game.define([sleep_for(me().field(delay)), emit("go")])
  units = List.filled_by(3, _ => game.create())
  for at, frames in [5, 0, 2] {
    game.set_field(units[at], delay, frames)
    game.start(script, units[at])
  }

  for (frame, unit) in [(1, units[1]), (3, units[2]), (6, units[0])] {
    expect story(edit game, frame - 1) == ""
    expect game.tick().map(event => (event.me, event.what))
      == [(unit, :emitted("go")), (unit, :finished)]
  }

  expect story(edit game, 40) == "" and game.turns() == 5
}

test "a length is worked out afresh each time that the script reaches it" {
  var game = Runtime<Text>.new()
  reload = game.add_variable(10)
  game.start(game.define([forever([emit("shot"), sleep_for(reload)])]))
  expect story(edit game, 3) == "1: shot"
  game.set(reload, 3)
  expect story(edit game, 14) == "11: shot, 14: shot"
  game.set(reload, 20)
  expect story(edit game, 40) == "17: shot, 37: shot" and game.turns() == 5
}

test "a race mixes a condition with both kinds of timer, and a tie goes to the first listed" {
  (initial, opens, ending) = each(
    (2, false, "5: bored finished"),
    (3, false, "7: bored finished"),
    (4, false, "7: late finished"),
    (3, true, "7: enter finished"),
  )

  var game = Runtime<Text>.new()
  (is_open, patience) = (game.add_variable(false), game.add_variable(initial))
  game.start(game.define([
    race([
      when(is_open, [emit("enter")]),
      after_waiting(patience.times(2), [emit("bored")]),
      after(6, [emit("late")]),
    ]),
  ]))

  opening = story(edit game, 6)
  game.set(is_open, opens)
  expect opening + story(edit game, 40) == ending and game.turns() == 2
}

test "checking a race's condition again doesn't work out its timer again" {
  var game = Runtime<Text>.new()
  n = game.add_variable(8)
  game.start(game.define([
    race([when(n.greater_than(100), [emit("big")]), after_waiting(n, [emit("late")])]),
  ]))

  expect story(edit game, 2) == ""
  game.set(n, 1)
  expect story(edit game, 5) == ""
  game.set(n, 30)
  expect story(edit game, 40) == "9: late finished" and game.turns() == 4
}

test "each activity has its own length" {
  var game = Runtime<Text>.new()
  n = game.add_variable(5)
  game.start(game.define([
    together([[sleep_for(n), emit("a")], [set(n, 2), sleep_for(n), emit("b")]]),
  ]))
  expect story(edit game, 40) == "3: b, 6: a finished" and game.turns() == 3
}

test "a branch's length sees the writes of earlier activities, and not of later ones" {
  (is_swapped, ending) = each((false, "3: late finished"), (true, "6: late finished"))
  var game = Runtime<Text>.new()
  n = game.add_variable(5)
  game.start(game.define([
    race_of([when_done([set(n, 2), sleep(10)], []), after_waiting(n, [emit("late")])], is_swapped),
  ]))
  expect story(edit game, 40) == ending and game.turns() == 2
}

test "a length needs its object only until it has been worked out" {
  (frames_before, ending, turns) = each((0, "1: gone finished", 1), (1, "5: go finished", 2))
  var game = Runtime<Text>.new()
  (delay, hero, foe) = (game.add_field(4), game.create(), game.create())
  target = game.add_field(foe)
  script =
    game.define([attempt([sleep_for(me().field(target).field(delay)), emit("go")], [emit("gone")])])

  game.start(script, hero)
  expect story(edit game, frames_before) == ""
  game.delete(foe)
  expect story(edit game, 40) == ending and game.turns() == turns
}

test "50,000 guards take no turns when everything that their lengths read changes" {
  set_time_limit(120s)
  var game = Runtime<Text>.new()
  (pause, delay) = (game.add_variable(20_000), game.add_field(0))
  doze = game.define([sleep_for(pause.plus(me().field(delay))), emit("up")])
  guards = List.filled_by(50_000, _ => game.create())
  for at, guard in guards {
    game.set_field(guard, delay, at % 2)
    game.start(doze, guard)
  }

  expect story(edit game, 1) == ""
  game.set(pause, 1)
  for guard in guards { game.set_field(guard, delay, 7) }
  expect story(edit game, 20_000) == "" and game.turns() == 50_000
  for first in 0..2 {
    events = game.tick().map(event => (event.me, event.what))
    expect events.size == 50_000
    for at in 0..50_000 by 2 {
      guard = guards[first + at]
      expect events[at] == (guard, :emitted("up")) and events[at + 1] == (guard, :finished)
    }
  }

  expect game.running == 0
}

test "a worked-out timer is due with a fixed one of its length, lap after lap, in as many turns" {
  length = each(0, 1, 2, 4095, 4096, 4097)
  var fixed = Runtime<Text>.new(), game = Runtime<Text>.new()
  n = game.add_variable(length)
  fixed.start(fixed.define([forever([sleep(length), emit("up")])]))
  game.start(game.define([forever([sleep_for(n), emit("up")])]))
  last = 3 * length + 3
  expect story(edit game, last) == story(edit fixed, last) and game.turns() == fixed.turns()
}

test "a negative length is due at once, and no sooner than 0 is" {
  var game = Runtime<Text>.new()
  n = game.add_variable(each(-1, Int.min_value()))
  game.start(game.define([
    sleep_for(n),
    race([after(0, [emit("zero")]), after_waiting(n, [emit("negative")])]),
  ]))

  expect story(edit game, 40) == "1: zero finished"
}

test "bad arithmetic in a length ends the script, even in an attempt" {
  var game = Runtime<Text>.new()
  n = game.add_variable(Int.max_value())
  for length in [n.plus(1), n.divided_by(0)] {
    game.start(game.define([attempt([sleep_for(length)], [emit("gone")])]))
  }

  expect story(edit game, 40) == "1: overflow! zero!"
}

test "a length that fails beats a later branch, and isn't taken after an earlier one that holds" {
  var game = Runtime<Text>.new()
  delay = game.add_field(0)
  broken = after_waiting<Text>(nobody().field(delay), [])
  ready = when<Text>(true, [emit("ready")])
  game.start(game.define([race([broken, ready])]))
  game.start(game.define([race([ready, broken])]))
  expect story(edit game, 40) == "1: missing! ready finished"
}

// The race is reached for the second time in frame 2, and stops at the alarm.
test "a race that stops short of a timer works it out later, but counts from when it was reached" {
  (is_swapped, ending) = each((false, "7: late"), (true, "22: late"))
  var game = Runtime<Text>.new()
  (alarm, n) = (game.add_variable(false), game.add_variable(20))
  contest =
    race_of([when(alarm, [emit("chase")]), after_waiting(n, [emit("late"), sleep(99)])], is_swapped)
  game.start(game.define([forever([contest])]))
  _ = game.tick()
  game.set(alarm, true)
  expect story(edit game, 2) == "2: chase"
  game.set(alarm, false)
  game.set(n, 5)
  expect story(edit game, 40) == ending
}

test "a repeated sleep that's held back for a frame keeps its length of 0" {
  var game = Runtime<Text>.new()
  n = game.add_variable(1)
  game.start(game.define([forever([sleep_for(n), emit("up")])]))
  _ = game.tick()
  game.set(n, 0)
  expect story(edit game, 2) == "2: up"
  game.set(n, 30)
  expect story(edit game, 40) == "3: up, 33: up"
}

test "a repeated sleep stops at a length that fails, and tries it again in the next frame" {
  (is_replaced, ending) = each((false, "6: missing!"), (true, "9: up"))
  var game = Runtime<Text>.new()
  (delay, foe) = (game.add_field(4), game.create())
  target = game.add_variable(foe)
  game.start(game.define([forever([sleep_for(target.field(delay)), emit("up")])]))
  _ = game.tick()
  game.delete(foe)
  expect story(edit game, 5) == "5: up"
  if is_replaced { game.set(target, game.create()) }
  expect story(edit game, 12) == ending
}
