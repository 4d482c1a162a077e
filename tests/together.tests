import waituntil { Operand, Runtime, attempt, emit, finish, forever, repeat_while, set, sleep }
import waituntil { together, wait_until }
import ./helpers { story }

test "activities are taken in order, within their run's place in the frame" {
  var game = Runtime<Text>.new()
  hero = game.create()
  first = game.start(
    game.define([
      together([
        [emit("a"), sleep(5), emit("b")],
        [emit("c"), sleep(3), emit("d"), sleep(2), emit("e")],
      ]),
      emit("f"),
    ]),
    hero,
  )

  second = game.start(game.define([sleep(5), emit("g")]))
  expect story(edit game, 5) == "1: a c, 4: d"
  events = game.tick()
  expect events.map(event => event.what)
    == [:emitted("b"), :emitted("e"), :emitted("f"), :finished, :emitted("g"), :finished]
  expect events[..4].all(event => event.instance == first and event.me == hero)
  expect events[4..].all(event => event.instance == second)
  expect story(edit game, 40) == "" and game.turns() == 5
}

test "a write is seen by later activities in the same frame, and by earlier ones in the next" {
  var game = Runtime<Text>.new()
  x = game.add_variable(false)
  game.start(game.define([
    together([[wait_until(x), emit("a")], [sleep(2), set(x, true)], [wait_until(x), emit("c")]]),
  ]))

  expect story(edit game, 40) == "3: c, 4: a finished" and game.turns() == 3
}

test "an activity's failure cancels the others, and reaches the attempt around them" {
  is_handled = each(true, false)
  var game = Runtime<Text>.new()
  (is_asleep, guard) = (game.add_field(false), game.create())
  both = together<Text>([[forever([emit("step"), sleep(2)])], [wait_until(guard.field(is_asleep))]])
  game.start(game.define([
    if is_handled { attempt([both], [emit("gone")]) } else { both },
    sleep(10),
  ]))
  expect story(edit game, 2) == "1: step"
  game.delete(guard)
  if is_handled {
    expect story(edit game, 40) == "3: step gone, 13: finished"
  } else {
    expect game.tick().map(event => event.what) == [:emitted("step"), :failed(:missing(guard))]
    expect story(edit game, 40) == ""
  }

  expect game.running == 0
}

test "a failure cancels only what's inside the nearest attempt" {
  var game = Runtime<Text>.new()
  (is_asleep, guard) = (game.add_field(false), game.create())
  inner = together<Text>([[wait_until(guard.field(is_asleep))], [sleep(1), emit("never")]])
  game.start(game.define([
    attempt(
      [together([[attempt([inner], [emit("inner")])], [sleep(3), emit("spared")]])],
      [emit("outer")],
    ),
  ]))

  _ = game.tick()
  game.delete(guard)
  expect story(edit game, 40) == "2: inner, 4: spared finished"
}

test "an activity that deletes what an earlier one read fails it in the next frame" {
  var game = Runtime<Text>.new()
  (is_asleep, guard) = (game.add_field(false), game.create())
  game.start(game.define([
    together([[wait_until(guard.field(is_asleep))], [sleep(2), waituntil.delete(guard)]]),
  ]))

  expect story(edit game, 40) == "4: missing!"
}

test "bad arithmetic in an activity ends the script, even inside an attempt" {
  var game = Runtime<Text>.new()
  zero = game.add_variable(0)
  both =
    together<Text>([[sleep(1), emit("never")], [set(zero, zero.divided_by(zero))], [emit("nor")]])
  game.start(game.define([attempt([both], [emit("handled")])]))
  expect story(edit game, 40) == "1: zero!" and game.running == 0
}

test "finishing or stopping a run ends all its activities" {
  is_stopped = each(false, true)
  var game = Runtime<Text>.new()
  run = game.start(game.define([
    together([[sleep(1), emit("a"), finish()], [sleep(1), emit("b")]]),
    emit("c"),
  ]))

  expect story(edit game, 1) == "" and game.running == 1
  if is_stopped { expect game.stop(run) }
  expect story(edit game, 2) == (if is_stopped { "" } else { "2: a finished" })
    and game.running == 0
  expect story(edit game, 40) == ""
}

test "with no activities, or only empty ones, the script goes straight on" {
  var game = Runtime<Text>.new()
  game.start(game.define([together([]), emit("a"), together([[], [together([[]])]]), emit("b")]))
  expect story(edit game, 40) == "1: a b finished"
}

test "together isn't a wait, so a script can get past it twice in a frame" {
  var game = Runtime<Text>.new()
  is_slow = game.add_variable(true)
  once = repeat_while<Text>(is_slow, [set(is_slow, false), sleep(1)])
  game.start(game.define([
    forever([together([[waituntil.if_then(is_slow, [once])]]), emit("past")]),
  ]))
  expect story(edit game, 3) == "2: past past, 3: past"
}

test "an activity that has ended starts again only when its step is repeated" {
  var game = Runtime<Text>.new()
  game.start(game.define([forever([together([[emit("a")], [sleep(15), emit("b")]])])]))
  expect story(edit game, 40) == "1: a, 16: b a, 31: b a" and game.turns() == 3
}

test "a loop with no wait in one activity holds up neither the others nor the game" {
  var game = Runtime<Text>.new()
  game.start(game.define([together([[forever([emit("spin")])], [sleep(1), emit("b")]])]))
  expect story(edit game, 3) == "1: spin, 2: spin b, 3: spin"
}
