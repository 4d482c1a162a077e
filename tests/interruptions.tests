// Races that have activities.

import waituntil { Branch, Operand, Runtime, after, attempt, emit, forever, if_then, me, race }
import waituntil { set, sleep, together, wait_until, when, when_done }
import ./helpers { race_of, story }

test "a condition interrupts an activity, before or after its turn as they're listed" {
  (is_swapped, ending) = each((false, "11: chase finished"), (true, "11: right chase finished"))
  var game = Runtime<Text>.new()
  alarm = game.add_variable(false)
  patrol = forever<Text>([emit("left"), sleep(10), emit("right"), sleep(10)])
  game.start(game.define([
    race_of([when(alarm, [emit("chase")]), when_done([patrol], [])], is_swapped),
  ]))
  expect story(edit game, 10) == "1: left"
  game.set(alarm, true)
  expect story(edit game, 40) == ending and game.turns() == 2
}

test "a tie between a timer and nested activities goes to the first listed" {
  (is_swapped, ending) = each((false, "late finished"), (true, "b done finished"))
  var game = Runtime<Text>.new()
  both = together<Text>([[sleep(2), emit("a")], [sleep(4), emit("b")]])
  game.start(game.define([
    race_of([after(4, [emit("late")]), when_done([both], [emit("done")])], is_swapped),
  ]))
  expect story(edit game, 40) == "3: a, 5: {ending}" and game.turns() == 3
}

test "a repeated race is decided once a frame, and its activity loses no frame" {
  var game = Runtime<Text>.new()
  alarm = game.add_variable(false)
  game.start(game.define([
    forever([
      race([when(alarm, [emit("chase")]), when_done([emit("step"), sleep(10)], [emit("lap")])]),
    ]),
  ]))

  expect story(edit game, 24) == "1: step, 11: lap step, 21: lap step"
  game.set(alarm, true)
  expect story(edit game, 26) == "25: chase, 26: chase"
  game.set(alarm, false)
  expect story(edit game, 40) == "27: step, 37: lap step"
}

test "an activity that has ended stays ended, and an earlier branch can still beat it" {
  is_beaten = each(false, true)
  var game = Runtime<Text>.new()
  (alarm, is_first) = (game.add_variable(false), game.add_variable(true))
  errand = [if_then<Text>(is_first, [set(is_first, false), sleep(1)]), emit("errand")].list()
  game.start(game.define([
    forever([race([when(alarm, [emit("chase")]), when_done(errand, [emit("won"), sleep(0)])])]),
  ]))

  expect story(edit game, 2) == "2: errand won errand"
  game.set(alarm, is_beaten)
  expect story(edit game, 3) == if is_beaten { "3: chase" } else { "3: won errand" }
}

test "a race's timer counts from when it was reached, even if the race stopped short of it" {
  var game = Runtime<Text>.new()
  alarm = game.add_variable(false)
  game.start(game.define([
    forever([
      race([
        when(alarm, [emit("chase")]),
        when_done([emit("step"), sleep(99)], []),
        after(5, [emit("late"), sleep(99)]),
      ]),
    ]),
  ]))

  _ = game.tick()
  game.set(alarm, true)
  expect story(edit game, 2) == "2: chase"
  game.set(alarm, false)
  expect story(edit game, 40) == "3: step, 7: late"
}

test "a race that has stopped goes on in the next frame, even if what stopped it is undone" {
  var game = Runtime<Text>.new()
  alarm = game.add_variable(false)
  contest = race<Text>([when(alarm, [emit("chase")]), when_done([emit("step"), sleep(99)], [])])
  game.start(game.define([
    together([[forever([contest])], [wait_until(alarm), set(alarm, false)]]),
  ]))
  _ = game.tick()
  game.set(alarm, true)
  expect story(edit game, 40) == "2: chase, 3: step"
}

test "being canceled in a wait isn't getting past it" {
  var game = Runtime<Text>.new()
  (alarm, is_open) = (game.add_variable(false), game.add_variable(false))
  game.start(game.define([
    forever([
      race([
        when_done([wait_until(is_open), emit("through"), sleep(5)], []),
        when(alarm, [set(alarm, false), set(is_open, true), emit("opened")]),
      ]),
    ]),
  ]))

  _ = game.tick()
  game.set(alarm, true)
  expect story(edit game, 2) == "2: opened through"
}

test "a repeated race stops at a condition that fails, but an activity's failure counts at once" {
  (is_activity, expected) = each((false, "2: won, 3: gone"), (true, "2: won gone, 3: gone"))
  var game = Runtime<Text>.new()
  (is_asleep, guard, flag) = (game.add_field(false), game.create(), game.add_variable(false))
  look: Branch<Text> = if is_activity {
    when_done([set(flag, guard.field(is_asleep)), sleep(9)], [])
  } else {
    when(guard.field(is_asleep), [])
  }

  contest = race<Text>([look, when_done([sleep(1)], [emit("won"), waituntil.delete(guard)])])
  game.start(game.define([forever([attempt([contest], [emit("gone")])])]))
  expect story(edit game, 2) + ", " + story(edit game, 3) == expected
}

test "an earlier activity's failure beats a later branch that holds" {
  (is_swapped, ending) = each((false, "2: missing!"), (true, "2: late finished"))
  var game = Runtime<Text>.new()
  (is_asleep, guard) = (game.add_field(false), game.create())
  watch = when_done<Text>([wait_until(guard.field(is_asleep))], [])
  game.start(game.define([race_of([watch, after(1, [emit("late")])], is_swapped)]))
  _ = game.tick()
  game.delete(guard)
  expect story(edit game, 40) == ending
}

test "an activity can set off its own race, which sees that in its listed order" {
  (is_swapped, ending) = each((false, "4: chase finished"), (true, "3: chase finished"))
  var game = Runtime<Text>.new()
  alarm = game.add_variable(false)
  trip = when_done<Text>([sleep(2), set(alarm, true), sleep(9)], [])
  game.start(game.define([race_of([when(alarm, [emit("chase")]), trip], is_swapped)]))
  expect story(edit game, 40) == ending
}

test "what a canceled activity was waiting for causes no turn, while its neighbor sleeps on" {
  var game = Runtime<Text>.new()
  (bell, health, hero) = (game.add_variable(false), game.add_field(1), game.create())
  doomed = together<Text>([
    [wait_until(bell)],
    [wait_until(me().field(health).equals(0))],
    [sleep(each(5, 5000))],
  ])

  // The winner rings the bell in the turn in which the loser has just found it silent.
  contest = race<Text>([when_done([doomed], []), after(1, [set(bell, true)])])
  game.start(game.define([together([[contest], [wait_until(false)]])]), hero)
  expect story(edit game, 3) == "" and game.turns() == 2
  game.set(bell, false)
  game.set_field(hero, health, 0)
  game.delete(hero)
  expect story(edit game, 6000) == "" and game.turns() == 2 and game.running == 1
}

test "50,000 guards take no turns, whether they're on watch or have been interrupted" {
  set_time_limit(120s)
  var game = Runtime<Text>.new()
  (health, bell) = (game.add_field(10), game.add_variable(false))
  on_watch = game.define([
    race([
      when(me().field(health).at_most(0), [emit("down"), sleep(1_000_000)]),
      when_done([together([[wait_until(bell)], [sleep(20_000)]])], []),
    ]),
  ])

  guards = List.filled_by(50_000, _ => game.create())
  for guard in guards { game.start(on_watch, guard) }
  expect story(edit game, 1) == "" and game.running == 50_000
  expect story(edit game, 10_001) == "" and game.turns() == 50_000

  first = guards[31_415]
  game.set_field(first, health, 0)
  expect game.tick().map(event => (event.me, event.what)) == [(first, :emitted("down"))]

  rest = guards.filter(guard => guard != first)
  for guard in reverse rest { game.set_field(guard, health, 0) }
  events = game.tick()
  expect events.map(event => event.me) == rest
    and events.all(event => event.what == :emitted("down"))

  game.set(bell, true)
  expect story(edit game, game.frame() + 20_000) == ""
  expect game.turns() == 100_000 and game.running == 50_000
}
