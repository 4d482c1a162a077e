import waituntil { Runtime, after, emit, race, sleep, wait_until, when }
import ./helpers { story }

test "a stopped script never runs again, whether it was new, asleep or already woken" {
  var game = Runtime<Text>.new()
  go = game.add_variable(false)
  script = game.define([race([when(go, []), after(2, [])]), emit("ran")])
  asleep = game.start(script)
  woken = game.start(script)
  _ = game.tick()
  expect game.stop(asleep)
  game.set(go, true)
  expect game.stop(woken) and game.stop(game.start(script))
  expect story(edit game, 4) == "" and game.turns() == 2 and game.running == 0
}

test "an ended run isn't mistaken for a later one" {
  var game = Runtime<Text>.new()
  first = game.start(game.define([]))
  expect game.is_running(first)
  _ = game.tick()
  second = game.start(game.define([emit("second")]))
  expect not game.is_running(first) and not game.stop(first) and game.is_running(second)
  expect story(edit game, 2) == "2: second finished"
}

test "survivors keep their order, their watches and their timers when most scripts end" {
  var game = Runtime<Text>.new()
  early = game.add_variable(false)
  late = game.add_variable(false)
  idle = game.define([race([])])
  survivors = [
    game.define([wait_until(late), emit("watcher")]),
    game.define([sleep(2), emit("timer")]),
    game.define([wait_until(early), emit("woken")]),
  ]

  var doomed = List<waituntil.Instance>()
  for script in survivors {
    for _ in 0..100 { doomed.push(game.start(idle)) }
    game.start(script)
  }

  _ = game.tick()
  game.set(early, true)
  for instance in doomed { expect game.stop(instance) }
  game.start(game.define([emit("new")]))
  expect story(edit game, 2) == "2: woken finished new finished"
  game.set(late, true)
  expect story(edit game, 3) == "3: watcher finished timer finished"
}
