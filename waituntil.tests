// These tests look inside the runtime. Those in tests/ use it as a game would.

test "a long game holds no more than a short one" {
  var game = Runtime<Int>.new()
  quiet = game.add_variable(false)
  pulse = game.add_variable(false)
  health = game.add_field(1)
  hour = 216_000
  game.start(game.define([
    forever([race([when(quiet, []), when(pulse, [set(pulse, false)]), after(hour, [])])]),
  ]))

  mortal =
    game.define([race([when(quiet.or_else(me().field(health).at_most(0)), []), after(hour, [])])])
  var footprints = List<Int>()
  for round in 0..2000 {
    object = game.create()
    game.start(mortal, object)
    watcher = game.start(mortal, object)
    sleeper = game.start(game.define([sleep(hour + round)]))
    game.set(pulse, true)
    _ = game.tick()
    game.stop(sleeper)
    game.stop(watcher)
    game.delete(object)
    _ = game.tick()
    expect game.running == 1 and game.runners.size <= 2 and objects.slot_of(object) == 0
    expect game.scripts.size <= 2
    footprints.push(game.world.wakeups.footprint() + game.world.last_turns.size)
  }

  expect footprints.max() == footprints[..10].max()
}
