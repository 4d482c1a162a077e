import waituntil { Operand, Runtime, emit, forever, me, nobody, set, wait_until }

test "in a crowd around one object, a write wakes just those that read it" {
  (size, written) = (each(5, 17, 100), each(1, 2))
  var game = Runtime<Int>.new()
  fields = List.filled_by(3, _ => game.add_field(0))
  hero = game.create()
  for n in 0..3 * size {
    game.start(game.define([wait_until(hero.field(fields[n % 3]).at_least(9)), emit(n)]))
  }

  _ = game.tick()
  for round in 1..=4 {
    for n in 0..written { game.set_field(hero, fields[(round / 2 + n) % 3], round) }
    expect game.tick().is_empty() and game.turns() == (3 + round * written) * size
  }

  game.set_field(hero, fields[1], 9)
  cues = game.tick().filter_map(event => if event.what is :emitted(n) { n } else { none })
  expect cues == List.filled_by(size, n => 3 * n + 1)
  game.delete(hero)
  expect game.tick().count(event => event.what == :failed(:missing(hero))) == 2 * size
}

test "more writes and deletions than fit in a batch all wake their readers" {
  var game = Runtime<Int>.new()
  is_hit = game.add_field(false)
  target = game.add_field(nobody())
  mine = game.define([wait_until(me().field(is_hit))])
  theirs = game.define([wait_until(me().field(target).field(is_hit))])
  units = List.filled_by(1000, _ => game.create())
  for n, unit in units {
    game.set_field(unit, target, units[(n + 1) % 1000])
    game.start(if n % 2 == 0 { mine } else { theirs }, unit)
  }

  _ = game.tick()
  for n in 0..1000 by 2 {
    if n % 4 == 0 { game.set_field(units[n], is_hit, true) } else { game.delete(units[n]) }
    game.set_field(game.create(), is_hit, true)
  }

  events = game.tick()
  expect events.map(event => event.me) == units and game.running == 0
  expect events.count(event => event.what == :finished) == 500
}

test "a crowd that has moved on is no longer woken by what it used to read" {
  var game = Runtime<Int>.new()
  (x, health, is_over) = (game.add_field(0), game.add_field(1), game.add_variable(false))
  hero = game.create()
  game.start(game.define([wait_until(hero.field(x).less_than(0))]))
  mourner =
    game.define([wait_until(is_over.or_else(hero.field(health).equals(0))), wait_until(false)])
  for _ in 0..100 { game.start(mourner) }
  _ = game.tick()
  game.set_field(hero, x, 1)
  expect game.tick().is_empty() and game.turns() == 102
  game.set(is_over, true)
  expect game.tick().is_empty() and game.turns() == 202
  game.set_field(hero, health, 0)
  expect game.tick().is_empty() and game.turns() == 202
}

test "a crowd hears from a new target that has taken the deleted one's slot" {
  size = each(1, 5, 40)
  var game = Runtime<Int>.new()
  health = game.add_field(1)
  boss = game.add_variable(game.create())
  hunter = game.define([wait_until(boss.field(health).equals(0))])
  for _ in 0..size { game.start(hunter) }
  _ = game.tick()
  game.delete(game.get(boss))
  game.set(boss, game.create())
  expect game.tick().is_empty()
  game.set_field(game.get(boss), health, 0)
  expect game.tick().count(event => event.what == :finished) == size
}

// The engine works through the scripts in groups of 4,096.
test "part of one group and the whole of the next all wake in order" {
  first_woken = each(1, 3072, 3073, 4095)
  var game = Runtime<Int>.new()
  bell = game.add_variable(false)
  (deaf, listener) = (game.define([wait_until(false)]), game.define([wait_until(bell)]))
  runs = List.filled_by(8192, n => game.start(if n < first_woken { deaf } else { listener }))
  _ = game.tick()
  game.set(bell, true)
  expect game.tick().map(event => event.instance) == runs[first_woken..]
}

test "a sleeper that's moved into an earlier group still hears its variable" {
  var game = Runtime<Int>.new()
  (level, is_over) = (game.add_variable(0), game.add_variable(false))
  game.start(game.define([wait_until(is_over), set(level, 1)]))
  filler = game.define([wait_until(is_over)])
  for _ in 0..4096 { game.start(filler) }
  game.start(game.define([forever([wait_until(level.equals(2)), emit(0)])]))
  _ = game.tick()

  // In one frame the level is written, its reader goes back to sleep, and the gaps are closed.
  game.set(is_over, true)
  expect game.tick().size == 4097
  game.set(level, 2)
  expect game.tick().map(event => event.what) == [:emitted(0)]
}

test "a crowd that goes and comes back wakes in order, with those that stayed" {
  stayed = each(0, 5, 4096, 4097)
  var game = Runtime<Int>.new()
  (level, is_over) = (game.add_variable(0), game.add_variable(false))
  listener = game.define([wait_until(level.equals(2).or_else(is_over))])
  var runs = List.filled_by(3 * 4096, _ => game.start(listener))
  _ = game.tick()

  // The survivors are moved while they're woken.
  game.set(level, 1)
  for run in runs[..runs.size - stayed] { game.stop(run) }
  runs.remove_range(0, runs.size - stayed)
  expect game.tick().is_empty()
  for _ in 0..2 * 4096 { runs.push(game.start(listener)) }
  expect game.tick().is_empty()
  game.set(is_over, true)
  expect game.tick().map(event => event.instance) == runs
}
