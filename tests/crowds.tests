import waituntil { Operand, Runtime, emit, me, nobody, wait_until }

test "in a crowd around one object, a write wakes just those that read it" {
  (size, written) = (each(5, 17, 100), each(1, 2))
  var game = Runtime<Int>.new()
  fields = List.filled_by(3, _ => game.add_field(0))
  hero = game.create()
  for n in 0..3 * size {
    game.start(game.define([wait_until(hero.field(fields[n % 3]).at_least(9)), emit(n)]))
  }

  _ = game.tick()
  for round in 1..=4 {
    for n in 0..written { game.set_field(hero, fields[(round / 2 + n) % 3], round) }
    expect game.tick().is_empty() and game.turns() == (3 + round * written) * size
  }

  game.set_field(hero, fields[1], 9)
  cues = game.tick().filter_map(event => if event.what is :emitted(n) { n } else { none })
  expect cues == List.filled_by(size, n => 3 * n + 1)
  game.delete(hero)
  expect game.tick().count(event => event.what == :failed(:missing(hero))) == 2 * size
}

test "more writes and deletions than fit in a batch all wake their readers" {
  var game = Runtime<Int>.new()
  is_hit = game.add_field(false)
  target = game.add_field(nobody())
  mine = game.define([wait_until(me().field(is_hit))])
  theirs = game.define([wait_until(me().field(target).field(is_hit))])
  units = List.filled_by(1000, _ => game.create())
  for n, unit in units {
    game.set_field(unit, target, units[(n + 1) % 1000])
    game.start(if n % 2 == 0 { mine } else { theirs }, unit)
  }

  _ = game.tick()
  for n in 0..1000 by 2 {
    if n % 4 == 0 { game.set_field(units[n], is_hit, true) } else { game.delete(units[n]) }
    game.set_field(game.create(), is_hit, true)
  }

  events = game.tick()
  expect events.map(event => event.me) == units and game.running == 0
  expect events.count(event => event.what == :finished) == 500
}

test "a crowd that has moved on is no longer woken by what it used to read" {
  var game = Runtime<Int>.new()
  (x, health, is_over) = (game.add_field(0), game.add_field(1), game.add_variable(false))
  hero = game.create()
  game.start(game.define([wait_until(hero.field(x).less_than(0))]))
  mourner =
    game.define([wait_until(is_over.or_else(hero.field(health).equals(0))), wait_until(false)])
  for _ in 0..100 { game.start(mourner) }
  _ = game.tick()
  game.set_field(hero, x, 1)
  expect game.tick().is_empty() and game.turns() == 102
  game.set(is_over, true)
  expect game.tick().is_empty() and game.turns() == 202
  game.set_field(hero, health, 0)
  expect game.tick().is_empty() and game.turns() == 202
}
