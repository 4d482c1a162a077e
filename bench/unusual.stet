// Times the games that the engine isn't tuned for, so that tuning doesn't quietly slow them.

import waituntil { Expression, Object, Operand, Runtime, Script }
import waituntil { emit, forever, me, set, set_field, sleep, wait_until }
import ./measuring { measure, measure_alone }

const crowd = 50_000

fn watcher(game: Runtime<Int>, take value: Expression<Int>) -> Script<Int> {
  game.define([forever([wait_until(value.less_than(0)), emit(0)])])
}

fn populate(edit game: Runtime<Int>, scripts: [Script<Int>]) -> List<Object> {
  objects = List.filled_by(crowd, _ => game.create())
  for object in objects {
    for script in scripts { game.start(script, object) }
  }

  objects
}

fn tiny_games() {
  var game = Runtime<Int>.new()
  (health, object) = (game.add_field(0), game.create())
  game.start(watcher(game, me().field(health)), object)
  measure(edit game, "one script is checked", 1_000_000, (edit runtime, frame) => {
    runtime.set_field(object, health, frame)
  })

  game.start(game.define([forever([sleep(1), emit(1)])]))
  measure_alone(edit game, "one script wakes", 1_000_000)
  measure(edit game, "a script is defined and started", 100_000, (edit runtime, frame) => {
    runtime.start(runtime.define([wait_until(me().field(health).at_least(frame))]), object)
  })
}

fn several_scripts_each() {
  var game = Runtime<Int>.new()
  fields = List.filled_by(3, _ => game.add_field(0))
  objects = populate(edit game, fields.map(field => watcher(game, me().field(field))))
  measure(
    edit game,
    "1,000 writes, with three scripts on each object",
    1000,
    (edit runtime, frame) => {
      for n in 0..1000 {
        runtime.set_field(objects[(frame * 1000 + n) * 7919 % crowd], fields[n % 3], frame)
      }
    },
  )
}

fn many_fields() {
  var game = Runtime<Int>.new()
  fields = List.filled_by(60, _ => game.add_field(0))
  scripts = fields.map(field => watcher(game, me().field(field)))
  objects = populate(edit game, [])
  for n, object in objects { game.start(scripts[n % 60], object) }
  measure(edit game, "1,000 writes, among 60 watched fields", 1000, (edit runtime, frame) => {
    for n in 0..1000 {
      at = (frame * 1000 + n) * 7919 % crowd
      runtime.set_field(objects[at], fields[at % 60], frame)
    }
  })
}

fn awkward_values() {
  var game = Runtime<Int>.new()
  (x, y) = (game.add_field(0), game.add_field(0))
  objects = populate(edit game, [watcher(game, me().field(x).times(me().field(y)))])
  measure(
    edit game,
    "1,000 writes of huge numbers, which are multiplied",
    1000,
    (edit runtime, frame) => {
      for n in 0..1000 {
        runtime.set_field(objects[(frame * 1000 + n) * 7919 % crowd], x, frame << 50)
      }
    },
  )

  measure(edit game, "a field of every object is read and written back", 200, (edit runtime, _) => {
    for object in objects {
      runtime.set_field(object, y, (runtime.get_field(object, y) else 0) * 2)
    }
  })
}

fn one_hero() {
  var game = Runtime<Int>.new()
  (x, health, hero) = (game.add_field(0), game.add_field(0), game.create())
  _ = populate(edit game, [watcher(game, hero.field(health))])
  game.start(watcher(game, hero.field(x)))
  measure(
    edit game,
    "one reader's field changes, beside 50,000 others'",
    100_000,
    (edit runtime, frame) => { runtime.set_field(hero, x, frame) },
  )

  measure(edit game, "the other 50,000's field changes", 100, (edit runtime, frame) => {
    runtime.set_field(hero, health, frame)
  })
}

fn busy_scripts() {
  var game = Runtime<Int>.new()
  (count, health, hero) = (game.add_variable(0), game.add_field(0), game.create())
  script = game.define([
    forever([
      set(count, count.plus(1)),
      set_field(hero, health, hero.field(health).plus(1)),
      waituntil.race([
        waituntil.when(count.plus(hero.field(health)).less_than(0), []),
        waituntil.after(1, []),
      ]),
    ]),
  ])

  _ = populate(edit game, [script])
  measure_alone(edit game, "50,000 scripts each write what all of them read", 30)
}

fn main() {
  tiny_games()
  several_scripts_each()
  many_fields()
  awkward_values()
  one_hero()
  busy_scripts()
}
