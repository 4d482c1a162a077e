// Checks costs that `turns()` doesn't count, by timing games that ought to take about as long as
// each other. Each time is the processor's, for the best of several frames, and each limit is a few
// times what's usual, so a busy machine doesn't fail this.

import unix { Process }
import waituntil { Operand, Runtime, Step }
import waituntil { after, forever, me, nobody, race, set, set_field, sleep, wait_until, when }

const crowd = 50_000

data TooSlow { game: Text, nanoseconds: Int, limit: Int }

fn check(game: Str, nanoseconds: Int, limit: Int) {
  Console.print("{game}: {nanoseconds.with_commas()} ns, of {limit.with_commas()} allowed")
  if nanoseconds > limit { fail TooSlow { game, nanoseconds, limit } }
}

// The time of a frame, including the work that `prepare` does before it.
fn best_frame<E>(edit game: Runtime<Int>, prepare: fn(edit Runtime<Int>, Int) fails E) -> Int {
  _ = game.tick()
  var best = Int.max_value()
  for frame in 1..=7 {
    start = Process.read_clock(:thread)
    prepare(edit game, frame)
    _ = game.tick()
    best = min(best, Process.read_clock(:thread) - start)
  }

  best
}

// Each way in which the engine can keep a crowd's watches. It has fast ways for the first 32
// variables and 14 fields that are waited for, and for one object besides a script's own.
type Route = variable | late_variable | field | late_field | own_field | enemy_field | second_object

type Writer = game | script

// The time of a frame that writes so many times to what `size` sleepers read.
fn boss_fight(route: Route, writer: Writer, size: Size, hits: Size) -> Int {
  var game = Runtime<Int>.new()
  (boss, bystander, enemy) = (game.create(), game.create(), game.add_field(nobody()))
  variables =
    List.filled_by(if route is :late_variable { 34 } else { 2 }, _ => game.add_variable(0))
  fields = List.filled_by(if route is :late_field { 16 } else { 2 }, _ => game.add_field(0))
  for variable in variables { game.start(game.define([wait_until(variable.less_than(0))])) }
  for field in fields {
    game.start(game.define([wait_until(bystander.field(field).less_than(0))]))
  }

  // Half of the crowd reads each of two places, and the hits go to those in turn.
  (counters, wounds) = (variables.last_items(2), fields.last_items(2))
  is_variable = route is :variable | :late_variable
  fans = List.filled_by(2, n => {
    value = match route {
      :variable | :late_variable => counters[n].expression()
      :field | :late_field => boss.field(wounds[n])
      :own_field => me().field(wounds[n])
      :enemy_field => me().field(enemy).field(wounds[n])
      :second_object => bystander.field(wounds[n]).plus(boss.field(wounds[n]))
    }

    game.define([wait_until(value.less_than(0))])
  })

  for n in 0..size {
    fan = if route is :own_field { boss } else { game.create() }
    game.set_field(fan, enemy, boss)
    game.start(fans[n % 2], fan)
  }

  if writer is :script {
    blows: List<Step<Int>> = List.filled_by(hits, n => {
      (counter, wound) = (counters[n % 2], wounds[n % 2])
      if is_variable {
        set(counter, counter.plus(1))
      } else {
        set_field(boss, wound, boss.field(wound).plus(1))
      }
    })

    game.start(game.define([forever(blows)]))
    return best_frame(edit game, (edit _runtime, _) => {})
  }

  best_frame(edit game, (edit runtime, frame) => {
    for n in 0..hits {
      if is_variable {
        runtime.set(counters[n % 2], frame * hits + n)
      } else {
        runtime.set_field(boss, wounds[n % 2], frame * hits + n)
      }
    }
  })
}

// Many writes cost about what they would with no crowd, plus one check of the crowd.
fn check_many_writes() {
  for route in Route.all {
    for writer in Writer.all {
      one_check = boss_fight(route, writer, crowd, 2)
      for hits in [256, 10_000] {
        check(
          "{hits} writes by the {writer.name}, to a crowd's {route.name}",
          boss_fight(route, writer, crowd, hits),
          8 * (one_check + boss_fight(route, writer, 0, hits)),
        )
      }
    }
  }
}

type Doing = nothing | finishing | stopping | sleeping | setting_variables | setting_a_field

// The time of a hundred frames of each kind, beside the last eight sleepers of so many.
fn aftermath(peak: Size) -> List<Int> {
  var game = Runtime<Int>.new()
  (levels, health) = (List.filled_by(32, _ => game.add_variable(0)), game.add_field(0))
  hero = game.create()
  var is_over = hero.field(health).less_than(0)
  for level in levels { is_over = is_over.or_else(level.less_than(0)) }
  sleeper = game.define([race([when(is_over, []), after(1_000_000, [])])])
  (brief, nap) = (game.define([]), game.define([sleep(1)]))
  runs = List.filled_by(peak, _ => game.start(sleeper))
  _ = game.tick()
  for run in runs[8..] { game.stop(run) }
  var times = List<Int>()
  for doing in Doing.all {
    times.push(best_frame(edit game, (edit runtime, _) => {
      for frame in 0..100 {
        match doing {
          :nothing => {}
          :finishing => runtime.start(brief)
          :stopping => runtime.stop(runtime.start(brief))
          :sleeping => runtime.start(nap)
          :setting_variables => for level in levels { runtime.set(level, frame) }
          :setting_a_field => runtime.set_field(hero, health, frame)
        }

        _ = runtime.tick()
      }
    }))
  }

  times
}

// A frame's time follows the scripts that are running, and not the most that there ever were.
fn check_aftermath() {
  (after_few, after_many) = (aftermath(8), aftermath(1_000_000))
  for at, doing in Doing.all {
    check("{doing.name}, after a crowd has gone", after_many[at], 5 * after_few[at] + 10_000)
  }
}

fn main() {
  check_many_writes()
  check_aftermath()
}
