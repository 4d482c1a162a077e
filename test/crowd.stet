// Runs a built program with a million sleepers, which is twenty times the crowd in SPEC.md. Each
// part makes a million frames or writes, so it would run for hours if one of those visited
// everyone.

import waituntil { Field, Object, Operand, Runtime }
import waituntil { after, emit, forever, me, nobody, race, set_field, sleep, together }
import waituntil { after_waiting, sleep_for, wait_until, when, when_done }
import ./helpers/rules { check }

const crowd = 1_000_000

type Dominoes { game: Runtime<Int>, has_fallen: Field<Bool>, row: List<Object> }

// Each domino's script waits for it to fall, and then topples the one that's `step` away.
fn Dominoes.new(step: Int) -> Dominoes {
  var game = Runtime<Int>.new()
  has_fallen = game.add_field(false)
  neighbor = game.add_field(nobody())
  topple = game.define([
    wait_until(me().field(has_fallen)),
    set_field(me().field(neighbor), has_fallen, true),
  ])

  row = List.filled_by(crowd, _ => game.create())
  for at, domino in row {
    game.set_field(domino, neighbor, row[(at + step).floor_mod(crowd)])
    game.start(topple, domino)
  }

  _ = game.tick()
  Dominoes { game, has_fallen, row }
}

fn fall_forward() {
  var dominoes = Dominoes.new(1)
  dominoes.game.set_field(dominoes.row[0], dominoes.has_fallen, true)
  fallen = dominoes.game.tick().map(event => event.me)
  check(fallen == dominoes.row, "later scripts wake in the same frame, in order")
}

fn fall_backward() {
  var dominoes = Dominoes.new(-1)
  dominoes.game.set_field(dominoes.row[crowd - 1], dominoes.has_fallen, true)
  for at in reverse 0..crowd {
    events = dominoes.game.tick()
    check(
      events is [event] and event.me == dominoes.row[at],
      "an earlier script wakes a frame later",
    )
  }

  check(dominoes.game.turns() == 2 * crowd, "each domino takes one turn to sleep and one to fall")
}

fn sleep_through_a_long_quiet() {
  var game = Runtime<Int>.new()
  noise = game.add_variable(0)
  doze = game.define([race([when(noise.less_than(0), [emit(0)]), after(crowd + 1, [])])])
  for _ in 0..crowd { game.start(doze) }
  for _ in 0..crowd {
    check(game.tick().is_empty(), "nobody wakes in a quiet frame")
  }

  check(game.turns() == crowd, "a quiet frame takes no turns")

  for level in 1..=crowd { game.set(noise, level) }
  check(game.tick().is_empty() and game.turns() == 2 * crowd, "many writes cost one check each")
  check(game.tick().count(event => event.what == :finished) == crowd, "every timer is on time")
}

fn patrol_through_a_long_quiet() {
  var game = Runtime<Int>.new()
  (alarm, bell) = (game.add_variable(false), game.add_variable(false))
  rounds = together<Int>([[wait_until(bell)], [forever([sleep(crowd + 10), emit(0)])]])
  patrol = game.define([race([when(alarm, [emit(1), wait_until(false)]), when_done([rounds], [])])])
  for _ in 0..crowd { game.start(patrol) }
  for _ in 0..crowd {
    check(game.tick().is_empty(), "no activity wakes in a quiet frame")
  }

  game.set(alarm, true)
  check(game.tick().count(event => event.what == :emitted(1)) == crowd, "everyone is interrupted")
  game.set(bell, true)
  for _ in 0..crowd {
    check(game.tick().is_empty(), "a canceled activity does nothing")
  }

  check(game.turns() == 2 * crowd, "each guard takes one turn to patrol and one to stop")
}

fn run_a_crowd_of_activities() {
  var game = Runtime<Int>.new()
  game.start(game.define([
    together(List.filled_by(crowd / 10, n => [sleep<Int>(1), emit(n)].list())),
  ]))
  _ = game.tick()
  events = game.tick()
  check(events.size == crowd / 10 + 1, "every activity ends, and then the script does")
  for n in 0..crowd / 10 {
    check(events[n].what == :emitted(n), "activities go in order")
  }
}

// Each guard has another length, so one is due in each frame, last first.
fn sleep_for_lengths_that_keep_changing() {
  var game = Runtime<Int>.new()
  (pause, haste) = (game.add_variable(crowd), game.add_field(0))
  doze = game.define([sleep_for(pause.minus(me().field(haste)))])
  guards = List.filled_by(crowd, _ => game.create())
  for at, guard in guards {
    game.set_field(guard, haste, at)
    game.start(doze, guard)
  }

  _ = game.tick()
  for at, guard in reverse guards {
    game.set(pause, at)
    game.delete(guard)
    events = game.tick()
    check(
      events is [event] and event.me == guard and event.what == :finished,
      "each guard keeps his own length",
    )
  }

  check(game.turns() == 2 * crowd, "what only a length read causes no turn")
}

fn race_a_crowd_of_timers() {
  count = crowd / 10
  var game = Runtime<Int>.new()
  pause = game.add_variable(count)
  game.start(game.define([
    race(List.filled_by(count, n => after_waiting<Int>(pause.minus(n), [emit(n)]))),
  ]))
  _ = game.tick()
  check(game.tick()[0].what == :emitted(count - 1), "the shortest timer wins")
}

// Building a script takes time in the square of its depth, which is what keeps this one shallow.
fn nest_deeply() {
  depth = 2000
  var game = Runtime<Int>.new(), step = sleep<Int>(1)
  for level in 0..depth {
    step = if level % 2 == 0 {
      together([[step, emit(level)]])
    } else {
      race([after(2, []), when_done([step], [emit(level)])])
    }
  }

  game.start(game.define([step]))
  _ = game.tick()
  check(game.tick().size == depth + 1, "every level ends in the same turn")
}

fn main() {
  fall_forward()
  fall_backward()
  sleep_through_a_long_quiet()
  patrol_through_a_long_quiet()
  run_a_crowd_of_activities()
  sleep_for_lengths_that_keep_changing()
  race_a_crowd_of_timers()
  nest_deeply()
}
