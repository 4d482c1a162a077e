// Times frames with a crowd of sleepers, which is 50,000 unless the argument gives another size.

import waituntil { Field, Object, Operand, Runtime, Variable }
import waituntil { after, emit, forever, me, race, set_field, sleep, sleep_for, wait_until, when }
import ./measuring { measure, measure_alone }

const woken_at_once = 100

type Town { game: Runtime<Int>, noise: Variable<Int>, is_poked: Field<Bool>, people: List<Object> }

// Each person races a field of their own and a shared variable against a distant timer.
fn Town.new(size: Size) -> Town {
  var game = Runtime<Int>.new()
  noise = game.add_variable(0)
  is_poked = game.add_field(false)
  doze = game.define([
    forever([
      race([
        when(me().field(is_poked), [set_field(me(), is_poked, false), emit(1)]),
        when(noise.less_than(0), [emit(2)]),
        after(1_000_000_000, []),
      ]),
    ]),
  ])

  people = List.filled_by(size, _ => game.create())
  for person in people { game.start(doze, person) }
  Town { game, noise, is_poked, people }
}

fn measure_town(size: Size) {
  Town { game: built, noise, is_poked, people } = Town.new(size)
  var game = take built
  measure_alone(edit game, "nothing changes", 1_000_000)
  measure(edit game, "{woken_at_once} scattered sleepers wake", 10_000, (edit runtime, frame) => {
    for n in (frame - 1) * woken_at_once..frame * woken_at_once {
      runtime.set_field(people[n * 7919 % size], is_poked, true)
    }
  })

  measure(edit game, "everyone is checked, and stays asleep", 50, (edit runtime, frame) => {
    runtime.set(noise, frame)
  })

  measure(edit game, "the same, after 10,000 writes", 50, (edit runtime, _) => {
    for level in 0..10_000 { runtime.set(noise, level) }
  })

  measure(edit game, "everyone wakes", 50, (edit runtime, _) => {
    for person in people { runtime.set_field(person, is_poked, true) }
  })

  measure(edit game, "everyone is deleted", 1, (edit runtime, _) => {
    for person in people { runtime.delete(person) }
  })
}

fn measure_timers(size: Size) {
  var game = Runtime<Int>.new()
  scripts = List.filled_by(600, n => game.define([forever([sleep(n + 60), emit(n)])]))
  for n in 0..size { game.start(scripts[n % 600]) }
  measure_alone(edit game, "timers of 60 to 659 frames repeat", 3000)
}

fn measure_lengths(size: Size) {
  var game = Runtime<Int>.new()
  reload = game.add_field(0)
  script = game.define([forever([sleep_for(me().field(reload)), emit(0)])])
  for n in 0..size {
    turret = game.create()
    game.set_field(turret, reload, n % 600 + 60)
    game.start(script, turret)
  }

  measure_alone(edit game, "the same, with worked-out lengths", 3000)
}

fn measure_turnover(size: Size) {
  var game = Runtime<Int>.new()
  never_true = game.add_variable(false)
  idle = game.define([wait_until(never_true)])
  brief = game.define([sleep(1)])
  for _ in 0..size { game.start(idle) }
  measure(
    edit game,
    "{woken_at_once} scripts start and {woken_at_once} end",
    30_000,
    (edit runtime, _) => {
      for _ in 0..woken_at_once { runtime.start(brief) }
    },
  )
}

fn main() -> u8 {
  size = match Env.args() {
    [] => 50_000
    [arg] if arg.to_int() is some(count) and 1 <= count < 1 << 30 => count
    else => {
      Log.line("usage: bench [SLEEPERS]")
      return 2
    }
  }

  Console.print("A frame with {size.with_commas()} sleepers, when:")
  measure_town(size)
  measure_timers(size)
  measure_lengths(size)
  measure_turnover(size)
  0
}
