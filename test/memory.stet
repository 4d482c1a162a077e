// Checks that a run's memory follows the activities that it has now. Each game is played in a
// process of its own, since only a process's peak shows the room that a list has to spare.

import exec
import unix { Process }
import waituntil { Runtime, Step, after, race, sleep, together, wait_until, when, when_done }
import ./helpers/rules { check }

const crowd = 50_000

// Each guard spends one frame among some activities, and then waits for a bell in an outer step.
type Plot =
  // They end, and the outer step is a race against an alarm.
  | ending
  // They lose an inner race.
  | canceled
  // The outer step is a `together`.
  | joined
  // They end within the outer step itself, which is a `together`.
  | outlasted

// The activities are inside the outer step, or else just before it.
type Place = inside | before

fn play(plot: Plot, count: Size, place: Place) {
  var game = Runtime<Int>.new()
  (alarm, bell) = (game.add_variable(false), game.add_variable(false))
  naps = List.filled_by(count, _ => [sleep<Int>(if plot is :canceled { 99 } else { 1 })].list())
  brief: Step<Int> = if plot is :canceled {
    race([after(1, []), when_done([together(naps)], [])])
  } else {
    together(naps)
  }

  var steps = List<Step<Int>>(), activity: List<Step<Int>> = [wait_until(bell)]
  var others: List<List<Step<Int>>> = [[wait_until(alarm)]]
  match (place, plot) {
    (:before, _) => steps.push(brief)
    (:inside, :outlasted) => others.extend(naps)
    (:inside, _) => activity.insert(0, brief)
  }

  is_race = plot is :ending | :canceled
  steps.push(
    if is_race {
      race([when(alarm, []), when_done(activity, [])])
    } else {
      together(others + [activity])
    }
  )

  guard = game.define(steps)
  var runs = List<waituntil.Instance>()
  for _ in 0..crowd {
    runs.push(game.start(guard))
    check(game.tick().is_empty(), "no guard ends by himself")
  }

  check(game.tick().is_empty() and game.running == crowd, "all of them wait for the bell")
  game.set(bell, true)
  if not is_race {
    check(game.tick().is_empty(), "all of them still wait for the alarm")
    game.set(alarm, true)
  }

  events = game.tick()
  check(events.size == crowd, "each guard has one event")
  for at, event in events {
    check(event.instance == runs[at] and event.what == :finished, "they finish in starting order")
  }
}

// The most bytes that a process needed to play the game.
fn peak(plot: Plot, count: Size, place: Place) -> Int {
  :ok(program) = Process.program_path() else panic("this program has no path")
  printed = exec.output(exec.any_command([program, plot.name, "{count}", place.name]))
  printed.trim().to_int() else panic("a game prints its peak")
}

fn main() {
  if Env.args() is [plot, count, place] {
    play(
      Plot.from_name(plot) else panic("no such plot"),
      count.to_int() else panic("no such count"),
      Place.from_name(place) else panic("no such place"),
    )

    :ok(_, _, bytes) = Process.resource_usage() else panic("the peak is unknown")
    Console.print("{bytes}")
    return
  }

  var is_lean = true
  for plot in Plot.all {
    for count in [10, 100, 1000] {
      (bytes, limit) = (peak(plot, count, :inside), peak(plot, count, :before) * 3 / 2)
      Console.print(
        "{count} {plot.name}: {bytes.with_commas()} bytes, of {limit.with_commas()} allowed"
      )
      if bytes > limit { is_lean = false }
    }
  }

  check(is_lean, "activities that are over leave no memory behind")
}
