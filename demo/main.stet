// A night at the keep. A thief waits for an open door and a sleeping guard, a rival runs out of
// patience, and fifty thousand villagers sleep through it all at no cost, until the bell rings.

import waituntil { Event, Operand, Runtime }
import waituntil {
  after, attempt, delete, emit, forever, me, race, set, set_field, sleep, wait_until, when,
}

const villagers = 50_000

// What the scripts can ask of the game.
type Cue = say(Text) | light_a_window

fn show(frame: Int, events: [Event<Cue>]) {
  var windows = 0
  for event in events {
    match event.what {
      :emitted(:say(line)) => Console.print("frame {frame}: {line}")
      :emitted(:light_a_window) => windows += 1
      :finished => {}
      :failed(failure) => Console.print("frame {frame}: a script failed, as {failure}")
    }
  }

  if windows > 0 {
    Console.print("frame {frame}: {windows.with_commas()} windows light up.")
  }
}

fn main() {
  var game = Runtime<Cue>.new()
  is_door_open = game.add_variable(false)
  is_bell_ringing = game.add_variable(false)
  is_asleep = game.add_field(false)
  is_polished = game.add_field(false)
  guard = game.create()
  crown = game.create()
  is_safe = is_door_open.and_also(guard.field(is_asleep))

  watchman = game.define([
    forever([
      sleep(120),
      set_field(me(), is_asleep, true),
      emit(:say("The guard nods off.")),
      sleep(60),
      set_field(me(), is_asleep, false),
      emit(:say("The guard jerks awake.")),
    ]),
  ])

  curator = game.define([
    attempt([wait_until(crown.field(is_polished))], if_missing: [
      emit(:say("The curator finds the crown gone, and runs for the bell.")),
      sleep(20),
      set(is_bell_ringing, true),
    ]),
  ])

  rival = game.define([
    race([
      when(is_safe, [emit(:say("The rival gets there first."))]),
      after(240, [emit(:say("The rival gives up and goes home."))]),
    ]),
  ])

  thief = game.define([
    wait_until(is_safe),
    emit(:say("The thief slips in.")),
    sleep(15),
    delete(crown),
    emit(:say("The thief takes the crown.")),
  ])

  villager = game.define([wait_until(is_bell_ringing), emit(:light_a_window)])

  game.start(watchman, guard)
  for script in [curator, rival, thief] { game.start(script) }
  for _ in 0..villagers { game.start(villager) }

  for frame in 1..=360 {
    if frame == 200 {
      Console.print("frame {frame}: The player unbars the door.")
      game.set(is_door_open, true)
    }

    show(frame, game.tick())
  }

  Console.print("The scripts took {game.turns().with_commas()} turns in {game.frame()} frames.")
}
