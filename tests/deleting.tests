// What deleting an object does to the scripts that wait on it, or were started for it.

import waituntil { Operand, Runtime, after, delete, emit, forever, me, race, set_field, sleep_for }
import waituntil { wait_until, when, when_done }
import ./helpers { story }

test "deleting an object fails its waiters, even if a new one takes its memory at once" {
  var game = Runtime<Text>.new()
  is_asleep = game.add_field(false)
  guard = game.create()
  game.start(game.define([wait_until(guard.field(is_asleep)), emit("in")]))
  _ = game.tick()
  game.delete(guard)
  game.set_field(game.create(), is_asleep, true)
  [event] = game.tick() else panic("expected one event")
  expect event.what == :failed(:missing(guard)) and game.running == 0
}

test "a wait that first asks whether its object exists sleeps for good once that's deleted" {
  var game = Runtime<Text>.new()
  (is_asleep, guard) = (game.add_field(false), game.create())
  sneak = game.define([wait_until(guard.exists().and_also(guard.field(is_asleep))), emit("in")])
  run = game.start(sneak)
  expect story(edit game, 1) == ""
  game.delete(guard)
  expect story(edit game, 4) == ""
  game.set_field(game.create(), is_asleep, true)
  expect story(edit game, 40) == "" and game.is_running(run) and game.turns() == 2
}

test "a deletion fails a wait only once its check gets as far as the object's field" {
  var game = Runtime<Text>.new()
  (is_open, is_asleep, guard) = (game.add_variable(false), game.add_field(false), game.create())
  game.start(game.define([wait_until(is_open.and_also(guard.field(is_asleep))), emit("in")]))
  expect story(edit game, 1) == ""
  game.delete(guard)
  expect story(edit game, 4) == ""
  game.set(is_open, true)
  expect story(edit game, 40) == "5: missing!" and game.turns() == 2
}

test "a deletion fails a race, unless an earlier branch holds" {
  var game = Runtime<Text>.new()
  is_asleep = game.add_field(false)
  guard = game.create()
  asleep = when<Text>(guard.field(is_asleep), [emit("asleep")])
  gone = when<Text>(guard.exists().is_false(), [emit("gone")])
  game.start(game.define([race([asleep, gone, after(2, [])])]))
  game.start(game.define([race([gone, asleep, after(2, [])])]))
  _ = game.tick()
  game.delete(guard)
  expect story(edit game, 5) == "2: missing! gone finished" and game.turns() == 4
}

test "a script can delete an object, or wait for it to go" {
  var game = Runtime<Text>.new()
  health = game.add_field(1)
  guard = game.create()
  game.start(game.define([wait_until(me().exists().is_false()), emit("gone")]), guard)
  game.start(
    game.define([delete(me()), delete(me()), emit("hit"), set_field(me(), health, 0)]),
    guard,
  )
  expect story(edit game, 2) == "1: hit missing!, 2: gone finished"
}

test "deleting a script's object doesn't stop it, unless it races against that" {
  (is_raced, ending) = each((false, "11: shot, 12: missing!"), (true, "2: finished"))
  var game = Runtime<Text>.new()
  (reload, turret) = (game.add_field(10), game.create())
  shoot = forever<Text>([emit("shot"), sleep_for(me().field(reload))])
  mortal = race<Text>([when(me().exists().is_false(), []), when_done([shoot], [])])
  game.start(game.define([if is_raced { mortal } else { shoot }]), turret)
  expect story(edit game, 1) == "1: shot"
  game.delete(turret)
  expect story(edit game, 40) == ending
}
