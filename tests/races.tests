import waituntil { Operand, Runtime, after, emit, race, sleep, when }
import ./helpers { story }

test "a sleep lasts its number of frames, and costs no turns in between" {
  var game = Runtime<Text>.new()
  game.start(game.define([sleep(0), emit("a"), sleep(1), emit("b"), sleep(3), emit("c")]))
  expect story(edit game, 6) == "1: a, 2: b, 5: c finished"
    and game.turns() == 3
    and game.frame() == 6
}

test "of the branches that hold, the first listed wins" (flags: [Bool; 3]) {
  var game = Runtime<Text>.new()
  variables = List.filled_by(3, _ => game.add_variable(false))
  branches = List.filled_by(3, i => when<Text>(variables[i], [emit("{i}")]))
  game.start(game.define([race(branches), emit("on")]))
  _ = game.tick()
  for i in reverse 0..3 { game.set(variables[i], flags[i]) }
  expect story(edit game, 2)
    == if flags.find(true) is some(first) { "2: {first} on finished" } else { "" }
}

test "a tie between a timer and a condition goes to the first listed" {
  var game = Runtime<Text>.new()
  is_open = game.add_variable(false)
  game.start(game.define([race([when(is_open, [emit("open")]), after(2, [emit("late")])])]))
  game.start(game.define([race([after(2, [emit("late")]), when(is_open, [emit("open")])])]))
  expect story(edit game, 2) == ""
  game.set(is_open, true)
  expect story(edit game, 3) == "3: open finished late finished"
}

test "a check that comes out false doesn't restart the timer" {
  var game = Runtime<Text>.new()
  noise = game.add_variable(0)
  game.start(game.define([
    race([when(noise.at_least(99), []), after(9, [emit("long")]), after(3, [emit("short")])]),
  ]))

  for level in 1..=4 {
    game.set(noise, level)
    expect story(edit game, level) == if level == 4 { "4: short finished" } else { "" }
  }
}

test "the losers of a race don't disturb the next wait" {
  var game = Runtime<Text>.new()
  won = game.add_variable(false)
  lost = game.add_variable(false)
  game.start(game.define([
    race([when(lost, []), when(won, []), after(2, [])]),
    sleep(4),
    emit("up"),
  ]))
  _ = game.tick()
  game.set(won, true)
  _ = game.tick()
  game.set(lost, true)
  expect story(edit game, 6) == "6: up finished" and game.turns() == 3
}

test "a deletion fails a race, unless an earlier branch holds" {
  var game = Runtime<Text>.new()
  is_asleep = game.add_field(false)
  guard = game.create()
  asleep = when<Text>(guard.field(is_asleep), [emit("asleep")])
  gone = when<Text>(guard.exists().is_false(), [emit("gone")])
  game.start(game.define([race([asleep, gone, after(2, [])])]))
  game.start(game.define([race([gone, asleep, after(2, [])])]))
  _ = game.tick()
  game.delete(guard)
  expect story(edit game, 5) == "2: missing! gone finished" and game.turns() == 4
}

test "an empty race and the longest sleep just go on sleeping" {
  var game = Runtime<Text>.new()
  game.start(game.define([race([]), emit("never")]))
  game.start(game.define([sleep(1 << 56), emit("never")]))
  expect story(edit game, 3) == "" and game.running == 2 and game.turns() == 2
}
