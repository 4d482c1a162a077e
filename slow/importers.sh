#!/bin/sh
# Adds this package to a new project, as a game would, and releases games there. An importer proves
# the package's claims again, and may refuse one that `stet prove` accepts here.
#
# With nothing cached this takes over a minute, so the gate doesn't run it.

set -eu
package=$(cd "$(dirname "$0")/.." && pwd)
project=$(mktemp -d)
trap 'rm -rf "$project"' EXIT
cd "$project"
stet new . tool empty > /dev/null
stet add "$package" jam/waituntil > /dev/null

# Releases the game that's on standard input, and expects it to print the argument.
release() {
  cat > src/main.stet
  stet release
  printed=$(out/main)
  if [ "$printed" != "$1" ]; then
    echo "expected $1, but the game printed $printed" >&2
    exit 1
  fi
}

example() { sh "$package/test/helpers/example.sh" "$1"; }

example thief.stet | release 'frame 90: sneak_in'
example patrol.stet | release 'frame 1: left
frame 11: right
frame 15: chase'
example turret.stet | release 'frame 1: shot
frame 11: shot
frame 14: shot'

# An importer proves only what it reaches, so this game makes every call, with every type of value.
release 'gone late 2 false true 2 2 false false true true true true true 0 5 5' <<'GAME'
import jam/waituntil { Operand, Runtime, after, attempt, delete, emit, finish, forever, if_then }
import jam/waituntil { me, nobody, race, repeat_while, sequence, set, set_field, sleep }
import jam/waituntil { after_waiting, sleep_for, together, wait_until, when, when_done }

fn main() {
  var game = Runtime<Text>.new(), words = List<Text>()
  (count, health) = (game.add_variable(0), game.add_field(9))
  (is_day, is_hit) = (game.add_variable(false), game.add_field(false))
  (boss, enemy) = (game.add_variable(nobody()), game.add_field(nobody()))
  hero = game.create()
  game.set(count, 1)
  game.set(is_day, true)
  game.set(boss, game.create())
  game.set_field(hero, health, 8)
  game.set_field(hero, is_hit, true)
  game.set_field(hero, enemy, game.get(boss))
  sum = count.plus(me().field(health)).minus(1).times(2).divided_by(3).remainder(4)
  foe = me().field(enemy)
  script = game.define([
    wait_until(sum.equals(1).and_also(is_day.equals(true)).and_also(boss.equals(foe))),
    wait_until(sum.differs_from(1).or_else(is_day.differs_from(true)).or_else(foe.exists())),
    repeat_while(count.less_than(2), [set(count, count.plus(1)), set(is_day, is_day.is_false())]),
    sequence([set(boss, me()), set_field(me(), health, sum), set_field(boss, is_hit, false)]),
    if_then(count.at_least(2).and_also(boss.differs_from(foe)), [delete(foe)], [finish()]),
    attempt([set_field(foe, enemy, nobody())], [emit("gone")]),
    race([when(count.at_most(0), []), when(count.greater_than(9), []), after(1, [emit("late")])]),
    race([after_waiting(count, []), when_done([sleep_for(count.minus(2))], [])]),
    race([when_done([together([[forever([sleep(1)])], []])], [])]),
  ])

  run = game.start(script, hero)
  for _ in 0..5 {
    for event in game.tick() {
      if event.what is :emitted(cue) { words.push(cue) }
    }
  }

  words.push("{game.get(count)} {game.get(is_day)} {game.get(boss) == hero}")
  words.push("{game.evaluate(sum, hero)} {game.get_field(hero, health) else -1}")
  words.push("{game.get_field(hero, is_hit) else true}")
  words.push("{game.exists(game.get_field(hero, enemy) else hero)}")
  words.push("{game.evaluate(boss.exists())} {game.evaluate(me(), hero) == hero}")
  words.push("{game.is_running(run)} {game.stop(run)} {game.delete(hero)}")
  words.push("{game.running} {game.frame()} {game.turns()}")
  Console.print(words.join(" "))
}
GAME
