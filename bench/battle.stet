// Times a whole game: 50,000 units that each run one of 40 looping scripts, for 20,000 busy frames
// and then a million quiet ones. The answers go to standard output, so that two builds can be
// compared, and the times go to standard error.

import random { Rng }
import waituntil { Event, Expression, Field, Object, Operand, Runtime, Script, Step, Variable }
import waituntil {
  after, attempt, emit, forever, if_then, me, nobody, race, sequence, set_field, wait_until, when,
}

const units = 50_000
const kinds = 40
const busy_frames = 20_000
const quiet_frames = 1_000_000
const shortest_timer = 30
const longest_timer = 600

// The game's variables, and a unit's eight fields. No condition reads `score` or `pose`.
type Names {
  weather: Variable<Int>,
  danger: Variable<Int>,
  price: Variable<Int>,
  is_truce: Variable<Bool>,
  is_night: Variable<Bool>,
  newcomer: Variable<Object>,
  health: Field<Int>,
  energy: Field<Int>,
  x: Field<Int>,
  mood: Field<Int>,
  score: Field<Int>,
  pose: Field<Int>,
  is_alert: Field<Bool>,
  target: Field<Object>,
}

fn Names.new(edit game: Runtime<Int>) -> Names {
  Names {
    weather: game.add_variable(0),
    danger: game.add_variable(985),
    price: game.add_variable(1850),
    is_truce: game.add_variable(false),
    is_night: game.add_variable(false),
    newcomer: game.add_variable(nobody()),
    health: game.add_field(500),
    energy: game.add_field(500),
    x: game.add_field(500),
    mood: game.add_field(500),
    score: game.add_field(0),
    pose: game.add_field(0),
    is_alert: game.add_field(false),
    target: game.add_field(nobody()),
  }
}

// Each reads two to five things. The first two of the ten read the weather whenever they're false.
fn Names.condition(self, shape: Int, rarity: Int) -> Expression<Bool> {
  (health, energy, x) = (me().field(@health), me().field(@energy), me().field(@x))
  (mood, is_alert, target) = (me().field(@mood), me().field(@is_alert), me().field(@target))
  (low, high) = (20 + rarity, 980 - rarity)
  match shape {
    0 => health.less_than(low).or_else(@weather.greater_than(1000))
    1 => @weather.plus(mood).greater_than(high + 10).or_else(energy.at_most(low))
    2 => health.at_most(low).or_else(energy.greater_than(@danger))
    3 => is_alert.and_also(target.field(@health).less_than(3 * low))
    4 => target.field(@health).less_than(low).and_also(energy.at_least(100)).or_else(@is_truce)
    5 => x.minus(target.field(@x)).greater_than(high - 100)
    6 => mood.at_least(high).and_also(@is_truce.is_false()).or_else(health.equals(0))
    7 => energy.plus(health).at_least(@price).or_else(is_alert.and_also(x.less_than(low)))
    8 => energy.greater_than(700).and_also(target.field(@mood).at_least(high - 50))
    else => x.remainder(100).equals(7).or_else(target.field(@is_alert).and_also(@is_truce))
  }
}

// What a unit does on waking, which makes its condition false again.
fn Names.act(self, shape: Int, cue: Int) -> Step<Int> {
  remedy: Step<Int> = match shape {
    0 | 2 => sequence([set_field(me(), @health, 500), set_field(me(), @energy, 500)])
    1 => sequence([set_field(me(), @mood, 500), set_field(me(), @energy, 500)])
    3 => set_field(me(), @is_alert, false)
    4 => set_field(me().field(@target), @health, 500)
    5 | 9 => set_field(me(), @x, 500)
    6 => sequence([set_field(me(), @mood, 500), set_field(me(), @health, 500)])
    7 => sequence([set_field(me(), @energy, 500), set_field(me(), @is_alert, false)])
    else => set_field(me(), @energy, me().field(@energy).minus(400))
  }

  sequence([remedy, emit(cue)])
}

// Half of the kinds race a timer, and at night those wait for the morning instead. A unit whose
// target is deleted picks another, and one that's deleted itself fails in trying to.
fn Names.script(self, kind: Int) -> Step<Int> {
  (shape, variation) = (kind % 10, kind / 10)
  condition = @condition(shape, 3 * variation)
  act = @act(shape, kind)
  wait: Step<Int> = if variation < 2 {
    race([
      when(condition, [act]),
      after(if kind == 8 { shortest_timer } else { longest_timer - 15 * kind }, [
        set_field(me(), @score, me().field(@score).plus(1)),
        emit(kinds + kind),
        if_then(@is_night, [wait_until(@is_night.is_false())]),
      ]),
    ])
  } else {
    sequence([wait_until(condition), act])
  }

  forever([attempt([wait], if_missing: [set_field(me(), @target, @newcomer), emit(-1)])])
}

type Battle {
  game: Runtime<Int>,
  names: Names,
  scripts: List<Script<Int>>,
  crowd: List<Object>,
  rng: Rng,
  events: Int = 0,
  checksum: Int = 0,
}

fn Battle.new() -> Battle {
  var game = Runtime<Int>.new()
  names = Names.new(edit game)
  scripts = List.filled_by(kinds, kind => game.define([names.script(kind)]))
  crowd = List.filled_by(units, _ => game.create())
  var battle = Battle { game, names, scripts, crowd, rng: random.new(1) }
  for at in 0..units { battle.enlist(at) }
  battle
}

fn Battle.anyone(edit self) -> Object { @crowd[@rng.below(units)] }

fn Battle.enlist(edit self, at: Int) {
  target = @anyone()
  @game.set_field(@crowd[at], @names.target, target)
  @game.start(@scripts[at % kinds], @crowd[at])
}

// Writes 2,000 fields, and replaces 20 units.
fn Battle.stir(edit self) {
  numbers = [
    @names.health,
    @names.energy,
    @names.x,
    @names.mood,
    @names.x,
    @names.pose,
    @names.pose,
    @names.score,
  ]

  for _ in 0..1800 {
    // One draw picks the unit, the field and the value, so that the timing isn't of the dice.
    dice = @rng.next()
    unit = @crowd[Int(((dice >> 32) * units) >> 32)]
    @game.set_field(unit, numbers[Int(dice & 7)], Int((((dice >> 8) & 0xffff) * 1000) >> 16))
  }

  for _ in 0..180 {
    dice = @rng.next()
    @game.set_field(@crowd[Int(((dice >> 32) * units) >> 32)], @names.is_alert, (dice & 3) == 0)
  }

  for _ in 0..20 {
    (unit, target) = (@anyone(), @anyone())
    @game.set_field(unit, @names.target, target)
  }

  for _ in 0..20 {
    at = @rng.below(units)
    @game.delete(@crowd[at])
    @crowd[at] = @game.create()
    @enlist(at)
    @game.set(@names.newcomer, @crowd[at])
  }
}

fn Battle.tick(edit self) {
  for event in @game.tick() {
    @events += 1
    @checksum = @checksum *% 31 +% summary(event)
  }
}

fn summary(event: Event<Int>) -> Int {
  match event.what {
    :emitted(cue) => cue
    :finished => -2
    :failed(_) => -3
  }
}

fn Battle.report(self, stage: Str, start: MonotonicTime) {
  Log.line("took {Clock.monotonic() - start}")
  Console.print(
    "{stage}: {@game.running} running, {@game.turns()} turns, {@events} events, sum {@checksum}"
  )
}

fn main() {
  var start = Clock.monotonic()
  var battle = Battle.new()
  for frame in 1..=busy_frames {
    battle.stir()
    if frame % 60 == 0 { battle.game.set(battle.names.weather, frame / 60 % 10) }
    battle.tick()
  }

  battle.report("busy frames", start)

  // The timers run out, and then everyone is asleep for good.
  start = Clock.monotonic()
  battle.game.set(battle.names.is_night, true)
  for _ in 0..=longest_timer { battle.tick() }
  battle.report("nightfall", start)

  start = Clock.monotonic()
  for _ in 0..quiet_frames { battle.tick() }
  battle.report("quiet frames", start)
}
