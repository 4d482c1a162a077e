// These tests look inside the runtime. Those in tests/ use it as a game would.

test "a long game holds no more than a short one" {
  var game = Runtime<Int>.new()
  quiet = game.add_variable(false)
  pulse = game.add_variable(false)
  health = game.add_field(1)
  hour = 216_000
  game.start(game.define([
    forever([race([when(quiet, []), when(pulse, [set(pulse, false)]), after(hour, [])])]),
  ]))

  mortal =
    game.define([race([when(quiet.or_else(me().field(health).at_most(0)), []), after(hour, [])])])
  var footprints = List<Int>()
  for round in 0..2000 {
    object = game.create()
    game.start(mortal, object)
    watcher = game.start(mortal, object)
    sleeper = game.start(game.define([sleep(hour + round)]))
    game.set(pulse, true)
    _ = game.tick()
    game.stop(sleeper)
    game.stop(watcher)
    game.delete(object)
    _ = game.tick()
    expect game.running == 1 and objects.slot_of(object) == 0
    expect game.world.wakeups.sleepers.size <= 2
    footprints.push(game.world.wakeups.footprint() + game.world.passed.footprint())
  }

  expect footprints.max() == footprints[..10].max()
}

// The tests in tests/ would pass if every check gave up, since the machine would then decide.
test "the usual conditions are decided by a check, and the others are left to the machine" {
  var game = Runtime<Int>.new()
  (level, health, enemy) = (game.add_variable(3), game.add_field(10), game.add_field(nobody()))
  (hero, boss) = (game.create(), game.create())
  game.set_field(hero, enemy, boss)
  (mine, theirs) = (me().field(health), me().field(enemy).field(health))

  // Waiting for the places gives them their marks.
  game.start(game.define([wait_until(mine.plus(theirs).less_than(level))]), hero)
  _ = game.tick()

  gone = boss.field(enemy)
  (condition, outcome) = each(
    (mine.at_most(0).or_else(level.equals(4)), checks.all_false),
    (mine.minus(theirs.times(2)).less_than(level.plus(1)), checks.holding(0)),
    (mine.equals(10).and_also(boss.field(health).differs_from(10)).is_false(), checks.holding(0)),
    (nobody().exists().and_also(nobody().field(health).equals(0)), checks.all_false),
    (level.equals(0).and_also(mine.times(mine).equals(0)), checks.all_false),
    (level.equals(3).and_also(mine.times(mine).equals(0)), checks.unsure),
    (mine.plus(level).remainder(5).equals(level), checks.holding(0)),
    (mine.minus(17).divided_by(2).less_than(-3), checks.all_false),
    (gone.field(health).equals(0), checks.unsure),
    (mine.plus(Int.max_value()).equals(0), checks.unsure),
  )

  home = game.world.store.row(objects.slot_of(hero))
  expect Check.new([condition.code]).run(game.world.store, home, true).outcome == outcome
}

// No script ends here, so nothing but `start_timer` can clear the wheel.
test "timers that are canceled in every frame don't pile up" {
  (crowd, length) = (each(1, 40), each(4095, 4096))
  var game = Runtime<Int>.new()
  is_day = game.add_variable(false)
  restless = game.define([
    forever([
      race([when(is_day, []), after(length, [])]),
      race([when(is_day.is_false(), []), after(length, [])]),
    ]),
  ])

  for _ in 0..crowd { game.start(restless) }
  var footprints = List<Int>()
  for frame in 0..3000 {
    game.set(is_day, frame % 2 == 1)
    expect game.tick().is_empty()
    footprints.push(game.world.wakeups.footprint())
  }

  expect game.turns() == 3000 * crowd
  expect footprints.max() == footprints[..200].max()
}

test "timers that run out leave nothing behind" {
  length = each(1, 4096)
  var game = Runtime<Int>.new()
  game.start(game.define([forever([sleep(length)])]))
  var footprints = List<Int>()
  for _ in 0..20 {
    for _ in 0..length { _ = game.tick() }
    footprints.push(game.world.wakeups.footprint())
  }

  expect game.turns() == 20 and footprints.max() == footprints[..2].max()
}

test "ended scripts leave no gaps for long, whether they all finish or are all stopped" {
  is_stopped = each(false, true)
  var game = Runtime<Int>.new()
  game.start(game.define([wait_until(false)]))
  brief = game.define([])
  for _ in 0..100 {
    run = game.start(brief)
    if is_stopped { game.stop(run) } else { _ = game.tick() }
    expect game.running == 1 and game.world.wakeups.sleepers.size <= 2
  }
}

test "a frame is idle until a timer is due" {
  length = each(100, 5000)
  var game = Runtime<Int>.new()
  game.start(game.define([sleep(length)]))
  _ = game.tick()
  for waited in 1..=length {
    expect game.world.wakeups.is_idle(game.world.store, game.frame() + 1) == (waited < length)
    _ = game.tick()
  }
}

// The last frame that a game could get to (see engine/deadlines.stet).
const last_frame = Int.max_value() - 1

type Frame = Int where 1 <= it <= last_frame
type Setting = alone | raced | raced_with_an_activity | in_an_activity

// This sets the frame, to pass over the quiet ones.
fn expect_timers_on_time(length: Frames, reached: Frame) {
  var game = Runtime<Int>.new()
  noise = game.add_variable(0)
  (nap, timer) = if each(true, false) {
    (sleep<Int>(length), after<Int>(length, []))
  } else {
    (sleep_for<Int>(length), after_waiting<Int>(length, []))
  }

  rival = when<Int>(noise.less_than(0), [])
  step: Step<Int> = match each(Setting.all) {
    :alone => nap
    :raced => race([rival, timer])
    :raced_with_an_activity => race([rival, timer, when_done([wait_until(false)], [])])
    :in_an_activity => race([rival, when_done([nap], [])])
  }

  game.world.frame = reached - 1
  game.start(game.define([step]))
  due = i128(reached) + length
  end = Int(min(due, last_frame))
  while game.frame() < end {
    if game.frame() == reached + 1 { game.world.frame = max(game.frame(), end - 3) }
    game.set(noise, game.frame())
    expect game.tick().size == Int(game.frame() == due)
  }
}

test "a timer of any length, fixed or worked out, is due that long after any frame" (
  length: Frames,
  reached: Frame,
) {
  expect_timers_on_time(length, reached)
}

test "a timer that's due beside the last frame is on time, whether it's short or long" {
  length = each(100, 4493321992145253609, Int.max_value() - 9)
  expect_timers_on_time(length, last_frame - length + each(0..3))
}

// `turns()` doesn't count the sleepers that a write passes over without waking them.
test "a write stops visiting a crowd that watches another field" {
  var game = Runtime<Int>.new()
  (x, health) = (game.add_field(0), game.add_field(1))
  hero = game.create()
  game.start(game.define([wait_until(hero.field(x).less_than(0))]))
  mourner = game.define([wait_until(hero.field(health).equals(0))])
  for _ in 0..1000 { game.start(mourner) }
  for step in 1..=3 {
    game.set_field(hero, x, step)
    _ = game.tick()
  }

  expect game.world.wakeups.sleepers.count(sleeper => sleeper.target != nowhere) <= 20
}

test "a script that watches one object after another leaves nothing on those it's done with" {
  var game = Runtime<Int>.new()
  health = game.add_field(1)
  (hero, visited) = (game.create(), game.add_variable(nobody()))
  game.start(game.define([wait_until(hero.field(health).less_than(visited.field(health)))]))
  var footprints = List<Int>()
  for _ in 0..100 {
    game.set(visited, game.create())
    expect game.tick().is_empty()
    footprints.push(game.world.wakeups.footprint())
  }

  expect footprints.max() == footprints[0]
}

// The outer group never ends, so only canceling can drop what the inner ones hold.
test "activities that are canceled in every frame leave nothing behind" {
  length = each(4095, 4096)
  var game = Runtime<Int>.new()
  (alarm, health) = (game.add_variable(false), game.add_field(1))
  (friend, foe) = (game.add_variable(game.create()), game.add_variable(nobody()))
  watch = together<Int>([
    [wait_until(friend.field(health).equals(0))],
    [wait_until(foe.field(health).equals(0))],
    [sleep(length)],
  ])

  contest = race<Int>([when(alarm, [set(alarm, false), emit(0)]), when_done([watch], [])])
  game.start(game.define([together([[forever([contest])], [wait_until(false)]])]))
  var footprints = List<Int>()
  for _ in 0..3000 {
    game.set(foe, game.create())
    game.set(alarm, true)
    expect game.tick().size == 1
    footprints.push(game.world.wakeups.footprint() + game.world.activities.footprint())
  }

  expect footprints.max() == footprints[..200].max()
}

type Departure = ends | wins | finishes | fails_inside | is_handled | is_stopped

test "nothing is kept for a run's activities once it has left them, in any way" {
  departure = each(Departure.all)
  var game = Runtime<Int>.new()
  health = game.add_field(1)
  stumble: Step<Int> = set_field(nobody(), health, 0)
  nap = together<Int>([[sleep(1)], [sleep(1)]])
  step: Step<Int> = match departure {
    :ends | :is_stopped => nap
    :wins => race([after(1, []), when_done([nap], [])])
    :finishes => together([[sleep(1), finish()], [nap]])
    :fails_inside => together([[sleep(1), stumble], [nap]])
    :is_handled => attempt([together([[sleep(1), stumble], [nap]])], [])
  }

  run = game.start(game.define([step, wait_until(false)]))
  _ = game.tick()
  expect game.world.activities.footprint() > 0
  if departure is :is_stopped { game.stop(run) } else { _ = game.tick() }
  expect game.world.activities.footprint() == 0
}

type Few = u8 where it < 4

// A step that's over within three frames, in one of the ways that its activities can be.
type Errand =
  | nap(Few)
  | worked_out_nap(Few)
  | all_end(List<Errand>)
  | first_wins(Few, List<Errand>)
  | one_fails(Few, List<Errand>)

fn Errand.step(self, health: Field<Int>) -> Step<Int> {
  match self {
    :nap(frames) => sleep(frames)
    :worked_out_nap(frames) => sleep_for(Int(frames))
    :all_end(errands) => together(activities_of(errands, health))
    :first_wins(frames, errands) => {
      race(activities_of(errands, health).map(steps => when_done(steps, [])) + [after(frames, [])])
    }
    :one_fails(frames, errands) => {
      stumble: List<Step<Int>> = [sleep(frames), set_field(nobody(), health, 0)]
      attempt([together(activities_of(errands, health) + [stumble])], [])
    }
  }
}

fn activities_of(errands: [Errand], health: Field<Int>) -> List<List<Step<Int>>> {
  errands.map(errand => [errand.step(health)].list())
}

// Where a script runs errands on its way into a wait that never ends.
type Layer = raced | looped | following(Errand) | among(List<Errand>, List<Errand>)

// What a run holds once it has reached that wait, and all of its errands are over.
fn lasting_footprint(layers: [Layer]) -> Int {
  var game = Runtime<Int>.new(), step = wait_until<Int>(false)
  health = game.add_field(1)
  for layer in layers {
    step = match layer {
      :raced => race([when(false, []), when_done([step], [])])
      :looped => forever([step])
      :following(errand) => sequence([errand.step(health), step])
      :among(earlier, later) => {
        together(activities_of(earlier, health) + [[step].list()] + activities_of(later, health))
      }
    }
  }

  game.start(game.define([step]))
  for _ in 0..=3 * layers.size { expect game.tick().is_empty() }
  game.world.activities.footprint()
}

test "a run holds just what it would if its activities that are over had never been" (
  layers: List<Layer>,
) {
  without_errands = layers.filter_map(layer => match layer {
    :raced | :looped => layer
    :following(_) => none
    :among(_, _) => Layer.among([], [])
  })

  expect lasting_footprint(layers) == lasting_footprint(without_errands)
}

test "worked-out timers leave nothing behind, whether they run out, lose or are stopped" {
  var game = Runtime<Int>.new()
  (short, long) = (game.add_variable(1), game.add_variable(each(4095, 4096, Int.max_value())))
  script = game.define([race([after_waiting(long, []), after_waiting(short, [])]), sleep_for(long)])
  game.start(game.define([wait_until(false)]))
  var footprints = List<Int>()
  for _ in 0..1000 {
    run = game.start(script)
    for _ in 0..3 { expect game.tick().is_empty() }
    expect game.stop(run) and game.world.activities.footprint() == 0
    footprints.push(game.world.wakeups.footprint())
  }

  expect game.turns() == 2001 and footprints.max() == footprints[..10].max()
}

test "a run keeps no deadline once it's back among fixed timers" {
  var game = Runtime<Int>.new()
  n = game.add_variable(1)
  game.start(game.define([sleep_for(n), sleep(1), race([when(false, []), after(9, [])])]))
  for frame in 1..=3 {
    _ = game.tick()
    expect (game.world.activities.footprint() > 0) == (frame == 1)
  }
}
