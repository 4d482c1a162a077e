# waituntil
This package runs game scripts that say things like "wait until the door is open and the guard is asleep". It notes which variables and fields each condition read before it came out false, and checks that condition again only when one of them changes. So a frame in which 50,000 scripts sleep and nothing changes costs almost nothing. Scripts still wake on the same frames, and in the same order, as if every condition were checked on every frame.

## A first game
Your game keeps its variables and objects in a `Runtime`, and builds each script from a list of steps. Once a frame it calls `tick`, which runs the scripts and returns their events. A script tells the game something by emitting a *cue*, which is a value of a type that you choose.

Make a project, and add this package to it:

```sh
stet new game tool empty
cd game
stet add PATH/TO/THIS/FOLDER jam/waituntil
```

Put this in src/main.stet. The thief sneaks in when the door is open and the guard is asleep, or gives up after 300 frames.

```stet file=thief.stet
import jam/waituntil { Operand, Runtime, after, emit, race, when }

type Cue = sneak_in | give_up

fn main() {
  var game = Runtime<Cue>.new()
  is_door_open = game.add_variable(false)
  is_asleep = game.add_field(false)
  guard = game.create()

  thief = game.define([
    race([
      when(is_door_open.and_also(guard.field(is_asleep)), [emit(:sneak_in)]),
      after(300, [emit(:give_up)]),
    ]),
  ])

  game.start(thief)
  for frame in 1..=600 {
    if frame == 60 { game.set(is_door_open, true) }
    if frame == 90 { game.set_field(guard, is_asleep, true) }
    for event in game.tick() {
      match event.what {
        :emitted(cue) => Console.print("frame {frame}: {cue.name}")
        :finished => {}
        :failed(failure) => Console.print("frame {frame}: {failure}")
      }
    }
  }
}
```

Run it with `stet run src/main.stet`, and it prints `frame 90: sneak_in`.

In this package's folder, demo/main.stet is a longer story, with loops, a deleted object and 50,000 villagers. Build it with `stet build demo/main.stet -o tmp/demo`, and run tmp/demo.

Your game's first `stet release` proves some of this package's claims again, which takes about a minute.

## The calls
Variables and fields hold an Int, a Bool or an Object. Every object has every field, and `nobody()` is an object that never exists. Use each variable, field, object, script and run only with the runtime that made it. Another runtime may take it for one of its own, or panic.

| Your game calls | To |
|-|-|
| `add_variable`, `get`, `set` | Keep a global |
| `add_field`, `get_field`, `set_field` | Keep something for each object |
| `create`, `exists`, `delete` | Make and remove objects |
| `define(steps)`, `start(script, object)` | Make a script, and run it any number of times. The object is optional, and is that run's `me()` |
| `stop(instance)`, `is_running(instance)` | End or ask about the run that `start` returned |
| `tick()` | Run a frame, and get its events in order: each cue, finish and failure |
| `evaluate(expression)` | Work out an expression now |
| `running`, `frame()`, `turns()` | Count the scripts, the frames and the work that's been done |

| A step | What it does |
|-|-|
| `wait_until(condition)`, `sleep(frames)`, `sleep_for(length)` | Sleeps, unless there's nothing to wait for |
| `race([when(condition, steps), after(frames, steps), after_waiting(length, steps), when_done(activity, steps), …])` | Sleeps until a branch holds, and runs the steps of the first listed that does |
| `together([activity, …])` | Runs the activities, and goes on in the turn in which all have ended |
| `set(variable, value)`, `set_field(object, field, value)`, `delete(object)` | Changes the game's state |
| `emit(cue)` | Sends your game a value of your own type |
| `if_then(condition, steps, otherwise)`, `repeat_while(condition, steps)`, `forever(steps)` | Chooses or repeats |
| `attempt(steps, if_missing)` | Handles a deleted object |
| `sequence(steps)`, `finish()` | Joins steps into one, or ends the script |

An expression starts from a constant, a variable or `me()`, as in `me().field(target).field(health).at_most(0)`. Import `Operand` to get its methods:

| On | Methods |
|-|-|
| Anything | `equals`, `differs_from` |
| A Bool | `and_also` and `or_else`, which read their right side only if they need it, and `is_false` |
| An Int | `less_than`, `at_most`, `greater_than`, `at_least`, `plus`, `minus`, `times`, `divided_by`, `remainder` |
| An Object | `field`, `exists` |

## How a frame goes
- Scripts take turns in the order they were started, and each runs until it sleeps or ends. So a script's write is seen by later scripts in the same frame, and by earlier ones in the next.
- A condition counts only if it holds at the script's turn. One that comes true and goes false again before then wakes nobody.
- A timer counts from the frame in which the script reached its step, so a `sleep(3)` that's reached in frame 1 ends in frame 4.
- A script gets past any one wait, race or loop test at most once in a frame. A loop with no wait in it makes one pass per frame, and can't hang the game.
- An overflow or a division by zero always ends its script with a `failed` event, and the other scripts go on.

## Deleting an object
Using a field of a deleted object fails with `missing`, which is how that object's waiters wake. An `attempt` can handle that failure. Otherwise it ends the script with a `failed` event.

**A deletion fails only a check that uses one of the object's fields.** Since `and_also` reads its right side only if it needs it, a script can outlive the object that it waits for:
- `wait_until(guard.exists().and_also(guard.field(is_asleep)))` never fails. Once the guard is deleted, the script sleeps for good and sends no event, even if a new object takes his place.
- `wait_until(is_door_open.and_also(guard.field(is_asleep)))` doesn't read the guard while the door is shut. If he's deleted then, it fails only when the door opens.

To hear of a deletion at once, race the condition against a first branch of `when(guard.exists().is_false(), steps)`.

**Deleting a script's own object doesn't stop the script.** It goes on until it next uses one of that object's fields. To end it sooner, call `game.stop` with what `start` returned, or race its steps against a first branch of `when(me().exists().is_false(), [])`. The next section shows how to race steps.

## Doing several things at once
An *activity* is a list of any steps, which runs beside others within one run. `together` runs several until all have ended, and `when_done` races one against conditions, timers and other activities. They nest to any depth. This guard patrols until the alarm rings:

```stet file=patrol.stet
import jam/waituntil { Runtime, emit, forever, race, sleep, when, when_done }

type Cue = left | right | chase

fn main() {
  var game = Runtime<Cue>.new()
  alarm = game.add_variable(false)
  guard = game.define([
    race([
      when(alarm, [emit(:chase)]),
      when_done([forever([emit(:left), sleep(10), emit(:right), sleep(10)])], []),
    ]),
  ])

  game.start(guard)
  for frame in 1..=40 {
    if frame == 15 { game.set(alarm, true) }
    for event in game.tick() {
      if event.what is :emitted(cue) { Console.print("frame {frame}: {cue.name}") }
    }
  }
}
```

That prints `frame 1: left`, `frame 11: right` and `frame 15: chase`. With 50,000 such guards, a frame in which all are asleep takes about 2 ns natively. [Speed](#speed) has the rest, and a web page's times.

- **Order.** The run keeps its one place in the frame. From the turn that reaches the step, its activities or branches are taken once a frame, in listed order, and an activity runs until it sleeps or ends. So its write is seen by later ones in this frame, and by earlier ones in the next.
- **Canceling.** The first branch that holds or fails decides a race at once, and later ones aren't taken. The other activities are canceled, with all that's nested in them, and then the winner's steps run. Canceling sends no event and undoes nothing.
- **Failing and ending.** A failure that an activity doesn't handle cancels the others of its step, and is that step's failure. `finish()` ends the whole script from any depth, and so does `stop`. It's all one run, with one instance and one object.

## Working out how long to wait
`sleep` and `after` take a fixed number of frames, which can't be negative. `sleep_for` and `after_waiting` take any Int expression, and work wherever those do. No length is too large for either kind, so `Int.max_value()` can stand for "never". This turret sleeps for its own reload time, which the game upgrades:

```stet file=turret.stet
import jam/waituntil { Operand, Runtime, emit, me, repeat_while, sleep_for }

fn main() {
  var game = Runtime<Text>.new()
  reload = game.add_field(10)
  turret = game.create()
  shoot = game.define([repeat_while(me().exists(), [emit("shot"), sleep_for(me().field(reload))])])
  game.start(shoot, turret)
  for frame in 1..=15 {
    if frame == 4 { game.set_field(turret, reload, 3) }
    for event in game.tick() {
      if event.what is :emitted(cue) { Console.print("frame {frame}: {cue}") }
    }
  }
}
```

That prints `frame 1: shot`, `frame 11: shot` and `frame 14: shot`.

The turret tests `me().exists()` before each shot, so if it's deleted, its script finishes when the sleep ends. With `forever`, it would shoot once more and then fail.

- **The length is worked out once,** when the sleep or the branch is first taken, and afresh each time that a run or an activity reaches the step. After that, changing what it read, or deleting that object, neither moves the timer nor causes a turn.
- **It's then due when a fixed timer of that length would be,** counting from the frame in which the script reached the step. A length of 0 or less is due at once.
- **If working it out fails,** as when it needs a missing object, that counts as a condition that fails in that place.

## Fine points
**The rule of once a frame covers only waits, races and loop tests.** `together` isn't a wait, so a script can get past it twice in a frame. Being canceled in a wait isn't getting past it.

**A repeated race is decided at most once in a frame.** If a script comes back to a race that was decided in this frame, the branches are taken as usual, so a repeated activity loses no frame. But at a branch that holds, or a condition that fails, the race stops until the next frame, when it's taken from the top. The exception is an activity's failure, which counts at once. An activity that has ended stays ended until its race is decided.

**A copy is a runtime of its own.** After `checkpoint = copy game`, the objects, runs, variables, fields and scripts from before the copy work in both, and later ones belong only to the runtime that made them. So a game that goes back to a checkpoint must drop those later ones. If it keeps a bullet that was created since, the checkpoint may take that for the next object that it creates.

## What's proved, and what's tested
The proofs cover single parts, such as what checking a condition finds and what a field holds. **Waking is only tested:** that a script gets a turn just when something that it read is changed or deleted, or its timer is due, and that it then goes on from the right step. So the main promise, "as if checked on every frame", is tested and not proved.

### Proved
- **Arithmetic is exact, or fails.** An expression gives the exact answer, or fails because an object is missing, a divisor is 0 or a number needs more than 64 bits. No operator wraps or panics. engine/meaning.stet says what that answer is. That each method, such as `plus`, picks the right operator is only tested.
- **The fast paths give the same answers as the general evaluator.** The one for waits may give up and leave a wait to that evaluator, but it never overflows, divides by zero or runs forever. That it doesn't give up on the usual conditions is only tested.
- **The first listed wins, in a race of conditions and fixed timers.** A check picks the first branch that holds or fails. That `race` keeps its branches in your order, and the count of frames waited, are only tested. So is who wins a race that has activities or worked-out timers.
- **Rechecking many scripts at once overlooks no condition.** Each script with a condition that holds or fails at that moment is picked for a turn. Picking those whose timers are due is only tested.
- **A condition keeps its answer until something that it read changes.** A check that comes out false lists everything that it read. Every change to a variable, or to a field that's marked as watched, is noticed. Marking the right fields is only tested.
- **A condition that read an object's field fails with `missing` if it's checked after that object is deleted,** provided that nothing else has changed and it didn't also ask whether the object exists.
- **Turns go in order.** In a frame, scripts take their turns in the order of the runtime's list of scripts, and none takes two. That the list stays in starting order as scripts end is only tested.
- **A field keeps what was written to it, and leaves other fields alone,** even as fields are added or widened and objects are made. A new object has the initial values. That a write just before a deletion never reaches a later object is only tested.
- **A deleted object never comes back to the runtime that deleted it.** There, a new object is never one that exists or was deleted, and creating or deleting one doesn't change which others exist. An object that's kept in a variable stays the same object.
- **A worked-out timer gets the deadline that a fixed one of that length would have.** Checking it again never moves that deadline or fails. If its length fails, the timer fails the same way, unless its step was already passed in this frame. That it counts from the right frame, and keeps its deadline between turns, are only tested.
- **A run with activities or worked-out timers works out just what to wait for.** Given where its activities have stopped, it asks to sleep only if all their conditions are false, and only until their first timer is due. It asks to watch all that those conditions read and nothing else, so not what only a length read. Running the activities, and doing as the run asks, are only tested.
- **Canceling a step forgets where its activities had stopped, and keeps the others' places.** The same holds for ending a run. That every way out of a step cancels it, so that its activities never act again, is only tested.
- **Canceled timers of under 4,096 frames don't pile up.** The runtime's count of such timers is at most 65, plus two for each entry in its list of scripts. That it frees the ones that it stops counting is only tested, as is the rest of its memory.

The proofs about expressions, waits and timers take it as given that a script uses its own runtime's variables and fields. Several also assume two things that are only tested: your game's writes, which are queued, have all been made before a script runs, and by then no script is still recorded as the owner of a deleted object.

### Only tested
Everything else is only tested, including when timers ring, that a sleeper takes no needless turns, and that no loop hangs a frame.

The main tests play random games beside a plain version that checks every script on every frame (tests/polling.tests). The two have to agree in every frame on the events and the state. The runtime also has to take just the turns that changed reads, due timers, starts and loops call for.
- The games are played with and without activities and worked-out timers. Some are dense with nested races that are repeated, interrupted or failed within a frame.
- They use every operator, numbers of every size, and more fields and variables than the fast paths hold. Their timers last up to 8,000 frames, or are too long to come due.
- Between frames they make up to hundreds of writes, read what's still queued, and add variables, fields and scripts. Some are copied halfway, and both go on.

Other tests compare the engine's parts with plain tables, and set timers of any length in any frame. They also show that a long game's tables don't grow, and that ended scripts and activities are freed. `stet test` runs all of those, and `stet test --scripts` adds the first four of these:
- test/crowd.stet runs a million sleepers, a million interrupted guards, a million worked-out timers, 100,000 activities in one run, and activities that nest 2,000 deep.
- test/costs.stet times repeated writes, and frames after a crowd has gone.
- test/memory.stet measures the peak memory of games whose activities end or are canceled inside an outer step.
- test/turret.sh runs the turret above, and deletes it at each point in its loop.
- slow/importers.sh, which is run by hand, releases games that import the package, including this page's three.

### Checked at run time
The engine checks its other indexes and sums as it runs, including where it looks up a variable, a field or a target. It also checks that the places where activities stop are noted in order, and that a deadline is never taken for the frame in which a step was reached. More than about four billion objects, runs or watches at once is a panic, and so is over a gigabyte of fields on one object, or two billion tests in one wait.

## Speed
**Times and sizes here are for a native release, unless they name another build. A web page is built as JavaScript, in which a busy frame takes about 10 to 30 times as long.** As Wasm, it takes about twice as long as natively.

The programs in bench/ took these times on one core of a shared server, where a run can take half as long again when the machine is busy. They include the game's own work. To time one, run `stet run bench/main.stet --release`, and add `--wasm` or `--js` for those builds, which were timed under node and not in a browser.

bench/battle.stet is a whole game: 50,000 objects with eight fields and a script each, and in each frame 2,000 writes, 20 replacements, some 600 checks and 120 wakes. A frame takes about 55 µs natively, 120 µs as Wasm and 1.5 ms as JavaScript. The program peaks at about 6.5 MB.

| In bench/main.stet, a frame with 50,000 sleepers, when | Native | Wasm | JavaScript |
|-|-:|-:|-:|
| Nothing changes | 2 ns | 5 ns | 9 ns |
| 100 scattered sleepers wake | 10 µs | 17 µs | 260 µs |
| A variable that all of them read changes, once or 10,000 times | 0.8 ms | 1.2 ms | 11 ms |
| All of them wake | 4 ms | 7 ms | 80 ms |

A quiet frame takes the same time with a million sleepers. A running script takes 42 bytes, plus up to a quarter more for the gaps that ended ones leave. An object takes 13 bytes, plus its fields and some padding. A script's steps are freed when its last run ends, unless you've kept a copy.

- **A field is as wide as the largest value that it has held,** from one to eight bytes. Adding a field, or first writing a value that needs more bytes, moves every object's fields, which takes about a millisecond for 50,000 objects. To pay for that early, write a large value while you load.
- **A wait is checked fastest** if it compares sums, multiples, or quotients or remainders by constants, of numbers below 2^47, and reads only variables, `me()` and one other object. That holds for the first 14 fields and 32 variables that are waited for, and for the first of an object's scripts to wait. Any other wait gives the same answers, and takes a few times as long to check. So does one that compares a test's answer with `true`, as in `a.or_else(b).equals(true)`.
- **A read that's beyond those fields, variables and objects takes more memory:** up to 32 bytes while it's watched, and for each field that's ever read that way, 4 bytes for every object.
- **A worked-out timer costs more than a fixed one,** since its step is run as those with activities are. A quiet frame costs the same, but a run takes about 120 bytes more while it's in that step. A wake takes 0.2 to 0.4 µs, and rechecking its race's conditions takes 0.1 to 0.2 µs, which are each five to ten times as long. Scripts with only fixed timers pay none of that, so use `sleep` and `after` for a length that you know.
- **A timer of 4,096 frames or more takes about 28 bytes more** than a shorter one.
- **Many writes in a frame cost about one check of their readers.** If a crowd reads one object's field, thousands of writes to it take about three times as long as one.
- **Building a wait takes about a microsecond,** so define a script once and start it many times.
- **Deep nesting takes quadratic time to build.** Each level copies the steps inside it, so a chain of 1,000 `if_then`s takes about 12 ms. An expression is copied too when it's nested on the right, so 50,000 rounds of `all = test.or_else(all)` take about a second. Nest it on the left instead, as in `all = all.or_else(test)`.

bench/unusual.stet times the games that miss those fast paths.

| In bench/patrol.stet, a frame with 50,000 of the guards above, when | Native | Wasm | JavaScript |
|-|-:|-:|-:|
| All of them are asleep | 2 ns | 5 ns | 9 ns |
| 100 of them turn round | 11 µs | 17 µs | 160 µs |
| All of them turn round | 5 ms | 8 ms | 90 ms |
| The alarm interrupts all of them | 4 ms | 8 ms | 130 ms |

That program peaks at 15 MB, or about 300 bytes for each guard, with its object and its events. A run's memory follows the activities that it has now: one that ends or is canceled leaves nothing behind, at any depth. **Each turn of a run takes all of its activities,** whichever one it was woken for, so give a crowd a script each, and not an activity each.
