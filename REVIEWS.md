# Reviews

## 2027-01-07, at 7851331 (after worked-out timers)
**No bug found.**

### What was tried
- **Random games against a second polling model,** written for this review and not committed. About 138,000 games, with 330 million events, showed no difference in the events, their order or the number running. They had 12 to 9,000 scripts, and lasted up to 8,400 frames. They were aimed at crowds that watch one object, objects replaced between two frames, mass stops, more than 14 fields and 32 variables, and timers near 4,096 frames, with and without activities and worked-out lengths. The model caught a planted slip. It used the package's own store and some of its arithmetic, so it checks only waking and control flow.
- **Edges:** lengths from the smallest Int to the largest, with 0, 1, 4,095 to 4,097 and 8,192 beside fixed timers, and a copy of a runtime in mid-game.
- **18 shapes of game, each at two sizes,** mostly 12,500 and 50,000: chains of deletions, crowds that write what they wait on, huge conditions, wide and tied races, and a million stops and restarts. Times grew about in proportion, except with deep nesting (below).
- **As an importer:** slow/importers.sh, a cue that owns memory, and Object and Instance as Map keys. Libraries for JavaScript, wasm and Python build, but weren't run. The benchmarks' times were about the README's, or up to 1.8 times those.

### For the owner to decide
None of these breaks a written rule, but each could surprise a user.
1. **A script can outlive the object that it waits for.** Delete the guard under `wait_until(guard.exists().and_also(guard.field(is_asleep)))`, and the script sleeps for good, with no event. Under `is_door_open.and_also(guard.field(is_asleep))`, it fails only when the door opens. NOTES.md allows both, but SPEC.md's "instead of leaving them stuck" suggests more.
2. **A deleted turret fires once more.** Run README.md's turret with a reload of 10, and delete it after frame 1. Frame 11 has a shot, and frame 12 has the `missing` failure. With `sleep(10)`, it goes on firing. The game has to `stop` the run, which the example doesn't say.
3. **Too much haste fires on every frame.** With `sleep_for(reload.minus(haste))` at 10 and 12, that turret shoots in each frame, with no warning. This is the open question in NOTES.md.
4. **A fixed timer also panics if it's huge.** `sleep(n)` panics when n is `Int.max_value()`, which someone might use for "never", while `sleep_for(n)` just never comes due. NOTES.md names only the negative case.
5. **Another runtime's handle changes the wrong value silently.** After `x = a.add_variable(1)` and `y = b.add_variable(2)`, `b.set(x, 9)` makes y 9. That's settled as the caller's mistake, but is an easy one for a game with a runtime for each level.
6. **Deep nesting takes quadratic time.** Building a script by `s = sequence([s, emit(i), sleep(1)])` and running it took 1.8 s for 12,500 rounds, and 30 s for 50,000. README.md warns of that for steps, but not for expressions: 50,000 rounds of `c = test.or_else(c)` took 3.4 s.
7. **A long timer takes memory that README.md doesn't list.** A million scripts peak at 52 MB in `sleep(4000)`, and at 80 MB in `sleep(5000)`.

### What's called proved
All 267 claims were still proved with these four slips planted together in a scratch copy:
- A batch of rechecks ignores a timer that's due.
- A rechecked script doesn't watch what it has newly read.
- A run with activities or worked-out timers sleeps a frame too long.
- A worked-out timer jumps to the wrong step.

So README.md's "A recheck misses nothing" and "sleeps for just as long as it may" said more than the claims do.

## 2027-01-07, at 48f9d70 (where the review above didn't look)
**One bug, in memory use.** No wrong event, order or frame was found.

### Bug: nested activities leave their memory behind
**Input.** One guard starts in each frame. He spends a frame in a `together` of 100 activities, inside a race, and then waits there for a bell. So at most two guards are ever in the `together` at once.

```stet
import jam/waituntil { Runtime, Step, race, sleep, together, wait_until, when, when_done }

fn main() {
  var game = Runtime<Int>.new(), parts = List<List<Step<Int>>>()
  (alarm, bell) = (game.add_variable(false), game.add_variable(false))
  for _ in 0..100 { parts.push([sleep(1)]) }
  guard = game.define([race([when(alarm, []), when_done([together(parts), wait_until(bell)], [])])])
  for _ in 0..50_000 {
    game.start(guard)
    _ = game.tick()
  }

  Console.print("{game.running} running")
}
```

**The right answer** is a peak of about 9 MB, which is what this game takes if the `together` is moved to just before the race. README.md says "A run's memory for its activities is freed when it leaves their step". NOTES.md says that memory follows what's alive (rule 7), and that a canceled activity "leaves nothing behind" (rule 8). Its allowance for "the busiest moment" doesn't cover this, since only about 200 of these activities are ever alive together.

**What it did.** It peaks at 107 MB, as a build and as a release. Memory rises with each guard who has been through the step.

| Activities in the `together` | 3 | 10 | 100 | 1,000 |
|-|-:|-:|-:|-:|
| Peak | 10 MB | 16 MB | 107 MB | 795 MB |

With the `together` before the race, even 1,000 take only 10 MB. Canceled activities do the same as ended ones: with `sleep(99)` in each, and `race([after(1, []), when_done([together(parts)], [])])` in place of `together(parts)`, the peak is also 107 MB. It shows only while the guards stay in the outer race, as a "patrol until the alarm" may for a whole game.

### What was tried
- **Other targets:** 130 of the 132 tests pass with each of `stet test --optimized`, `--js` and `--wasm`, which leave out the two that count memory. bench/battle.stet gives the same counts and sums natively, as JavaScript and as Wasm.
- **Other callers:** a web page that imports the package passed its test and was released, but wasn't opened in a browser. A Python library agreed with a small model in eight games of 12,000 frames, on eight threads. Four tasks played copies of one runtime that shared a script.
- **Odd cues,** in an importer's release: floats, optionals, tuples, objects, a large record, and a cue that holds a script to start.
- **Old games:** timers across frames 2^16, 2^31 and 2^32, an object replaced over 2^30 times, and a few survivors among 130 million runs. All gave the right answers. In 20 million frames that each defined, started and stopped a script, with every kind of wait, memory stayed under 3 MB.

The proved section of README.md wasn't checked again.

### For the owner to decide
Neither breaks a written rule.
1. **JavaScript is much slower than README.md's times,** and a web page is built as JavaScript. bench/battle.stet's busy frames took 1.0 s natively, 1.9 s as Wasm and 26 s as JavaScript. There, a frame in which 50,000 guards turn round took 100 ms, against 4 ms. A quiet frame still took only 8 ns.
2. **Going back to a saved copy can make an old handle name a new object.** After `saved = copy game`, create and delete a bullet, and then do `game = saved` and `hero = game.create()`. Now `game.exists(bullet)` is true, and `bullet == hero`. That's point 5 above in another form, but a game with checkpoints may not think of its copy as another runtime.
