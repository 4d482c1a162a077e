# Reviews

## 2027-01-07, at 7851331 (after worked-out timers)
**No bug found.**

### What was tried
- **Random games against a second polling model,** written for this review and not committed. About 138,000 games, with 330 million events, showed no difference in the events, their order or the number running. They had 12 to 9,000 scripts, and lasted up to 8,400 frames. They were aimed at crowds that watch one object, objects replaced between two frames, mass stops, more than 14 fields and 32 variables, and timers near 4,096 frames, with and without activities and worked-out lengths. The model caught a planted slip. It used the package's own store and some of its arithmetic, so it checks only waking and control flow.
- **Edges:** lengths from the smallest Int to the largest, with 0, 1, 4,095 to 4,097 and 8,192 beside fixed timers, and a copy of a runtime in mid-game.
- **18 shapes of game, each at two sizes,** mostly 12,500 and 50,000: chains of deletions, crowds that write what they wait on, huge conditions, wide and tied races, and a million stops and restarts. Times grew about in proportion, except with deep nesting (below).
- **As an importer:** slow/importers.sh, a cue that owns memory, and Object and Instance as Map keys. Libraries for JavaScript, wasm and Python build, but weren't run. The benchmarks' times were about the README's, or up to 1.8 times those.

### For the owner to decide
None of these breaks a written rule, but each could surprise a user.
1. **A script can outlive the object that it waits for.** Delete the guard under `wait_until(guard.exists().and_also(guard.field(is_asleep)))`, and the script sleeps for good, with no event. Under `is_door_open.and_also(guard.field(is_asleep))`, it fails only when the door opens. NOTES.md allows both, but SPEC.md's "instead of leaving them stuck" suggests more.
2. **A deleted turret fires once more.** Run README.md's turret with a reload of 10, and delete it after frame 1. Frame 11 has a shot, and frame 12 has the `missing` failure. With `sleep(10)`, it goes on firing. The game has to `stop` the run, which the example doesn't say.
3. **Too much haste fires on every frame.** With `sleep_for(reload.minus(haste))` at 10 and 12, that turret shoots in each frame, with no warning. This is the open question in NOTES.md.
4. **A fixed timer also panics if it's huge.** `sleep(n)` panics when n is `Int.max_value()`, which someone might use for "never", while `sleep_for(n)` just never comes due. NOTES.md names only the negative case.
5. **Another runtime's handle changes the wrong value silently.** After `x = a.add_variable(1)` and `y = b.add_variable(2)`, `b.set(x, 9)` makes y 9. That's settled as the caller's mistake, but is an easy one for a game with a runtime for each level.
6. **Deep nesting takes quadratic time.** Building a script by `s = sequence([s, emit(i), sleep(1)])` and running it took 1.8 s for 12,500 rounds, and 30 s for 50,000. README.md warns of that for steps, but not for expressions: 50,000 rounds of `c = test.or_else(c)` took 3.4 s.
7. **A long timer takes memory that README.md doesn't list.** A million scripts peak at 52 MB in `sleep(4000)`, and at 80 MB in `sleep(5000)`.

### What's called proved
All 267 claims were still proved with these four slips planted together in a scratch copy:
- A batch of rechecks ignores a timer that's due.
- A rechecked script doesn't watch what it has newly read.
- A run with activities or worked-out timers sleeps a frame too long.
- A worked-out timer jumps to the wrong step.

So README.md's "A recheck misses nothing" and "sleeps for just as long as it may" said more than the claims do.
