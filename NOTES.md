# Notes

## Open questions
- **Should an activity's failure wait, in a race that was already decided in this frame?** The
  ticket stops such a race "at a branch that holds, or a condition that fails", and an activity that
  fails is neither. So its failure counts at once, and an `attempt`'s handler can run in the frame
  in which the race was decided before. The alternative is to keep the failure for the next frame,
  when an earlier branch could beat it.

## Rules that must always hold
1. My scripts wake on the same frames, and in the same order, as if every condition, branch and
   activity were checked on every frame.
2. A sleeping script is left alone until something that its waits or races read has changed, or a
   timer of theirs is due. So a quiet frame costs almost nothing, however many are asleep.
3. In a race, the first listed branch that holds or fails decides, and later ones aren't taken. So
   an earlier branch's failure beats a later branch that holds.
4. Deleting an object wakes its waiters with a failure. None is left stuck. Its waiters are the
   scripts whose check uses one of its fields, and no other check fails.
5. A deleted object never comes back, and a new object is never mistaken for it.
6. A mistake in one script, such as a loop with no wait or a division by zero, never hangs or
   crashes my game.
7. Memory follows what's alive, and doesn't grow with how long the game has run.
8. A canceled activity never does anything again, and leaves nothing behind, however often my script
   is interrupted. What it was waiting for causes no turn.
9. A run is one run, however many activities it has. It has one place in the frame, and ends with at
   most one `finished` or `failed` event.
10. A script gets past any one wait, race or loop test at most once in a frame.

## Other rules that a user would notice
- A script's first turn is in the first frame after it's started, and a timer counts from the frame
  in which the script reached its wait.
- Writing the value that's already there wakes nobody. A change that's undone before the sleeper's
  turn costs it one check.
- Deleting a script's `me()` doesn't stop it. It fails when it next uses one of that object's fields.
- Deleting an object twice does nothing, and a field of `nobody()` fails as a deleted object's does.
- A stopped script sends no event, and a race with no branches sleeps until it's stopped.
- A timer's length is fixed when its step is built. A negative one is the caller's mistake, and
  panics.
- A wait for "the guard exists and is asleep" never fails, and sleeps for good once he's deleted.
- A race's timers count from the frame in which the script reached it, even if it stopped there
  before it took them. An activity starts when it's first taken.
- A wait or a race that fails has been passed for that frame. One that's canceled hasn't.
- An activity's write earns its run another turn only if one of the run's conditions holds or fails
  when the turn ends.
- Variables and fields last as long as the runtime. Its tables' memory is reused and never given
  back, so it's that of the busiest moment.
