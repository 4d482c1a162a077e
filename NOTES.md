# Notes

## Open questions
None.

## Rules that must always hold
1. My scripts wake on the same frames, and in the same order, as if every condition, branch and
   activity were checked on every frame.
2. A sleeping script is left alone until something that its conditions read has changed, or one of
   its timers is due. So a quiet frame costs almost nothing, however many are asleep. Changing what
   only a timer's length read, or deleting its object, neither moves the timer nor causes a turn.
3. In a race, the first listed branch that holds or fails decides, and later ones aren't taken. So
   an earlier branch's failure beats a later branch that holds.
4. Deleting an object wakes its waiters with a failure. None is left stuck. Its waiters are the
   scripts whose check uses one of its fields, and no other check fails.
5. Within one runtime, a deleted object never comes back, and a new object is never mistaken for it.
   A copy is a runtime of its own, and shares only the objects from before it was made.
6. A mistake in one script, such as a loop with no wait or a division by zero, never hangs or
   crashes my game.
7. Memory follows what's alive, however long the game has run and however often my script is
   interrupted. An activity that has ended or been canceled never does anything again, causes no
   turn and leaves no memory behind, even while its run stays in an outer step.
8. A run is one run, however many activities it has. It has one place in the frame, and ends with at
   most one `finished` or `failed` event.
9. A script gets past any one wait, race or loop test at most once in a frame. Failing there counts
   as getting past it, and being canceled there doesn't. The one exception is an activity's failure,
   which counts at once, even in a race that was already decided in this frame.
10. No timer of length 0 or more crashes my game, and a fixed one is due on the very frame on which
    a worked-out one of that length would be.

## Other rules that a user would notice
- A script's first turn is in the first frame after it's started.
- Writing the value that's already there wakes nobody. A change that's undone before the sleeper's
  turn costs it one check.
- Deleting an object twice does nothing, and a field of `nobody()` fails as a deleted object's does.
- A stopped script sends no event, and a race with no branches sleeps until it's stopped.
- A negative length for a fixed timer is the caller's mistake, and panics when its step is built.
- A sleep or a race that was already passed in this frame stops at a length that fails, and works
  that length out again when it's next taken.
- A race's timers count from the frame in which the script reached it, even if it stopped there
  before it took them. An activity starts when it's first taken.
- An activity's write earns its run another turn only if one of the run's conditions holds or fails
  when the turn ends.
- Variables and fields last as long as the runtime. Its tables' memory is reused and never given
  back, so it's that of the busiest moment.
