# Notes

## Open questions
- **Who are a deleted object's waiters?** We take them to be the scripts whose last check read it.
  A script that waits for "the door is open and the guard is asleep" hasn't read the guard while the
  door is shut. If the guard is deleted then, the script fails when the door opens, as it would if
  it were checked on every frame. To hear sooner, it can race a test of whether the guard exists.
  Some scripts never hear. One that waits for "the guard exists and is asleep" is checked, comes out
  false and sleeps for good, and so does one that waits for "the leader is the guard". The
  alternative is to fail every wait that names the object, which polling wouldn't do.
- **What if one raced condition holds and another reads a deleted object?** The one that's listed
  first decides, so the script may fail although a later condition holds.
- **Should a runtime refuse another's variables, objects and runs?** It can't tell them from its
  own, so a handle that's kept from the last level's runtime may read, delete or stop the wrong
  thing with no error. Telling them apart would take a tag in every handle.
- **Should a negative timer count as 0?** `sleep(deadline - now)` panics in the game if the deadline
  has passed, as its type is Size. We take that to be the caller's bug, and not a script's.

## Rules that must always hold
1. My scripts wake on the same frames, and in the same order, as if every condition were checked on
   every frame.
2. A sleeping script is left alone until something that its condition read has changed, or its
   timer is due. So a quiet frame costs almost nothing, however many are asleep.
3. When several raced conditions hold, the one that I listed first wins.
4. Deleting an object wakes its waiters with a failure. None is left stuck.
5. A deleted object never comes back, and a new object is never mistaken for it.
6. A mistake in one script, such as a loop with no wait or a division by zero, never hangs or
   crashes my game.
7. Memory follows what's alive, and doesn't grow with how long the game has run.

## Other rules that a user would notice
- A script's first turn is in the first frame after it's started, and a timer counts from the frame
  in which the script reached its wait.
- Writing the value that's already there wakes nobody. A change that's undone before the sleeper's
  turn costs it one check.
- Deleting a script's `me()` doesn't stop it. It fails when it next uses one of that object's fields.
- Deleting an object twice does nothing, and a field of `nobody()` fails as a deleted object's does.
- A stopped script sends no event, and a race with no branches sleeps until it's stopped.
- A timer's length is fixed when its step is built.
- Variables and fields last as long as the runtime. Its tables' memory is reused and never given
  back, so it's that of the busiest moment.
