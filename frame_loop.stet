// A frame's main loop, which gives the woken scripts their turns, in order.

part of waituntil

// With fewer woken scripts than this, it's quicker to give each a full turn.
const fewest_to_sift = 4

// A write wakes sleepers on both sides of `passed`. Those ahead of it run in this frame, and those
// behind it stay woken for the next, just as if each had been checked in its turn.
type Cursor { passed: Int = -1, next_woken: u32 = nowhere }
  claim @next_woken > @passed or @next_woken == nowhere

fn Runtime.run_frame(edit self) {
  var cursor = Cursor {}
  @world.latest_runner = proof_only(-1)
  @world.wakeups.begin_frame()
  if @world.wakeups.woken_count() < fewest_to_sift {
    cursor.next_woken = @world.wakeups.first_woken(0) else nowhere
  } else {
    @sift_all(edit cursor)
  }

  while cursor.next_woken != nowhere {
    @running -= @world.run_through(cursor.next_woken, edit cursor)
  }
}

// Gives a turn to each script before `last` that has been woken in this frame, and then to `last`.
// Returns how many of them ended.
inline fn World.run_through(edit self, last: u32, edit cursor: Cursor) -> Size {
  proved require cursor.passed == @latest_runner
  claim cursor.passed == @latest_runner and cursor.passed == max(last, old cursor.passed)

  var ended: Size = 0
  while cursor.passed < last {
    position = min(last, cursor.next_woken)
    is_woken = position == cursor.next_woken
    woken_before = @wakeups.woken_count()
    if not @take_turn(position, is_woken) {
      @wakeups.forget(edit @store, position)
      ended += 1
    }

    cursor.passed = position
    if is_woken or @wakeups.woken_count() != woken_before {
      cursor.next_woken = @wakeups.first_woken(Int(position) + 1) else nowhere
    }
  }

  ended
}
