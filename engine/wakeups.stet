// Decides which scripts get a turn: those whose watches have fired, and those whose timers are due.
// A sleeper is known here by its position in the running order.

import ./wake_set { WakeSet }
import ./watches { Chain, WatchList, Watches }

// What one sleeper is waiting for. A timer is a watch on a frame, and `due` is that frame.
pub type Sleep { reads: Chain = Chain.new(), timer: Chain = Chain.new(), due: Int = 0 }

pub type Wakeups {
  watches: Watches = Watches.new(),
  // The watchers of each place, by slot. These reach only as far as something has been watched.
  lists: List<List<WatchList>> = [],
  // This has only the frames that someone is waiting for, so a quiet frame is one failed lookup.
  timers: Map<Int, WatchList> = Map(),
  woken: WakeSet = WakeSet.new(),
}

pub fn Sleep.new() -> Sleep { Sleep {} }

pub fn Wakeups.new() -> Wakeups { Wakeups {} }

// The number of entries that are held for watches and timers.
pub fn Wakeups.footprint(self) -> Int { @watches.capacity() + @timers.size }

// Makes room for the positions below count.
pub fn Wakeups.grow_to(edit self, count: Size) { @woken.grow_to(count) }

pub fn Wakeups.wake(edit self, sleeper: u32) { @woken.add(sleeper) }

// Removes and returns the first woken sleeper that's at or after start.
pub inline fn Wakeups.take_woken(edit self, start: Size) -> u32? {
  sleeper = try @woken.first_from(start)
  _ = @woken.remove(sleeper)
  u32(sleeper)
}

// Has the next change to a place wake the sleeper.
pub inline fn Wakeups.watch(edit self, place: u32, slot: u32, sleeper: u32, edit sleep: Sleep) {
  @lists.grow_to(Int(place) + 1, [])
  @lists[place].grow_to(Int(slot) + 1, WatchList.new())
  @watches.add(edit @lists[place][slot], sleeper, edit sleep.reads)
}

pub inline fn Wakeups.wake_watchers(edit self, place: u32, slot: u32) {
  if place >= @lists.size or slot >= @lists[place].size { return }
  @watches.fire(edit @lists[place][slot], sleeper => @woken.add(sleeper))
}

pub inline fn Wakeups.forget_reads(edit self, edit sleep: Sleep) {
  @watches.release(edit sleep.reads)
}

// Wakes the sleeper on a later frame. A sleeper that already has a timer keeps that one.
pub fn Wakeups.ensure_timer(edit self, due: Int, sleeper: u32, edit sleep: Sleep) {
  if not sleep.timer.is_empty() { return }
  sleep.due = due
  @watches.add(edit @timers.get_or_insert(due, WatchList.new()), sleeper, edit sleep.timer)
}

// Drops a sleeper's timer, whether or not it has fired.
pub inline fn Wakeups.cancel_timer(edit self, edit sleep: Sleep) {
  if sleep.timer.is_empty() { return }
  @watches.release(edit sleep.timer)

  // Firing an empty list wakes nobody, and frees it.
  if @timers.get(sleep.due) is some(list) and @watches.is_unwatched(list) {
    @fire_timers(sleep.due)
  }
}

pub fn Wakeups.fire_timers(edit self, frame: Int) {
  var list = @timers.swap_remove(frame) else return
  @watches.fire(edit list, sleeper => @woken.add(sleeper))
}

// Drops everything that could wake a sleeper.
pub fn Wakeups.forget(edit self, sleeper: u32, edit sleep: Sleep) {
  @forget_reads(edit sleep)
  @cancel_timer(edit sleep)
  _ = @woken.remove(sleeper)
}

// Moves a sleeper to a position that nobody else has.
pub fn Wakeups.renumber(edit self, from: u32, to: u32, sleep: Sleep) {
  @watches.renumber(sleep.reads, to)
  @watches.renumber(sleep.timer, to)
  if @woken.remove(from) { @woken.add(to) }
}
