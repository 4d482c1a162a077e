// Lists the sleepers that are waiting for each place and for each frame. This can hold any watch at
// all, but its nodes are scattered in memory, so wakeups.stet sends it only the unusual ones.

import ./watches { Chain, WatchList, Watches }

// What one sleeper is waiting for. A timer is a watch on a frame.
type Sleep { reads: Chain = Chain.new(), timer: Chain = Chain.new() }

pub type Lists {
  watches: Watches = Watches.new(),
  // The watchers of each place, by slot. These reach only as far as something has been watched.
  places: List<List<WatchList>> = [],
  // This has only the frames that someone is waiting for, so a quiet frame is one failed lookup.
  timers: Map<Int, WatchList> = Map(),
  // By position, as far as the last sleeper that has come here.
  sleeps: List<Sleep> = [],
}

pub fn Lists.new() -> Lists { Lists {} }

// The number of entries that are held for watches and timers.
pub fn Lists.footprint(self) -> Int { @watches.capacity() + @timers.size + @sleeps.size }

pub inline fn Lists.watch(edit self, place: u32, slot: u32, sleeper: u32) {
  @places.grow_to(Int(place) + 1, [])
  @places[place].grow_to(Int(slot) + 1, WatchList.new())
  @sleeps.grow_to(Int(sleeper) + 1, Sleep {})
  name = (u64(place) << 32) | slot
  @watches.add(edit @places[place][slot], name, sleeper, edit @sleeps[sleeper].reads)
}

// Calls wake for each sleeper that's watching the place, and ends those watches.
pub inline fn Lists.fire(edit self, place: u32, slot: u32, wake: fn(u32)) {
  if place >= @places.size or slot >= @places[place].size { return }
  @watches.fire(edit @places[place][slot], wake)
}

pub inline fn Lists.forget_reads(edit self, sleeper: u32) {
  if sleeper >= @sleeps.size { return }
  @watches.release(edit @sleeps[sleeper].reads, name => {
    @places[name >> 32][u32.wrap(name)] = WatchList.new()
  })
}

// Sets the timer of a sleeper that has none.
pub fn Lists.set_timer(edit self, due: Int, sleeper: u32) {
  @sleeps.grow_to(Int(sleeper) + 1, Sleep {})
  edit list = @timers.get_or_insert(due, WatchList.new())
  @watches.add(edit list, u64(due), sleeper, edit @sleeps[sleeper].timer)
}

// Drops a timer that was set, whether or not it has fired.
pub fn Lists.cancel_timer(edit self, sleeper: u32) {
  @watches.release(edit @sleeps[sleeper].timer, due => { _ = @timers.swap_remove(Int(due)) })
}

pub inline fn Lists.has_timers(self, frame: Int) -> Bool {
  not @timers.is_empty() and @timers.has(frame)
}

pub inline fn Lists.fire_timers(edit self, frame: Int, wake: fn(u32)) {
  var list = @timers.swap_remove(frame) else return
  @watches.fire(edit list, wake)
}

// Moves a sleeper to an earlier position that nobody else has.
pub inline fn Lists.renumber(edit self, from: u32, to: u32) {
  if from >= @sleeps.size { return }
  @watches.renumber(@sleeps[from].reads, to)
  @watches.renumber(@sleeps[from].timer, to)
  @sleeps.swap(from, to)
}
