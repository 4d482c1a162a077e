// Most woken scripts only find that their conditions are still false. So a frame begins by checking
// them all in one tight loop, which fetches their memory ahead, and leaves only the rest woken.
//
// That comes before the turns of earlier scripts, but gives the same answers. A script that's put
// back to sleep is watching what it has just read, so if an earlier one changes any of that, it's
// woken again in time for its own turn.

part of waituntil

// How many scripts ahead the loop asks for a script's own records, and for the rows they lead to.
const records_ahead = 16
const rows_ahead = 8

fn Runtime.sift(edit self) {
  @world.turns += @world.wakeups.begin_frame()
  var group = 0
  while @world.wakeups.list_stirred(edit group, edit @batch) {
    for position in @batch.first_items(records_ahead) { @fetch_records(position) }
    for position in @batch.first_items(rows_ahead) { @fetch_rows(position) }
    for index in 0..@batch.size {
      if @batch.get(index + records_ahead) is some(position) { @fetch_records(position) }
      if @batch.get(index + rows_ahead) is some(position) { @fetch_rows(position) }
      position = @batch[index]
      if not @world.stays_asleep(position) { @world.wakeups.wake(position) }
    }
  }
}

inline fn Runtime.fetch_records(self, position: u32) { @world.wakeups.sleepers.prefetch(position) }

inline fn Runtime.fetch_rows(self, position: u32) {
  @world.store.fetch(@world.wakeups.sleepers[position].home)
  @world.store.fetch(@world.wakeups.sleepers[position].target)
}

inline fn World.stays_asleep(edit self, position: u32) -> Bool {
  if @wakeups.needs_turn(position) { return false }
  sleeper = @wakeups.sleepers[position]
  :wait(wait) =
    sleeper.program.program[sleeper.at].action else panic("a script sleeps only in a wait")
  home = @store.row_or_none(sleeper.home)
  verdict = wait.check.run(@store, home, @store.owner(home) == position)
  if verdict.outcome != checks.all_false { return false }
  @wakeups.watch_marks(edit @store, position, home, verdict.reads, verdict.target)
  true
}
