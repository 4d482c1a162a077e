// Most woken scripts only find that their conditions are still false. So a frame begins by checking
// them all in tight loops, which fetch their memory ahead, and leaves only the rest woken.
//
// That comes before the turns of earlier scripts, but gives the same answers. A script that's put
// back to sleep is watching what it has just read, so if an earlier one changes any of that, it's
// woken again in time for its own turn.

part of waituntil

// How many scripts ahead the loop asks for a script's own record, and for the rows it leads to.
const records_ahead = 32
const rows_ahead = 16

// This many checks go side by side.
const lanes = 64

// A script whose check didn't just read the same things and come out false again.
data Finding { position: u32 = 0, verdict: Verdict }

fn Runtime.sift(edit self) {
  @world.turns += @world.wakeups.begin_frame()
  var group = 0
  loop {
    count = @world.wakeups.list_stirred(edit group, edit @batch)
    if count == 0 { return }
    batch = @batch[..count]
    for position in batch.first_items(records_ahead) { @world.wakeups.sleepers.prefetch(position) }
    for position in batch.first_items(rows_ahead) { @world.fetch_rows(position) }
    for start in 0..count by lanes {
      found = @world.recheck(batch[start..], edit @findings)
      for finding in @findings[..found] { @world.act_on(finding) }
    }
  }
}

inline fn World.fetch_rows(self, position: u32) {
  @store.fetch(@wakeups.sleepers[position].home)
  @store.fetch(@wakeups.sleepers[position].target)
}

// Checks the first few of these scripts, and returns the number of findings.
simd fn World.recheck(self, positions: [u32], edit findings: [Finding; lanes]) -> Size {
  var probes = List<Probe>(), probed = [u32(0); lanes], found: Size = 0
  probes.reserve(lanes)
  for index, position in positions.first_items(lanes) {
    if positions.get(index + records_ahead) is some(later) { @wakeups.sleepers.prefetch(later) }
    if positions.get(index + rows_ahead) is some(later) { @fetch_rows(later) }
    if @wakeups.needs_turn(position) {
      findings[found] = Finding {
        position,
        verdict: Verdict { outcome: checks.unsure, reads: 0, target: 0 },
      }

      found += 1
      continue
    }

    sleeper = @wakeups.sleepers[position]
    :wait(wait) =
      sleeper.program.program[sleeper.at].action else panic("a script sleeps only in a wait")
    home = @store.row_or_none(sleeper.home)
    probed[probes.size] = position
    probes.push(wait.check.begin(@store, home, @store.owner(home) == position))
  }

  checks.run_all(edit probes, @store)
  for index, probe in probes {
    (position, verdict) = (probed[index], probe.verdict())
    findings[found] = Finding { position, verdict }
    is_same = @wakeups.is_watching(@store, position, probe.home(), verdict.reads, verdict.target)
    found += Int(not (is_same & (verdict.outcome == checks.all_false)))
  }

  found
}

inline fn World.act_on(edit self, finding: Finding) {
  Finding { position, verdict } = finding
  if verdict.outcome == checks.all_false {
    home = @store.row_or_none(@wakeups.sleepers[position].home)
    @wakeups.watch_marks(edit @store, position, home, verdict.reads, verdict.target)
  } else {
    @wakeups.wake(position)
  }
}
