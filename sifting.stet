// Finds which of the woken scripts need a full turn.
//
// Most of them only find that their conditions are still false. So they're sifted in batches, in
// tight loops that fetch their memory ahead, and only the rest take full turns. A script is thus
// checked a little before the turns of some earlier ones, but that gives the same answers. It's
// then watching what it has just read, so if one of them changes any of that, it's woken again in
// time for its own turn.

part of waituntil

// How many scripts ahead the loop asks for a script's own record, and for the rows it leads to.
const records_ahead = 16
const rows_ahead = 8

// A batch has up to this many scripts, and a script's lane is its place in the batch.
const lanes = 64

type Lane = Int where 0 <= it < lanes

// Some of the lanes, as a bit for each. One is often added by shifting a Bool into its bit, which
// saves a branch that would be hard to predict.
type LaneSet = u64

// The checks of a batch's scripts, partway through.
type Batch {
  probes: [Probe; lanes],
  // What each script read when it was last checked, and will most likely read again.
  expected: [Marks; lanes] = [0; lanes],
  // The lanes that have a probe. Only a full turn can check the other scripts.
  probed: LaneSet = 0,
  // Those whose probes read another object, their target, and have yet to look it up.
  unaimed: LaneSet = 0,
}

// What sifting found. A script that's in neither set sleeps on as it was.
type Sifted {
  // These need a full turn.
  owed: LaneSet = 0,
  // These are still false, but have read something else this time.
  moved: LaneSet = 0,
}

// Sifts the scripts that were woken when the frame began, and gives the turns that are owed.
simd fn Runtime.sift_all(edit self, edit cursor: Cursor) {
  proved require cursor.passed == @world.latest_runner
  claim cursor.passed == @world.latest_runner

  @world.turns += @world.wakeups.stir()
  var group = 0, verdicts = [Verdict {}; lanes]
  loop {
    count = @world.wakeups.list_stirred(edit group, edit @stirred)
    if count == 0 { return }
    stirred = @stirred[..count]
    for position in stirred.first_items(records_ahead) {
      @world.wakeups.sleepers.prefetch(position)
    }

    for position in stirred.first_items(rows_ahead) { @world.wakeups.fetch(@world.store, position) }
    for start in 0..count by lanes {
      positions = stirred[start..]
      sifted = @world.sift(positions, edit verdicts)
      for lane in Lanes(sifted.moved) { @world.sleep_again(positions[lane], verdicts[lane]) }
      for lane in Lanes(sifted.owed) {
        @running -= @world.run_through(positions[lane], edit cursor)
      }
    }
  }
}

// Goes through a set's lanes, lowest first.
type Lanes { left: LaneSet }

inline fn Lanes.new(chosen: LaneSet) -> Lanes { Lanes { left: chosen } }

Lanes is Iterator {
  inline fn next(edit self) -> Lane? {
    claim (result is none) == (old @left == 0)
    claim every lane in 0..lanes {
      has_lane(old @left, lane) == (result == lane or has_lane(@left, lane))
    }

    claim if result is some(lane) { not has_lane(@left, lane) }

    if @left == 0 { return none }
    lane = masks.first_set_bit(@left)
    @left = masks.clear_first_set_bit(@left)
    lane
  }
}

// Checks the first batch of these scripts, and leaves a verdict for each that has moved. Each pass
// does one thing for the whole batch, so that the scripts wait for their memory side by side.
simd fn World.sift(self, positions: [u32], edit verdicts: [Verdict; lanes]) -> Sifted {
  // A script is only denied its turn if all of its conditions are false.
  claim every lane in 0..min(lanes, positions.size) {
    has_lane(result.owed, lane) or @has_nothing_to_do(positions[lane])
  }

  idle = Check.idle()
  var batch = Batch { probes: [idle.begin(0); lanes] }
  var sifted = Sifted { owed: @begin_probes(positions, edit batch) }
  retargeted = @aim_probes(positions, edit batch)
  @run_probes(positions, edit batch)
  changed = @find_changed(positions, batch, retargeted)
  @judge_changed(positions, batch, changed, edit sifted, edit verdicts)
  sifted
}

// Gives a probe to each script that only has its conditions to check, and returns the other lanes.
inline fn World.begin_probes(self, positions: [u32], edit batch: Batch) -> LaneSet {
  from self

  proved require batch.probed == 0 and batch.unaimed == 0
  claim @is_probing_all(positions, batch, batch.unaimed)
  claim every k in 0..min(lanes, positions.size) {
    has_lane(result, k) or has_lane(batch.probed, k)
  }

  var owed: LaneSet = 0
  for lane, position in positions.first_items(lanes) {
    if positions.get(lane + records_ahead) is some(later) { @wakeups.sleepers.prefetch(later) }
    if positions.get(lane + rows_ahead) is some(later) { @wakeups.fetch(@store, later) }
    if @wakeups.needs_turn(position) {
      owed |= u64(1) << lane
      @wakeups.fetch_details(position)
      continue
    }

    sleeper = @wakeups.sleepers[position]
    script = sleeper.program else panic("an ended script is never woken")
    action = script.program[sleeper.at].action
    :wait(wait) = action else {
      owed |= u64(1) << lane  // It's in a group.
      continue
    }

    batch.probes[lane] = wait.check.begin(@store.row(sleeper.home))
    batch.expected[lane] = @wakeups.reads_of(@store, position)
    prove @is_probing(position, batch.probes[lane], batch.expected[lane], wait.check.has_target)
    batch.probed |= u64(1) << lane
    batch.unaimed |= u64(wait.check.has_target) << lane
  }

  owed
}

// Looks up the probes' targets. Returns the lanes of the scripts that are watching a different one.
inline fn World.aim_probes(self, positions: [u32], edit batch: Batch) -> LaneSet {
  proved require @is_probing_all(positions, batch, batch.unaimed)
  claim @is_probing_all(positions, batch, 0) and batch.probed == old batch.probed

  var retargeted: LaneSet = 0
  for lane in Lanes(replace(edit batch.unaimed, 0)) {
    invariant @is_probing_all(positions, batch, _rest.left)

    batch.probes[lane].aim(@store)
    is_new = batch.probes[lane].target != @wakeups.sleepers[positions[lane]].target
    retargeted |= u64(is_new & ((batch.expected[lane] & marks.target) != 0)) << lane
  }

  retargeted
}

// Takes every probe to its outcome. Each round takes one step of them all, so that no step waits
// for the one before it.
inline fn World.run_probes(self, positions: [u32], edit batch: Batch) {
  proved require @is_probing_all(positions, batch, 0)
  claim @is_probing_all(positions, batch, 0) and batch.probed == old batch.probed

  var unfinished = batch.probed
  while unfinished != 0 {
    invariant @is_probing_all(positions, batch, 0)

    for lane in Lanes(replace(edit unfinished, 0)) {
      edit probe = batch.probes[lane]
      if probe.at >= 0 { unfinished |= u64(probe.step(@store) >= 0) << lane }
    }
  }
}

// Returns the lanes of the scripts that can't just sleep on: those that have another target, have
// read something else this time, or weren't found to be all false.
inline fn World.find_changed(self, positions: [u32], batch: Batch, retargeted: LaneSet) -> LaneSet {
  proved require @is_probing_all(positions, batch, 0)
  claim every k in 0..lanes {
    if has_lane(batch.probed, k) { has_lane(result, k) or @has_nothing_to_do(positions[k]) }
  }

  var changed = retargeted
  for lane in Lanes(batch.probed) {
    invariant every k in 0..lanes {
      if has_lane(batch.probed, k) and not has_lane(_rest.left, k) {
        has_lane(changed, k) or @has_nothing_to_do(positions[k])
      }
    }

    probe = batch.probes[lane]
    is_same = (probe.at == checks.all_false) & (probe.reads() == batch.expected[lane])
    proof if is_same and has_lane(batch.probed, lane) {
      all_false_is_right(self, positions[lane], probe, batch.expected[lane])
    }

    changed |= u64(not is_same) << lane
  }

  changed
}

// Decides whether each of those scripts has only moved, or is owed a turn.
inline fn World.judge_changed(
  self,
  positions: [u32],
  batch: Batch,
  changed: LaneSet,
  edit sifted: Sifted,
  edit verdicts: [Verdict; lanes],
) {
  proved require @is_probing_all(positions, batch, 0)
  claim every k in 0..lanes {
    if has_lane(old sifted.owed, k) { has_lane(sifted.owed, k) }
  }

  claim every k in 0..lanes {
    if has_lane(batch.probed, k) and has_lane(changed, k) {
      has_lane(sifted.owed, k) or @has_nothing_to_do(positions[k])
    }
  }

  for lane in Lanes(changed) {
    invariant every k in 0..lanes {
      if has_lane(batch.probed, k) and has_lane(changed, k) and not has_lane(_rest.left, k) {
        has_lane(sifted.owed, k) or @has_nothing_to_do(positions[k])
      }
    }

    position = positions[lane]
    home = @store.row(@wakeups.sleepers[position].home)
    verdicts[lane] = batch.probes[lane].verdict(@store.owner(home) == position)
    if verdicts[lane].outcome == checks.all_false {
      proof if has_lane(batch.probed, lane) {
        all_false_is_right(self, position, batch.probes[lane], batch.expected[lane])
      }

      sifted.moved |= u64(1) << lane
    } else {
      sifted.owed |= u64(1) << lane
      @wakeups.fetch_details(position)
    }
  }
}

inline fn World.sleep_again(edit self, position: u32, verdict: Verdict) {
  home = @store.row(@wakeups.sleepers[position].home)
  @wakeups.watch_marks(edit @store, position, home, verdict.reads, verdict.target)
}
