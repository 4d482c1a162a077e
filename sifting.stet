// Finds which of the woken scripts need a full turn.
//
// Most of them only find that their conditions are still false. So they're sifted in batches, in
// tight loops that fetch their memory ahead, and only the rest take full turns. A script is thus
// checked a little before the turns of some earlier ones, but that gives the same answers. It's
// then watching what it has just read, so if one of them changes any of that, it's woken again in
// time for its own turn.

part of waituntil

// How many scripts ahead the loop asks for a script's own record, and for the rows it leads to.
const records_ahead = 16
const rows_ahead = 8

const lanes = 64

type Lane = Int where 0 <= it < lanes

// What sifting found, as a bit for each script.
type Sifted {
  // These need a full turn.
  owed: u64 = 0,
  // These are still false, but have read something else this time.
  moved: u64 = 0,
}

// Sifts the scripts that were woken when the frame began, and gives the turns that are owed.
simd fn Runtime.sift_all(edit self, edit cursor: Cursor) {
  proved require cursor.passed == @world.latest_runner
  claim cursor.passed == @world.latest_runner

  @world.turns += @world.wakeups.stir()
  var group = 0, verdicts = [Verdict {}; lanes]
  loop {
    count = @world.wakeups.list_stirred(edit group, edit @stirred)
    if count == 0 { return }
    stirred = @stirred[..count]
    for position in stirred.first_items(records_ahead) {
      @world.wakeups.sleepers.prefetch(position)
    }

    for position in stirred.first_items(rows_ahead) { @world.wakeups.fetch(@world.store, position) }
    for start in 0..count by lanes {
      positions = stirred[start..]
      sifted = @world.sift(positions, edit verdicts)
      for lane in Lanes(sifted.moved) { @world.sleep_again(positions[lane], verdicts[lane]) }
      for lane in Lanes(sifted.owed) {
        @running -= @world.run_through(positions[lane], edit cursor)
      }
    }
  }
}

// The lanes whose bits are set, lowest first.
type Lanes { left: u64 }

inline fn Lanes.new(chosen: u64) -> Lanes { Lanes { left: chosen } }

Lanes is Iterator {
  inline fn next(edit self) -> Lane? {
    claim (result is none) == (old @left == 0)
    claim every lane in 0..lanes {
      has_lane(old @left, lane) == (result == lane or has_lane(@left, lane))
    }

    claim if result is some(lane) { not has_lane(@left, lane) }

    if @left == 0 { return none }
    lane = masks.first_set_bit(@left)
    @left = masks.clear_first_set_bit(@left)
    lane
  }
}

// Checks the first few of these scripts.
simd fn World.sift(self, positions: [u32], edit verdicts: [Verdict; lanes]) -> Sifted {
  // A script is only denied its turn if all of its conditions are false.
  claim every lane in 0..min(lanes, positions.size) {
    has_lane(result.owed, lane) or @has_nothing_to_do(positions[lane])
  }

  idle = Check.idle()
  var probes = [idle.begin(0); lanes], expected = [Marks(0); lanes]
  var sifted = Sifted {}, probed: u64 = 0, aimed: u64 = 0
  for lane, position in positions.first_items(lanes) {
    invariant every k in 0..lanes {
      if has_lane(aimed, k) { has_lane(probed, k) }
    }

    invariant every k in 0..lane { has_lane(sifted.owed, k) or has_lane(probed, k) }
    invariant every k in 0..lanes {
      if has_lane(probed, k) {
        k < lane and @is_probing(positions[k], probes[k], expected[k], has_lane(aimed, k))
      }
    }

    proof {
      adds_lane(sifted.owed, lane, true)
      adds_lane(probed, lane, true)
      adds_lane(aimed, lane, true)
      adds_lane(aimed, lane, false)
    }

    if positions.get(lane + records_ahead) is some(later) { @wakeups.sleepers.prefetch(later) }
    if positions.get(lane + rows_ahead) is some(later) { @wakeups.fetch(@store, later) }
    if @wakeups.needs_turn(position) {
      sifted.owed |= u64(1) << lane
      @wakeups.fetch_details(position)
      continue
    }

    sleeper = @wakeups.sleepers[position]
    script = sleeper.program else panic("an ended script is never woken")
    action = script.program[sleeper.at].action
    :wait(wait) = action else {
      sifted.owed |= u64(1) << lane  // It's in a group, which only a full turn can check.
      continue
    }

    probes[lane] = wait.check.begin(@store.row(sleeper.home))
    expected[lane] = @wakeups.reads_of(@store, position)
    prove @is_probing(position, probes[lane], expected[lane], wait.check.has_target)
    probed |= u64(1) << lane
    aimed |= u64(wait.check.has_target) << lane
  }

  var changed: u64 = 0
  for lane in Lanes(aimed) {
    invariant every k in 0..lanes {
      if has_lane(_rest.left, k) { has_lane(probed, k) }
    }

    invariant every k in 0..lanes {
      if has_lane(probed, k) {
        @is_probing(positions[k], probes[k], expected[k], has_lane(_rest.left, k))
      }
    }

    probes[lane].aim(@store)
    is_new = probes[lane].target != @wakeups.sleepers[positions[lane]].target
    changed |= u64(is_new & ((expected[lane] & marks.target) != 0)) << lane
  }

  // Each round takes one step of every check, so that no step waits for the one before it.
  var active = probed
  while active != 0 {
    invariant every k in 0..lanes {
      if has_lane(probed, k) { @is_probing(positions[k], probes[k], expected[k], false) }
    }

    for lane in Lanes(replace(edit active, 0)) {
      invariant every k in 0..lanes {
        if has_lane(probed, k) { @is_probing(positions[k], probes[k], expected[k], false) }
      }

      if probes[lane].at >= 0 { active |= u64(probes[lane].step(@store) >= 0) << lane }
    }
  }

  for lane in Lanes(probed) {
    invariant every k in 0..lanes {
      if has_lane(probed, k) and not has_lane(_rest.left, k) and not has_lane(changed, k) {
        probes[k].at == checks.all_false and probes[k].reads() == expected[k]
      }
    }

    is_same = (probes[lane].at == checks.all_false) & (probes[lane].reads() == expected[lane])
    proof adds_lane(changed, lane, not is_same)
    changed |= u64(not is_same) << lane
  }

  prove every k in 0..lanes {
    if has_lane(probed, k) and not has_lane(changed, k) { @has_nothing_to_do(positions[k]) }
  } by {
    if has_lane(probed, k) and not has_lane(changed, k) {
      all_false_is_right(self, positions[k], probes[k], expected[k])
    }
  }

  for lane in Lanes(changed) {
    invariant every k in 0..min(lanes, positions.size) {
      has_lane(sifted.owed, k)
        or (has_lane(probed, k) and (has_lane(_rest.left, k) or @has_nothing_to_do(positions[k])))
    }

    position = positions[lane]
    home = @store.row(@wakeups.sleepers[position].home)
    verdicts[lane] = probes[lane].verdict(@store.owner(home) == position)
    if verdicts[lane].outcome == checks.all_false {
      proof if has_lane(probed, lane) {
        all_false_is_right(self, position, probes[lane], expected[lane])
      }

      sifted.moved |= u64(1) << lane
    } else {
      proof adds_lane(sifted.owed, lane, true)
      sifted.owed |= u64(1) << lane
      @wakeups.fetch_details(position)
    }
  }

  sifted
}

inline fn World.sleep_again(edit self, position: u32, verdict: Verdict) {
  home = @store.row(@wakeups.sleepers[position].home)
  @wakeups.watch_marks(edit @store, position, home, verdict.reads, verdict.target)
}
