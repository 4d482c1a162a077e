// What's known of each lane while the scripts are sifted.

part of waituntil

spec fn has_lane(chosen: LaneSet, lane: Int) -> Bool { has_bit(chosen, lane) }

// The probe is of that script's wait, and the marks that are expected of it could be trusted.
spec fn World.is_probing(
  self,
  position: u32,
  probe: Probe,
  expected: Marks,
  is_unaimed: Bool,
) -> Bool {
  opaque
  check = @check_at(position) else return false
  identical(probe.check, check)
    and (expected & marks.listed) == 0
    and (@is_owner(position) or (expected & marks.own) == 0)
    and every me: Object {
      if objects.slot_of(me) == @wakeups.sleepers[position].home and check.is_for(@store) {
        if is_unaimed { probe.is_fresh(@store, me) } else { probe.is_on_course(@store, me) }
      }
    }
}

// Each of the batch's probes is of its lane's script, and just these have yet to be aimed.
spec fn World.is_probing_all(self, positions: [u32], batch: Batch, unaimed: LaneSet) -> Bool {
  every k in 0..lanes {
    if has_lane(batch.probed, k) {
      k < positions.size
        and @is_probing(positions[k], batch.probes[k], batch.expected[k], has_lane(unaimed, k))
    } else {
      not has_lane(unaimed, k)
    }
  }
}

proof fn all_false_is_right<Cue: Owned + Copy>(
  world: World<Cue>,
  position: u32,
  probe: Probe,
  expected: Marks,
) {
  spec verdict = probe.verdict(world.is_owner(position))

  require world.is_probing(position, probe, expected, false)
  require verdict.outcome == checks.all_false
    or (probe.at == checks.all_false and probe.reads() == expected)

  claim world.has_nothing_to_do(position)

  prove verdict.outcome == checks.all_false and probe.at < 0
}
