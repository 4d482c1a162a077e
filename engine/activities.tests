import sim

// So many spots that a run has stopped at, as its turn ends.
data Turn { run: Bool, count: u8 }

// `footprint` counts only the spots, so this is what makes it a measure of memory.
test "whatever a run has held before, it keeps no room for more spots than it has" (
  turns: List<Turn>,
) {
  var activities = Activities.new()
  for turn in turns {
    activities.load(Int(turn.run))
    for at in 0..=turn.count { activities.stop_at(Spot.reached(at, 0)) }
    activities.save(Int(turn.run))
  }

  // The smallest list has room for four, and making room allocates only if there isn't enough.
  for _, edit spots in activities.saved {
    more = max(1, 5 - spots.size)
    expect sim.bytes_allocated(() => spots.reserve_exact(more)) > 0
  }
}
