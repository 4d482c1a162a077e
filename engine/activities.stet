// Keeps track of where the activities of each run have stopped.
//
// A group is a step that has activities or worked-out timers. They're laid out one after another
// inside its stretch of the program, so the order of their instructions is the order in which
// they're taken, however they nest. All that a run keeps is then a sorted list of spots. A turn
// reads that list and writes the next, and canceling a group is just dropping the spots in its
// stretch. An activity that has ended in a `together` has no spot either.

// An instruction at which an activity or a branch has stopped, or that begins an unfinished group.
// A timer whose length has been worked out has a `deadline`, and any other spot has a `since`.
pub type Spot {
  pub readonly at: u32,
  // It would have gone on, but for the rule of once a frame.
  pub readonly is_held: Bool = false,
  // These two aren't a variant, because JavaScript would allocate one for each spot. That made
  // scattered wakes in groups about a fifth slower there.
  frame: Int,
  is_deadline: Bool,
}

pub inline fn Spot.reached(at: u32, since: Int) -> Spot {
  Spot { at, frame: since, is_deadline: false }
}

// The frame in which it was reached.
pub inline fn Spot.since(self) -> Int {
  require @deadline() is none

  @frame
}

// The frame in which it's due.
pub inline fn Spot.deadline(self) -> Int? {
  if @is_deadline { @frame } else { none }
}

pub inline fn Spot.with_deadline(self, deadline: Int) -> Spot {
  Spot { ..self, frame: deadline, is_deadline: true }
}

pub inline fn Spot.held_if(self, is_held: Bool) -> Spot { Spot { ..self, is_held } }

// A group that the turn is inside.
pub data Group {
  // Its first and last instructions.
  start: Int,
  end: Int,
  // The frame in which it was reached.
  since: Int,
  // Whether earlier turns started all of its activities, so that one with no spot has ended.
  has_started_all: Bool,
  // The last instruction of the activity that's being taken.
  activity_end: Int = 0,
  // Whether anything in it has gone to sleep in this turn.
  has_sleeper: Bool = false,
}

pub type Activities {
  // By the run's number. This has only the runs that are asleep in a group.
  saved: Map<Int, List<Spot>> = Map(),
  // The rest is for the run whose turn it is. These are the spots that it has yet to come to, with
  // the nearest last.
  ahead: List<Spot> = [],
  // The spots that it has stopped at so far, in order.
  pub readonly spots: List<Spot> = [],
  // The innermost is last.
  pub readonly groups: List<Group> = [],
}
  claim is_rising(@spots) and is_falling(@ahead)
  claim every _, spots in @saved { is_rising(spots) }

spec fn is_rising(spots: [Spot]) -> Bool {
  every i in 0..spots.size {
    every k in 0..i { spots[k].at < spots[i].at }
  }
}

spec fn is_falling(spots: [Spot]) -> Bool {
  every i in 0..spots.size {
    every k in 0..i { spots[k].at > spots[i].at }
  }
}

pub fn Activities.new() -> Activities { Activities {} }

// The number of entries that are held for runs and their activities.
pub fn Activities.footprint(self) -> Int { @saved.size + @saved.values().sum(spots => spots.size) }

// Begins a run's turn.
pub fn Activities.load(edit self, run: Int) {
  // It has the spots that were saved for it, and none of the last run's.
  claim @spots.is_empty() and @groups.is_empty() and identical(@saved, old @saved)
  claim if @saved.get(run) is some(spots) { @ahead == spots.reversed() } else { @ahead.is_empty() }

  @ahead.clear()
  @spots.clear()
  @groups.clear()
  if @saved.get(run) is some(spots) {
    for spot in reverse spots { @ahead.push(spot) }
  }
}

// Ends the turn of a run that's still in a group.
pub fn Activities.save(edit self, run: Int) {
  claim @saved.get(run) == @spots
  claim every other: Int { other == run or @saved.get(other) == (old @saved).get(other) }

  // A list that's refilled keeps its room, so it's only reused if it's just the right size.
  edit spots = @saved.get_or_insert(run, [])
  if spots.size == @spots.size { spots.copy_from(@spots) } else { spots = copy @spots }
}

// Ends all of a run's activities, if it has any.
pub inline fn Activities.forget(edit self, run: Int) {
  claim not @saved.has(run)
  claim every other: Int { other == run or @saved.get(other) == (old @saved).get(other) }

  if not @saved.is_empty() { _ = @saved.swap_remove(run) }
}

// If the last turn stopped at this instruction, uses up that spot and returns it.
pub inline fn Activities.resume(edit self, at: Int) -> Spot? {
  spot = try @ahead.last()
  if spot.at == at { @ahead.pop() } else { none }
}

pub inline fn Activities.innermost(self) -> Group { @groups[@groups.size - 1] }

pub inline fn Activities.begin_group(
  edit self,
  start: Int,
  end: Int,
  since: Int,
  has_started_all: Bool,
) {
  @stop_at(Spot.reached(u32(start), since))
  @groups.push(Group { start, end, since, has_started_all })
}

// Returns the instruction from which the activity in this stretch goes on, or the one after its
// last if it has ended.
pub inline fn Activities.begin_activity(edit self, start: Int, end: Int) -> Int {
  edit group = @groups[@groups.size - 1]
  group.activity_end = end
  if @ahead.last() is some(spot) and spot.at <= end { return spot.at }
  if group.has_started_all { end + 1 } else { start }
}

pub inline fn Activities.stop_at(edit self, spot: Spot) {
  require if @spots.last() is some(last) { last.at < spot.at }

  @spots.push(spot)
}

// Stops at a branch that hasn't decided its race, so that the race goes on.
pub inline fn Activities.wait_at(edit self, spot: Spot) {
  @stop_at(spot)
  @groups[@groups.size - 1].has_sleeper = true
}

// Leaves the activity that's being taken asleep, and returns the instruction after its last.
pub inline fn Activities.sleep(edit self) -> Int {
  edit group = @groups[@groups.size - 1]
  group.has_sleeper = true
  group.activity_end + 1
}

// Leaves the innermost group as it is until the next turn.
pub inline fn Activities.suspend_group(edit self) { _ = @groups.pop() }

// Ends the innermost group, with all that's nested in it.
pub fn Activities.cancel_group(edit self) {
  // Every spot from the group's start to its end is gone, and those before and after it are kept.
  spec canceled = (old self).innermost()
  claim @spots == (old @spots)[..@spots.size] and @ahead == (old @ahead)[..@ahead.size]
  claim every i, spot in old @spots { (i < @spots.size) == (spot.at < canceled.start) }
  claim every i, spot in old @ahead { (i < @ahead.size) == (spot.at > canceled.end) }

  group = @innermost()
  _ = @groups.pop()
  while @spots.last() is some(spot) and spot.at >= group.start { _ = @spots.pop() }
  while @ahead.last() is some(spot) and spot.at <= group.end { _ = @ahead.pop() }
}
