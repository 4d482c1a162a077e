// Runs a script's turn while it's in a step that has activities or worked-out timers.
//
// The run is still one sleeper. Each of its turns takes every activity, just as polling would, and
// only then works out what the survivors are waiting for. So a canceled activity has no watch or
// timer to take back. This is one loop with no recursion, so that groups can nest to any depth.

part of waituntil

// What became of a wait in this turn. It's `held` if only the rule of once a frame has stopped it.
type Passage = left(Int) | asleep | held

// Takes the group that begins at `start`. Returns the offset of the script's next instruction, or
// none if it's asleep in the group. It fails only if no `attempt` handles that.
fn World.take_group(edit self, program: [Instruction<Cue>], start: Int, runner: Runner) -> Int?
    fails Failure {
  run = @wakeups.number_of(runner.position)
  @activities.load(run)
  var at = start
  while program[at].action is not :finish {
    at = @advance(program[at], at, runner) catch failure {
      offset = program[at].handler_for(failure) else {
        @activities.forget(run)
        fail failure
      }

      @leave_for(at + offset)
    }

    if not @activities.groups.is_empty() { continue }
    if @activities.spots.is_empty() { break }
    @activities.save(run)
    @sleep_in_group(program, runner)
    return none
  }

  @activities.forget(run)
  at - start
}

// Runs one instruction of a group, and returns where the next is.
inline fn World.advance(edit self, instruction: Instruction<Cue>, at: Int, runner: Runner) -> Int
    fails Failure {
  resumed = @activities.resume(at)
  spot = resumed else Spot.reached(u32(at), @frame)
  match instruction.action {
    :begin_group(size, kind) => {
      // A race may have stopped short of some of its activities, but a `together` can't.
      has_started_all = resumed is not none and kind is :together
      @activities.begin_group(at, at + size, spot.since(), has_started_all)
      at + 1
    }
    :begin_activity(size) => @activities.begin_activity(at + 1, at + size)
    :end_activity => at + 1
    :end_group => {
      if not @activities.innermost().has_sleeper { return @leave_for(at + instruction.next) }

      // The activity that the group is in sleeps with it.
      @activities.suspend_group()
      if @activities.groups.is_empty() { at } else { @activities.sleep() }
    }
    :wait(wait) => {
      passage = @try_to_pass(wait, at, spot.since(), runner)
      if passage is :left(offset) { return at + offset }
      @activities.stop_at(spot.held_if(passage is :held))
      @activities.sleep()
    }
    :branch(wait) => {
      // Its timer and the rule of once a frame are both its race's.
      Group { start, since, .. } = @activities.innermost()
      passage = @try_to_pass(wait, start, since, runner)
      @end_branch(Spot.reached(spot.at, since), passage)
    }
    :timer_branch(length, offset) => {
      (timer, passage) = @try_timer(length, offset, spot, @activities.innermost(), runner)
      @end_branch(timer, passage)
    }
    :loop_test(_, _) if @passed.has(at) => {
      @activities.stop_at(spot.held_if(true))
      @activities.sleep()
    }
    else => at + @perform(instruction, at, runner)
  }
}

// Returns where the next instruction is, once a race's branch has been taken.
inline fn World.end_branch(edit self, spot: Spot, passage: Passage) -> Int {
  if passage is :left(offset) { return @leave_for(Int(spot.at) + offset) }
  @activities.wait_at(spot.held_if(passage is :held))
  if passage is :held { @activities.innermost().end } else { Int(spot.at) + 1 }
}

// Checks a wait, which is part of the step at `step`. That step counts as passed only if the wait
// holds or fails, since one that's canceled in its sleep may be reached and passed later in the
// turn.
fn World.try_to_pass(edit self, wait: Wait, step: Int, since: Int, runner: Runner) -> Passage
    fails Failure {
  // No step is passed twice in a turn, and sleeping in one isn't passing it.
  spec passes = fails or (succeeds and result is :left(_))
  claim if passes { not (old @passed).has(step) and @passed.has(step) }
  claim if succeeds and result is :held { (old @passed).has(step) }
  claim if succeeds and result is :asleep { @passed == old @passed }

  is_owner = @wakeups.claim_home(edit @store, runner.position, runner.me)
  (exit, _) = @check_wait(wait, @frame - since, runner.me, is_owner) catch failure {
    if not @passed.try_add(step) { return :held }
    fail failure
  }

  offset = exit else return :asleep
  if @passed.try_add(step) { :left(offset) } else { :held }
}

// Checks a timer of the race that's this group, and returns the spot to keep for it. Its length is
// worked out only if it has no deadline yet.
fn World.try_timer(
  edit self,
  length: Formula,
  offset: Int,
  spot: Spot,
  group: Group,
  runner: Runner,
) -> (Spot, Passage) fails Failure {
  // It's passed at most once in a turn, as any wait is.
  spec passes = fails or (succeeds and result.1 is :left(_))
  claim if passes {
    not (old @passed).has(group.start) and @passed.has(group.start)
  }

  claim if succeeds and result.1 is :held { (old @passed).has(group.start) }
  claim if succeeds and result.1 is :asleep { @passed == old @passed }

  // Once it has a deadline, nothing in the game can move that or make it fail.
  claim if spot.deadline() is some(deadline) {
    succeeds and result.0 == spot and (result.1 is :asleep) == (@frame < deadline)
  }

  // Until then it fails if its length does, or else is due just when a fixed timer would be.
  spec applies = length.is_for(old @store) and not (old @store).has_queued()
  claim if applies and spot.deadline() is none {
    match length.answer(old @store, runner.me) {
      :failed(expected) => if fails failure {
        failure == expected
      } else {
        succeeds and result == (spot, :held)
      }
      :value(frames) => succeeds
        and result.0.deadline() is some(deadline)
        and is_deadline_of(deadline, group.since, frames)
        and (result.1 is :asleep) == (@frame < deadline)
    }
  }

  deadline = spot.deadline() else {
    frames = @work_out(length, runner) catch failure {
      if not @passed.try_add(group.start) { return (spot, :held) }
      fail failure
    }

    due_frame(group.since, frames)
  }

  timer = spot.with_deadline(deadline)
  if @frame < deadline { return (timer, :asleep) }
  (timer, if @passed.try_add(group.start) { :left(offset) } else { :held })
}

// Ends each group that a jump to this instruction leaves, and returns the instruction.
fn World.leave_for(edit self, at: Int) -> Int {
  while @activities.groups.last() is some(group) and not (group.start <= at <= group.end) {
    @passed.add(group.start)  // A race has now been decided, even if it was by a failure.
    @activities.cancel_group()
  }

  at
}

fn World.sleep_in_group(edit self, program: [Instruction<Cue>], runner: Runner) {
  Runner { position, me } = runner
  frames = quiet_frames(program, @activities.spots, @frame, @store, me, edit @machine)
  if frames <= 1 {
    @wakeups.hold_back(position)
    return
  }

  @wakeups.watch(edit @store, position, me, @machine.reads)
  @wakeups.start_timer(position, @frame, frames, 0)
  @wakeups.end_turn(position)
}

// How many frames from now a run needs its next turn, unless one of the machine's reads changes.
// Its conditions are worked out again, since a later activity may have changed what they read.
fn quiet_frames<Cue: Owned + Copy>(
  program: [Instruction<Cue>],
  spots: [Spot],
  frame: Int,
  store: Store,
  me: Object,
  edit machine: Machine,
) -> Int {
  spec applies = every spot in spots {
    if wait_at(program, spot) is some(wait) { wait.is_for(store) }
  }

  // The run sleeps only while polling would leave all of its waits asleep, and watches all they
  // read.
  claim if applies and result > 1 {
    every spot in spots {
      can_sleep_until(program, spot, frame + result, store, me, machine.reads)
    }
  }

  // It watches nothing else, such as what a timer's length read.
  claim if applies and result > 1 {
    every each in machine.reads {
      any spot in spots {
        wait_at(program, spot) is some(wait) and wait.has_read(store, me, each)
      }
    }
  }

  // And it takes no turn that one of them doesn't call for.
  claim if applies and result != endless {
    any spot in spots { calls_for_turn(program, spot, frame, result, store, me) }
  }

  machine.forget_reads()
  var frames = endless
  for count, spot in spots {
    invariant if applies {
      every earlier in spots[..count] {
        can_sleep_until(program, earlier, frame + frames, store, me, machine.reads)
      }
    }

    if spot.is_held { return 1 }
    :wait(wait) | :branch(wait) = program[spot.at].action else {
      if spot.deadline() is some(deadline) { frames = min(frames, deadline - frame) }
      continue
    }

    if not wait.is_all_false(store, me, edit machine) { return 1 }
    waited = frame - spot.since()
    if wait.shortest_timer != endless { frames = min(frames, wait.shortest_timer - waited) }
  }

  frames
}

// Whether none of its conditions holds or fails. What they read is added to the machine's reads.
fn Wait.is_all_false(self, store: Store, me: Object, edit machine: Machine) -> Bool {
  claim if @is_for(store) { result == @is_false_in(store, me) }
  claim if @is_for(store) and result {
    (every each in old machine.reads { machine.reads.has(each) })
      and @is_covered(store, me, machine.reads)
  }

  claim if @is_for(store) and result {
    every each in machine.reads { (old machine.reads).has(each) or @has_read(store, me, each) }
  }

  for exit in @exits {
    :condition(code) = exit.trigger else continue
    word = machine.run(code, store, me) catch _ { return false }
    if word != 0 { return false }
  }

  true
}
