// Runs one script from where it stopped until it sleeps or ends.

part of waituntil

// The script whose turn it is.
type Runner { instance: Instance, me: Object }

// What follows an instruction. A jump is relative to that instruction.
type Flow = jump(Int) | sleep | next_frame | finish

// Everything that an instruction can change, apart from its own runner.
type World<Cue: Owned + Copy> {
  store: Store = Store.new(),
  wakeups: Wakeups<Script<Cue>> = Wakeups.new(),
  machine: Machine = Machine.new(),
  events: List<Event<Cue>> = [],
  frame: Int = 0,
  turns: Int = 0,
  // This counts only the turns that ran instructions.
  full_turns: Int = 0,
  // The last turn that ran each instruction, which shows when a script has come round to it again.
  // All scripts share this, since a turn runs only one of them.
  last_turns: List<Int> = [],
}

// Every change goes through these four, so none can miss a sleeper.
inline fn World.set_variable(edit self, index: u32, word: Int) {
  if @store.set_variable(index, word) { @wakeups.note_variable(@store, index) }
}

inline fn World.set_field(edit self, object: Object, index: u32, word: Int) fails Failure {
  if not @store.exists(object) { fail :missing(object) }
  slot = objects.slot_of(object)
  if @store.set_field(slot, index, word) {
    @wakeups.note_change(edit @store, index, slot)
    @wakeups.settle(edit @store)
  }
}

// This is for the game's own writes, which no script can see until the next frame.
inline fn World.queue_write(edit self, object: Object, index: u32, word: Int) fails Failure {
  if not @store.exists(object) { fail :missing(object) }
  if @store.queue_write(objects.slot_of(object), index, word) { @wakeups.flush(edit @store) }
}

// Wakes everyone who read anything of the object, and returns whether it existed.
fn World.delete(edit self, object: Object) -> Bool {
  if not @store.delete(object) { return false }

  // A write that's still queued mustn't reach the slot's next object.
  if @store.has_queued() { @wakeups.flush(edit @store) }
  @wakeups.note_change(edit @store, existence, objects.slot_of(object))
  true
}

// `is_woken` says whether an earlier script has changed something that this one was watching.
// Returns whether it's still running.
simd fn World.take_turn(edit self, position: u32, is_woken: Bool) -> Bool {
  script = @wakeups.sleepers[position].program
  instance = Instance { number: @wakeups.number_of(position) }
  runner = Runner { instance, me: @wakeups.object_of(position) }
  @turns += Int(not @wakeups.was_stirred(position))  // Sifting has counted the others.
  @full_turns += 1
  @wakeups.forget_reads(edit @store, position)
  var has_moved = false
  if @wakeups.is_only_ringing(position) and not is_woken {
    // Its conditions are still false, so the timer wins.
    at = @wakeups.sleepers[position].at
    :wait(wait) = script.program[at].action else panic("a script sleeps only in a wait")
    @last_turns[at] = @full_turns
    @jump(position, wait.timeout)
    has_moved = true
  }

  loop {
    at = @wakeups.sleepers[position].at
    instruction = script.program[at]
    is_repeat = replace(edit @last_turns[at], @full_turns) == @full_turns
    flow = @execute(instruction.action, is_repeat, has_moved, runner, position) catch failure {
      if failure is :missing(_) and instruction.if_missing is some(offset) {
        @jump(position, offset)
        has_moved = true
        continue
      }

      @report(runner, :failed(failure))
      return false
    }

    match flow {
      :jump(offset) => {
        @jump(position, offset)
        has_moved = true
      }
      :sleep => return true
      :next_frame => {
        // The frame's cursor has passed this position, so the turn comes in the next frame.
        @wakeups.hold_back(position)
        return true
      }
      :finish => {
        @report(runner, :finished)
        return false
      }
    }
  }
}

inline fn World.execute(
  edit self,
  action: Action<Cue>,
  is_repeat: Bool,
  has_moved: Bool,
  runner: Runner,
  position: u32,
) -> Flow fails Failure {
  @machine.forget_reads()
  match action {
    :set(index, value) => {
      word = @evaluate(value, runner)
      @set_variable(index, word)
    }
    :set_field(target, index, value) => {
      object = objects.unpack(@evaluate(target, runner))
      word = @evaluate(value, runner)
      @set_field(object, index, word)
    }
    :delete(target) => {
      object = objects.unpack(@evaluate(target, runner))
      _ = @delete(object)
      @wakeups.settle(edit @store)
    }
    :emit(cue) => @report(runner, :emitted(cue))
    :wait(wait) => {
      waited = if has_moved {
        some(0)
      } else {
        @wakeups.frames_waited(position, wait.shortest_timer)
      }

      return @wait(wait, waited, is_repeat, runner, position)
    }
    :jump(offset) => return :jump(offset)
    :loop_test(_, _) if is_repeat => return :next_frame
    :test(condition, offset) | :loop_test(condition, offset) => {
      if @evaluate(condition, runner) == 0 { return :jump(offset) }
    }
    :finish => return :finish
  }

  :jump(1)
}

// A timer outlasts a check that comes out false, so it's only dropped here and when a script ends.
inline fn World.jump(edit self, position: u32, offset: Int) {
  @wakeups.cancel_timer(position)
  @wakeups.move_to(position, u32(Int(@wakeups.sleepers[position].at) + offset))
}

// A repeated wait can't end or fail in this frame. It's checked anyway, since it's usually false,
// and then the script can sleep without taking a turn in the next frame.
inline fn World.wait(
  edit self,
  wait: Wait,
  waited: Int?,
  is_repeat: Bool,
  runner: Runner,
  position: u32,
) -> Flow fails Failure {
  home = @store.row(objects.slot_of(runner.me))
  verdict = wait.check.run(@store, home, @store.owner(home) == position)
  exit = @first_open_exit(wait, verdict.outcome, waited else 0, runner) catch failure {
    if is_repeat { return :next_frame }
    fail failure
  }

  if exit is some(offset) {
    return if is_repeat { :next_frame } else { :jump(offset) }
  }

  // Every exit has just come out false. Each will stay false until something that was read changes
  // or the shortest timer is due, so the script needs no turn before then.
  if verdict.outcome == checks.unsure {
    @wakeups.watch(edit @store, position, runner.me, @machine.reads)
  } else {
    @wakeups.watch_marks(edit @store, position, home, verdict.reads, verdict.target)
  }

  if waited is some(frames) {
    @wakeups.cancel_timer(position)
    if wait.shortest_timer != endless {
      @wakeups.set_timer(position, @frame, wait.shortest_timer - frames)
    }
  }

  @wakeups.end_turn(position)
  :sleep
}

// Returns the jump of the first listed exit that holds, given the outcome of the wait's check.
inline fn World.first_open_exit(
  edit self,
  wait: Wait,
  outcome: Int,
  waited: Int,
  runner: Runner,
) -> Int? fails Failure {
  if outcome == checks.all_false and waited < wait.shortest_timer { return none }
  for number, exit in wait.exits {
    holds = match exit.trigger {
      :condition(condition) if outcome == checks.unsure => @evaluate(condition, runner) != 0
      :condition(_) => outcome == checks.holding(number)
      :timer(frames) => waited >= frames
    }

    if holds { return exit.offset }
  }

  none
}

inline fn World.evaluate(edit self, expression: [Op], runner: Runner) -> Int fails Failure {
  @machine.run(expression, @store, runner.me)
}

fn World.report(edit self, runner: Runner, take what: Happening<Cue>) {
  @events.push(Event { instance: runner.instance, me: runner.me, what })
}
