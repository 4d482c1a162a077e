// Runs one script from where it stopped until it sleeps or ends.

part of waituntil

// The script whose turn it is.
type Runner { position: u32, me: Object }

// Everything that an instruction can change, apart from its own runner.
type World<Cue: Owned + Copy> {
  store: Store = Store.new(),
  wakeups: Wakeups<Script<Cue>> = Wakeups.new(),
  activities: Activities = Activities.new(),
  machine: Machine = Machine.new(),
  events: List<Event<Cue>> = [],
  // How many events the last busy frame had, which is a guess at the next one's.
  event_count: Size = 0,
  frame: Int = 0,
  turns: Int = 0,
  passed: PassedSteps = PassedSteps.new(),
  // The position of the last script to take a turn in this frame.
  latest_runner: ProofOnly<Int> = proof_only(-1),
}

// Every change goes through these four, so none can miss a sleeper.
inline fn World.set_variable(edit self, index: u32, word: Int) {
  if @store.set_variable(index, word) { @wakeups.note_variable(@store, index) }
}

inline fn World.set_field(edit self, object: Object, index: u32, word: Int) fails Failure {
  if not @store.exists(object) { fail :missing(object) }
  slot = objects.slot_of(object)
  if @store.set_field(slot, index, word) {
    @wakeups.note_change(edit @store, index, slot)
    @wakeups.settle(edit @store)
  }
}

// This is for the game's own writes, which no script can see until the next frame.
inline fn World.queue_write(edit self, object: Object, index: u32, word: Int) fails Failure {
  if not @store.exists(object) { fail :missing(object) }
  if @store.queue_write(objects.slot_of(object), index, word) { @wakeups.flush(edit @store) }
}

// Wakes everyone who read anything of the object, and returns whether it existed.
fn World.delete(edit self, object: Object) -> Bool {
  if not @store.delete(object) { return false }

  // A write that's still queued mustn't reach the slot's next object.
  if @store.has_queued() { @wakeups.flush(edit @store) }
  @wakeups.note_change(edit @store, existence, objects.slot_of(object))
  true
}

// `is_woken` is false only if the script was sifted, and nothing that it watches has changed since.
// Returns whether it's still running.
simd fn World.take_turn(edit self, position: u32, is_woken: Bool) -> Bool {
  // In a frame, scripts take their turns in the order of their positions, and none takes two.
  proved require position > @latest_runner
  claim @latest_runner == position

  @latest_runner = proof_only(Int(position))
  script = @wakeups.sleepers[position].program else panic("an ended script is never woken")
  program = script.program[..]
  runner = Runner { position, me: @wakeups.object_of(position) }
  @turns += Int(not @wakeups.was_stirred(position))  // Sifting has counted the others.
  @passed.clear()
  @wakeups.forget_reads(edit @store, position)
  var at = @resume(program, position, is_woken)
  loop {
    // An instruction gives the jump to the next one, or none if it has put the script to sleep.
    instruction = program[at]
    at += (match instruction.action {
      :wait(wait) => @wait(wait, at, runner) else break
      :loop_test(_, _) if @passed.has(at) => @hold_back(runner) else break
      :begin_group(_, _) => @take_group(program, at, runner) else break
      :finish => {
        @report(runner, :finished)
        return false
      }
      else => @perform(instruction, at, runner)
    }) catch failure {
      handler = instruction.handler_for(failure) else {
        @report(runner, :failed(failure))
        return false
      }

      @wakeups.arrive(position)
      handler
    }
  }

  @wakeups.move_to(position, u32(at))
  true
}

// Returns the instruction at which a script's turn starts.
inline fn World.resume(
  edit self,
  program: [Instruction<Cue>],
  position: u32,
  is_woken: Bool,
) -> Int {
  at = Int(@wakeups.sleepers[position].at)
  :wait(wait) = program[at].action else {
    @wakeups.arrive(position)  // Only a wait keeps its timer from one turn to the next.
    return at
  }

  if is_woken or not @wakeups.is_only_ringing(position) { return at }

  // Nothing that its conditions read has changed, so the timer wins without a check.
  @passed.add(at)
  @wakeups.arrive(position)
  at + wait.exits[wait.timeout].offset
}

// Runs an instruction that can't end the turn, and so is the same inside a group and outside one.
// Returns the jump to the next.
inline fn World.perform(edit self, instruction: Instruction<Cue>, at: Int, runner: Runner) -> Int
    fails Failure {
  match instruction.action {
    :set(index, value) => {
      word = @work_out(value, runner)
      @set_variable(index, word)
    }
    :set_field(target, index, value) => {
      object = objects.unpack(@work_out(target, runner))
      word = @work_out(value, runner)
      @set_field(object, index, word)
    }
    :set_own_field(index, value) => {
      word = @work_out(value, runner)
      @set_field(runner.me, index, word)
    }
    :delete(target) => {
      object = objects.unpack(@work_out(target, runner))
      _ = @delete(object)
      @wakeups.settle(edit @store)
    }
    :emit(cue) => @report(runner, :emitted(cue))
    :jump(offset) => return offset
    :test(condition, offset) => if @work_out(condition, runner) == 0 { return offset }
    :loop_test(condition, offset) => {
      @passed.add(at)
      if @work_out(condition, runner) == 0 { return offset }
    }
    else => panic("`take_turn` and `advance` run the other instructions")
  }

  instruction.next
}

// The frame's cursor has passed this position, so the script's next turn is in the next frame.
inline fn World.hold_back(edit self, runner: Runner) -> Int? {
  @wakeups.hold_back(runner.position)
  none
}

// Returns the jump of the exit that holds, or none if the script sleeps here.
//
// A repeated wait can't end or fail in this frame. It's checked anyway, since it's usually false,
// and then the script can sleep without taking a turn in the next frame.
inline fn World.wait(edit self, wait: Wait, at: Int, runner: Runner) -> Int? fails Failure {
  Runner { position, me } = runner
  waited = @wakeups.frames_waited(position, wait.shortest_timer)
  is_owner = @wakeups.claim_home(edit @store, position, me)
  (exit, verdict) = @check_wait(wait, waited else 0, me, is_owner) catch failure {
    if not @passed.try_add(at) { return @hold_back(runner) }
    fail failure
  }

  if exit is not none {
    if not @passed.try_add(at) { return @hold_back(runner) }
    @wakeups.arrive(position)
    return exit
  }

  // Every exit has just come out false. Each will stay false until something that was read changes
  // or the shortest timer is due, so the script needs no turn before then.
  if verdict.outcome == checks.unsure {
    @wakeups.watch(edit @store, position, me, @machine.reads)
  } else {
    home = @store.row(objects.slot_of(me))
    @wakeups.watch_marks(edit @store, position, home, verdict.reads, verdict.target)
  }

  // A timer that's running outlasts a check that comes out false.
  if waited is some(frames) {
    @wakeups.start_timer(position, @frame, wait.shortest_timer, frames)
  }

  @wakeups.end_turn(position)
  none
}

// Returns the jump of the first listed exit that holds. If there's none, the verdict says what was
// read, or else it's `unsure` and the machine does.
inline fn World.check_wait(
  edit self,
  wait: Wait,
  waited: Int,
  me: Object,
  is_owner: Bool,
) -> (Int?, Verdict) fails Failure {
  // The first listed exit that holds or fails decides, whether the check or the machine finds it.
  spec applies = wait.check.is_for(old @store) and ((old @store).exists(me) or not is_owner)
  spec polled = poll(wait.exits, 0, waited, old @store, me)
  claim identical(@store, old @store)
  claim if applies and fails failure { polled == :failed(failure) }
  claim if applies and succeeds {
    polled == if result.0 is some(offset) { :left(offset) } else { :asleep }
  }

  // A script that's to sleep is given everything that its conditions read.
  claim if applies and succeeds and result.0 is none {
    verdict = result.1
    view = View { store: @store, me, watched: verdict.reads, target: verdict.target }
    every exit in wait.exits {
      every each in exit.reads(@store, me) {
        if verdict.outcome == checks.unsure { @machine.reads.has(each) } else { view.watches(each) }
      }
    }
  }

  verdict = wait.check.run(@store, @store.row(objects.slot_of(me)), is_owner)
  proof if applies { verdict_is_polled(wait, verdict, waited, @store, me, 0) }
  if verdict.outcome == checks.all_false and waited < wait.shortest_timer { return (none, verdict) }

  @machine.forget_reads()
  for number, exit in wait.exits {
    invariant if applies {
      poll(wait.exits, number, waited, @store, me) == polled
        and (verdict.outcome == checks.unsure or number <= winner_of(wait, verdict))
        and if verdict.outcome == checks.unsure {
          every k in 0..number {
            every each in wait.exits[k].reads(@store, me) { @machine.reads.has(each) }
          }
        }
    }

    holds = match exit.trigger {
      :condition(code) if verdict.outcome == checks.unsure => @machine.run(code, @store, me) != 0
      :condition(_) => verdict.outcome == checks.holding(number)
      :timer(frames) => waited >= frames
    }

    if holds { return (exit.offset, verdict) }
  }

  (none, verdict)
}

inline fn World.work_out(edit self, formula: Formula, runner: Runner) -> Int fails Failure {
  @machine.work_out(formula, @store, runner.me)
}

inline fn World.report(edit self, runner: Runner, take what: Happening<Cue>) {
  instance = Instance { number: @wakeups.number_of(runner.position) }
  @events.push(Event { instance, me: runner.me, what })
}
