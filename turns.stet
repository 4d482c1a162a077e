// Runs one script from where it stopped until it sleeps or ends.

part of waituntil

// A script that has been started. Its place in `Runtime.runners` is its position in the running
// order, which is how the engine knows it.
type Runner {
  instance: Instance,
  me: Object,
  // The instruction that it's to run next, or is asleep in.
  at: u32,
  sleep: Sleep = Sleep.new(),
}

// What follows an instruction. A jump is relative to that instruction.
type Flow = jump(Int) | sleep | finish

// Everything that an instruction can change, apart from its own runner.
type World<Cue: Owned + Copy> {
  store: Store = Store.new(),
  wakeups: Wakeups = Wakeups.new(),
  machine: Machine = Machine.new(),
  events: List<Event<Cue>> = [],
}

// Returns whether the script is still running.
fn World.take_turn(
  edit self,
  program: [Instruction<Cue>],
  edit runner: Runner,
  position: u32,
) -> Bool {
  @wakeups.forget_reads(edit runner.sleep)
  loop {
    flow = @execute(program[runner.at].action, edit runner, position) catch failure {
      @report(runner, :failed(failure))
      return false
    }

    match flow {
      :jump(offset) => runner.at = u32(Int(runner.at) + offset)
      :sleep => return true
      :finish => {
        @report(runner, :finished)
        return false
      }
    }
  }
}

inline fn World.execute(edit self, action: Action<Cue>, edit runner: Runner, position: u32) -> Flow
    fails Failure {
  @machine.forget_reads()
  match action {
    :set(index, value) => {
      word = @evaluate(value, runner)
      @store.set_variable(index, word, edit @wakeups)
    }
    :set_field(target, index, value) => {
      object = objects.unpack(@evaluate(target, runner))
      word = @evaluate(value, runner)
      if not @store.set_field(object, index, word, edit @wakeups) { fail :missing(object) }
    }
    :delete(target) => {
      object = objects.unpack(@evaluate(target, runner))
      _ = @store.delete(object, edit @wakeups)
    }
    :emit(cue) => @report(runner, :emitted(cue))
    :wait(condition) => if @evaluate(condition, runner) == 0 {
      @store.watch(@machine.reads, position, edit runner.sleep, edit @wakeups)
      return :sleep
    }
    :finish => return :finish
  }

  :jump(1)
}

inline fn World.evaluate(edit self, expression: [Op], runner: Runner) -> Int fails Failure {
  @machine.run(expression, @store, runner.me)
}

fn World.report(edit self, runner: Runner, take what: Happening<Cue>) {
  @events.push(Event { instance: runner.instance, me: runner.me, what })
}
