// A runtime for game scripts that sleep until a condition holds. A sleeper is checked again only
// when something that its condition read has changed, yet it wakes exactly as if it were checked on
// every frame.

pub module

part expressions, frame_loop, groups, polling, proofs/lanes, sifting, steps, turns, values

import masks
import ./engine/activities { Activities, Group, Spot }
import ./engine/arithmetic { Operator }
import ./engine/checks { Check, Probe, Verdict, View }
import ./engine/code { Formula, Machine, Op, answer, reads_of }
import ./engine/deadlines { due_frame, endless }
import ./engine/marks { Marks }
import ./engine/objects
import ./engine/passed_steps { PassedSteps }
import ./engine/store { Store, existence, nowhere }
import ./engine/wakeups { Wakeups }

// The game's state, and the scripts that run on it. Cue is the type of what they tell the game.
// A copy is a runtime of its own. Objects, runs, variables, fields and scripts from before the copy
// work in both, and later ones belong only to the runtime that made them.
pub type Runtime<Cue: Owned + Copy> {
  world: World<Cue> = World {},
  // Room to list the scripts that were woken when a frame began.
  stirred: List<u32> = [],
  // The number of scripts that have been started and haven't ended.
  pub readonly running: Size = 0,
}

// A list of steps that can be started any number of times. Its copies and its runs share its
// memory, which is freed with the last of them.
pub type Script<Cue: Owned + Copy> { program: Frozen<List<Instruction<Cue>>> }

// One run of a script. A runtime never gives two runs the same one.
pub type Instance { number: Int }

Instance is Equal

// Something that a script did during a frame. `me` is the object that it was started for.
pub data Event<Cue: Owned + Copy> { instance: Instance, me: Object, what: Happening<Cue> }

pub type Happening<Cue: Owned + Copy> = emitted(Cue) | finished | failed(Failure)

// Why a script couldn't go on: `missing(Object)`, `overflow` or `division_by_zero`.
pub type Failure = arithmetic.Failure

pub fn Runtime.new() -> Runtime<Cue> { Runtime {} }

// Makes a script, whose steps should use only this runtime's variables, fields and objects.
pub fn Runtime.define(self, take steps: List<Step<Cue>>) -> Script<Cue> {
  Script { program: Frozen.of(link(steps)) }
}

// Starts a run of the script, for which `me()` is the given object. Its first turn is in the next
// frame, and its turn in every frame comes after those of the scripts that were started before it.
pub fn Runtime.start(
  edit self,
  take script: Script<Cue>,
  me: Object = nobody(),
) -> ignorable Instance {
  @running += 1
  @world.store.provide_row(objects.slot_of(me))
  @world.passed.grow_to(script.program.size)
  Instance { number: @world.wakeups.add(script, me) }
}

// Ends a run and its activities, with no event. Returns whether it was still running.
pub fn Runtime.stop(edit self, instance: Instance) -> ignorable Bool {
  position = @world.wakeups.position_of(instance.number) else return false
  @world.wakeups.forget(edit @world.store, position)
  @world.activities.forget(instance.number)
  @running -= 1
  @compact()
  true
}

pub fn Runtime.is_running(self, instance: Instance) -> Bool {
  @world.wakeups.position_of(instance.number) is not none
}

// Runs one frame, and returns what the scripts did, in order.
pub inline fn Runtime.tick(edit self) -> List<Event<Cue>> {
  @world.frame += 1
  if @world.wakeups.is_idle(@world.store, @world.frame) { [] } else { @busy_tick() }
}

fn Runtime.busy_tick(edit self) -> List<Event<Cue>> {
  @world.wakeups.settle(edit @world.store)
  @world.wakeups.fire_timers(@world.frame)
  if @world.wakeups.woken_count() == 0 { return [] }
  @world.events.reserve(min(@world.event_count, @world.wakeups.woken_count()))
  @run_frame()
  @compact()
  @world.event_count = @world.events.size
  replace(edit @world.events, [])
}

// The number of frames that have been run.
pub fn Runtime.frame(self) -> Int { @world.frame }

// The number of times that any script has been run or had its wait checked, for profiling.
pub fn Runtime.turns(self) -> Int { @world.turns }

// This waits until a fifth of the positions are gaps, so it averages four moves for each end.
inline fn Runtime.compact(edit self) {
  if 4 * @world.wakeups.sleepers.size > 5 * @running { @world.wakeups.compact(edit @world.store) }
}

pub fn Runtime.add_variable<Cue: Owned + Copy, T: Value>(edit self, initial: T) -> Variable<T> {
  Variable { index: @world.store.add_variable(initial.to_word()) }
}

pub fn Runtime.get<Cue: Owned + Copy, T: Value>(self, variable: Variable<T>) -> T {
  T.from_word(@world.store.variable(variable.index))
}

// Writing the value that a variable already has wakes nobody.
pub fn Runtime.set<Cue: Owned + Copy, T: Value>(edit self, variable: Variable<T>, value: T) {
  @world.set_variable(variable.index, value.to_word())
}

// Gives a field to every object, including those that exist already.
pub fn Runtime.add_field<Cue: Owned + Copy, T: Value>(edit self, initial: T) -> Field<T> {
  Field { index: @world.store.add_field(initial.to_word()) }
}

// Returns none if the object doesn't exist.
pub fn Runtime.get_field<Cue: Owned + Copy, T: Value>(self, object: Object, field: Field<T>) -> T? {
  T.from_word(try @world.store.field(object, field.index))
}

// Fails with `:missing` if the object doesn't exist.
pub inline fn Runtime.set_field<Cue: Owned + Copy, T: Value>(
  edit self,
  object: Object,
  field: Field<T>,
  value: T,
) fails Failure {
  @world.queue_write(object, field.index, value.to_word())
}

// Makes an object whose fields have their initial values.
pub fn Runtime.create(edit self) -> Object { @world.store.create() }

pub fn Runtime.exists(self, object: Object) -> Bool { @world.store.exists(object) }

// Deletes an object and wakes its waiters, but doesn't stop the scripts that were started for it.
// Returns whether it existed.
pub fn Runtime.delete(edit self, object: Object) -> ignorable Bool { @world.delete(object) }

// Works out an expression now, as a script that was started for `me` would.
pub fn Runtime.evaluate<Cue: Owned + Copy, T: Value>(
  self,
  expression: Expression<T>,
  me: Object = nobody(),
) -> T fails Failure {
  var machine = Machine.new()
  T.from_word(machine.run(expression.code, @world.store, me))
}
