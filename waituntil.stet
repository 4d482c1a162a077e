// A runtime for game scripts that sleep until a condition holds. A sleeper is checked again only
// when something that its condition read has changed, yet it wakes exactly as if it were checked on
// every frame.

pub module

part expressions, values

import ./engine/arithmetic { Operator }
import ./engine/code { Machine, Op }
import ./engine/objects
import ./engine/store { Store }
import ./engine/wakeups { Wakeups }

// The game's state, and the scripts that run on it. Cue is the type of what they tell the game.
pub type Runtime<Cue: Owned + Copy> { store: Store = Store.new(), wakeups: Wakeups = Wakeups.new() }

// Why a script couldn't go on: `missing(Object)`, `overflow` or `division_by_zero`.
pub type Failure = arithmetic.Failure

pub fn Runtime.new() -> Runtime<Cue> { Runtime {} }

pub fn Runtime.add_variable<Cue: Owned + Copy, T: Value>(edit self, initial: T) -> Variable<T> {
  Variable { index: @store.add_variable(initial.to_word()) }
}

pub fn Runtime.get<Cue: Owned + Copy, T: Value>(self, variable: Variable<T>) -> T {
  T.from_word(@store.variable(variable.index))
}

// Writing the value that a variable already has wakes nobody.
pub fn Runtime.set<Cue: Owned + Copy, T: Value>(edit self, variable: Variable<T>, value: T) {
  @store.set_variable(variable.index, value.to_word(), edit @wakeups)
}

// Gives a field to every object, including those that exist already.
pub fn Runtime.add_field<Cue: Owned + Copy, T: Value>(edit self, initial: T) -> Field<T> {
  Field { index: @store.add_field(initial.to_word()) }
}

// Returns none if the object doesn't exist.
pub fn Runtime.get_field<Cue: Owned + Copy, T: Value>(self, object: Object, field: Field<T>) -> T? {
  T.from_word(try @store.field(object, field.index))
}

// Fails with `:missing` if the object doesn't exist.
pub fn Runtime.set_field<Cue: Owned + Copy, T: Value>(
  edit self,
  object: Object,
  field: Field<T>,
  value: T,
) fails Failure {
  if not @store.set_field(object, field.index, value.to_word(), edit @wakeups) {
    fail :missing(object)
  }
}

// Makes an object whose fields have their initial values.
pub fn Runtime.create(edit self) -> Object { @store.create() }

pub fn Runtime.exists(self, object: Object) -> Bool { @store.exists(object) }

// Deletes an object and wakes its waiters. Returns whether it existed.
pub fn Runtime.delete(edit self, object: Object) -> ignorable Bool {
  @store.delete(object, edit @wakeups)
}

// Works out an expression now, as a script that was started for `me` would.
pub fn Runtime.evaluate<Cue: Owned + Copy, T: Value>(
  self,
  expression: Expression<T>,
  me: Object = nobody(),
) -> T fails Failure {
  var machine = Machine.new()
  T.from_word(machine.run(expression.code, @store, me))
}
