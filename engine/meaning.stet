// What an expression means, in exact arithmetic. The machine and the shortcuts are proved against
// this, and none of it is compiled.

part of code

// Whether the expression's variables and fields are this store's.
pub spec fn is_for(code: [Op], store: Store) -> Bool {
  every op in code { op.is_for(store) }
}

pub spec fn Op.is_for(self, store: Store) -> Bool {
  match self {
    :variable(index) => store.has_variable(index)
    :field(index) => store.has_field(index)
    else => true
  }
}

pub spec fn answer(code: [Op], store: Store, me: Object) -> Answer {
  answer_from(code, 0, 0, [], store, me)
}

// The answer if the operations before `at` have left this word and this stack.
pub spec fn answer_from(
  code: [Op],
  at: Int,
  word: Int,
  stack: [Int],
  store: Store,
  me: Object,
) -> Answer {
  decreases code.size - at

  op = code.get(at) else return :value(word)
  match op.word_after(word, stack.last() else 0, store, me) {
    :value(next) =>
      answer_from(code, at + op.stride(word), next, op.stack_after(word, stack), store, me)
    :failed(failure) => :failed(failure)
  }
}

// `saved` is the top of the stack.
pub spec fn Op.word_after(self, word: Int, saved: Int, store: Store, me: Object) -> Answer {
  object = object_in(word)
  match self {
    :constant(value) => :value(value)
    :me => :value(pack(me))
    :variable(index) => :value(store.variable_word(index))
    :field(_) if not store.exists(object) => :failed(:missing(object))
    :field(place) => :value(store.word(Cell { place, slot: slot_of(object) }))
    :exists => :value(if store.exists(object) { 1 } else { 0 })
    :apply(operator) => answer_to(operator, saved, word)
    :apply_constant(operator, right) => answer_to(operator, word, right)
    :push | :skip_if(_, _) => :value(word)
  }
}

pub spec fn Op.stack_after(self, word: Int, stack: [Int]) -> [Int] {
  match self {
    :push => stack + [word]
    :apply(_) if stack.size > 0 => stack[..stack.size - 1]
    else => stack
  }
}

// How far it is to the next operation.
pub spec fn Op.stride(self, word: Int) -> Int {
  claim result >= 1

  if self is :skip_if(decisive, count) and (word != 0) == decisive { 1 + count } else { 1 }
}

pub spec fn object_in(word: Int) -> Object {
  if 0 <= word <= Int.max_value() { unpack(word) } else { objects.nobody() }
}

// What's read on the way to the answer, in order. That leaves out whatever is skipped.
pub spec fn reads_of(code: [Op], store: Store, me: Object) -> [Read] {
  reads_from(code, 0, 0, [], store, me)
}

pub spec fn reads_from(
  code: [Op],
  at: Int,
  word: Int,
  stack: [Int],
  store: Store,
  me: Object,
) -> [Read] {
  decreases code.size - at

  op = code.get(at) else return []
  :value(next) = op.word_after(word, stack.last() else 0, store, me) else return []
  op.reads(word, store)
    + reads_from(code, at + op.stride(word), next, op.stack_after(word, stack), store, me)
}

pub spec fn Op.reads(self, word: Int, store: Store) -> [Read] {
  object = object_in(word)
  match self {
    :variable(place) => [Read { place }]
    :field(place) => [Read { place, slot: slot_of(object) }]
    :exists if store.exists(object) => [Read { place: existence, slot: slot_of(object) }]
    else => []
  }
}

// These three say how an expression's answer comes from those of its parts.
pub spec fn applied(left: Answer, operator: Operator, right: Answer) -> Answer {
  :value(a) = left else return left
  :value(b) = right else return right
  answer_to(operator, a, b)
}

pub spec fn chosen(left: Answer, decisive: Bool, right: Answer) -> Answer {
  if left is :value(word) and (word != 0) != decisive { right } else { left }
}

pub spec fn looked_into(object: Answer, op: Op, store: Store, me: Object) -> Answer {
  if object is :value(word) { op.word_after(word, 0, store, me) } else { object }
}

// A whole expression means the same wherever it's put in a longer one, and leaves the stack alone.
pub spec fn is_whole(code: [Op]) -> Bool {
  opaque
  every setting: Setting {
    if setting.has(code) { setting.runs(code) }
  }
}
