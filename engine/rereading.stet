// Why a sleeper can be left alone: its condition's answer depends only on what it read.

part of code

// Whether nothing that a read saw has changed. A slot's read is of the object that was there.
pub spec fn Read.is_unchanged(self, before: Store, after: Store) -> Bool {
  if before.has_variable(@place) {
    return after.variable_word(@place) == before.variable_word(@place)
  }

  cell = Cell { place: @place, slot: @slot }
  (@place == existence or after.word(cell) == before.word(cell)) and every object: Object {
    if slot_of(object) == @slot and before.exists(object) { after.exists(object) }
  }
}

// Nothing watches an object that's found not to exist. That's safe since a deleted one never comes
// back, and a script can't name one that's yet to be made.
pub spec fn stay_missing(code: [Op], before: Store, after: Store, me: Object) -> Bool {
  every object in missing_from(code, 0, 0, [], before, me) { not after.exists(object) }
}

spec fn missing_from(
  code: [Op],
  at: Int,
  word: Int,
  stack: [Int],
  store: Store,
  me: Object,
) -> [Object] {
  decreases code.size - at

  op = code.get(at) else return []
  :value(next) = op.word_after(word, stack.last() else 0, store, me) else return []
  rest = missing_from(code, at + op.stride(word), next, op.stack_after(word, stack), store, me)
  if op is :exists and next == 0 { [object_in(word)] + rest } else { rest }
}

// A condition keeps its answer, and reads the same things, until one of those changes.
pub proof fn unchanged_reads_give_the_same_answer(
  code: [Op],
  before: Store,
  after: Store,
  me: Object,
) {
  require is_for(code, before), answer(code, before, me) is :value(_)
  require every each in reads_of(code, before, me) { each.is_unchanged(before, after) }
  require stay_missing(code, before, after, me)
  claim answer(code, after, me) == answer(code, before, me)
  claim reads_of(code, after, me) == reads_of(code, before, me)

  runs_alike(code, 0, 0, [], before, after, me)
}

proof fn runs_alike(
  code: [Op],
  at: Int,
  word: Int,
  stack: [Int],
  before: Store,
  after: Store,
  me: Object,
) {
  require is_for(code, before), answer_from(code, at, word, stack, before, me) is :value(_)
  require every each in reads_from(code, at, word, stack, before, me) {
    each.is_unchanged(before, after)
  }

  require every object in missing_from(code, at, word, stack, before, me) {
    not after.exists(object)
  }

  decreases code.size - at
  claim answer_from(code, at, word, stack, after, me)
    == answer_from(code, at, word, stack, before, me)
  claim reads_from(code, at, word, stack, after, me)
    == reads_from(code, at, word, stack, before, me)

  if code.get(at) is some(op)
      and op.word_after(word, stack.last() else 0, before, me) is :value(next) {
    prove every each in op.reads(word, before) { each.is_unchanged(before, after) }
    prove if op.reads(word, before).size > 0 {
      op.reads(word, before)[0].is_unchanged(before, after)
    }

    prove if op is :exists and next == 0 {
      missing_from(code, at, word, stack, before, me)[0] == object_in(word)
    }

    prove op.word_after(word, stack.last() else 0, after, me) == :value(next)
    runs_alike(code, at + op.stride(word), next, op.stack_after(word, stack), before, after, me)
  }
}

// The only difference between the two is that this object was deleted.
pub spec fn is_deletion(gone: Object, before: Store, after: Store) -> Bool {
  before.exists(gone)
    and (every object: Object {
      after.exists(object) == (before.exists(object) and object != gone)
    })
    and (every cell: Cell { after.word(cell) == before.word(cell) })
    and every index: u32 { after.variable_word(index) == before.variable_word(index) }
}

// A condition that read a field of an object fails once that object is deleted, unless it also
// asked whether the object exists.
pub proof fn a_deletion_fails_its_readers(
  code: [Op],
  gone: Object,
  before: Store,
  after: Store,
  me: Object,
) {
  spec reads = reads_of(code, before, me)

  require is_for(code, before), is_deletion(gone, before, after)
  require any each in reads { before.has_field(each.place) and each.slot == slot_of(gone) }
  require not reads.has(Read { place: existence, slot: slot_of(gone) })

  claim answer(code, after, me) == :failed(:missing(gone))

  runs_into_deletion(code, 0, 0, [], gone, before, after, me)
}

proof fn runs_into_deletion(
  code: [Op],
  at: Int,
  word: Int,
  stack: [Int],
  gone: Object,
  before: Store,
  after: Store,
  me: Object,
) {
  spec reads = reads_from(code, at, word, stack, before, me)

  require is_for(code, before), is_deletion(gone, before, after)
  decreases code.size - at

  claim if not reads.has(Read { place: existence, slot: slot_of(gone) })
      and answer_from(code, at, word, stack, after, me) != :failed(:missing(gone)) {
    every each in reads {
      not (before.has_field(each.place) and each.slot == slot_of(gone))
    }
  }

  if code.get(at) is some(op)
      and op.word_after(word, stack.last() else 0, before, me) is :value(next) {
    prove if before.exists(object_in(word)) and slot_of(object_in(word)) == slot_of(gone) {
      object_in(word) == gone
    }

    runs_into_deletion(
      code,
      at + op.stride(word),
      next,
      op.stack_after(word, stack),
      gone,
      before,
      after,
      me,
    )
  }
}
