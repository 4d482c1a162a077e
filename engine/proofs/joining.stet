// Why joining whole expressions makes a whole one, with the answer that's expected of it.

part of code

// A machine that's about to run the operation at `at`.
spec data Setting { code: List<Op>, at: Int, word: Int, stack: List<Int>, store: Store, me: Object }

spec fn Setting.has(self, part: [Op]) -> Bool {
  0 <= @at <= @code.size - part.size and every k in 0..part.size { @code[@at + k] == part[k] }
}

spec fn Setting.answer(self) -> Answer { answer_from(@code, @at, @word, @stack, @store, @me) }

// Whether it passes over that many operations, and finds this in them.
spec fn Setting.passes(self, count: Int, found: Answer) -> Bool {
  @answer()
    == if found is :value(word) {
      answer_from(@code, @at + count, word, @stack, @store, @me)
    } else {
      found
    }
}

spec fn Setting.runs(self, part: [Op]) -> Bool { @passes(part.size, answer(part, @store, @me)) }

spec fn start_of(code: [Op], store: Store, me: Object) -> Setting {
  Setting { code, at: 0, word: 0, stack: [], store, me }
}

proof fn run_part(setting: Setting, part: [Op]) {
  require is_whole(part), setting.has(part)
  claim setting.runs(part)
}

proof fn run_look(setting: Setting, object: [Op], op: Op) {
  require is_whole(object), op is :field(_) | :exists, setting.has(object + [op])
  claim setting.passes(
    object.size + 1,
    looked_into(answer(object, setting.store, setting.me), op, setting.store, setting.me),
  )

  run_part(setting, object)
}

proof fn look_is_whole(object: [Op], op: Op, code: [Op]) {
  require is_whole(object), op is :field(_) | :exists, code == object + [op]
  claim every store: Store {
    every me: Object {
      answer(code, store, me) == looked_into(answer(object, store, me), op, store, me)
    }
  } by {
    run_look(start_of(code, store, me), object, op)
  }

  claim is_whole(code)
}

spec fn is_binary(code: [Op], left: [Op], operator: Operator, right: [Op]) -> Bool {
  is_whole(left)
    and is_whole(right)
    and code
      == if right is [:constant(word)] {
        left + [Op.apply_constant(operator, word)]
      } else {
        left + [Op.push] + right + [Op.apply(operator)]
      }
}

proof fn run_binary(setting: Setting, left: [Op], operator: Operator, right: [Op], code: [Op]) {
  require is_binary(code, left, operator, right), setting.has(code)

  spec first = answer(left, setting.store, setting.me)
  claim setting.passes(
    code.size,
    applied(first, operator, answer(right, setting.store, setting.me)),
  )

  spec middle = setting.at + left.size
  run_part(setting, left)
  prove setting.code[middle] == code[left.size]
  if right is not [:constant(_)] and first is :value(word) {
    run_part(Setting { ..setting, at: middle + 1, word, stack: setting.stack + [word] }, right)
  }
}

proof fn binary_is_whole(left: [Op], operator: Operator, right: [Op], code: [Op]) {
  require is_binary(code, left, operator, right)
  claim every store: Store {
    every me: Object {
      answer(code, store, me)
        == applied(answer(left, store, me), operator, answer(right, store, me))
    }
  } by {
    run_binary(start_of(code, store, me), left, operator, right, code)
  }

  claim is_whole(code)

  unfold is_whole(code)
  prove every setting: Setting {
    if setting.has(code) { setting.runs(code) }
  } by {
    if setting.has(code) {
      run_binary(setting, left, operator, right, code)
      run_binary(start_of(code, setting.store, setting.me), left, operator, right, code)
    }
  }
}

spec fn is_short_circuit(code: [Op], left: [Op], decisive: Bool, right: [Op]) -> Bool {
  is_whole(left)
    and is_whole(right)
    and code.size == left.size + 1 + right.size
    and code[..left.size] == left
    and code[left.size] is :skip_if(word, count)
    and word == decisive
    and count == right.size
    and code[left.size + 1..] == right
}

proof fn run_short_circuit(setting: Setting, left: [Op], decisive: Bool, right: [Op], code: [Op]) {
  require is_short_circuit(code, left, decisive, right), setting.has(code)

  spec first = answer(left, setting.store, setting.me)
  claim setting.passes(code.size, chosen(first, decisive, answer(right, setting.store, setting.me)))

  spec middle = setting.at + left.size
  run_part(setting, left)
  if first is :value(word) { run_part(Setting { ..setting, at: middle + 1, word }, right) }
}

proof fn short_circuit_is_whole(left: [Op], decisive: Bool, right: [Op], code: [Op]) {
  require is_short_circuit(code, left, decisive, right)
  claim every store: Store {
    every me: Object {
      answer(code, store, me) == chosen(answer(left, store, me), decisive, answer(right, store, me))
    }
  } by {
    run_short_circuit(start_of(code, store, me), left, decisive, right, code)
  }

  claim is_whole(code)

  unfold is_whole(code)
  prove every setting: Setting {
    if setting.has(code) { setting.runs(code) }
  } by {
    if setting.has(code) {
      run_short_circuit(start_of(code, setting.store, setting.me), left, decisive, right, code)
    }
  }
}
