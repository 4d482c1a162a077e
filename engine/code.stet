// An expression as a flat list of operations, and the machine that runs one and notes what it read.

part meaning, proofs/joining, rereading

import ./arithmetic { Answer, Failure, Operator, answer_to, apply }
import ./objects { Object, pack, slot_of, unpack }
import ./store { Store, existence }
import ./write_queue { Cell }

// Each operation works on the machine's current word, and the last one leaves the answer there.
pub type Op =
  | constant(Int)
  | me
  | variable(u32)
  // These two take the current word as an object.
  | field(u32)
  | exists
  // Saves the current word, to be the left side of a later `apply`.
  | push
  | apply(Operator)
  // Takes the current word as the left side. Most conditions compare with a constant.
  | apply_constant(Operator, Int)
  // Passes over that many operations if the current word is this Bool, so they read nothing.
  | skip_if(Bool, Size)

// An expression that's just a constant, `me` or a variable.
pub fn leaf(op: Op) -> List<Op> {
  proved require op is :constant(_) | :me | :variable(_)
  claim result == [op] and is_whole(result)

  [op]
}

// Reads a field of an object, or whether it exists.
pub fn look_into(take object: List<Op>, op: Op) -> List<Op> {
  proved require is_whole(object) and op is :field(_) | :exists
  claim is_whole(result)
  claim every store: Store {
    every me: Object {
      answer(result, store, me) == looked_into(answer(old object, store, me), op, store, me)
    }
  }

  spec first = object
  object.push(op)
  proof look_is_whole(first, op, object)
  object
}

pub fn binary(take left: List<Op>, operator: Operator, right: [Op]) -> List<Op> {
  proved require is_whole(left) and is_whole(right)
  claim is_whole(result)

  // The left side is worked out first, and the first failure is the answer.
  claim every store: Store {
    every me: Object {
      answer(result, store, me)
        == applied(answer(old left, store, me), operator, answer(right, store, me))
    }
  }

  spec first = left
  if right is [:constant(word)] {
    left.push(:apply_constant(operator, word))
  } else {
    left.push(:push)
    left.extend(right)
    left.push(:apply(operator))
  }

  proof binary_is_whole(first, operator, right, left)
  left
}

// The right side is left unread when the left side is `decisive`.
pub fn short_circuit(take left: List<Op>, decisive: Bool, right: [Op]) -> List<Op> {
  proved require is_whole(left) and is_whole(right)
  claim is_whole(result)
  claim every store: Store {
    every me: Object {
      answer(result, store, me)
        == chosen(answer(old left, store, me), decisive, answer(right, store, me))
    }
  }

  spec first = left
  left.push(:skip_if(decisive, right.size))
  left.extend(right)
  proof short_circuit_is_whole(first, decisive, right, left)
  left
}

// An expression that a step works out. Most are a constant, or one read with a constant added.
pub type Formula = simple(Simple) | general(List<Op>)

// A constant reads `existence` in the first row, which is 0.
pub data Simple { is_own: Bool = false, place: u32 = existence, addend: Int = 0 }

pub spec fn Formula.answer(self, store: Store, me: Object) -> Answer {
  match self {
    :simple(Simple { is_own: true, place, addend }) => if store.exists(me) {
      answer_to(:plus, store.word(Cell { place, slot: slot_of(me) }), addend)
    } else {
      :failed(:missing(me))
    }
    :simple(Simple { place, addend, .. }) => answer_to(:plus, store.variable_word(place), addend)
    :general(code) => answer(code, store, me)
  }
}

pub spec fn Formula.is_for(self, store: Store) -> Bool {
  match self {
    :simple(simple) => simple.is_own == store.has_field(simple.place)
    :general(code) => is_for(code, store)
  }
}

pub fn Formula.new(take code: List<Op>) -> Formula {
  claim never panics

  // The shortcut means just what the whole expression does.
  claim every store: Store {
    every me: Object {
      if is_for(old code, store) {
        result.is_for(store) and result.answer(store, me) == answer(old code, store, me)
      }
    }
  } by {
    unfold answer_from(old code, 0, 0, [], store, me) 4
  }

  (read_only, addend) = match code.last() {
    some(:apply_constant(:plus, n)) => (code[..code.size - 1], n)
    some(:apply_constant(:minus, n)) if n != Int.min_value() => (code[..code.size - 1], -n)
    else => (code[..], 0)
  }

  match read_only {
    [:constant(word)] if code.size == 1 => :simple(Simple { addend: word })
    [:variable(place)] => :simple(Simple { place, addend })
    [:me, :field(place)] => :simple(Simple { is_own: true, place, addend })
    else => :general(code)
  }
}

// No write may be queued.
pub inline fn Machine.work_out(edit self, formula: Formula, store: Store, me: Object) -> Int
    fails Failure {
  spec applies = formula.is_for(store) and not store.has_queued()
  claim if applies and succeeds { formula.answer(store, me) == :value(result) }
  claim if applies and fails failure { formula.answer(store, me) == :failed(failure) }

  match formula {
    :simple(simple) => {
      if not store.exists(me) and simple.is_own { fail :missing(me) }

      // A variable or a constant needs no row, so row 0 will do. Multiplying picks it without a
      // branch on which kind of formula this is.
      row = store.row(slot_of(me)) * Int(simple.is_own)
      apply(:plus, store.value(row, store.place(simple.place)), simple.addend)
    }
    :general(code) => {
      @forget_reads()
      @run(code, store, me)
    }
  }
}

// Something that an expression read. A variable has only slot 0.
pub data Read { place: u32, slot: u32 = 0 }

// Its lists are kept from one expression to the next, so that running one doesn't allocate.
pub type Machine { stack: List<Int> = [], pub readonly reads: List<Read> = [] }

pub fn Machine.new() -> Machine { Machine {} }

pub fn Machine.forget_reads(edit self) { @reads.clear() }

// Returns the expression's value, and adds to `reads` everything that could change it.
pub fn Machine.run(edit self, code: [Op], store: Store, me: Object) -> Int fails Failure {
  claim if is_for(code, store) and succeeds {
    answer(code, store, me) == :value(result) and @reads == old @reads + reads_of(code, store, me)
  }

  claim if is_for(code, store) and fails failure { answer(code, store, me) == :failed(failure) }
  claim terminates

  @stack.clear()  // The last expression may have failed partway.
  var word = 0, at = 0
  while at < code.size {
    invariant if is_for(code, store) {
      answer_from(code, at, word, @stack, store, me) == answer(code, store, me)
        and @reads + reads_from(code, at, word, @stack, store, me)
          == old @reads + reads_of(code, store, me)
    }

    match code[at] {
      :constant(value) => word = value
      :me => word = pack(me)
      :variable(index) => {
        word = store.variable(index)
        @reads.push(Read { place: index })
      }
      :field(index) => {
        object = unpack(word)
        word = store.field(object, index) else fail :missing(object)
        @reads.push(Read { place: index, slot: slot_of(object) })
      }
      :exists => {
        // An object that's gone stays gone, so there's nothing to watch.
        object = unpack(word)
        word = Int(store.exists(object))
        if word != 0 {
          @reads.push(Read { place: existence, slot: slot_of(object) })
        }
      }
      :push => @stack.push(word)
      :apply(operator) => {
        left = @stack.pop() else panic("`binary` puts a push before each apply")
        word = apply(operator, left, word)
      }
      :apply_constant(operator, right) => word = apply(operator, word, right)
      :skip_if(decisive, count) => if (word != 0) == decisive { at += count }
    }

    at += 1
  }

  word
}
