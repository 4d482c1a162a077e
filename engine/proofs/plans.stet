// Why a condition's moves give its answer. Each word that the planner knows is worth what the
// machine's word would be, as long as its reads are sure. Those reads all end up in a test, so if
// the check doesn't give up, the machine wouldn't have failed on the way there.

part of checks

// Whether a verdict with those marks would be trusted.
spec fn Scene.is_trusted(self) -> Bool {
  (@watched & marks.listed) == 0 and (@store.exists(@me) or (@watched & marks.own) == 0)
}

spec fn Scene.view(self) -> View {
  View { store: @store, me: @me, watched: @watched, target: @slot(:target) }
}

// Whether a plan that was made for this target, present or absent, is the one for this scene.
spec fn Scene.suits(self, target: Pointer?, has_target: Bool) -> Bool {
  @is_trusted()
    and if target is some(pointer) { pointer == @pointer and has_target == @has_target() }
}

spec fn decides(
  nodes: [Node],
  entries: [i32; 2],
  pointer: Pointer,
  conditions: [List<Op>],
) -> Bool {
  opaque
  every scene: Scene {
    if identical(scene.nodes, nodes)
        and scene.pointer == pointer
        and scene.is_trusted()
        and are_for(conditions, scene.store) {
      is_right(
        scene.follow(if scene.has_target() { entries[1] } else { entries[0] }, 0),
        conditions,
        0,
        scene.view(),
      )
    }
  }
}

// If the moves decide the condition, they're right.
spec fn Scene.agrees(self, moves: [Move], code: [Op]) -> Bool {
  if @decide(moves, 0, false) is some(truth) { @view().finds(code, truth) }
}

spec fn Sum.worth(self, scene: Scene) -> Int { scene.total(@terms) + @constant }

spec fn Word.worth(self, scene: Scene) -> Int {
  match self {
    :me => pack(scene.me)
    :plain(pointer) => scene.pointed(pointer)
    :sum(sum) => sum.worth(scene)
    :divided(division) => division.worth(scene)
    :opaque | :unused | :decided => 0
  }
}

spec fn Word.is_sure(self, scene: Scene) -> Bool {
  match self {
    :me => true
    :plain(pointer) => pointer.place == existence or scene.has_marked(pointer.source, pointer.place)
    :sum(sum) => scene.are_sure(sum.terms)
    :divided(division) => scene.are_sure(division.dividend.terms)
    :opaque | :unused | :decided => false
  }
}

spec fn Stage.is_sure(self, scene: Scene) -> Bool {
  (@word is :unused | :decided or @word.is_sure(scene))
    and every saved in @stack { saved.is_sure(scene) }
}

spec fn Stage.values(self, scene: Scene) -> [Int] { @stack.map(saved => saved.worth(scene)) }

spec fn Move.is_sure(self, scene: Scene) -> Bool {
  if self is :test(test) { test.is_sure(scene) } else { self is not :give_up }
}

// Whether the word, or else the move that decides it, stands for this value.
spec fn Scene.gives(self, word: Word, move: Move, value: Int) -> Bool {
  match move {
    :nothing => word is :unused or (word is not :decided and word.worth(self) == value)
    :test(test) => word is :decided and test.holds(self) == (value != 0)
    else => false
  }
}

// Whether one operation's move and its change to the stage follow what the machine does.
spec fn Scene.is_planned(self, op: Op, before: Stage, move: Move, after: Stage) -> Bool {
  opaque
  is_load = op is :constant(_) | :me | :variable(_)
  if before.word is :decided and not is_load {
    return after.word is :decided and match op {
      :skip_if(decisive, count) => move == :skip_if(decisive, count)
      :apply_constant(:equal, 0) => move is :negate
      :apply_constant(:unequal, 0) => move is :nothing
      else => false
    }
  }

  (word, stack) = (before.word.worth(self), before.values(self))
  op is not :skip_if(_, _)
    and move is :nothing | :test(_) | :give_up
    and (is_load or before.word is not :unused)
    and if after.is_sure(self) and move.is_sure(self) {
      before.is_sure(self)
        and op.word_after(word, stack.last() else 0, @store, @me) is :value(value)
        and @gives(after.word, move, value)
        and op.stack_after(word, stack) == after.values(self)
        and every each in op.reads(word, @store) { @view().watches(each) }
    }
}

// There's a stage before each operation, and one at the end.
spec fn is_outline(stages: [Stage], moves: [Move], code: [Op]) -> Bool {
  stages.size == code.size + 1
    and moves.size == code.size
    and stages[code.size].word is :decided
    and (every stage in stages {
      if stage.word is :decided { stage.stack.is_empty() }
    })
    and every at, op in code {
      if op is :skip_if(_, count) {
        at + count < code.size and stages[at + count + 1].word is :decided
      }
    }
}

proof fn plan_is_faithful(
  scene: Scene,
  stages: [Stage],
  moves: [Move],
  code: [Op],
  at: Int,
  word: Int,
  truth: Bool,
) {
  require 0 <= at <= code.size, is_outline(stages, moves, code)
  require every k, op in code { scene.is_planned(op, stages[k], moves[k], stages[k + 1]) }
  decreases code.size - at

  spec stage = stages[at]
  spec stack = stage.values(scene)
  spec is_described = if stage.word is :decided {
    truth == (word != 0)
  } else {
    stage.word is :unused or word == stage.word.worth(scene)
  }

  claim if scene.decide(moves, at, truth) is some(found) {
    stage.is_sure(scene)
      and if is_described {
        answer_from(code, at, word, stack, scene.store, scene.me) is :value(last)
          and (last != 0) == found
          and every each in reads_from(code, at, word, stack, scene.store, scene.me) {
            scene.view().watches(each)
          }
      }
  }

  if at < code.size {
    spec (op, move) = (code[at], moves[at])
    spec next = if op.word_after(word, stack.last() else 0, scene.store, scene.me)
        is :value(value) {
      value
    } else {
      0
    }

    prove scene.is_planned(op, stage, move, stages[at + 1])
    unfold scene.is_planned(op, stage, move, stages[at + 1])
    if op is :skip_if(decisive, count) {
      plan_is_faithful(
        scene,
        stages,
        moves,
        code,
        at + 1 + if truth == decisive { count } else { 0 },
        word,
        truth,
      )
    } else {
      spec then = if move is :test(test) { test.holds(scene) } else { truth != (move is :negate) }
      plan_is_faithful(scene, stages, moves, code, at + 1, next, then)
    }
  }
}

proof fn total_is_small(scene: Scene, terms: [Term]) {
  require scene.are_sure(terms)
  claim -terms.size * largest_term <= scene.total(terms) <= terms.size * largest_term

  if terms.last() is some(last) { total_is_small(scene, terms[..terms.size - 1]) }
}

proof fn total_is_scaled(scene: Scene, terms: [Term], multiples: [Term], factor: Int) {
  require are_multiples(multiples, terms, factor)
  claim scene.total(multiples) == factor * scene.total(terms)

  if terms.size > 0 {
    total_is_scaled(scene, terms[..terms.size - 1], multiples[..terms.size - 1], factor)
  }
}

spec fn are_multiples(multiples: [Term], terms: [Term], factor: Int) -> Bool {
  multiples.size == terms.size and every at, term in terms {
    multiples[at].source == term.source
      and multiples[at].place == term.place
      and multiples[at].scale == term.scale * factor
  }
}

proof fn worth_is_small(scene: Scene, word: Word) {
  require word is :sum(_) | :divided(_), word.is_sure(scene)

  spec most = most_terms * largest_term + largest_constant
  claim -most <= word.worth(scene) <= most

  if word is :sum(sum) { total_is_small(scene, sum.terms) }
}
