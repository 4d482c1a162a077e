// Turns a wait's conditions into a check. An expression can be deep, so this doesn't recurse on it.

part of checks

data Term { source: Source, place: u32, scale: Scale = 1 }

// What a node reads if its sum has no terms.
const no_term = Term { source: :shared, place: existence, scale: 0 }

// A term stays even if its scale is 0, since it's still read.
data Sum { terms: List<Term> = [], constant: Constant = 0 } where terms.size <= most_terms

// What's known of the machine's current word. It's `plain` if it's a constant or is simply read,
// and `unused` once it has been pushed. Once it's `decided`, it's a Bool that's told by the way
// that the check has taken.
type Word = me | plain(Pointer) | sum(Sum) | divided(Division) | opaque | unused | decided

// What's known of the machine between two operations.
type Stage { word: Word = :decided, stack: List<Word> = [] }

data Division { dividend: Sum, divisor: Constant, sequel: Sequel }
  where divisor > 0 and sequel is :quotient | :remainder

// It tests a sum's terms, together with the answer of a division if there's one.
data Test { division: Division?, terms: List<Term>, low: Int, high: Int, holds_inside: Bool }
  where terms.size <= most_terms and lowest_sum <= low <= high <= largest_constant

// What one operation does to the way through a condition.
type Move = nothing | test(Test) | give_up | negate | skip_if(Bool, Size)

pub fn Check.new(conditions: [List<Op>]) -> Check {
  claim never panics except [way]
  claim terminates
  claim result.conditions == conditions

  var target: Pointer? = none, nodes = List<Node>()
  present = add_race(conditions, true, edit target, edit nodes)
  absent = if target is none {
    present
  } else {
    add_race(conditions, false, edit target, edit nodes)
  }

  nodes.shrink_to_fit()
  Check {
    nodes,
    entries: [absent, present],
    has_target: target is not none,
    pointer: target else Pointer {},
    conditions: proof_only(conditions),
  }
}

// Adds the nodes of all the conditions, and returns their entry.
fn add_race(
  conditions: [List<Op>],
  has_target: Bool,
  edit target: Pointer?,
  edit nodes: List<Node>,
) -> i32 {
  proved require is_safe(nodes)
  claim is_safe(nodes) and (old nodes).is_prefix_of(nodes) and takes(nodes, result, 0)
  claim old target is none or target == old target
  claim every scene: Scene {
    if nodes.is_prefix_of(scene.nodes)
        and scene.suits(target, has_target)
        and are_for(conditions, scene.store) {
      is_right(scene.follow(result, 0), conditions, 0, scene.view())
    }
  }

  var plans = List<List<Move>>()
  for number, code in conditions {
    invariant plans.size == number and every moves in plans { skips_stay_inside(moves) }
    invariant every scene: Scene {
      if scene.suits(target, has_target) and are_for(conditions, scene.store) {
        every k in 0..number { scene.agrees(plans[k], conditions[k]) }
      }
    }

    plans.push(plan(code, has_target, edit target) else [:give_up])
  }

  var entry = i32(all_false)
  for number, moves in reverse plans {
    invariant every scene: Scene {
      if nodes.is_prefix_of(scene.nodes)
          and scene.suits(target, has_target)
          and are_for(conditions, scene.store) {
        is_right(scene.follow(entry, 0), conditions, number, scene.view())
      }
    }

    entry = lay_out(moves, [entry, way(holding(number))], edit nodes)
  }

  entry
}

spec fn skips_stay_inside(moves: [Move]) -> Bool {
  every at, move in moves {
    if move is :skip_if(_, count) { at + count < moves.size }
  }
}

// Adds a condition's nodes, last first, and returns its entry. The ends are for false and for true.
fn lay_out(moves: [Move], ends: [i32; 2], edit nodes: List<Node>) -> i32 {
  proved require is_safe(nodes) and takes(nodes, ends[0], 0) and takes(nodes, ends[1], 0)
  proved require skips_stay_inside(moves)
  claim is_safe(nodes) and (old nodes).is_prefix_of(nodes) and takes(nodes, result, 0)
  claim every scene: Scene {
    if nodes.is_prefix_of(scene.nodes) { scene.leads(result, scene.decide(moves, 0, false), ends) }
  }

  // Where the check goes on reaching each move, if the current word is false and if it's true.
  var ways = List.filled(moves.size + 1, ends)
  for at, move in reverse moves {
    invariant every k in 0..ways.size {
      takes(nodes, ways[k][0], 0) and takes(nodes, ways[k][1], 0)
    }

    invariant every scene: Scene {
      if nodes.is_prefix_of(scene.nodes) {
        every k in at..ways.size {
          scene.leads(ways[k][0], scene.decide(moves, k, false), ends)
            and scene.leads(ways[k][1], scene.decide(moves, k, true), ends)
        }
      }
    }

    after = ways[at + 1]
    ways[at] = match move {
      :nothing => after
      :test(test) => [add_test(test, after, edit nodes); 2]
      :give_up => [i32(unsure); 2]
      :negate => [after[1], after[0]]
      :skip_if(false, count) => [ways[at + 1 + count][0], after[1]]
      :skip_if(true, count) => [after[0], ways[at + 1 + count][1]]
    }
  }

  ways[0][0]
}

fn add_test(test: Test, ends: [i32; 2], edit nodes: List<Node>) -> i32 {
  proved require is_safe(nodes) and takes(nodes, ends[0], 0) and takes(nodes, ends[1], 0)
  claim is_safe(nodes) and (old nodes).is_prefix_of(nodes) and takes(nodes, result, 0)
  claim every scene: Scene {
    if nodes.is_prefix_of(scene.nodes) {
      scene.leads(result, if test.is_sure(scene) { some(test.holds(scene)) } else { none }, ends)
    }
  }

  ways = if test.holds_inside { ends } else { [ends[1], ends[0]] }
  var entry = ways[Int(test.low <= 0 <= test.high)]
  if test.division is not none or not test.terms.is_empty() {
    entry = add_sum(test.terms, test.low, test.high - test.low, ways, :drop, edit nodes)
  }

  Division { dividend, divisor, sequel } = test.division else return entry
  add_sum(dividend.terms, dividend.constant, divisor, [entry; 2], sequel, edit nodes)
}

// Adds a node for each term, of which the last to run has these values. Returns the first to run.
fn add_sum(
  terms: [Term],
  low: Int,
  span: Span,
  ways: [i32; 2],
  sequel: Sequel,
  edit nodes: List<Node>,
) -> i32 {
  // A test may be passed the answer of a division.
  spec largest_dividend = most_terms * largest_term + largest_constant
  proved require is_safe(nodes) and terms.size <= most_terms and sequel is not :carry
  proved require if sequel is :drop {
    lowest_sum <= low <= largest_constant
  } else {
    span > 0 and -largest_constant <= low <= largest_constant
  }

  proved require every side in 0..2 {
    takes(nodes, ways[side], if sequel is :drop { 0 } else { largest_dividend })
  }

  claim is_safe(nodes) and (old nodes).is_prefix_of(nodes)
  claim takes(nodes, result, if sequel is :drop { largest_dividend } else { 0 })
  claim every scene: Scene {
    if nodes.is_prefix_of(scene.nodes) { scene.adds_up(result, terms, low, span, ways, sequel) }
  } by {
    if nodes.is_prefix_of(scene.nodes) {
      chain_adds_up(scene, (old nodes).size, max(terms.size, 1), terms, low, span, ways, sequel)
    }
  }

  spec room = most_terms * largest_term + if sequel is :drop { largest_dividend } else { 0 }
  for index in 0..max(terms.size, 1) {
    invariant is_safe(nodes)
      and (old nodes).is_prefix_of(nodes)
      and nodes.size == (old nodes).size + index
    invariant index == 0 or nodes[nodes.size - 1].room == room - index * largest_term
    invariant is_chain(nodes, (old nodes).size, index, terms, low, span, ways, sequel)

    term = terms.get(index) else no_term
    nodes.push(Node {
      low,
      span,
      ways: if index == 0 { ways } else { [way(nodes.size - 1); 2] },
      place: term.place,
      scale: term.scale,
      source: term.source,
      sequel: if index == 0 { sequel } else { :carry },
      room: proof_only(room - (index + 1) * largest_term),
    })
  }

  way(nodes.size - 1)
}

// A wait would need over two billion tests for this to panic.
fn way(number: Int) -> i32 { i32(number) }

// Returns a move for each operation, or none if the condition uses the answer of a test as a value.
// The first object other than `me` that it looks into becomes the target, if there's none yet.
fn plan(code: [Op], has_target: Bool, edit target: Pointer?) -> List<Move>? {
  claim old target is none or target == old target
  claim if result is some(moves) { skips_stay_inside(moves) }
  claim every scene: Scene {
    if result is some(moves) and scene.suits(target, has_target) and is_for(code, scene.store) {
      scene.agrees(moves, code)
    }
  }

  spec var stages: List<Stage> = [Stage {}]
  var moves = List<Move>(), ends_test = List.filled(code.size, false), stage = Stage {}
  for at, op in code {
    invariant moves.size == at and ends_test.size == code.size
    invariant old target is none or target == old target
    invariant stages.size == at + 1 and stages[0] == Stage {} and stages[at] == stage
    invariant every each in stages {
      if each.word is :decided { each.stack.is_empty() }
    }

    invariant every k in 0..at {
      if code[k] is :skip_if(_, count) { k + count < code.size and ends_test[k + count] }
    }

    invariant every k in 0..at {
      if ends_test[k] or k == code.size - 1 { stages[k + 1].word is :decided }
    }

    invariant every scene: Scene {
      if scene.suits(target, has_target) and is_for(code, scene.store) {
        every k in 0..at {
          scene.is_planned(code[k], stages[k], moves[k], stages[k + 1])
        }
      }
    }

    invariant every k, move in moves {
      if move is :skip_if(_, count) { k + count < code.size }
    }

    if op is :skip_if(_, count) {
      if at + count >= code.size { return none }
      ends_test[at + count] = true
    }

    var move = try stage.advance(op, has_target, edit target)

    // A Bool that's simply read is tested before a skip, where a skip lands, and at the end.
    is_tested = ends_test[at] or code.get(at + 1) is none | some(:skip_if(_, _))
    if is_tested and stage.word is not :decided {
      spec untested = stage
      move = try stage.test_word()
      prove every scene: Scene {
        if scene.is_planned(op, stages[at], :nothing, untested) {
          scene.is_planned(op, stages[at], move, stage)
        }
      } by {
        unfold scene.is_planned(op, stages[at], :nothing, untested)
        unfold scene.is_planned(op, stages[at], move, stage)
      }
    }

    moves.push(move)
    spec stages = stages + [stage]
  }

  prove every scene: Scene {
    if scene.suits(target, has_target) and is_for(code, scene.store) { scene.agrees(moves, code) }
  } by {
    if scene.suits(target, has_target) and is_for(code, scene.store) {
      plan_is_faithful(scene, stages, moves, code, 0, 0, false)
    }
  }

  moves
}

// Follows one operation. This also refuses the orders of operations that code.stet never builds.
fn Stage.advance(edit self, op: Op, has_target: Bool, edit target: Pointer?) -> Move? {
  claim if result is some(:skip_if(decisive, count)) { op == :skip_if(decisive, count) }
  proved require if @word is :decided { @stack.is_empty() }
  claim old target is none or target == old target
  claim if result is some(move) {
    if @word is :decided { @stack.is_empty() } else { move is :nothing }
  }

  claim every scene: Scene {
    if result is some(move) and scene.suits(target, has_target) and op.is_for(scene.store) {
      scene.is_planned(op, old self, move, self)
    }
  }

  if op is :constant(_) | :me | :variable(_) {
    if @word is not :unused | :decided { return none }
  } else if @word is :decided | :unused {
    return match op {
      _ if @word is :unused => none
      :skip_if(decisive, count) => :skip_if(decisive, count)
      :apply_constant(:equal, 0) => :negate
      :apply_constant(:unequal, 0) => :nothing
      else => none
    }
  }

  match op {
    :constant(constant) => @word = :plain(Pointer { constant })
    :me => @word = :me
    :variable(place) => @word = :plain(Pointer { place })
    :field(place) => @word = look_into(@word, place, has_target, edit target)
    :exists => @word = look_into(@word, existence, has_target, edit target)
    :push => @stack.push(replace(edit @word, :unused))
    :apply(operator) => {
      left = try @stack.pop()
      return @apply(left, operator, replace(edit @word, :unused))
    }
    :apply_constant(operator, constant) => {
      return @apply(replace(edit @word, :unused), operator, :plain(Pointer { constant }))
    }
    :skip_if(_, _) => return none
  }

  :nothing
}

fn Stage.apply(edit self, left: Word, operator: Operator, right: Word) -> Move {
  claim result is :nothing | :test(_) | :give_up and @stack == old @stack and @word is not :unused
  claim if @word is :decided {
    @stack.is_empty() and result is not :nothing
  } else {
    result is :nothing
  }

  claim every scene: Scene {
    if (@word is :decided or @word.is_sure(scene)) and result.is_sure(scene) {
      left.is_sure(scene)
        and right.is_sure(scene)
        and answer_to(operator, left.worth(scene), right.worth(scene)) is :value(value)
        and scene.gives(@word, result, value)
    }
  }

  if @stack.is_empty() and comparison(left, operator, right) is some(move) {
    @word = :decided
    return move
  }

  @word = combine(left, operator, right)
  :nothing
}

// Decides the current word by whether it isn't 0.
fn Stage.test_word(edit self) -> Move? {
  claim if result is some(move) {
    move is :test(_) | :give_up
      and @word is :decided
      and @stack.is_empty()
      and (old @stack).is_empty()
  }

  claim every scene: Scene {
    if result is some(:test(test)) and test.is_sure(scene) {
      (old @word).is_sure(scene) and test.holds(scene) == ((old @word).worth(scene) != 0)
    }
  }

  if not @stack.is_empty() { return none }
  comparison(replace(edit @word, :decided), :unequal, :sum(Sum {}))
}

// Reads a field of the current word, or else its existence.
fn look_into(object: Word, place: u32, has_target: Bool, edit target: Pointer?) -> Word {
  claim old target is none or target == old target
  claim result is not :unused | :decided
  claim every scene: Scene {
    if scene.suits(target, has_target)
        and (place == existence or scene.store.has_field(place))
        and result.is_sure(scene) {
      op: Op = if place == existence { :exists } else { :field(place) }
      object.is_sure(scene)
        and op.word_after(object.worth(scene), 0, scene.store, scene.me)
          == :value(result.worth(scene))
        and every each in op.reads(object.worth(scene), scene.store) { scene.view().watches(each) }
    }
  }

  var source = Source.own
  if object is not :me {
    :plain(pointer) = object else return :opaque
    if target is none { target = pointer }
    if target != pointer { return :opaque }
    if not has_target {
      // The pointer is still read.
      return if place == existence { combine(object, :times, :sum(Sum {})) } else { :opaque }
    }

    source = :target
  }

  if place == existence {
    return :sum(Sum { terms: [Term { source, place, scale: 0 }], constant: 1 })
  }

  if source is :own {
    :plain(Pointer { source, place })
  } else {
    :sum(Sum { terms: [Term { source, place }] })
  }
}

fn as_sum(word: Word) -> Sum? {
  claim every scene: Scene {
    if result is some(sum) and scene.are_sure(sum.terms) {
      word.is_sure(scene) and word.worth(scene) == sum.worth(scene)
    }
  }

  match word {
    :sum(sum) => copy sum
    :plain(pointer) if pointer.place == existence => Sum {
      constant: try Constant.of(pointer.constant),
    }
    :plain(pointer) => Sum { terms: [Term { source: pointer.source, place: pointer.place }] }
    else => none
  }
}

// This is opaque for a comparison, and for arithmetic that a check can't do.
fn combine(left: Word, operator: Operator, right: Word) -> Word {
  claim result is :sum(_) | :divided(_) | :opaque
  claim every scene: Scene {
    if result.is_sure(scene) {
      left.is_sure(scene)
        and right.is_sure(scene)
        and answer_to(operator, left.worth(scene), right.worth(scene))
          == :value(result.worth(scene))
    }
  } by {
    if result.is_sure(scene) { worth_is_small(scene, result) }
  }

  a = as_sum(left) else return :opaque
  b = as_sum(right) else return :opaque
  sum = match operator {
    :plus => added(a, b)
    :minus if scaled(b, -1) is some(negated) => added(a, negated)
    :times if b.terms.is_empty() => scaled(a, b.constant)
    :times if a.terms.is_empty() => scaled(b, a.constant)
    :divided_by | :remainder if b.terms.is_empty() and b.constant > 0 => {
      sequel: Sequel = if operator is :remainder { :remainder } else { :quotient }
      return :divided(Division { dividend: a, divisor: b.constant, sequel })
    }
    else => none
  }

  :sum(sum else return :opaque)
}

// These two return none if the sum would pass a limit.
fn added(a: Sum, b: Sum) -> Sum? {
  claim every scene: Scene {
    if result is some(sum) {
      sum.worth(scene) == a.worth(scene) + b.worth(scene)
        and scene.are_sure(sum.terms) == (scene.are_sure(a.terms) and scene.are_sure(b.terms))
    }
  }

  if a.terms.size + b.terms.size > most_terms { return none }
  Sum { terms: (copy a.terms) + (copy b.terms), constant: try Constant.of(a.constant + b.constant) }
}

fn scaled(sum: Sum, factor: Int) -> Sum? {
  claim every scene: Scene {
    if result is some(multiple) {
      multiple.worth(scene) == factor * sum.worth(scene)
        and if scene.are_sure(multiple.terms) { scene.are_sure(sum.terms) }
    }
  } by {
    if result is some(multiple) { total_is_scaled(scene, sum.terms, multiple.terms, factor) }
  }

  if not (-largest_scale <= factor <= largest_scale) { return none }
  var terms = List<Term>()
  for term in sum.terms {
    terms.push(Term { ..term, scale: try Scale.of(Int(term.scale) * factor) })
  }

  Sum { terms, constant: try Constant.of(try sum.constant.checked_mul(factor)) }
}

// Returns none if the operator is arithmetic. The test's range is for the terms alone.
fn comparison(left: Word, operator: Operator, right: Word) -> Move? {
  claim result is none | some(:give_up) | some(:test(_))
  claim every scene: Scene {
    if result is some(:test(test)) and test.is_sure(scene) {
      left.is_sure(scene)
        and right.is_sure(scene)
        and answer_to(operator, left.worth(scene), right.worth(scene))
          == :value(if test.holds(scene) { 1 } else { 0 })
    }
  } by {
    if result is some(:test(test)) and test.is_sure(scene) {
      total_is_small(scene, test.terms)
      if left is :divided(_) { worth_is_small(scene, left) }
    }
  }

  if operator is :plus | :minus | :times | :divided_by | :remainder { return none }
  var division: Division? = none
  difference = if left is :divided(divided) {
    division = divided
    combine(:sum(Sum {}), :minus, right)
  } else {
    combine(left, :minus, right)
  }

  :sum(sum) = difference else return :give_up
  edge = -sum.constant
  (low, high) = match operator {
    :less_than | :at_least => (lowest_sum, edge - 1)
    :at_most | :greater_than => (lowest_sum, edge)
    else => (edge, edge)
  }

  holds_inside = operator is :less_than | :at_most | :equal
  :test(Test { division, terms: sum.terms, low, high, holds_inside })
}
