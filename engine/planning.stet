// Turns a wait's conditions into a check. An expression can be deep, so this doesn't recurse on it.

part of checks

data Term { source: Source, place: u32, scale: Int = 1 }

// A term stays even if its scale is 0, since it's still read.
data Sum { terms: List<Term> = [], constant: Int = 0 }

// What's known of the machine's current word. Once it's `decided`, it's a Bool that's told by the
// way that the check has taken.
type Word = me | sum(Sum) | divided(Division) | opaque | decided

// The divisor is a positive constant.
data Division { dividend: Sum, divisor: Int, sequel: Sequel }

// It tests a sum's terms, together with the answer of a division if there's one.
data Test { division: Division?, terms: List<Term>, low: Int, high: Int, holds_inside: Bool }

// What one operation does to the way through a condition.
type Move = nothing | test(Test) | give_up | negate | skip_if(Bool, Size)

pub fn Check.new(conditions: [List<Op>]) -> Check {
  var target: Pointer? = none, nodes = List<Node>(), entries = [i32(all_false); 2]
  for has_target in [true, false] {
    if not has_target and target is none {
      entries[0] = entries[1]
      break
    }

    plans = conditions.map(code => plan(code, has_target, edit target) else [:give_up])
    edit entry = entries[Int(has_target)]
    for number, moves in reverse plans {
      entry = lay_out(moves, [entry, i32(holding(number))], edit nodes)
    }
  }

  nodes.shrink_to_fit()
  Check { nodes, entries, has_target: target is not none, pointer: target else Pointer {} }
}

// Adds a condition's nodes, last first, and returns its entry. The ends are for false and for true.
fn lay_out(moves: [Move], ends: [i32; 2], edit nodes: List<Node>) -> i32 {
  // Where the check goes on reaching each move, if the current word is false and if it's true.
  var ways = List.filled(moves.size + 1, ends)
  for at, move in reverse moves {
    after = ways[at + 1]
    ways[at] = match move {
      :nothing => after
      :test(test) => [add_test(test, after, edit nodes); 2]
      :give_up => [i32(unsure); 2]
      :negate => [after[1], after[0]]
      :skip_if(false, count) => [ways[at + 1 + count][0], after[1]]
      :skip_if(true, count) => [after[0], ways[at + 1 + count][1]]
    }
  }

  ways[0][0]
}

fn add_test(test: Test, ends: [i32; 2], edit nodes: List<Node>) -> i32 {
  ways = if test.holds_inside { ends } else { [ends[1], ends[0]] }
  var entry = ways[Int(test.low <= 0 <= test.high)]
  if test.division is not none or not test.terms.is_empty() {
    entry = add_sum(test.terms, test.low, test.high - test.low, ways, :drop, edit nodes)
  }

  Division { dividend, divisor, sequel } = test.division else return entry
  add_sum(dividend.terms, dividend.constant, divisor, [entry; 2], sequel, edit nodes)
}

// Adds a node for each term, of which the last to run has these values. Returns the first to run.
fn add_sum(
  terms: [Term],
  low: Int,
  span: Span,
  ways: [i32; 2],
  sequel: Sequel,
  edit nodes: List<Node>,
) -> i32 {
  for index in 0..max(terms.size, 1) {
    term = terms.get(index) else Term { source: :shared, place: existence }
    nodes.push(Node {
      low,
      span,
      ways: if index == 0 { ways } else { [i32(nodes.size - 1); 2] },
      place: term.place,
      scale: i16(term.scale),
      source: term.source,
      sequel: if index == 0 { sequel } else { :carry },
    })
  }

  i32(nodes.size - 1)
}

// Returns a move for each operation, or none if the condition uses the answer of a test as a value.
// The first object other than `me` that it looks into becomes the target, if there's none yet.
fn plan(code: [Op], has_target: Bool, edit target: Pointer?) -> List<Move>? {
  var moves = List.filled(code.size, Move.nothing), ends_test = List.filled(code.size, false)
  var word = Word.opaque, stack = List<Word>()
  for at, op in code {
    match op {
      :constant(constant) => word = bounded(Sum { constant })
      :me => word = :me
      :variable(place) => word = :sum(Sum { terms: [Term { source: :shared, place }] })
      :field(place) => word = look_into(word, place, has_target, edit target)
      :exists => word = look_into(word, existence, has_target, edit target)
      :push if word is :decided => return none
      :push => stack.push(word)
      :apply_constant(operator, right) if word is :decided => {
        if (operator is :equal) == (right == 0) { moves[at] = :negate }
      }
      :apply(operator) | :apply_constant(operator, _) => {
        (left, right) = match op {
          :apply_constant(_, constant) => (word, bounded(Sum { constant }))
          else => (stack.pop() else panic("`binary` puts a push before each apply"), word)
        }

        word = combine(left, operator, right)
        if stack.is_empty() and comparison(left, operator, right) is some(move) {
          (moves[at], word) = (move, :decided)
        }
      }
      :skip_if(_, _) if not stack.is_empty() => return none
      :skip_if(decisive, count) => {
        moves[at] = :skip_if(decisive, count)
        ends_test[at + count] = true
      }
    }

    // A Bool that's simply read is tested before a skip, where a skip lands, and at the end.
    is_tested = ends_test[at] or code.get(at + 1) is none | some(:skip_if(_, _))
    if is_tested and word is not :decided {
      (moves[at], word) = (try comparison(word, :unequal, :sum(Sum {})), :decided)
    }
  }

  moves
}

// Reads a field of the current word, or else its existence.
fn look_into(object: Word, place: u32, has_target: Bool, edit target: Pointer?) -> Word {
  var source = Source.own
  if object is not :me {
    pointer = pointer_to(object) else return :opaque
    if target is none { target = pointer }
    if target != pointer { return :opaque }
    if not has_target {
      // The pointer is still read.
      return if place == existence { combine(object, :times, :sum(Sum {})) } else { :opaque }
    }

    source = :target
  }

  is_field = place != existence
  :sum(Sum { terms: [Term { source, place, scale: Int(is_field) }], constant: Int(not is_field) })
}

fn pointer_to(object: Word) -> Pointer? {
  :sum(sum) = object else return none
  match sum.terms {
    [] => Pointer { constant: sum.constant }
    [term] if term.source is not :target => Pointer { source: term.source, place: term.place }
    else => none
  }
}

// This is opaque for a comparison, and for arithmetic that a check can't do.
fn combine(left: Word, operator: Operator, right: Word) -> Word {
  (:sum(a), :sum(b)) = (left, right) else return :opaque
  match operator {
    :plus => added(a, b)
    :minus if scaled(b, -1) is :sum(negated) => added(a, negated)
    :times if b.terms.is_empty() => scaled(a, b.constant)
    :times if a.terms.is_empty() => scaled(b, a.constant)
    :divided_by | :remainder if b.terms.is_empty() and b.constant > 0 => {
      sequel: Sequel = if operator is :remainder { :remainder } else { :quotient }
      :divided(Division { dividend: copy a, divisor: b.constant, sequel })
    }
    else => :opaque
  }
}

fn added(a: Sum, b: Sum) -> Word {
  bounded(Sum { terms: (copy a.terms) + (copy b.terms), constant: a.constant + b.constant })
}

fn scaled(sum: Sum, factor: Int) -> Word {
  if factor.abs() > largest_scale { return :opaque }
  constant = sum.constant.checked_mul(factor) else return :opaque
  bounded(Sum {
    terms: sum.terms.map(term => Term { ..term, scale: term.scale * factor }),
    constant,
  })
}

fn bounded(take sum: Sum) -> Word {
  fits = sum.terms.size <= most_terms
    and sum.terms.all(term => term.scale.abs() <= largest_scale)
    and -largest_constant <= sum.constant <= largest_constant
  if fits { :sum(sum) } else { :opaque }
}

// Returns none if the operator is arithmetic. The test's range is for the terms alone.
fn comparison(left: Word, operator: Operator, right: Word) -> Move? {
  if operator is :plus | :minus | :times | :divided_by | :remainder { return none }
  var division: Division? = none
  difference = if left is :divided(divided) {
    division = divided
    combine(:sum(Sum {}), :minus, right)
  } else {
    combine(left, :minus, right)
  }

  :sum(sum) = difference else return :give_up
  edge = -sum.constant
  (low, high) = match operator {
    :less_than | :at_least => (lowest_sum, edge - 1)
    :at_most | :greater_than => (lowest_sum, edge)
    else => (edge, edge)
  }

  holds_inside = operator is :less_than | :at_most | :equal
  :test(Test { division, terms: sum.terms, low, high, holds_inside })
}
