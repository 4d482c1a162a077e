// A quick way to check a wait's conditions, for the shapes that most of them have.
//
// A check is a graph of identical nodes, each of which loads one value, adds it to a sum and tests
// the sum's range. So running one takes no branch that depends on which script it is. It gives up
// on anything that could fail or that it can't express, and then code.stet's machine decides.

part planning, proofs/plans, proofs/probes, proofs/ways

import ./arithmetic { Operator, answer_to, exact }
import ./code { Op, Read, answer, answer_from, is_for, object_in, reads_from, reads_of }
import ./marks { Marks, has_all }
import ./objects { Object, pack, slot_of, unpack }
import ./store { Row, Store, existence, nowhere }
import ./write_queue { Cell }

// These limits keep every sum, and every part of one, well inside 64 bits.
const largest_value = 1 << 47
const largest_scale = 1 << 10
const largest_constant = 1 << 60
const most_terms = 8
const lowest_sum = -(1 << 62)

// The most that one node can add.
const largest_term = largest_value * largest_scale

type Scale = i16 where -largest_scale <= it <= largest_scale
type Constant = Int where -largest_constant <= it <= largest_constant

// A way leads to a node's index, or else to one of the outcomes, which are negative.
pub const all_false = -1
pub const unsure = -2

// The outcome in which the condition with this number is the first that holds.
pub inline fn holding(number: Int) -> Int { -3 - number }

// Whose place is read: a variable's, the script's own object's or its target's.
type Source = shared | own | target

// The part of a place's marks that a read from each source makes.
const reach: [Marks; 3] = [
  marks.variables | marks.listed,
  marks.own | marks.listed,
  marks.target | marks.listed,
]

// What a node does with its sum, besides testing it. All but `drop` pass something to the next
// node.
type Sequel = drop | carry | quotient | remainder

type Span = Int where it >= 0

data Node {
  // If the sum is from `low` to `low + span`, the second way on is taken. A node that divides has
  // one way on, and passes on the quotient or the remainder of `sum + low` and `span`.
  low: Int,
  span: Span,
  ways: [i32; 2],
  place: u32,
  scale: Scale,
  source: Source,
  sequel: Sequel,
  // The largest sum, either side of 0, that it can be passed.
  room: ProofOnly<Int>,
}

// The most that a node can pass on.
spec fn Node.most_passed(self) -> Int {
  match @sequel {
    :drop => 0
    :carry => @room + largest_term
    :quotient | :remainder => @room + largest_term + max(@low, -@low)
  }
}

// Whether a way ends the check, or leads to a node that has room for a sum of this size.
spec fn takes(nodes: [Node], way: Int, sum: Int) -> Bool {
  way < 0 or (way < nodes.size and -nodes[way].room <= sum <= nodes[way].room)
}

// No node overflows or divides by 0, and every way leads to an earlier node, so a check ends.
spec fn is_safe(nodes: [Node]) -> Bool {
  every at, node in nodes {
    node.room >= 0
      and node.room + largest_term + max(node.low, -node.low) <= Int.max_value()
      and (node.room + largest_term) * Int(node.sequel) <= Int.max_value()
      and (node.sequel is :drop | :carry or node.span > 0)
      and every side in 0..2 {
        node.ways[side] < at and takes(nodes, node.ways[side], node.most_passed())
      }
  }
}

// Where a wait's target comes from: a place, or else `existence` and a constant.
data Pointer { source: Source = :shared, place: u32 = existence, constant: Int = 0 }
  where source is not :target and if place == existence { source is :shared } else { constant == 0 }

// It starts at the second entry if it has a target that exists, and otherwise at the first.
pub type Check {
  nodes: List<Node>,
  entries: [i32; 2],
  pub readonly has_target: Bool,
  pointer: Pointer,
  pub readonly conditions: ProofOnly<List<List<Op>>>,
}
  // It's right about the conditions that it was made from, in every state of the game.
  claim decides(@nodes, @entries, @pointer, @conditions)
  claim @has_target or @pointer == Pointer {}
  claim is_safe(@nodes) and takes(@nodes, @entries[0], 0) and takes(@nodes, @entries[1], 0)

pub inline fn Check.idle() -> Check {
  Check {
    nodes: [],
    entries: [unsure; 2],
    has_target: false,
    pointer: Pointer {},
    conditions: proof_only([]),
  }
}

pub data Verdict { reads: Marks = 0, outcome: i32 = unsure, target: u32 = nowhere }

// Unless it's `unsure`, the outcome names the first condition that holds, or says that none does.
// None of the conditions up to there fails, and the marks cover all that those read.
spec fn is_right(outcome: Int, conditions: [List<Op>], first: Int, view: View) -> Bool {
  winner = if outcome == all_false { conditions.size } else { -3 - outcome }
  outcome == unsure
    or (0 <= first <= winner <= conditions.size
      and (outcome == all_false
        or (winner < conditions.size and view.finds(conditions[winner], true)))
      and every number in first..winner { view.finds(conditions[number], false) })
}

pub spec fn Check.accepts(self, verdict: Verdict, store: Store, me: Object) -> Bool {
  is_right(verdict.outcome, @conditions, 0, View {
    store,
    me,
    watched: verdict.reads,
    target: verdict.target,
  })
}

// Whether the claims below apply: the conditions are this store's, and no write is queued.
pub spec fn Check.is_for(self, store: Store) -> Bool {
  are_for(@conditions, store) and not store.has_queued()
}

// The game as one script sees it, and what that script is left watching.
pub spec data View { store: Store, me: Object, watched: Marks, target: u32 }

pub spec fn View.finds(self, condition: [Op], truth: Bool) -> Bool {
  answer(condition, @store, @me) is :value(word)
    and (word != 0) == truth
    and every each in reads_of(condition, @store, @me) { @watches(each) }
}

pub spec fn View.watches(self, each: Read) -> Bool {
  opaque
  if @store.has_variable(each.place) {
    return has_all(@watched, marks_for(@store, :shared, each.place))
  }

  (each.slot == slot_of(@me) and has_all(@watched, marks_for(@store, :own, each.place)))
    or (each.slot == @target and has_all(@watched, marks_for(@store, :target, each.place)))
}

spec fn are_for(conditions: [List<Op>], store: Store) -> Bool {
  every condition in conditions { is_for(condition, store) }
}

// A check that's partway through.
pub type Probe {
  pub readonly check: read Check,
  // By source.
  rows: [Row; 3],
  sum: Int = 0,
  marks_so_far: Marks = 0,
  // The marks that come with reading the target.
  pointer_marks: Marks = 0,
  // The next node, or the outcome.
  pub readonly at: i32,
  pub readonly target: u32 = nowhere,
}
  claim takes(@check.nodes, @at, @sum)

// `home` is the row of the script's own object. If the check has a target, `aim` comes next.
pub inline fn Check.begin(self, home: Row) -> Probe {
  claim every store: Store {
    every me: Object {
      if @is_for(store) and home == store.row(slot_of(me)) {
        result.is_fresh(store, me) and (@has_target or result.is_on_course(store, me))
      }
    }
  }

  Probe { check: self, rows: [0, home, 0], at: @entries[0] }
}

pub inline fn Probe.aim(edit self, store: Store) {
  claim identical(@check, old @check)
  claim every me: Object {
    if (old self).is_fresh(store, me) { @is_on_course(store, me) }
  } by {
    check_decides(@check, store, me)
  }

  Pointer { source, place, constant } = @check.pointer
  target = unpack(store.value(@rows[Int(source)], store.place(place)) | constant)
  @pointer_marks = store.place(place).marks & reach[Int(source)]
  if store.exists(target) {
    (@at, @sum, @target) = (@check.entries[1], 0, slot_of(target))
    @rows[Int(Source.target)] = store.row(@target)
  }
}

// Returns the way that it took.
pub inline fn Probe.step(edit self, store: Store) -> ignorable i32 {
  proved require @at >= 0

  // Whatever the values are, only a read outside the store's tables could panic.
  claim never panics except [Store.place, Store.load]
  claim result == @at and @at < old @at and identical(@check, old @check)
  claim every me: Object {
    if (old self).is_on_course(store, me) { @is_on_course(store, me) }
  } by {
    if (old self).is_on_course(store, me) { step_stays_on_course(old self, self, store, me) }
  }

  node = @check.nodes[@at]
  place = store.place(node.place)
  value = store.value(@rows[Int(node.source)], place)
  if not (-largest_value <= value < largest_value) {
    @at = unsure
    return unsure
  }

  @marks_so_far |= place.marks & reach[Int(node.source)]
  sum = @sum + value * Int(node.scale)
  way = node.ways[Int(u64.wrap(sum - node.low) <= u64(node.span))]
  (@at, @sum) = (way, sum * Int(node.sequel))  // That's the sum if it carries, and 0 if not.
  if node.sequel is :quotient | :remainder {
    dividend = sum + node.low
    @sum = if node.sequel is :quotient { dividend / node.span } else { dividend % node.span }
  }

  way
}

pub inline fn Probe.reads(self) -> Marks {
  @marks_so_far | (@pointer_marks * u64((@marks_so_far & marks.target) != 0))
}

// If the script isn't the owner of its object's row, that object may be gone.
pub inline fn Probe.verdict(self, is_owner: Bool) -> Verdict {
  claim every store: Store {
    every me: Object {
      if @is_on_course(store, me) and @at < 0 and (store.exists(me) or not is_owner) {
        @check.accepts(result, store, me)
      }
    }
  } by {
    spec scene = @check.scene(store, me, result.reads)
    if @is_on_course(store, me)
        and @at < 0
        and (store.exists(me) or not is_owner)
        and result.outcome != unsure {
      prove scene.is_trusted() and has_all(result.reads, @reads())
      prove is_right(scene.follow(@at, @sum), @check.conditions, 0, scene.view())
      prove scene.view().target == @target
    }
  }

  barred = if is_owner { marks.listed } else { marks.listed | marks.own }
  outcome = if (@reads() & barred) != 0 { unsure } else { @at }
  Verdict { outcome, reads: @reads(), target: @target }
}

pub inline fn Check.run(self, store: Store, home: Row, is_owner: Bool) -> Verdict {
  claim terminates

  // It gives up, or else it finds what the machine would.
  claim every me: Object {
    if @is_for(store) and home == store.row(slot_of(me)) and (store.exists(me) or not is_owner) {
      @accepts(result, store, me)
    }
  }

  var probe = @begin(home)
  if @has_target { probe.aim(store) }
  while probe.at >= 0 {
    invariant identical(probe.check, self)
    invariant every me: Object {
      if @is_for(store) and home == store.row(slot_of(me)) { probe.is_on_course(store, me) }
    }

    probe.step(store)
  }

  probe.verdict(is_owner)
}
