// A quick way to check a wait's conditions, for the shapes that most of them have.
//
// A check is a graph of identical nodes, each of which loads one value, adds it to a sum and tests
// the sum's range. So running one takes no branch that depends on which script it is. It gives up
// on anything that could fail or that it can't express, and then code.stet's machine decides.

part planning

import hint
import ./arithmetic { Operator }
import ./code { Op }
import ./marks { Marks }
import ./objects { slot_of, unpack }
import ./store { Row, Store, existence }

// These limits keep every sum, and every part of one, well inside 64 bits.
const largest_value = 1 << 47
const largest_scale = 1 << 10
const largest_constant = 1 << 60
const most_terms = 8

// A way leads to a node's index, or else to one of the outcomes, which are negative.
pub const all_false = -1
pub const unsure = -2

// The outcome in which the condition with this number is the first that holds.
pub inline fn holding(number: Int) -> Int { -3 - number }

// Whose place is read: a variable's, the script's own object's or its target's.
type Source = shared | own | target

// The part of a place's marks that a read from each source makes.
const reach: [Marks; 3] = [
  marks.variables | marks.listed,
  marks.own | marks.listed,
  marks.target | marks.listed,
]

// What a node does with its sum, besides testing it. All but `drop` pass something to the next
// node.
type Sequel = drop | carry | quotient | remainder

data Node {
  // If the sum is in this range, the second way on is taken. A node that divides has one way on,
  // and passes on the quotient or the remainder of `sum + low` and `high`.
  low: Int,
  high: Int,
  ways: [i32; 2],
  place: u32,
  scale: i16,
  source: Source,
  sequel: Sequel,
}

// Where a wait's target comes from: a place, or else `existence` and a constant.
data Pointer { source: Source = :shared, place: u32 = existence, constant: Int = 0 }

// It starts at the second entry if the target exists, and otherwise at the first.
pub type Check { nodes: List<Node>, entries: [i32; 2], pointer: Pointer }

pub data Verdict { reads: Marks = 0, outcome: i32 = unsure, target: u32 = 0 }

// A check that's partway through.
pub type Probe {
  nodes: [Node],
  // By source.
  rows: [Row; 3],
  sum: Int = 0,
  reads: Marks = 0,
  // The marks that come with reading the target.
  pointer_reads: Marks,
  at: i32,
  target: u32,
  is_owner: Bool,
}

pub inline fn Probe.idle() -> Probe {
  Probe { nodes: [], rows: [0; 3], pointer_reads: 0, at: unsure, target: 0, is_owner: false }
}

pub inline fn Probe.is_done(self) -> Bool { @at < 0 }

// `home` is the row of the script's own object. If the script isn't that row's owner, its object
// may be gone.
pub inline fn Check.begin(self, store: Store, home: Row, is_owner: Bool) -> Probe {
  pointer = store.place(@pointer.place)
  target = unpack(store.value(home * Int(@pointer.source is :own), pointer) | @pointer.constant)
  Probe {
    nodes: @nodes,
    rows: [0, home, store.row_or_none(slot_of(target))],
    pointer_reads: pointer.marks & reach[Int(@pointer.source)],
    at: @entries[Int(store.exists(target))],
    target: slot_of(target),
    is_owner,
  }
}

// Returns the way that it took.
pub inline fn Probe.step(edit self, store: Store) -> ignorable i32 {
  node = @nodes[@at]
  place = store.place(node.place)
  value = store.value(@rows[Int(node.source)], place)
  if not (-largest_value <= value < largest_value) {
    hint.cold_path()
    @at = unsure
    return unsure
  }

  @reads |= place.marks & reach[Int(node.source)]
  sum = @sum + value * Int(node.scale)
  way = node.ways[Int((node.low <= sum) & (sum <= node.high))]
  (@at, @sum) = (way, sum * Int(node.sequel is :carry))
  if node.sequel is :quotient | :remainder {
    dividend = sum + node.low
    @sum = if node.sequel is :quotient { dividend / node.high } else { dividend % node.high }
  }

  way
}

pub inline fn Probe.home(self) -> Row { @rows[Int(Source.own)] }

pub inline fn Probe.verdict(self) -> Verdict {
  reads = @reads | (@pointer_reads * u64((@reads & marks.target) != 0))
  barred = if @is_owner { marks.listed } else { marks.listed | marks.own }
  Verdict { outcome: if (reads & barred) != 0 { unsure } else { @at }, reads, target: @target }
}

pub inline fn Check.run(self, store: Store, home: Row, is_owner: Bool) -> Verdict {
  var probe = @begin(store, home, is_owner)
  while not probe.is_done() { probe.step(store) }
  probe.verdict()
}
