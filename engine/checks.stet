// A quick way to check a wait's conditions, for the shapes that most of them have.
//
// A check is a graph of identical nodes, each of which loads one value, adds it to a sum and tests
// the sum's range. So running one takes no branch that depends on which script it is. It gives up
// on anything that could fail or that it can't express, and then code.stet's machine decides.

part planning

import ./arithmetic { Operator }
import ./code { Op }
import ./marks { Marks }
import ./objects { slot_of, unpack }
import ./store { Store, existence }

// These limits keep every sum, and every part of one, well inside 64 bits.
const largest_value = 1 << 47
const largest_scale = 1 << 10
const largest_constant = 1 << 60
const most_terms = 8

// A way leads to a node's index, or else to one of the outcomes, which are negative.
pub const all_false = -1
pub const unsure = -2

// The outcome in which the condition with this number is the first that holds.
pub inline fn holding(number: Int) -> Int { -3 - number }

// Whose place is read: a variable's, the script's own object's or its target's.
type Source = shared | own | target

// The part of a place's marks that a read from each source makes.
const reach: [Marks; 3] = [
  marks.variables | marks.listed,
  marks.own | marks.listed,
  marks.target | marks.listed,
]

data Node {
  // If the sum is in this range, the second way on is taken.
  low: Int,
  high: Int,
  ways: [i32; 2],
  place: u32,
  scale: i16,
  source: Source,
  // Whether the next node adds to this one's sum.
  carries: Bool,
}

// Where a wait's target comes from: a place, or else `existence` and a constant.
data Pointer { source: Source = :shared, place: u32 = existence, constant: Int = 0 }

// It starts at the second entry if the target exists, and otherwise at the first.
pub type Check { nodes: List<Node>, entries: [i32; 2], pointer: Pointer }

pub data Verdict { outcome: Int, reads: Marks, target: u32 }

// `home` is the row of the script's own object. If the script isn't that row's owner, its object
// may be gone.
pub inline fn Check.run(self, store: Store, home: Size, is_owner: Bool) -> Verdict {
  pointer = store.place(@pointer.place)
  pointer_row = if @pointer.source is :own { home } else { 0 }
  target = unpack(store.value(pointer_row, pointer) | @pointer.constant)
  rows = [0, home, store.row_or_none(slot_of(target))]

  var at = Int(@entries[Int(store.exists(target))]), sum = 0, reads: Marks = 0
  while at >= 0 {
    node = @nodes[at]
    place = store.place(node.place)
    value = store.value(rows[Int(node.source)], place)
    if not (-largest_value <= value < largest_value) {
      at = unsure
      break
    }

    reads |= place.marks & reach[Int(node.source)]
    sum += value * Int(node.scale)
    at = node.ways[Int((node.low <= sum) & (sum <= node.high))]
    sum *= Int(node.carries)
  }

  reads |= if (reads & marks.target) != 0 { pointer.marks & reach[Int(@pointer.source)] } else { 0 }
  barred = if is_owner { marks.listed } else { marks.listed | marks.own }
  Verdict {
    outcome: if (reads & barred) != 0 { unsure } else { at },
    reads,
    target: slot_of(target),
  }
}
