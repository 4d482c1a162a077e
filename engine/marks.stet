// What a condition read, as one word of bits. That's enough for most conditions, which read the
// script's own object, one other object and some variables. The rest go in lists.stet.
//
// A place is given its bit when it's first waited for, while there are any left.

pub type Marks = u64

// The low 16 bits are for the script's own object, and the next 16 are for its target. A row's
// marks are those two halves, for everyone who's watching that object.
pub const own: Marks = 0x7fff
pub const target: Marks = own << 16

// Existence has the first of the 15 bits, and fields have the others.
pub const field_bits = 15

// Something else was read, which is watched through the lists.
pub const listed: Marks = 1 << 31

// The high 32 bits are for variables.
pub const variables: Marks = 0xffff_ffff << 32

// A read always leaves a mark, whether it's of the script's own object or of its target.
pub spec fn suit_field(bits: Marks) -> Bool {
  (bits & (own | listed)) != 0 and (bits & (target | listed)) != 0
}

pub spec fn suit_variable(bits: Marks) -> Bool { (bits & (variables | listed)) != 0 }

pub spec fn has_all(bits: Marks, part: Marks) -> Bool { (bits & part) == part }

// A field has the same bit in both halves.
pub fn of_field(bit: Size) -> Marks {
  require bit < field_bits
  claim suit_field(result)

  u64(0x1_0001) << bit
}

pub inline fn target_half(marks: Marks) -> u16 { u16((marks >> 16) & 0xffff) }

pub fn of_variable(bit: Size) -> Marks {
  require bit < 32
  claim suit_variable(result)

  u64(1) << (32 + bit)
}

pub inline fn variable_half(marks: Marks) -> u32 { u32(marks >> 32) }
