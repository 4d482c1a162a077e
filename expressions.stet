// The calls that build conditions and other expressions, as in `guard.field(health).at_most(0)`.

part of waituntil

// Something that's worked out when a script needs it. T is Int, Bool or Object.
pub type Expression<T> { code: List<Op> }
  claim code.is_whole(@code)

// What can stand in an expression: an Int, a Bool, an Object, a Variable or another Expression.
pub trait Operand {
  type Type
  expression(take self) -> Expression<Self.Type>
}

Int is Operand {
  fn expression(take self) -> Expression<Int> { constant(self) }
}

Bool is Operand {
  fn expression(take self) -> Expression<Bool> { constant(self) }
}

objects.Object is Operand {
  fn expression(take self) -> Expression<Object> { constant(self) }
}

pub Variable<T> is Operand {
  fn expression(take self) -> Expression<T> { Expression { code: code.leaf(:variable(@index)) } }
}

pub Expression<T> is Operand {
  fn expression(take self) -> Expression<T> { self }
}

fn constant<T: Value>(value: T) -> Expression<T> {
  Expression { code: code.leaf(:constant(value.to_word())) }
}

fn code_of(take operand: any Operand) -> List<Op> { operand.expression().code }

fn binary<T>(take left: List<Op>, operator: Operator, take right: any Operand) -> Expression<T> {
  proved require code.is_whole(left)

  Expression { code: code.binary(left, operator, code_of(right)) }
}

// The object that the running script was started for.
pub fn me() -> Expression<Object> { Expression { code: code.leaf(:me) } }

// Reads one of an object's fields. It fails with `:missing` if the object doesn't exist.
pub fn Operand.field<Self: Operand of Object, T>(take self, field: Field<T>) -> Expression<T> {
  Expression { code: code.look_into(code_of(self), :field(field.index)) }
}

pub fn Operand.exists<Self: Operand of Object>(take self) -> Expression<Bool> {
  Expression { code: code.look_into(code_of(self), :exists) }
}

// The other side is read only if this one is true.
pub fn Operand.and_also<Self: Operand of Bool>(
  take self,
  take other: any Operand of Bool,
) -> Expression<Bool> {
  Expression { code: code.short_circuit(code_of(self), false, code_of(other)) }
}

// The other side is read only if this one is false.
pub fn Operand.or_else<Self: Operand of Bool>(
  take self,
  take other: any Operand of Bool,
) -> Expression<Bool> {
  Expression { code: code.short_circuit(code_of(self), true, code_of(other)) }
}

pub fn Operand.is_false<Self: Operand of Bool>(take self) -> Expression<Bool> {
  binary(code_of(self), :equal, false)
}

pub fn Operand.equals(take self, take other: any Operand of Self.Type) -> Expression<Bool> {
  binary(code_of(self), :equal, other)
}

pub fn Operand.differs_from(take self, take other: any Operand of Self.Type) -> Expression<Bool> {
  binary(code_of(self), :unequal, other)
}

pub fn Operand.less_than<Self: Operand of Int>(
  take self,
  take other: any Operand of Int,
) -> Expression<Bool> {
  binary(code_of(self), :less_than, other)
}

pub fn Operand.at_most<Self: Operand of Int>(
  take self,
  take other: any Operand of Int,
) -> Expression<Bool> {
  binary(code_of(self), :at_most, other)
}

pub fn Operand.greater_than<Self: Operand of Int>(
  take self,
  take other: any Operand of Int,
) -> Expression<Bool> {
  binary(code_of(self), :greater_than, other)
}

pub fn Operand.at_least<Self: Operand of Int>(
  take self,
  take other: any Operand of Int,
) -> Expression<Bool> {
  binary(code_of(self), :at_least, other)
}

// Like all the arithmetic, this fails with `:overflow` if the answer needs more than 64 bits.
pub fn Operand.plus<Self: Operand of Int>(
  take self,
  take other: any Operand of Int,
) -> Expression<Int> {
  binary(code_of(self), :plus, other)
}

pub fn Operand.minus<Self: Operand of Int>(
  take self,
  take other: any Operand of Int,
) -> Expression<Int> {
  binary(code_of(self), :minus, other)
}

pub fn Operand.times<Self: Operand of Int>(
  take self,
  take other: any Operand of Int,
) -> Expression<Int> {
  binary(code_of(self), :times, other)
}

// Rounds toward 0, and fails with `:division_by_zero` if the other side is 0.
pub fn Operand.divided_by<Self: Operand of Int>(
  take self,
  take other: any Operand of Int,
) -> Expression<Int> {
  binary(code_of(self), :divided_by, other)
}

// What `divided_by` leaves over, which has the sign of this side.
pub fn Operand.remainder<Self: Operand of Int>(
  take self,
  take other: any Operand of Int,
) -> Expression<Int> {
  binary(code_of(self), :remainder, other)
}
