// The operators that scripts can use. None of them wraps or panics, whatever a script gives it.

import ./objects { Object }

// Why a script couldn't go on.
pub type Failure = missing(Object) | overflow | division_by_zero

Failure is Shown {
  fn text(self) -> Text {
    match self {
      :missing(_) => "the object doesn't exist"
      :overflow => "a number didn't fit in 64 bits"
      :division_by_zero => "a number was divided by zero"
    }
  }
}

pub type Operator =
  | plus
  | minus
  | times
  | divided_by
  | remainder
  | equal
  | unequal
  | less_than
  | at_most
  | greater_than
  | at_least

// A comparison gives 1 for true and 0 for false.
pub inline fn apply(operator: Operator, left: Int, right: Int) -> Int fails Failure {
  spec is_undefined = operator is :divided_by | :remainder and right == 0
  claim never panics
  claim if is_undefined {
    fails :division_by_zero
  } else if Int.min_value() <= exact(operator, left, right) <= Int.max_value() {
    succeeds and result == exact(operator, left, right)
  } else {
    fails :overflow
  }

  match operator {
    :plus => left.checked_add(right) else fail :overflow
    :minus => left.checked_sub(right) else fail :overflow
    :times => left.checked_mul(right) else fail :overflow
    :divided_by | :remainder if right == 0 => fail :division_by_zero
    :divided_by => left.checked_div(right) else fail :overflow
    :remainder => if right == -1 { 0 } else { left % right }
    :equal => Int(left == right)
    :unequal => Int(left != right)
    :less_than => Int(left < right)
    :at_most => Int(left <= right)
    :greater_than => Int(left > right)
    :at_least => Int(left >= right)
  }
}

// What a script gets: a number, or the reason that there's none.
pub spec type Answer = value(Int) | failed(Failure)

pub spec fn answer_to(operator: Operator, left: Int, right: Int) -> Answer {
  if operator is :divided_by | :remainder and right == 0 { return :failed(:division_by_zero) }
  number = exact(operator, left, right)
  if Int.min_value() <= number <= Int.max_value() { :value(number) } else { :failed(:overflow) }
}

// The answer in numbers that have no limit.
pub spec fn exact(operator: Operator, left: Int, right: Int) -> Int {
  match operator {
    :plus => left + right
    :minus => left - right
    :times => left * right
    :divided_by => if right == 0 { 0 } else { left / right }
    :remainder => if right == 0 { 0 } else { left % right }
    :equal => if left == right { 1 } else { 0 }
    :unequal => if left == right { 0 } else { 1 }
    :less_than => if left < right { 1 } else { 0 }
    :at_most => if right < left { 0 } else { 1 }
    :greater_than => if right < left { 1 } else { 0 }
    :at_least => if left < right { 0 } else { 1 }
  }
}
