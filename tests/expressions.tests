import waituntil { Expression, Operand, Runtime, me, nobody }

test "arithmetic and comparisons work on variables and constants" {
  var game = Runtime<Int>.new()
  seven = game.add_variable(7)
  two = game.add_variable(2)
  expect game.evaluate(seven.plus(two).times(seven.minus(3))) == 36
  expect game.evaluate(two.minus(seven).divided_by(two)) == -2
  expect game.evaluate(two.minus(seven).remainder(two)) == -1
  other = each(6, 7, 8)
  expect game.evaluate(seven.equals(other)) == (7 == other)
  expect game.evaluate(seven.differs_from(other)) == (7 != other)
  expect game.evaluate(seven.less_than(other)) == (7 < other)
  expect game.evaluate(seven.at_most(other)) == (7 <= other)
  expect game.evaluate(seven.greater_than(other)) == (7 > other)
  expect game.evaluate(seven.at_least(other)) == (7 >= other)
}

test "arithmetic with no answer fails" {
  var game = Runtime<Int>.new()
  lowest = game.add_variable(Int.min_value())
  expect game.evaluate(lowest.minus(1)) fails :overflow
  expect game.evaluate(lowest.plus(lowest)) fails :overflow
  expect game.evaluate(lowest.times(2)) fails :overflow
  expect game.evaluate(lowest.divided_by(-1)) fails :overflow
  expect game.evaluate(lowest.remainder(-1)) == 0
  expect game.evaluate(lowest.divided_by(0)) fails :division_by_zero
  expect game.evaluate(lowest.remainder(0)) fails :division_by_zero
}

test "and, or and not have their usual meanings" (left: Bool, right: Bool) {
  game = Runtime<Int>.new()
  expect game.evaluate(left.and_also(right)) == (left and right)
  expect game.evaluate(left.or_else(right)) == (left or right)
  expect game.evaluate(left.is_false()) == (not left)
}

test "a field is reached through me, a variable or another field" {
  var game = Runtime<Int>.new()
  health = game.add_field(10)
  partner = game.add_field(nobody())
  guard = game.create()
  dog = game.create()
  target = game.add_variable(guard)
  game.set_field(guard, partner, dog)
  game.set_field(dog, health, 4)
  expect game.evaluate(me().field(health), dog) == 4
  expect game.evaluate(target.field(partner).field(health)) == 4
  expect game.evaluate(target.field(partner).equals(dog))
}

test "a deleted object fails an expression only if its field is read" {
  var game = Runtime<Int>.new()
  is_asleep = game.add_field(true)
  guard = game.create()
  game.delete(guard)
  expect game.evaluate(guard.field(is_asleep)) fails :missing(_)
  expect not game.evaluate(guard.exists().and_also(guard.field(is_asleep)))
  expect game.evaluate(guard.exists().is_false().or_else(guard.field(is_asleep)))
}

test "a very deep expression doesn't exhaust the stack" {
  var game = Runtime<Int>.new()
  one = game.add_variable(1)
  var total = one.expression()
  for _ in 1..100_000 { total = total.plus(one) }
  expect game.evaluate(total) == 100_000

  var any = total.equals(0)
  for n in 2..50_000 { any = any.or_else(one.equals(n)) }
  game.start(game.define([waituntil.wait_until(any)]))
  expect game.tick().is_empty()
  game.set(one, 49_999)
  expect game.tick() is [_]
}

// Starts a wait for the condition, and compares its first frame with what `evaluate` says.
fn expect_wait_to_agree(edit game: Runtime<Int>, condition: Expression<Bool>) {
  run = game.start(game.define([waituntil.wait_until(condition)]))
  found = game.tick().map(event => event.what)
  holds = game.evaluate(condition) catch failure {
    expect found == [:failed(failure)]
    return
  }

  expect found.is_empty() != holds and game.stop(run) != holds
  expect found.all(what => what == :finished)
}

test "a wait holds or fails just as its condition does, at the edges of what a check can add up" {
  sizes = [0, 1, 1 << 10, (1 << 10) + 1, (1 << 47) - 1, 1 << 47, 1 << 60, Int.max_value()]
  var game = Runtime<Int>.new()
  (left, right) = (game.add_variable(0), game.add_variable(0))
  game.start(game.define([waituntil.wait_until(left.differs_from(right))]))
  _ = game.tick()
  for scale in sizes {
    for constant in sizes {
      for value in sizes {
        for sign in [1, -1] {
          game.set(left, value * sign)
          game.set(right, value * sign)
          condition = left.times(scale).plus(constant * sign).greater_than(right.times(-scale))
          expect_wait_to_agree(edit game, condition)
        }
      }
    }
  }
}

// These sizes don't come from the engine's limits, so they cross them wherever those are.
test "a wait for a sum of many large multiples holds or fails just as its condition does" {
  set_time_limit(120s)
  (count, sign) = (each(1, 4, 8, 9, 64, 800), each(1, -1))
  var game = Runtime<Int>.new()
  x = game.add_variable(1)
  game.start(game.define([waituntil.wait_until(x.equals(0).and_also(false))]))
  _ = game.tick()
  for scale in [1 << 10, 1 << 14, 1 << 16] {
    var total = x.times(scale)
    for _ in 1..count { total = total.plus(x.times(scale)) }
    padded = total.plus(sign * (1 << 60))
    for power in [40, 46, 47, 49, 53, 54, 62] {
      game.set(x, sign * ((1 << power) - 1))
      expect_wait_to_agree(edit game, total.less_than(0))
      expect_wait_to_agree(edit game, padded.divided_by(1).at_most(total.times(-1)))
    }
  }
}

test "a wait for x times 1,024 fails with an overflow once x is 2^53" {
  var game = Runtime<Int>.new()
  x = game.add_variable(0)
  for _ in 0..each(1, 10) {
    game.start(game.define([waituntil.wait_until(x.times(1024).less_than(0))]))
  }

  expect game.tick().is_empty()
  game.set(x, (1 << 53) - 1)
  expect game.tick().is_empty()
  game.set(x, 1 << 53)
  expect game.tick().all(event => event.what == :failed(:overflow)) and game.running == 0
}
