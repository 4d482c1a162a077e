import waituntil { Runtime, nobody }

test "a variable holds a number, a flag or an object" (number: Int, flag: Bool) {
  var game = Runtime<Int>.new()
  score = game.add_variable(0)
  is_night = game.add_variable(false)
  target = game.add_variable(nobody())
  guard = game.create()
  game.set(score, number)
  game.set(is_night, flag)
  game.set(target, guard)
  expect game.get(score) == number and game.get(is_night) == flag and game.get(target) == guard
}

test "each object has its own fields, even those that are added after it" {
  var game = Runtime<Int>.new()
  early = game.create()
  health = game.add_field(10)
  late = game.create()
  game.set_field(late, health, 3)
  expect game.get_field(early, health) == 10 and game.get_field(late, health) == 3
}

test "a deleted object isn't mistaken for the next one, which starts fresh" {
  var game = Runtime<Int>.new()
  health = game.add_field(10)
  guard = game.create()
  game.set_field(guard, health, 3)
  expect game.delete(guard)
  recruit = game.create()
  expect not game.exists(guard) and not game.delete(guard)
  expect game.get_field(guard, health) is none
  expect game.set_field(guard, health, 1) fails :missing(_)
  expect game.get_field(recruit, health) == 10
}

test "nobody never exists" {
  var game = Runtime<Int>.new()
  expect not game.exists(nobody())
  first = game.create()
  expect not game.exists(nobody()) and not game.delete(nobody()) and game.exists(first)
}
