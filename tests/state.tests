import waituntil { Operand, Runtime, nobody }

test "a variable holds a number, a flag or an object" (number: Int, flag: Bool) {
  var game = Runtime<Int>.new()
  score = game.add_variable(0)
  is_night = game.add_variable(false)
  target = game.add_variable(nobody())
  guard = game.create()
  game.set(score, number)
  game.set(is_night, flag)
  game.set(target, guard)
  expect game.get(score) == number and game.get(is_night) == flag and game.get(target) == guard
}

test "each object has its own fields, even those that are added after it" {
  var game = Runtime<Int>.new()
  early = game.create()
  health = game.add_field(10)
  late = game.create()
  game.set_field(late, health, 3)
  expect game.get_field(early, health) == 10 and game.get_field(late, health) == 3
}

test "a deleted object isn't mistaken for the next one, which starts fresh" {
  var game = Runtime<Int>.new()
  health = game.add_field(10)
  guard = game.create()
  game.set_field(guard, health, 3)
  expect game.delete(guard)
  recruit = game.create()
  expect not game.exists(guard) and not game.delete(guard)
  expect game.get_field(guard, health) is none
  expect game.set_field(guard, health, 1) fails :missing(_)
  expect game.get_field(recruit, health) == 10
}

test "nobody never exists" {
  var game = Runtime<Int>.new()
  expect not game.exists(nobody())
  first = game.create()
  expect not game.exists(nobody()) and not game.delete(nobody()) and game.exists(first)
}

type Few = Int where 0 <= it < 4
type Deed = write(Few, Few, Int) | write_many(u8) | replace(Few) | add_field | tick

test "a read sees the latest write, whatever has happened since" (deeds: List<Deed>) {
  var game = Runtime<Int>.new(), model = [[0; 4]; 4]
  fields = List.filled_by(4, _ => game.add_field(0))
  var objects = List.filled_by(4, _ => game.create())
  for deed in deeds {
    match deed {
      :write(who, field, value) => {
        game.set_field(objects[who], fields[field], value)
        model[who][field] = value
      }
      :write_many(count) => for n in 0..Int(count) {
        game.set_field(objects[n % 3], fields[n % 2], n)
        model[n % 3][n % 2] = n
      }
      :replace(who) => {
        game.delete(objects[who])
        objects[who] = game.create()
        model[who] = [0; 4]
      }
      :add_field => _ = game.add_field(1 << 40)
      :tick => _ = game.tick()
    }

    for who, object in objects {
      for index, field in fields {
        expect game.get_field(object, field) == model[who][index]
        expect game.evaluate(object.field(field)) == model[who][index]
      }
    }
  }
}
