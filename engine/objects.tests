test "an object survives being packed into a word" (object: Object) {
  expect unpack(pack(object)) == object
}

test "a slot is retired before its generation can start again" {
  var objects = Objects { generations: [last_generation - 1], vacant: [0] }
  last = objects.create()
  expect objects.delete(last)
  expect objects.create().slot == 1 and not objects.exists(last)
}
