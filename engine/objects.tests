test "an object survives being packed into a word" (object: Object) {
  expect unpack(pack(object)) == object
}

test "a slot is retired before its generation can start again" {
  var objects = Objects {
    generations: Generations { young: [aged], older: [last_generation - 1] },
    vacant: [0],
  }

  last = objects.create()
  expect objects.delete(last)
  expect objects.create().slot == 1 and not objects.exists(last)
}

test "a slot's objects stay apart when its generation outgrows a byte" {
  var objects = Objects.new(), gone = List<Object>()
  neighbor = objects.create()
  for _ in 0..300 {
    object = objects.create()
    expect object.slot == 1 and objects.exists(object) and objects.exists(neighbor)
    expect not gone.any(earlier => objects.exists(earlier))
    expect objects.delete(object)
    gone.push(object)
  }
}
