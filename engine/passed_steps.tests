type Few = u8 where it < 4

test "the passed steps agree with a plain set that's emptied for each turn" (
  turns: List<List<Few>>,
) {
  var passed = PassedSteps.new()
  passed.grow_to(4)
  for steps in turns {
    var plain = Set<Int>()
    for step in steps {
      expect passed.try_add(step) == plain.add(step)
      for other in 0..4 { expect passed.has(other) == plain.has(other) }
    }

    passed.clear()
  }
}
