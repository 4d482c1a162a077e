const gaps = [1, 1, 1, 2, 900, 65_534, 65_535, 65_536, 1 << 40]

test "it agrees with a plain list, before and after some are dropped" (
  picks: List<(u8, Bool)>,
  repeats: u8,
) {
  var numbers = Numbers.new(), model = List<Int>(), last = -1
  expect numbers.position_of(0) is none
  all = picks.first_items(40).repeat(Int(repeats % 5)) + [(u8(0), true)].list()
  for (gap, _) in all {
    last += gaps[Int(gap) % gaps.size]
    numbers.push(last)
    model.push(last)
  }

  for number in model {
    expect numbers.position_of(number).map(at => Int(at)) == model.find(number)
  }

  numbers.renumber(Renumbering.new(all.size, position => all[position].1))
  kept = List.filled_by(all.size, n => n).filter(n => all[n].1).map(n => model[n])
  for position, number in kept { expect numbers.get(u32(position)) == number }
  for number in model {
    for near in number - 1..=number + 1 {
      expect numbers.position_of(near).map(at => Int(at)) == kept.find(near)
    }
  }
}
