type Few = u8 where it < 4

type Change =
  | watch(Few, Few)
  | fire(Few)
  | forget(Few)
  | set_timer(Few, Few)
  | cancel_timer(Few)
  | fire_timers(Few)

test "it wakes the same sleepers as a plain table of watches" (changes: List<Change>) {
  var lists = Lists.new()
  var is_watching = [[false; 4]; 4], has_timer = [false; 4], due = [-1; 4]
  for change in changes {
    var expected = List<u32>(), woken = List<u32>()
    match change {
      :watch(sleeper, list) => {
        lists.watch(list % 2, list / 2, sleeper)
        is_watching[sleeper][list] = true
      }
      :fire(list) => {
        lists.fire(list % 2, list / 2, sleeper => woken.push_unique(sleeper))
        for sleeper in 0..4 {
          if replace(edit is_watching[sleeper][list], false) { expected.push(u32(sleeper)) }
        }
      }
      :forget(sleeper) => {
        lists.forget_reads(sleeper)
        is_watching[sleeper] = [false; 4]
      }
      :set_timer(sleeper, frame) => {
        if replace(edit has_timer[sleeper], true) { continue }
        lists.set_timer(frame, sleeper)
        due[sleeper] = frame
      }
      :cancel_timer(sleeper) => {
        if replace(edit has_timer[sleeper], false) { lists.cancel_timer(sleeper) }
        due[sleeper] = -1
      }
      :fire_timers(frame) => {
        lists.fire_timers(frame, sleeper => woken.push(sleeper))
        for sleeper in 0..4 {
          if due[sleeper] == Int(frame) {
            expected.push(u32(sleeper))
            due[sleeper] = -1
          }
        }
      }
    }

    expect woken.sorted() == expected
  }
}

test "canceled timers and forgotten reads leave nothing behind" {
  var lists = Lists.new()
  for round in 0..1000 {
    lists.watch(0, 0, 0)
    lists.set_timer(1_000_000 + round, 0)
    lists.forget_reads(0)
    lists.cancel_timer(0)
  }

  // There's the sleeper, the nil node, and a head and a watch for each of the list and the timer.
  expect lists.footprint() == 6
}

test "doing the same again, to other places and frames, takes no more room" (
  changes: List<Change>,
) {
  var lists = Lists.new(), footprints = List<Int>()
  for round in 0..5 {
    first = u32(4 * round)
    var has_timer = [false; 4]
    for change in changes {
      match change {
        :watch(sleeper, list) => lists.watch(first + list % 2, first + list / 2, sleeper)
        :fire(list) => lists.fire(first + list % 2, first + list / 2, _ => {})
        :forget(sleeper) => lists.forget_reads(sleeper)
        :set_timer(sleeper, frame) => if not replace(edit has_timer[sleeper], true) {
          lists.set_timer(first + frame, sleeper)
        }
        :cancel_timer(sleeper) => if replace(edit has_timer[sleeper], false) {
          lists.cancel_timer(sleeper)
        }
        :fire_timers(frame) => lists.fire_timers(first + frame, _ => {})
      }
    }

    for sleeper in u32(0)..4 {
      lists.forget_reads(sleeper)
      if has_timer[sleeper] { lists.cancel_timer(sleeper) }
    }

    footprints.push(lists.footprint())
  }

  expect footprints.max() == footprints[0]
}
