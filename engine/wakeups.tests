type Few = u8 where it < 4

type Change =
  | watch(Few, Few)
  | fire(Few)
  | forget(Few)
  | set_timer(Few, Few)
  | cancel_timer(Few)
  | fire_timers(Few)

fn Wakeups.take_all(edit self) -> List<u32> {
  var all = List<u32>()
  while @take_woken(0) is some(sleeper) { all.push(sleeper) }
  all
}

test "it wakes the same sleepers as a plain table of watches" (changes: List<Change>) {
  var wakeups = Wakeups.new(), sleeps = [Sleep.new(); 4]
  var is_watching = [[false; 4]; 4], has_timer = [false; 4], due = [-1; 4]
  wakeups.grow_to(4)
  for change in changes {
    var expected = List<u32>()
    match change {
      :watch(sleeper, list) => {
        wakeups.watch(list % 2, list / 2, sleeper, edit sleeps[sleeper])
        is_watching[sleeper][list] = true
      }
      :fire(list) => {
        wakeups.wake_watchers(list % 2, list / 2)
        for sleeper in 0..4 {
          if replace(edit is_watching[sleeper][list], false) { expected.push(u32(sleeper)) }
        }
      }
      :forget(sleeper) => {
        wakeups.forget_reads(edit sleeps[sleeper])
        is_watching[sleeper] = [false; 4]
      }
      :set_timer(sleeper, frame) => {
        wakeups.ensure_timer(frame, sleeper, edit sleeps[sleeper])
        if not replace(edit has_timer[sleeper], true) { due[sleeper] = frame }
      }
      :cancel_timer(sleeper) => {
        wakeups.cancel_timer(edit sleeps[sleeper])
        has_timer[sleeper] = false
        due[sleeper] = -1
      }
      :fire_timers(frame) => {
        wakeups.fire_timers(frame)
        for sleeper in 0..4 {
          if due[sleeper] == Int(frame) {
            expected.push(u32(sleeper))
            due[sleeper] = -1
          }
        }
      }
    }

    expect wakeups.take_all() == expected
  }
}

test "canceled timers and forgotten reads leave nothing behind" {
  var wakeups = Wakeups.new(), sleep = Sleep.new()
  wakeups.grow_to(1)
  for round in 0..1000 {
    wakeups.watch(0, 0, 0, edit sleep)
    wakeups.ensure_timer(1_000_000 + round, 0, edit sleep)
    wakeups.forget_reads(edit sleep)
    wakeups.cancel_timer(edit sleep)
  }

  // There's the nil node, and a head and a watch for each of the list and the timer.
  expect wakeups.footprint() == 5
}
