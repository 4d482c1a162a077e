// What checking a wait on every frame would find. The runtime's claims are stated in these terms,
// and none of this is compiled.

part of waituntil

spec type Polled = asleep | left(Int) | failed(Failure)

// Tries the exits in the order that they're listed, starting with this number.
spec fn poll(exits: [Exit], number: Int, waited: Int, store: Store, me: Object) -> Polled {
  decreases exits.size - number

  exit = exits.get(number) else return :asleep
  holds = match exit.trigger {
    :timer(frames) => waited >= frames
    :condition(code) => match answer(code, store, me) {
      :value(word) => word != 0
      :failed(failure) => return :failed(failure)
    }
  }

  if holds { :left(exit.offset) } else { poll(exits, number + 1, waited, store, me) }
}

spec fn Exit.reads(self, store: Store, me: Object) -> [code.Read] {
  if @trigger is :condition(condition) { reads_of(condition, store, me) } else { [] }
}

// The number of the first condition that holds, or else the number of exits.
spec fn winner_of(wait: Wait, verdict: Verdict) -> Int {
  if verdict.outcome == checks.all_false { wait.exits.size } else { -3 - verdict.outcome }
}

proof fn verdict_is_polled(
  wait: Wait,
  verdict: Verdict,
  waited: Int,
  store: Store,
  me: Object,
  first: Int,
) {
  require wait.check.accepts(verdict, store, me), 0 <= first <= wait.exits.size
  decreases wait.exits.size - first

  spec winner = winner_of(wait, verdict)
  claim if verdict.outcome == checks.all_false and waited < wait.shortest_timer {
    poll(wait.exits, first, waited, store, me) == :asleep
  }

  claim if verdict.outcome != checks.unsure and winner < wait.exits.size {
    wait.exits[winner].trigger is :condition(_)
  }

  if first < wait.exits.size {
    verdict_is_polled(wait, verdict, waited, store, me, first + 1)
  }
}

// If only its timer has rung, a script can go straight to that exit.
internal proof fn the_shortest_timer_wins(wait: Wait, store: Store, me: Object) {
  require wait.shortest_timer != endless
  require every condition in wait.check.conditions { answer(condition, store, me) == :value(0) }
  claim poll(wait.exits, 0, wait.shortest_timer, store, me)
    == :left(wait.exits[wait.timeout].offset)

  timeout_is_polled(wait, store, me, 0)
}

proof fn timeout_is_polled(wait: Wait, store: Store, me: Object, first: Int) {
  require wait.shortest_timer != endless, 0 <= first <= wait.exits.size
  require every condition in wait.check.conditions { answer(condition, store, me) == :value(0) }
  require every earlier in 0..first { not wait.exits[earlier].has_timer(wait.shortest_timer) }
  decreases wait.exits.size - first
  claim poll(wait.exits, first, wait.shortest_timer, store, me)
    == :left(wait.exits[wait.timeout].offset)

  if first < wait.exits.size and not wait.exits[first].has_timer(wait.shortest_timer) {
    timeout_is_polled(wait, store, me, first + 1)
  }
}

// The wait or the branch that an activity has stopped at, if it's at one.
spec fn wait_at<Cue: Owned + Copy>(program: [Instruction<Cue>], spot: Spot) -> Wait? {
  :wait(wait) | :branch(wait) = (try program.get(spot.at)).action else return none
  wait
}

spec fn Wait.is_for(self, store: Store) -> Bool {
  every exit in @exits {
    if exit.trigger is :condition(condition) { code.is_for(condition, store) }
  }
}

spec fn Exit.is_false_in(self, store: Store, me: Object) -> Bool {
  if @trigger is :condition(condition) { answer(condition, store, me) == :value(0) } else { true }
}

spec fn Wait.is_false_in(self, store: Store, me: Object) -> Bool {
  every exit in @exits { exit.is_false_in(store, me) }
}

spec fn Wait.is_covered(self, store: Store, me: Object, watched: [code.Read]) -> Bool {
  every exit in @exits {
    every each in exit.reads(store, me) { watched.has(each) }
  }
}

spec fn Wait.has_read(self, store: Store, me: Object, each: code.Read) -> Bool {
  any exit in @exits { exit.reads(store, me).has(each) }
}

// Whether the deadline has come in just those frames in which polling would find a timer of this
// length due, had it been reached in frame `since`.
spec fn is_deadline_of(deadline: Int, since: Int, length: Int) -> Bool {
  every frame in 0..Int.max_value() { (frame >= deadline) == (frame - since >= length) }
}

// No script can have waited for more frames than this (see engine/deadlines.stet).
const longest_wait = Int.max_value() - 1

// Whether none of its timers is due after so many frames.
spec fn Wait.outlasts(self, waited: Int) -> Bool {
  every exit in @exits {
    if exit.trigger is :timer(frames) { waited < frames }
  }
}

// Those terms say what polling would find.
internal proof fn a_false_wait_sleeps(
  wait: Wait,
  waited: Int,
  store: Store,
  me: Object,
  first: Int,
) {
  require wait.is_false_in(store, me), wait.outlasts(waited), 0 <= first <= wait.exits.size
  decreases wait.exits.size - first
  claim poll(wait.exits, first, waited, store, me) == :asleep

  if first < wait.exits.size { a_false_wait_sleeps(wait, waited, store, me, first + 1) }
}

// Whether polling would leave an activity asleep at this spot in every frame before `next_turn`,
// provided that nothing in `watched` changes.
spec fn can_sleep_until<Cue: Owned + Copy>(
  program: [Instruction<Cue>],
  spot: Spot,
  next_turn: Int,
  store: Store,
  me: Object,
  watched: [code.Read],
) -> Bool {
  if spot.is_held { return false }
  wait = wait_at(program, spot) else return not (spot.deadline() is some(due) and due < next_turn)
  if spot.deadline() is not none { return false }  // Only a worked-out timer has one.
  most_waited = min(next_turn - 1 - spot.since(), longest_wait)
  wait.is_false_in(store, me) and wait.is_covered(store, me, watched) and wait.outlasts(most_waited)
}

// Whether an activity that has stopped at this spot needs a turn in so many frames from now.
spec fn calls_for_turn<Cue: Owned + Copy>(
  program: [Instruction<Cue>],
  spot: Spot,
  frame: Int,
  frames: Int,
  store: Store,
  me: Object,
) -> Bool {
  if spot.is_held { return frames == 1 }
  wait = wait_at(program, spot) else return spot.deadline() is some(due) and due == frame + frames
  (frames == 1 and not wait.is_false_in(store, me))
    or (spot.deadline() is none and not wait.outlasts(frame + frames - spot.since()))
}

// The check of the wait that a script is asleep in.
spec fn World.check_at(self, position: u32) -> Check? {
  sleeper = try @wakeups.sleepers.get(position)
  script = try sleeper.program
  :wait(wait) = (try script.program.get(sleeper.at)).action else return none
  wait.check
}

// Whether the script is in a wait whose conditions are all false, for whichever object in its home
// slot it was started. That takes it as given that only a living object's script owns a row.
spec fn World.has_nothing_to_do(self, position: u32) -> Bool {
  opaque
  check = @check_at(position) else return false
  every me: Object {
    if objects.slot_of(me) == @wakeups.sleepers[position].home
        and check.is_for(@store)
        and (@store.exists(me) or not @is_owner(position)) {
      every condition in check.conditions { answer(condition, @store, me) == :value(0) }
    }
  }
}

spec fn World.is_owner(self, position: u32) -> Bool {
  @wakeups.sleepers.get(position) is some(sleeper)
    and @store.owner_of(@store.row(sleeper.home)) == position
}
