// The plain version: it checks every script on every frame, and uses nothing of the package.
//
// On the side, it counts the turns that the real runtime is allowed to take. Nothing that the
// scripts do depends on that count.

import ./syntax { Condition, Number, Statement, Thing, Trigger }

pub type Place = flag(Int) | counter(Int) | target(Int) | stat(Int, Int) | partner(Int) | life(Int)
pub type Mishap = missing(Int) | overflow | division_by_zero
pub type Outcome = emitted(Int) | finished | failed(Mishap)

// What a script has left to do is a stack, in which a handler lies under the steps that it covers.
type Work = perform(Statement) | handler(List<Statement>)

// The finish step, on its way out through any activities.
type Finish {}

// A script or one of its activities.
type Strand {
  work: List<Work> = [],
  frames_waited: Int = 0,
  // Those that its current step has started, by their place in that step's list.
  activities: Map<Int, Strand> = Map(),
  // The lengths that have been worked out for that step's timers, likewise.
  lengths: Map<Int, Int> = Map(),
  // Only the rule of once a frame has stopped it.
  is_held: Bool = false,
}

pub type Run {
  pub me: Int,
  pub is_running: Bool = true,
  strand: Strand = Strand {},
  reads: List<Place> = [],
  is_owed_a_turn: Bool = true,
}

pub data Model {
  // A place that isn't here has its initial value.
  values: Map<Place, Int> = Map(),
  // What each number field starts as.
  initial_stats: List<Int>,
  runs: List<Run> = [],
  log: List<(Int, Outcome)> = [],
  allowed_turns: Int = 0,
  // The labels of the waits, races and loop tests that the current turn has got past.
  passed: Set<Int> = Set(),
}

pub fn Model.get(self, place: Place) -> Int {
  @values.get(place) else {
    match place {
      :target(_) | :partner(_) => -1
      :stat(_, index) => @initial_stats[index]
      else => 0
    }
  }
}

pub fn Model.put(edit self, place: Place, value: Int) {
  if @get(place) == value { return }
  @values[place] = value
  for edit run in @runs {
    if run.reads.has(place) { run.is_owed_a_turn = true }
  }
}

pub fn Model.start(edit self, steps: [Statement], me: Int) {
  @runs.push(Run { me, strand: Strand.new(steps) })
}

fn Strand.new(steps: [Statement]) -> Strand {
  var strand = Strand {}
  strand.plan(steps)
  strand
}

fn Strand.plan(edit self, steps: [Statement]) {
  for step in reverse steps { @work.push(:perform(step)) }
}

fn Model.read(edit self, who: Int, place: Place) -> Int {
  @runs[who].reads.push(place)
  @get(place)
}

fn Model.living(edit self, who: Int, object: Int) -> Int fails Mishap {
  if @read(who, :life(object)) == 0 { fail :missing(object) }
  object
}

fn Model.thing(edit self, who: Int, thing: Thing) -> Int fails Mishap {
  match thing {
    :known(object) => object
    :me => @runs[who].me
    :target(index) => @read(who, :target(index))
    :partner_of(owner) => @read(who, :partner(@living(who, @thing(who, owner))))
  }
}

fn Model.number(edit self, who: Int, number: Number) -> Int fails Mishap {
  match number {
    :literal(value) => value
    :counter(index) => @read(who, :counter(index))
    :stat(owner, index) => @read(who, :stat(@living(who, @thing(who, owner)), index))
    :sum(a, b) => @number(who, a).checked_add(@number(who, b)) else fail :overflow
    :difference(a, b) => @number(who, a).checked_sub(@number(who, b)) else fail :overflow
    :product(a, b) => @number(who, a).checked_mul(@number(who, b)) else fail :overflow
    :quotient(a, b) | :rest(a, b) => {
      (left, right) = (@number(who, a), @number(who, b))
      if right == 0 { fail :division_by_zero }
      if number is :rest(_, _) { return Int(i128(left) % i128(right)) }
      left.checked_div(right) else fail :overflow
    }
  }
}

// Works out a number between frames, as a script that was started for `me` would.
pub fn Model.evaluate(edit self, number: Number, me: Int) -> Outcome {
  @runs.push(Run { me })
  outcome = Outcome.emitted(@number(@runs.size - 1, number)) catch mishap { :failed(mishap) }
  _ = @runs.pop()
  outcome
}

fn Model.holds(edit self, who: Int, condition: Condition) -> Bool fails Mishap {
  match condition {
    :flag(index) => @read(who, :flag(index)) == 1
    :alive(thing) => @read(who, :life(@thing(who, thing))) == 1
    :same(a, b) => @thing(who, a) == @thing(who, b)
    :compare(a, relation, b) => {
      (left, right) = (@number(who, a), @number(who, b))
      match relation {
        :below => left < right
        :at_most => left <= right
        :equal => left == right
        :unequal => left != right
        :at_least => left >= right
        :above => left > right
      }
    }
    :agree(a, b) => @holds(who, a) == @holds(who, b)
    :fixed(answer) => answer
    :opposite(a) => not @holds(who, a)
    :both(a, b) => @holds(who, a) and @holds(who, b)
    :either(a, b) => @holds(who, a) or @holds(who, b)
  }
}

fn Model.is_met(edit self, who: Int, strand: Strand, index: Int, trigger: Trigger) -> Bool
    fails Mishap {
  match trigger {
    :holds(condition) => @holds(who, condition)
    :timer(frames) => strand.frames_waited >= frames
    :length(_) => strand.lengths.get(index) is some(frames) and strand.frames_waited >= frames
    :done(_) => false
  }
}

// Takes a condition or a timer, and returns whether it holds.
fn Model.take_trigger(
  edit self,
  who: Int,
  edit strand: Strand,
  index: Int,
  trigger: Trigger,
) -> Bool fails Mishap {
  if trigger is :length(length) and not strand.lengths.has(index) {
    strand.lengths[index] = @number(who, length)
  }

  @is_met(who, strand, index, trigger)
}

// Takes each branch of a wait or a race once, and returns the number of the one that wins.
fn Model.winner(
  edit self,
  who: Int,
  edit strand: Strand,
  label: Int,
  branches: [(Trigger, List<Statement>)],
) -> Int? fails Mishap | Finish {
  is_decided = @passed.has(label)
  for index, (trigger, _) in branches {
    holds = if trigger is :done(steps) {
      @take_activity(who, edit strand, index, steps)
    } else {
      @take_trigger(who, edit strand, index, trigger) catch mishap {
        if not is_decided { fail mishap }
        true
      }
    }

    if not holds { continue }
    if not is_decided { return index }
    strand.is_held = true
    break
  }

  none
}

// Runs one of a step's activities until it sleeps or ends, and returns whether it has ended.
fn Model.take_activity(
  edit self,
  who: Int,
  edit strand: Strand,
  index: Int,
  steps: [Statement],
) -> Bool fails Mishap | Finish {
  @poll(who, edit strand.activities.get_or_insert(index, Strand.new(steps)))
}

// Returns false if the script has to stay at this step until the next frame.
fn Model.perform(edit self, who: Int, edit strand: Strand, step: Statement) -> Bool
    fails Mishap | Finish {
  match step {
    :set_flag(index, value) => @put(:flag(index), Int(@holds(who, value)))
    :set_counter(index, value) => @put(:counter(index), @number(who, value))
    :set_target(index, value) => @put(:target(index), @thing(who, value))
    :set_stat(owner, index, value) => {
      (object, number) = (@thing(who, owner), @number(who, value))
      @put(:stat(@living(who, object), index), number)
    }
    :set_partner(owner, value) => {
      (object, partner) = (@thing(who, owner), @thing(who, value))
      @put(:partner(@living(who, object)), partner)
    }
    :delete(thing) => @put(:life(@thing(who, thing)), 0)
    :emit(cue) => @log.push((who, :emitted(cue)))
    :wait(label, branches) => {
      winner = (@winner(who, edit strand, label, branches) catch Mishap(mishap) {
        @passed.add(label)
        fail mishap
      }) else return false

      @passed.add(label)
      strand.plan(branches[winner].1)
    }
    :together(activities) => {
      var have_ended = true
      for index, steps in activities {
        if not @take_activity(who, edit strand, index, steps) { have_ended = false }
      }

      return have_ended
    }
    :choose(condition, yes, no) => {
      holds = @holds(who, condition)
      strand.plan(if holds { yes } else { no })
    }
    :repeat(label, condition, body) => {
      if not @passed.add(label) {
        strand.is_held = true
        return false
      }

      if condition is some(test) and not @holds(who, test) { return true }
      strand.work.push(:perform(step))
      strand.plan(body)
    }
    :attempt(body, handler) => {
      strand.work.push(:handler(handler))
      strand.plan(body)
    }
    :finish => fail Finish {}
  }

  true
}

// Returns whether there was a handler.
fn Strand.recover(edit self) -> Bool {
  while @work.pop() is some(work) {
    if work is :handler(steps) {
      @plan(steps)
      return true
    }
  }

  false
}

// Runs a script or an activity until it sleeps or ends, and returns whether it has ended.
fn Model.poll(edit self, who: Int, edit strand: Strand) -> Bool fails Mishap | Finish {
  strand.is_held = false
  while strand.work.pop() is some(work) {
    :perform(step) = work else continue
    goes_on = @perform(who, edit strand, step) catch Mishap(mishap) {
      if not (mishap is :missing(_) and strand.recover()) { fail mishap }
      true
    }

    if not goes_on {
      strand.work.push(work)
      strand.frames_waited += 1
      return false
    }

    strand.frames_waited = 0
    strand.activities.clear()
    strand.lengths.clear()
  }

  true
}

// Notes what a sleeper is waiting for as its turn ends, and whether that has already come for the
// next frame. This is only for the count of turns.
fn Model.note_waits(edit self, who: Int, strand: Strand) {
  if strand.is_held { @runs[who].is_owed_a_turn = true }
  if strand.work.last() is some(:perform(:wait(_, branches))) {
    for index, (trigger, _) in branches {
      if @is_met(who, strand, index, trigger) catch _ { true } { @runs[who].is_owed_a_turn = true }
    }
  }

  for _, activity in strand.activities { @note_waits(who, activity) }
}

// Returns how the script ended, if it did.
fn Model.take_turn(edit self, who: Int) -> Outcome? {
  var strand = replace(edit @runs[who].strand, Strand {})
  @passed.clear()
  has_ended = @poll(who, edit strand) catch e {
    match e {
      Mishap(mishap) => return :failed(mishap)
      Finish(_) => true
    }
  }

  if has_ended { return :finished }
  @runs[who].reads.clear()
  @runs[who].is_owed_a_turn = false
  @note_waits(who, strand)
  @runs[who].strand = strand
  none
}

pub fn Model.tick(edit self) -> List<(Int, Outcome)> {
  for who in 0..@runs.size {
    if not @runs[who].is_running { continue }
    if @runs[who].is_owed_a_turn { @allowed_turns += 1 }
    if @take_turn(who) is some(outcome) {
      @log.push((who, outcome))
      @runs[who].is_running = false
    }
  }

  replace(edit @log, [])
}
