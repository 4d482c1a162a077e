// The plain version: it checks every script on every frame, and uses nothing of the package.
//
// On the side, it counts the turns that the real runtime is allowed to take. Nothing that the
// scripts do depends on that count.

import ./syntax { Condition, Number, Statement, Thing, Trigger }

pub type Place = flag(Int) | counter(Int) | target(Int) | stat(Int, Int) | partner(Int) | life(Int)
pub type Mishap = missing(Int) | overflow | division_by_zero
pub type Outcome = emitted(Int) | finished | failed(Mishap)

// What a script has left to do is a stack, in which a handler lies under the steps that it covers.
type Work = perform(Statement) | handler(List<Statement>)

pub type Run {
  pub me: Int,
  pub is_running: Bool = true,
  work: List<Work> = [],
  frames_waited: Int = 0,
  reads: List<Place> = [],
  is_owed_a_turn: Bool = true,
}

pub data Model {
  // A place that isn't here has its initial value.
  values: Map<Place, Int> = Map(),
  // What each number field starts as.
  initial_stats: List<Int>,
  runs: List<Run> = [],
  log: List<(Int, Outcome)> = [],
  allowed_turns: Int = 0,
}

pub fn Model.get(self, place: Place) -> Int {
  @values.get(place) else {
    match place {
      :target(_) | :partner(_) => -1
      :stat(_, index) => @initial_stats[index]
      else => 0
    }
  }
}

pub fn Model.put(edit self, place: Place, value: Int) {
  if @get(place) == value { return }
  @values[place] = value
  for edit run in @runs {
    if run.reads.has(place) { run.is_owed_a_turn = true }
  }
}

pub fn Model.start(edit self, steps: [Statement], me: Int) {
  var run = Run { me }
  run.plan(steps)
  @runs.push(run)
}

fn Run.plan(edit self, steps: [Statement]) {
  for step in reverse steps { @work.push(:perform(step)) }
}

fn Model.read(edit self, who: Int, place: Place) -> Int {
  @runs[who].reads.push(place)
  @get(place)
}

fn Model.living(edit self, who: Int, object: Int) -> Int fails Mishap {
  if @read(who, :life(object)) == 0 { fail :missing(object) }
  object
}

fn Model.thing(edit self, who: Int, thing: Thing) -> Int fails Mishap {
  match thing {
    :known(object) => object
    :me => @runs[who].me
    :target(index) => @read(who, :target(index))
    :partner_of(owner) => @read(who, :partner(@living(who, @thing(who, owner))))
  }
}

fn Model.number(edit self, who: Int, number: Number) -> Int fails Mishap {
  match number {
    :literal(value) => value
    :counter(index) => @read(who, :counter(index))
    :stat(owner, index) => @read(who, :stat(@living(who, @thing(who, owner)), index))
    :sum(a, b) => @number(who, a).checked_add(@number(who, b)) else fail :overflow
    :difference(a, b) => @number(who, a).checked_sub(@number(who, b)) else fail :overflow
    :product(a, b) => @number(who, a).checked_mul(@number(who, b)) else fail :overflow
    :quotient(a, b) | :rest(a, b) => {
      (left, right) = (@number(who, a), @number(who, b))
      if right == 0 { fail :division_by_zero }
      if number is :rest(_, _) { return Int(i128(left) % i128(right)) }
      left.checked_div(right) else fail :overflow
    }
  }
}

// Works out a number between frames, as a script that was started for `me` would.
pub fn Model.evaluate(edit self, number: Number, me: Int) -> Outcome {
  @runs.push(Run { me })
  outcome = Outcome.emitted(@number(@runs.size - 1, number)) catch mishap { :failed(mishap) }
  _ = @runs.pop()
  outcome
}

fn Model.holds(edit self, who: Int, condition: Condition) -> Bool fails Mishap {
  match condition {
    :flag(index) => @read(who, :flag(index)) == 1
    :alive(thing) => @read(who, :life(@thing(who, thing))) == 1
    :same(a, b) => @thing(who, a) == @thing(who, b)
    :compare(a, relation, b) => {
      (left, right) = (@number(who, a), @number(who, b))
      match relation {
        :below => left < right
        :at_most => left <= right
        :equal => left == right
        :unequal => left != right
        :at_least => left >= right
        :above => left > right
      }
    }
    :agree(a, b) => @holds(who, a) == @holds(who, b)
    :fixed(answer) => answer
    :opposite(a) => not @holds(who, a)
    :both(a, b) => @holds(who, a) and @holds(who, b)
    :either(a, b) => @holds(who, a) or @holds(who, b)
  }
}

fn Model.winner(edit self, who: Int, branches: [(Trigger, List<Statement>)]) -> Int? fails Mishap {
  @runs[who].reads.clear()
  for index, (trigger, _) in branches {
    match trigger {
      :holds(condition) => if @holds(who, condition) { return index }
      :timer(frames) => if @runs[who].frames_waited >= frames { return index }
    }
  }

  none
}

// Returns false if the script has to stay at this step until the next frame.
fn Model.perform(edit self, who: Int, step: Statement, edit seen: Set<Int>) -> Bool fails Mishap {
  match step {
    :set_flag(index, value) => @put(:flag(index), Int(@holds(who, value)))
    :set_counter(index, value) => @put(:counter(index), @number(who, value))
    :set_target(index, value) => @put(:target(index), @thing(who, value))
    :set_stat(owner, index, value) => {
      (object, number) = (@thing(who, owner), @number(who, value))
      @put(:stat(@living(who, object), index), number)
    }
    :set_partner(owner, value) => {
      (object, partner) = (@thing(who, owner), @thing(who, value))
      @put(:partner(@living(who, object)), partner)
    }
    :delete(thing) => @put(:life(@thing(who, thing)), 0)
    :emit(cue) => @log.push((who, :emitted(cue)))
    :wait(label, branches) => {
      if not seen.add(label) {
        is_over = (@winner(who, branches) is not none) catch _ { true }
        @runs[who].is_owed_a_turn = is_over
        return false
      }

      @runs[who].is_owed_a_turn = false
      winner = @winner(who, branches) else return false
      @runs[who].plan(branches[winner].1)
    }
    :choose(condition, yes, no) => {
      holds = @holds(who, condition)
      @runs[who].plan(if holds { yes } else { no })
    }
    :repeat(label, condition, body) => {
      if not seen.add(label) {
        @runs[who].is_owed_a_turn = true
        return false
      }

      if condition is some(test) and not @holds(who, test) { return true }
      @runs[who].work.push(:perform(step))
      @runs[who].plan(body)
    }
    :attempt(body, handler) => {
      @runs[who].work.push(:handler(handler))
      @runs[who].plan(body)
    }
    :finish => @runs[who].work.clear()
  }

  true
}

// Returns whether there was a handler.
fn Run.recover(edit self) -> Bool {
  while @work.pop() is some(work) {
    if work is :handler(steps) {
      @plan(steps)
      return true
    }
  }

  false
}

fn Run.has_timer_due(self) -> Bool {
  @work.last() is some(:perform(:wait(_, branches)))
    and branches.any(((trigger, _)) => trigger is :timer(frames) and frames <= @frames_waited)
}

// Returns how the script ended, if it did.
fn Model.poll(edit self, who: Int) -> Outcome? {
  var seen = Set<Int>()
  while @runs[who].work.pop() is some(work) {
    :perform(step) = work else continue
    goes_on = @perform(who, step, edit seen) catch mishap {
      if not (mishap is :missing(_) and @runs[who].recover()) { return :failed(mishap) }
      true
    }

    if not goes_on {
      @runs[who].work.push(work)
      @runs[who].frames_waited += 1
      return none
    }

    @runs[who].frames_waited = 0
  }

  :finished
}

pub fn Model.tick(edit self) -> List<(Int, Outcome)> {
  for who in 0..@runs.size {
    if not @runs[who].is_running { continue }
    if @runs[who].is_owed_a_turn or @runs[who].has_timer_due() { @allowed_turns += 1 }
    if @poll(who) is some(outcome) {
      @log.push((who, outcome))
      @runs[who].is_running = false
    }
  }

  replace(edit @log, [])
}
