// Plays random games on the real runtime and on the polling model, and compares them in each frame.

import waituntil { Expression, Failure, Field, Instance, Object, Operand, Runtime, Script, Step }
import waituntil { Variable, nobody }
import ./polling { Mishap, Model, Outcome }
import ./syntax { Author, Condition, Features, Number, Statement, Thing, few }

// The real runtime's names for what the model knows by number.
type Names {
  flags: List<Variable<Bool>>,
  counters: List<Variable<Int>>,
  targets: List<Variable<Object>>,
  stats: List<Field<Int>>,
  partner: Field<Object>,
  objects: List<Object> = [],
  instances: List<Instance> = [],
}

fn Names.object(self, number: Int) -> Object {
  if number < 0 { nobody() } else { @objects[number] }
}

fn Names.number_of(self, object: Object) -> Int {
  if object == nobody() { -1 } else { @objects.find(object) else panic("an unknown object") }
}

fn Names.mishap(self, failure: Failure) -> Mishap {
  match failure {
    :missing(object) => :missing(@number_of(object))
    :overflow => :overflow
    :division_by_zero => :division_by_zero
  }
}

fn Names.thing(self, thing: Thing) -> Expression<Object> {
  match thing {
    :known(number) => @object(number).expression()
    :me => waituntil.me()
    :target(index) => @targets[index].expression()
    :partner_of(owner) => @thing(owner).field(@partner)
  }
}

fn Names.number(self, number: Number) -> Expression<Int> {
  match number {
    :literal(value) => value.expression()
    :counter(index) => @counters[index].expression()
    :stat(owner, index) => @thing(owner).field(@stats[index])
    :sum(a, b) => @number(a).plus(@number(b))
    :difference(a, b) => @number(a).minus(@number(b))
    :product(a, b) => @number(a).times(@number(b))
    :quotient(a, b) => @number(a).divided_by(@number(b))
    :rest(a, b) => @number(a).remainder(@number(b))
  }
}

fn Names.condition(self, condition: Condition) -> Expression<Bool> {
  match condition {
    :flag(index) => @flags[index].expression()
    :alive(thing) => @thing(thing).exists()
    :same(a, b) => @thing(a).equals(@thing(b))
    :compare(a, :below, b) => @number(a).less_than(@number(b))
    :compare(a, :at_most, b) => @number(a).at_most(@number(b))
    :compare(a, :equal, b) => @number(a).equals(@number(b))
    :compare(a, :unequal, b) => @number(a).differs_from(@number(b))
    :compare(a, :at_least, b) => @number(a).at_least(@number(b))
    :compare(a, :above, b) => @number(a).greater_than(@number(b))
    :agree(a, b) => @condition(a).equals(@condition(b))
    :fixed(answer) => answer.expression()
    :opposite(a) => @condition(a).is_false()
    :both(a, b) => @condition(a).and_also(@condition(b))
    :either(a, b) => @condition(a).or_else(@condition(b))
  }
}

fn Names.steps(self, steps: [Statement]) -> List<Step<Int>> { steps.map(step => @step(step)) }

fn Names.step(self, step: Statement) -> Step<Int> {
  match step {
    :set_flag(index, value) => waituntil.set(@flags[index], @condition(value))
    :set_counter(index, value) => waituntil.set(@counters[index], @number(value))
    :set_target(index, value) => waituntil.set(@targets[index], @thing(value))
    :set_stat(owner, index, value) =>
      waituntil.set_field(@thing(owner), @stats[index], @number(value))
    :set_partner(owner, value) => waituntil.set_field(@thing(owner), @partner, @thing(value))
    :delete(thing) => waituntil.delete(@thing(thing))
    :emit(cue) => waituntil.emit(cue)
    :wait(_, [(:holds(condition), then)]) => {
      waituntil.sequence([
        waituntil.wait_until(@condition(condition)),
        waituntil.sequence(@steps(then)),
      ])
    }
    :wait(_, [(:timer(frames), then)]) => {
      waituntil.sequence([waituntil.sleep(frames), waituntil.sequence(@steps(then))])
    }
    :wait(_, [(:length(length), then)]) => {
      waituntil.sequence([waituntil.sleep_for(@number(length)), waituntil.sequence(@steps(then))])
    }
    :wait(_, branches) => waituntil.race(branches.map(((trigger, then)) => match trigger {
      :holds(condition) => waituntil.when<Int>(@condition(condition), @steps(then))
      :timer(frames) => waituntil.after<Int>(frames, @steps(then))
      :length(length) => waituntil.after_waiting<Int>(@number(length), @steps(then))
      :done(activity) => waituntil.when_done<Int>(@steps(activity), @steps(then))
    }))
    :together(activities) => waituntil.together(activities.map(activity => @steps(activity)))
    :choose(condition, yes, no) => waituntil.if_then(@condition(condition), @steps(yes), @steps(no))
    :repeat(_, none, body) => waituntil.forever(@steps(body))
    :repeat(_, some(condition), body) => waituntil.repeat_while(@condition(condition), @steps(body))
    :attempt(body, handler) => waituntil.attempt(@steps(body), @steps(handler))
    :finish => waituntil.finish()
  }
}

type Pair {
  game: Runtime<Int>,
  names: Names,
  model: Model,
  scripts: List<(List<Statement>, Script<Int>)> = [],
}

// The engine has a fast way to watch the first few fields and variables that are waited for. This
// uses up some of those, and returns the number of turns that it took.
fn wait_on_decoys(edit game: Runtime<Int>, fields: Size, variables: Size) -> Int {
  object = game.create()
  var condition = false.expression()
  for _ in 0..fields {
    condition = condition.or_else(object.field(game.add_field(false)))
  }

  for _ in 0..variables { condition = condition.or_else(game.add_variable(false)) }
  decoy = game.start(game.define([waituntil.wait_until(condition)]))
  _ = game.tick()
  game.stop(decoy)
  game.turns()
}

// A game with no scripts yet.
fn Pair.empty(edit author: Author) -> Pair {
  var game = Runtime<Int>.new()
  is_busy = author.below(3) == 0
  (fields, variables) = if is_busy { (10 + author.below(7), 23 + author.below(11)) } else { (0, 0) }
  model = Model {
    initial_stats: List.filled(few, 0),
    allowed_turns: wait_on_decoys(edit game, fields, variables),
  }

  names = Names {
    flags: List.filled_by(few, _ => game.add_variable(false)),
    counters: List.filled_by(few, _ => game.add_variable(0)),
    targets: List.filled_by(few, _ => game.add_variable(nobody())),
    stats: List.filled_by(few, _ => game.add_field(0)),
    partner: game.add_field(nobody()),
  }

  var pair = Pair { game, names, model }
  for _ in 0..few { pair.create() }
  pair
}

fn Pair.new(edit author: Author) -> Pair {
  var pair = Pair.empty(edit author)
  for _ in 0..6 { pair.define(edit author) }
  pair
}

fn Pair.tangled(edit author: Author) -> Pair {
  var pair = Pair.empty(edit author)
  for _ in 0..6 { pair.add_script(author.tangle()) }
  pair
}

fn Pair.create(edit self) {
  @model.put(:life(@names.objects.size), 1)
  @names.objects.push(@game.create())
}

// Picks one of the latest objects, which are the likeliest to exist.
fn Pair.recent(self, edit author: Author) -> Int { @names.objects.size - 1 - author.below(few) }

fn Pair.define(edit self, edit author: Author) { @add_script(author.script()) }

fn Pair.add_script(edit self, take script: List<Statement>) {
  @scripts.push((script, @game.define(@names.steps(script))))
}

// Starts one of the latest six scripts.
fn Pair.start(edit self, edit author: Author) {
  (steps, script) = @scripts[@scripts.size - 1 - author.below(6)]
  me = @recent(edit author)
  @model.start(steps, me)
  @names.instances.push(@game.start(script, @names.object(me)))
}

// Adds a counter or a number field, and a script that may use it.
fn Pair.extend(edit self, edit author: Author) {
  initial = author.value()
  if author.below(2) == 0 {
    @model.put(:counter(author.counters), initial)
    @names.counters.push(@game.add_variable(initial))
    author.counters += 1
  } else {
    @model.initial_stats.push(initial)
    @names.stats.push(@game.add_field(initial))
    author.stats += 1
  }

  @define(edit author)
  @start(edit author)
}

fn Pair.set_flag(edit self, index: Int, value: Bool) {
  @game.set(@names.flags[index], value)
  @model.put(:flag(index), Int(value))
}

fn Pair.set_stat(edit self, object: Int, index: Int, value: Int) {
  if @model.get(:life(object)) == 1 {
    @game.set_field(@names.object(object), @names.stats[index], value)
    @model.put(:stat(object, index), value)
  } else {
    expect @game.set_field(@names.object(object), @names.stats[index], value) fails :missing(_)
  }
}

// Does one of the things that a game does between frames.
fn Pair.meddle(edit self, edit author: Author) {
  (index, value, object, other) =
    (author.below(few), author.value(), @recent(edit author), @recent(edit author))
  exists = @model.get(:life(object)) == 1
  match author.below(17) {
    0 => @create()
    1 => {
      expect @game.delete(@names.object(object)) == exists
      @model.put(:life(object), 0)
      @create()
    }
    2 | 3 => {
      @game.set(@names.targets[index], @names.object(object))
      @model.put(:target(index), object)
    }
    4 | 5 if exists => {
      @game.set_field(@names.object(object), @names.partner, @names.object(other))
      @model.put(:partner(object), other)
    }
    6..=8 => @set_stat(object, author.latest(author.stats), value)
    9 | 10 => {
      counter = author.latest(author.counters)
      @game.set(@names.counters[counter], value)
      @model.put(:counter(counter), value)
    }
    12 if author.below(3) == 0 => @extend(edit author)
    11 if not @model.runs.is_empty() => {
      who = author.below(@model.runs.size)
      expect @game.stop(@names.instances[who]) == replace(edit @model.runs[who].is_running, false)
    }
    else => @set_flag(index, value == 0)
  }
}

// Writes enough fields to fill the engine's queue of 64, and often its batch of 256 changes.
fn Pair.flood(edit self, edit author: Author) {
  for _ in 0..60 + author.below(500) {
    object = @names.objects.size - 1 - author.below(min(@names.objects.size, 2 * few))
    @set_stat(object, author.latest(author.stats), author.value())
    if author.below(80) == 0 { @meddle(edit author) }
    if author.below(40) == 0 { @compare_number(edit author) }
  }
}

// What a game does between two frames. It also reads the state while its writes are still queued.
fn Pair.interlude(edit self, edit author: Author) {
  if author.below(3) == 0 { @start(edit author) }
  if author.below(12) == 0 { @flood(edit author) }
  for _ in 0..author.below(6) {
    @meddle(edit author)
    if author.below(3) == 0 { @compare_number(edit author) }
  }

  if author.below(3) == 0 { @compare_state() }
}

fn Pair.tick(edit self) {
  var log = List<(Int, Outcome)>()
  for event in @game.tick() {
    who = @names.instances.find(event.instance) else panic("an unknown instance")
    expect event.me == @names.object(@model.runs[who].me)
    log.push(
      (
        who,
        match event.what {
          :emitted(cue) => :emitted(cue)
          :finished => :finished
          :failed(failure) => :failed(@names.mishap(failure))
        },
      )
    )
  }

  expect log == @model.tick()
  expect @game.turns() == @model.allowed_turns
  expect @game.running == @model.runs.count(run => run.is_running)
}

fn Pair.compare_number(edit self, edit author: Author) {
  (number, me) = (author.number(), @recent(edit author))
  found = Outcome.emitted(@game.evaluate(@names.number(number), @names.object(me))) catch failure {
    :failed(@names.mishap(failure))
  }

  expect found == @model.evaluate(number, me)
}

fn Pair.compare_state(self) {
  for index in 0..few {
    expect Int(@game.get(@names.flags[index])) == @model.get(:flag(index))
    expect @game.get(@names.targets[index]) == @names.object(@model.get(:target(index)))
  }

  for index, counter in @names.counters { expect @game.get(counter) == @model.get(:counter(index)) }
  for number, object in @names.objects {
    expect @game.exists(object) == (@model.get(:life(number)) == 1)
    if not @game.exists(object) { continue }
    expect @game.get_field(object, @names.partner) == @names.object(@model.get(:partner(number)))
    for index, stat in @names.stats {
      expect @game.get_field(object, stat) == @model.get(:stat(number, index))
    }
  }
}

fn Pair.play(edit self, edit author: Author, crowd: Size, frames: Size) {
  for _ in 0..crowd { @start(edit author) }
  for _ in 0..frames {
    @interlude(edit author)
    @tick()
    @compare_state()
  }
}

fn play(seed: Int, crowd: Size, frames: Size) {
  var author = Author.new(seed, each(Features.all)), pair = Pair.new(edit author)
  pair.play(edit author, crowd, frames)
}

test "a small game goes exactly as if every script were checked on every frame" (seed: Int) {
  play(seed, 4, 50)
}

test "a game with enough scripts to be sifted matches polling" (seed: Int) { play(seed, 30, 40) }

test "a crowded game matches polling" (seed: Int) { play(seed, 150, 15) }

test "a long game matches polling" { play(each(0..8), 10, 400) }

test "a game whose activities keep interrupting each other matches polling" (seed: Int) {
  set_time_limit(120s)
  features: Features = each(:with_activities, :with_both)
  for round in 0..4 {
    var author = Author.new(seed ^ (round << 40), features), pair = Pair.tangled(edit author)
    pair.play(edit author, 5, 25)
  }
}

// In a busy game, a run that misses its own wake is usually woken by something else.
test "a lone script of tangled activities matches polling, in a game that seldom writes" (
  seed: Int,
) {
  set_time_limit(120s)
  features: Features = each(:with_activities, :with_both)
  for round in 0..20 {
    var author = Author.new(seed ^ (round << 40), features), pair = Pair.tangled(edit author)
    pair.game.set(pair.names.targets[0], pair.names.object(0))
    pair.model.put(:target(0), 0)
    pair.start(edit author)
    for _ in 0..30 {
      if author.below(3) == 0 { pair.set_flag(author.below(2), author.below(2) == 0) }
      pair.tick()
    }
  }
}

// Both keep the handles from before the copy, and each has to itself those that it makes later.
test "a game and its copy each match polling, as they go their own ways" (seed: Int) {
  set_time_limit(120s)
  features: Features = each(:with_lengths, :with_both)
  var author = Author.new(seed, features), pair = Pair.new(edit author)
  pair.play(edit author, 10, 5)

  // This leaves writes queued and scripts woken.
  pair.interlude(edit author)
  var twin = copy pair, twin_author = copy author
  twin.extend(edit twin_author)
  for _ in 0..15 {
    pair.play(edit author, 0, 1)
    twin.play(edit twin_author, 0, 1)
  }
}

// The engine works through the scripts in groups of 4,096.
test "a game with over 4,096 scripts matches polling" {
  set_time_limit(120s)
  play(each(0..2), 4500, 6)
}

// Each spell of play comes as the timers of about 4,096 frames from the one before are due.
test "a game whose distant timers run out matches polling" (seed: Int) {
  set_time_limit(120s)
  features: Features = each(:basic, :with_activities, :with_both)
  var author = Author.new(seed, features), pair = Pair.new(edit author)
  for _ in 0..2 {
    pair.play(edit author, 5, 8)
    for _ in 0..4088 { pair.tick() }
  }

  pair.play(edit author, 5, 12)
}
