// Random scripts, as trees that the polling model can walk and that can be built by the real calls.

import random { Rng }

// A game starts with this many variables of each type, and this many number fields.
pub const few = 3

// An object is given by the order in which it was created, and -1 is nobody.
pub type Thing = known(Int) | me | target(Int) | partner_of(Thing)

pub type Number =
  | literal(Int)
  | counter(Int)
  | stat(Thing, Int)
  | sum(Number, Number)
  | difference(Number, Number)
  | product(Number, Number)
  | quotient(Number, Number)
  | rest(Number, Number)

pub type Relation = below | at_most | equal | unequal | at_least | above

pub type Condition =
  | fixed(Bool)
  | flag(Int)
  | alive(Thing)
  | same(Thing, Thing)
  | compare(Number, Relation, Number)
  | agree(Condition, Condition)
  | opposite(Condition)
  | both(Condition, Condition)
  | either(Condition, Condition)

pub type Trigger = holds(Condition) | timer(Int) | length(Number) | done(List<Statement>)

// A wait or a loop has a label that no other has.
pub type Statement =
  | set_flag(Int, Condition)
  | set_counter(Int, Number)
  | set_target(Int, Thing)
  | set_stat(Thing, Int, Number)
  | set_partner(Thing, Thing)
  | delete(Thing)
  | emit(Int)
  | wait(Int, List<(Trigger, List<Statement>)>)
  | together(List<List<Statement>>)
  | choose(Condition, List<Statement>, List<Statement>)
  | repeat(Int, Condition?, List<Statement>)
  | attempt(List<Statement>, List<Statement>)
  | finish

// What a game's scripts may have besides the basic steps: activities, and worked-out lengths.
pub table Features | has_activities: Bool | has_lengths: Bool {
  basic            | false                | false
  with_activities  | true                 | false
  with_lengths     | false                | true
  with_both        | true                 | true
}

// Scripts can name the first `few` objects.
pub type Author {
  rng: Rng,
  labels: Int = 0,
  features: Features,
  // Whether the script that it's writing does without activities.
  is_flat: Bool = true,
  // How many counters and number fields the game has so far.
  pub counters: Size = few,
  pub stats: Size = few,
}

pub fn Author.new(seed: Int, features: Features) -> Author {
  Author { rng: random.new(seed), features }
}

pub fn Author.below(edit self, limit: Int) -> Int { @rng.below(limit) }

// Picks one of the last few, so that what's added in mid-game is soon used.
pub fn Author.latest(edit self, count: Size) -> Int { count - 1 - @below(min(count, few + 1)) }

fn Author.label(edit self) -> Int {
  @labels += 1
  @labels
}

fn Author.thing(edit self) -> Thing {
  match @below(8) {
    0 => :known(@below(few))
    1..=4 => :me
    5 | 6 => :target(@below(few))
    else => :partner_of(@thing())
  }
}

// Most values are small, so that conditions often flip. The rest are beside a power of two.
pub fn Author.value(edit self) -> Int {
  if @below(12) != 0 { return @below(4) - 1 }
  power = [7, 8, 15, 23, 31, 32, 39, 46, 47, 55, 62, 63][@below(12)]
  value = if power == 63 { Int.max_value() } else { (1 << power) - @below(2) }
  if @below(2) == 0 { value } else { -1 - value }
}

pub fn Author.number(edit self) -> Number {
  match @below(48) {
    0 => :quotient(@number(), @number())
    1 => :rest(@number(), @number())
    2 | 46 => :rest(@number(), :literal(1 + @below(3)))
    47 => :quotient(@number(), :literal(1 + @below(3)))
    3 | 4 => :product(@number(), @number())
    5..=7 => :difference(@number(), @number())
    8..=11 => :sum(@number(), @number())
    12..=23 => :literal(@value())
    24..=33 => :counter(@latest(@counters))
    else => :stat(@thing(), @latest(@stats))
  }
}

fn Author.condition(edit self) -> Condition {
  match @below(40) {
    0 | 1 => :alive(@thing())
    2 | 3 => :same(@thing(), @thing())
    4..=16 => :compare(@number(), Relation.all[@below(6)], @number())
    17..=20 => :opposite(@condition())
    21..=26 => :both(@condition(), @condition())
    27..=29 => :either(@condition(), @condition())
    30 => :agree(@condition(), @condition())
    31 => :fixed(@below(2) == 0)
    else => :flag(@below(few))
  }
}

// The engine keeps a timer of 4,096 frames or more in another way than a shorter one. The
// longest are due after the last frame that an Int can count, or just before it.
fn Author.frames(edit self) -> Int {
  match @below(13) {
    0 => 9 + @below(4000)
    1 | 2 => 4093 + @below(7)
    3 => 4096 + @below(4200)
    4 => Int.max_value() - [0, 1, @below(50), @below(Int.max_value())][@below(4)]
    else => @below(9)
  }
}

fn Author.length(edit self) -> Number {
  if @below(2) == 0 { @number() } else { :sum(@number(), :literal(@frames())) }
}

fn Author.wait(edit self, depth: Int) -> Statement {
  var branches = List<(Trigger, List<Statement>)>()
  for _ in 0..=@below(3) {
    trigger: Trigger = if not @is_flat and @below(3) == 0 {
      :done(@activity(depth - 1))
    } else if @features.has_lengths and @below(4) == 0 {
      :length(@length())
    } else if @below(4) == 0 {
      :timer(@frames())
    } else {
      :holds(@condition())
    }

    // Each branch says which it was, so that every wake shows in the events.
    branches.push((trigger, [Statement.emit(@label())].list() + @block(depth - 1)))
  }

  :wait(@label(), branches)
}

// Most begin with a cue, so that it shows when they start.
fn Author.activity(edit self, depth: Int) -> List<Statement> {
  var steps = @block(depth)
  if @below(3) == 0 { steps.push(:wait(@label(), [(:timer(@below(4)), [])])) }
  if @below(4) != 0 { steps.insert(0, :emit(@label())) }
  if @below(6) == 0 { steps = [:repeat(@label(), none, steps)] }
  steps
}

fn Author.statement(edit self, depth: Int) -> Statement {
  if not @is_flat and @below(8) == 0 {
    return :together(List.filled_by(@below(4), _ => @activity(depth - 1)))
  }

  match @below(40) {
    0..=5 => :set_flag(@below(few), @condition())
    6..=8 => :set_counter(@latest(@counters), @number())
    9 => :set_target(@below(few), @thing())
    10..=12 => :set_stat(@thing(), @latest(@stats), @number())
    13 => :set_partner(@thing(), @thing())
    14 => if @below(2) == 0 { :delete(@thing()) } else { :finish }
    15 | 16 => :emit(@label())
    17..=19 => :choose(@condition(), @block(depth - 1), @block(depth - 1))
    20..=22 => :repeat(@label(), @condition(), @block(depth - 1))
    23..=26 => :attempt(@block(depth - 1), @block(depth - 1))
    else => @wait(depth)
  }
}

fn Author.block(edit self, depth: Int) -> List<Statement> {
  if depth == 0 { return [] }
  List.filled_by(@below(4), _ => @statement(depth))
}

// Even in a game that has activities, a quarter of the scripts have none.
pub fn Author.script(edit self) -> List<Statement> {
  @is_flat = not @features.has_activities or @below(4) == 0
  var steps = @block(3)
  steps.insert(@below(steps.size + 1), @wait(2))
  if @below(2) == 0 { steps = [:attempt(steps, @block(2))] }
  if @below(2) == 0 { steps = [:repeat(@label(), none, steps)] }
  steps
}

// A tangle is a script of nested groups and loops that all use the same few things, with short
// timers. Its races are often repeated, interrupted or failed within a frame.
pub fn Author.tangle(edit self) -> List<Statement> {
  [:repeat(@label(), none, [:attempt([@knot(3), @knot(2)], [:emit(@label())])])]
}

fn Author.knots(edit self, depth: Int) -> List<Statement> {
  var steps = List.filled_by(@below(3), _ => @knot(depth))
  if @below(2) == 0 { steps.insert(0, :emit(@label())) }
  steps
}

// A condition that a tangle's own steps make true, false or fail.
fn Author.switch(edit self) -> Condition {
  match @below(5) {
    0 => :compare(:stat(:target(0), 0), :equal, :literal(2))
    1 => :opposite(:flag(@below(2)))
    else => :flag(@below(2))
  }
}

// A short timer. If its length is worked out, a tangle's own steps change that or make it fail.
fn Author.fuse(edit self, limit: Size) -> Trigger {
  if not @features.has_lengths or @below(3) == 0 { return :timer(@below(limit)) }
  base: Number = if @below(3) == 0 { :stat(:target(0), 0) } else { :literal(@below(2)) }
  :length(:sum(base, :counter(0)))
}

fn Author.knot(edit self, depth: Int) -> Statement {
  if @features.has_lengths and @below(6) == 0 { return :set_counter(0, :literal(@below(5) - 1)) }
  match @below(if depth == 0 { 6 } else { 16 }) {
    0 | 1 => :set_flag(@below(2), @switch())
    2 => :set_flag(@below(2), :fixed(@below(2) == 0))
    3 => :set_target(0, if @below(3) == 0 { :known(-1) } else { :me })
    4 => :wait(@label(), [(@fuse(4), [])])
    5 => :wait(@label(), [(:holds(@switch()), [])])
    6 | 7 => :together(List.filled_by(1 + @below(3), _ => @knots(depth - 1)))
    8 | 9 => :attempt([@knot(depth - 1)], @knots(0))
    10 => :repeat(@label(), @switch(), [@knot(depth - 1)])
    else => :wait(
      @label(),
      List.filled_by(1 + @below(3), _ => {
        trigger: Trigger = match @below(4) {
          0 => @fuse(5)
          1 => :holds(@switch())
          else => :done(@knots(depth - 1))
        }

        (trigger, [Statement.emit(@label())].list() + @knots(0))
      }),
    )
  }
}
