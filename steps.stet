// The calls that build a script's steps, as in `[wait_until(is_door_open), emit(:enter)]`.

part of waituntil

// One step of a script. It's compiled as it's built, and jumps are relative, so that steps can be
// joined in any order and used more than once.
pub type Step<Cue: Owned + Copy> { instructions: List<Instruction<Cue>> }

type Instruction<Cue: Owned + Copy> {
  action: Action<Cue>,
  // The jump to the nearest `attempt`'s handler, if this is inside one.
  if_missing: Int? = none,
  // The jump to take afterward, unless the action has one of its own.
  next: Int = 1,
}

type Action<Cue: Owned + Copy> =
  | set(u32, Formula)
  // The object, the field and the value.
  | set_field(Formula, u32, Formula)
  | set_own_field(u32, Formula)
  | delete(Formula)
  | emit(Cue)
  | wait(Wait)
  | jump(Int)
  // These two jump if their condition is false.
  | test(Formula, Int)
  | loop_test(Formula, Int)
  | finish
  // A group is a step that has activities or worked-out timers. These two have the distance to
  // their last instruction.
  | begin_group(Size, GroupKind)
  | begin_activity(Size)
  | end_activity
  // One branch of a race that's a group. An activity there ends in one that always holds.
  | branch(Wait)
  // A branch that's a timer whose length is worked out, and its jump.
  | timer_branch(Formula, Int)
  | end_group

type GroupKind = race | together

// The length of a fixed timer. It may be as large as you like, so `Int.max_value()` means never.
pub type Frames = Int where it >= 0

// What can end a wait: a condition, or a number of frames since the script reached it.
type Trigger = condition(List<Op>) | timer(Frames)

// One way out of a wait, and the jump to take then.
type Exit { trigger: Trigger, offset: Int }

// The check numbers its conditions as the exits are numbered. `timeout` is the shortest timer's
// number.
type Wait { check: Check, exits: List<Exit>, shortest_timer: Int, timeout: Int }
  claim @check.conditions.size == @exits.size
  claim every number, exit in @exits {
    exit.is_checked_as(@check.conditions[number], @shortest_timer)
  }
  claim is_timeout(@exits, @shortest_timer, @timeout)

// Whether this is the number of the first listed timer that has this length.
spec fn is_timeout(exits: [Exit], frames: Int, number: Int) -> Bool {
  frames == endless
    or (0 <= number < exits.size
      and exits[number].has_timer(frames)
      and every earlier in 0..number { not exits[earlier].has_timer(frames) })
}

spec fn Exit.has_timer(self, length: Int) -> Bool {
  @trigger is :timer(frames) and frames == length
}

// To the check, a timer is a condition that's never true.
spec fn Exit.is_checked_as(self, condition: [Op], shortest_timer: Int) -> Bool {
  match @trigger {
    :condition(code) => condition == code
    :timer(frames) => condition == [Op.constant(0)] and shortest_timer <= frames
  }
}

fn Wait.new(take exits: List<Exit>) -> Wait {
  claim result.exits == old exits

  var shortest_timer = endless, timeout = 0, conditions = List<List<Op>>()
  for number, exit in exits {
    match exit.trigger {
      :condition(condition) => conditions.push(condition)
      :timer(frames) => {
        conditions.push(code_of(false))
        if frames < shortest_timer { (shortest_timer, timeout) = (frames, number) }
      }
    }
  }

  Wait { check: Check.new(conditions), exits, shortest_timer, timeout }
}

// One entry in a race, and the steps to run if it wins.
pub type Branch<Cue: Owned + Copy> { entry: Entry<Cue>, steps: Step<Cue> }

// A race that has only triggers is one wait. Any other entry makes it a group, since only a group
// keeps anything for each run.
type Entry<Cue: Owned + Copy> = trigger(Trigger) | length(Formula) | activity(Step<Cue>)

fn single<Cue: Owned + Copy>(take action: Action<Cue>) -> Step<Cue> {
  Step { instructions: [Instruction { action }] }
}

fn formula_of(take operand: any Operand) -> Formula { Formula.new(code_of(operand)) }

// Makes a whole script of some steps.
fn link<Cue: Owned + Copy>(take steps: List<Step<Cue>>) -> List<Instruction<Cue>> {
  var program = sequence([sequence(steps), finish()]).instructions

  // Each jump is aimed past any others that it would land on. The only ones that go back are to a
  // loop's test, so this order finds each landing in one step.
  var landings = List.filled_by(program.size + 1, at => at)
  for at, instruction in reverse program {
    if instruction.action is :jump(offset) { landings[at] = landings[at + offset] }
  }

  for at, edit instruction in program { instruction.aim(offset => landings[at + offset] - at) }

  program.shrink_to_fit()
  program
}

// Changes each of its jumps.
inline fn Instruction.aim(edit self, aimed: fn(Int) -> Int) {
  @next = aimed(@next)
  if edit @if_missing is some(offset) { offset = aimed(offset) }
  match edit @action {
    :jump(offset) | :test(_, offset) | :loop_test(_, offset) => offset = aimed(offset)
    :wait(wait) => for edit exit in wait.exits { exit.offset = aimed(exit.offset) }
    else => {}
  }
}

// The jump to take if it fails, or none if that ends the script.
inline fn Instruction.handler_for(self, failure: Failure) -> Int? {
  if failure is :missing(_) { @if_missing } else { none }
}

fn Step.size(self) -> Size { @instructions.size }

// Makes one step out of several, which is how a function of yours can return them.
pub fn sequence<Cue: Owned + Copy>(take steps: List<Step<Cue>>) -> Step<Cue> {
  var instructions = List<Instruction<Cue>>()
  for step in take steps { instructions.append(step.instructions) }
  Step { instructions }
}

pub fn set<Cue: Owned + Copy, T>(variable: Variable<T>, take value: any Operand of T) -> Step<Cue> {
  single(:set(variable.index, formula_of(value)))
}

// Fails with `:missing` if the object doesn't exist.
pub fn set_field<Cue: Owned + Copy, T>(
  take object: any Operand of Object,
  field: Field<T>,
  take value: any Operand of T,
) -> Step<Cue> {
  target = code_of(object)
  if target is [:me] {
    return single(:set_own_field(field.index, formula_of(value)))
  }

  single(:set_field(Formula.new(target), field.index, formula_of(value)))
}

// Deletes an object, unless it's already gone.
pub fn delete<Cue: Owned + Copy>(take object: any Operand of Object) -> Step<Cue> {
  single(:delete(formula_of(object)))
}

// Tells the game something, as one of the events that `tick` returns.
pub fn emit<Cue: Owned + Copy>(take cue: Cue) -> Step<Cue> { single(:emit(cue)) }

// Sleeps until the condition holds. If it holds already, the script goes straight on.
pub fn wait_until<Cue: Owned + Copy>(take condition: any Operand of Bool) -> Step<Cue> {
  single(:wait(Wait.new([Exit { trigger: :condition(code_of(condition)), offset: 1 }])))
}

// Goes on that many frames later, or at once for 0.
pub fn sleep<Cue: Owned + Copy>(frames: Frames) -> Step<Cue> {
  single(:wait(Wait.new([Exit { trigger: :timer(frames), offset: 1 }])))
}

// Works out a length when the script gets here, and then sleeps for that many frames, whatever
// happens to what it read. A length of 0 or less goes on at once, and one that can't be worked out
// fails as a condition does.
pub fn sleep_for<Cue: Owned + Copy>(take length: any Operand of Int) -> Step<Cue> {
  racing_group([(Entry<Cue>.length(formula_of(length)), 1)])
}

// Sleeps until one of the branches holds, runs that branch's steps, and then goes on. Branches are
// taken in the order they're listed, and the first that holds or fails decides. That cancels the
// other branches' activities.
pub fn race<Cue: Owned + Copy>(take branches: List<Branch<Cue>>) -> Step<Cue> {
  is_group = branches.any(branch => branch.entry is not :trigger(_))
  end = 1 + branches.sum(branch => branch.steps.size() + 1)
  var exits = List<Exit>(), bodies = List<Step<Cue>>(), offset = 1
  var entries = List<(Entry<Cue>, Int)>()
  for branch in take branches {
    match take branch.entry {
      :trigger(trigger) if not is_group => exits.push(Exit { trigger, offset })
      entry => entries.push((entry, offset))
    }

    last = offset + branch.steps.size()
    bodies.push(sequence([branch.steps, single(:jump(end - last))]))
    offset = last + 1
  }

  contest = if is_group { racing_group(entries) } else { single<Cue>(:wait(Wait.new(exits))) }
  sequence([contest, sequence(bodies)])
}

// Stands in for a race's wait. Each entry's jump is given from the group's last instruction.
fn racing_group<Cue: Owned + Copy>(take entries: List<(Entry<Cue>, Int)>) -> Step<Cue> {
  var members = List<Step<Cue>>(), distance_to_end = 1
  while entries.pop() is some((entry, offset)) {
    member = entry.into_member(distance_to_end + offset)
    distance_to_end += member.size()
    members.push(member)
  }

  members.reverse()
  group_of(:race, members)
}

// Its instructions in a group, the last of which takes this jump if it wins.
fn Entry.into_member(take self, offset: Int) -> Step<Cue> {
  match take self {
    :trigger(trigger) => single(:branch(Wait.new([Exit { trigger, offset }])))
    :length(length) => single(:timer_branch(length, offset))
    :activity(body) => activity_of(body, :branch(Wait.new([Exit { trigger: :timer(0), offset }])))
  }
}

// A branch of a race that holds when its condition does.
pub fn when<Cue: Owned + Copy>(
  take condition: any Operand of Bool,
  take steps: List<Step<Cue>>,
) -> Branch<Cue> {
  Branch { entry: :trigger(:condition(code_of(condition))), steps: sequence(steps) }
}

// A branch of a race that holds once the script has been in that race for so many frames.
pub fn after<Cue: Owned + Copy>(frames: Frames, take steps: List<Step<Cue>>) -> Branch<Cue> {
  Branch { entry: :trigger(:timer(frames)), steps: sequence(steps) }
}

// Like `after`, but its length is worked out as `sleep_for`'s is, when the branch is first taken.
// It still counts from the frame in which the script reached the race.
pub fn after_waiting<Cue: Owned + Copy>(
  take length: any Operand of Int,
  take steps: List<Step<Cue>>,
) -> Branch<Cue> {
  Branch { entry: :length(formula_of(length)), steps: sequence(steps) }
}

// A branch of a race that runs an activity, and holds once that has reached its end. If another
// branch decides the race, the activity is canceled where it is, which sends no event and undoes
// nothing.
pub fn when_done<Cue: Owned + Copy>(
  take activity: List<Step<Cue>>,
  take steps: List<Step<Cue>>,
) -> Branch<Cue> {
  Branch { entry: :activity(sequence(activity)), steps: sequence(steps) }
}

// Runs several activities beside each other, and goes on in the turn in which all have ended. An
// activity is a list of any steps. In each frame they're taken in the order they're listed, and
// each runs until it sleeps or ends. A failure that one doesn't handle cancels the rest, and is
// this step's.
pub fn together<Cue: Owned + Copy>(take activities: List<List<Step<Cue>>>) -> Step<Cue> {
  var members = List<Step<Cue>>()
  for steps in take activities { members.push(activity_of(sequence(steps), :end_activity)) }
  group_of(:together, members)
}

fn activity_of<Cue: Owned + Copy>(take body: Step<Cue>, take ending: Action<Cue>) -> Step<Cue> {
  begin = single<Cue>(:begin_activity(body.size() + 1))
  sequence([begin, body, single(ending)])
}

fn group_of<Cue: Owned + Copy>(kind: GroupKind, take members: List<Step<Cue>>) -> Step<Cue> {
  members.insert(0, single(:begin_group(members.sum(member => member.size()) + 1, kind)))
  members.push(single(:end_group))
  sequence(members)
}

// Runs one list of steps or the other, by whether the condition holds now.
pub fn if_then<Cue: Owned + Copy>(
  take condition: any Operand of Bool,
  take steps: List<Step<Cue>>,
  take otherwise: List<Step<Cue>> = [],
) -> Step<Cue> {
  if_true = sequence(steps)
  if_false = sequence(otherwise)
  test = single<Cue>(:test(formula_of(condition), if_true.size() + 2))
  skip = single<Cue>(:jump(if_false.size() + 1))
  sequence([test, if_true, skip, if_false])
}

// Repeats the steps for as long as the condition holds before each pass. A script gets past any one
// loop's test, or any one wait, only once in a frame. If it comes round again, it stays there until
// the next frame, so no loop can hang the game.
pub fn repeat_while<Cue: Owned + Copy>(
  take condition: any Operand of Bool,
  take steps: List<Step<Cue>>,
) -> Step<Cue> {
  body = sequence(steps)
  test = single<Cue>(:loop_test(formula_of(condition), body.size() + 2))
  back = single<Cue>(:jump(-1 - body.size()))
  sequence([test, body, back])
}

// Repeats the steps, starting at most one pass in each frame.
pub fn forever<Cue: Owned + Copy>(take steps: List<Step<Cue>>) -> Step<Cue> {
  repeat_while(true, steps)
}

// Runs the steps. If one of them needs an object that doesn't exist, the script runs `if_missing`
// in place of the rest, and then goes on. Bad arithmetic is a bug, so it still ends the script.
pub fn attempt<Cue: Owned + Copy>(
  take steps: List<Step<Cue>>,
  take if_missing: List<Step<Cue>>,
) -> Step<Cue> {
  var body = sequence(steps)
  handler = sequence(if_missing)
  handler_start = body.size() + 1
  for at, edit instruction in body.instructions {
    if instruction.if_missing is none { instruction.if_missing = handler_start - at }
  }

  skip = single<Cue>(:jump(handler.size() + 1))
  sequence([body, skip, handler])
}

// Ends the whole script, even from inside an activity, as reaching the end of its steps does.
pub fn finish<Cue: Owned + Copy>() -> Step<Cue> { single(:finish) }
