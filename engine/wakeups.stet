// Decides which scripts get a turn: those whose watches have fired, and those whose timers are due.
// A sleeper is known here by its position in the running order.

part followers, timers

import ./audiences { Audiences }
import ./code { Read }
import ./deadlines { due_frame, endless }
import ./lists { Lists }
import ./marks { Marks }
import ./numbers { Numbers }
import ./objects { Generation, Object, slot_of }
import ./renumbering { Renumbering }
import ./store { Row, Store, existence, nowhere }
import ./wake_set { WakeSet }
import ./wheel { Wheel, spoke_of, spokes }
import ./write_queue { Cell }

// All that's needed to check a script again, in half a cache line.
pub type Sleeper<Program: Owned + Copy> {
  // This is none once it has ended, so a gap in the table keeps no script in memory.
  pub readonly program: Program?,
  // The instruction that it's to run next, or is asleep in.
  pub readonly at: u32 = 0,
  // The slot of its own object.
  pub readonly home: u32,
  // The slot of the object that it follows, and the next of that object's followers.
  pub readonly target: u32 = nowhere,
  next: u32 = nowhere,
  // Its marks, apart from those in its own object's row. The fields' include `is_listed`.
  variables: u32 = 0,
  fields: u16 = 0,
  alarm: Alarm = arriving,
}

// The rest of what's kept for a script, which is seldom needed.
type Detail {
  // Its own object's generation.
  generation: Generation,
  // The follower before it.
  previous: u32 = nowhere,
}

const is_listed = marks.target_half(marks.listed)

pub type Wakeups<Program: Owned + Copy> {
  // These are in the order that they were started. Those that have ended stay until `compact`.
  pub readonly sleepers: List<Sleeper<Program>> = [],
  details: List<Detail> = [],
  // A script's number is how many were started before it.
  numbers: Numbers = Numbers.new(),
  started: Int = 0,
  audiences: Audiences = Audiences.new(),
  wheel: Wheel = Wheel.new(),
  lists: Lists = Lists.new(),
  woken: WakeSet = WakeSet.new(),
  // Those that were woken when this frame began, if they're being sifted.
  stirred: WakeSet = WakeSet.new(),
  // The place that has each of the fields' bits.
  marked_fields: List<u32> = [existence],
  // The changes to fields that someone may be watching. For a deletion, the place is `existence`.
  changes: [Cell; batch_size] = [Cell {}; batch_size],
  change_count: ChangeCount = 0,
  walks: [Walk; batch_size] = [Walk {}; batch_size],
}
  claim every pub method {
    if (old self).has_few_timers() { @has_few_timers() }
  }

// However many timers have been canceled, the wheel holds only a few for each position.
spec fn Wakeups.has_few_timers(self) -> Bool { @wheel.size <= 2 * @sleepers.size + 65 }

pub fn Wakeups.new() -> Wakeups<Program> {
  claim result.has_few_timers()

  Wakeups {}
}

// The number of entries that are held for watches and timers.
pub fn Wakeups.footprint(self) -> Int { @lists.footprint() + @wheel.footprint() }

// Adds a script at the end of the order, wakes it, and returns its number.
pub fn Wakeups.add(edit self, take program: Program, me: Object) -> Int {
  @sleepers.push(Sleeper { program, home: slot_of(me) })
  @details.push(Detail { generation: objects.generation_of(me) })
  @numbers.push(@started)
  @started += 1
  @audiences.grow_to(@sleepers.size)
  @woken.grow_to(@sleepers.size)
  @stirred.grow_to(@sleepers.size)
  @woken.add(u32(@sleepers.size - 1))
  @started - 1
}

pub inline fn Wakeups.number_of(self, position: u32) -> Int { @numbers.get(position) }

pub inline fn Wakeups.object_of(self, position: u32) -> Object {
  objects.object_at(@sleepers[position].home, @details[position].generation)
}

// Returns none if the script has ended.
pub fn Wakeups.position_of(self, number: Int) -> u32? {
  position = try @numbers.position_of(number)
  if @has_ended(position) { none } else { position }
}

pub inline fn Wakeups.move_to(edit self, position: u32, at: u32) { @sleepers[position].at = at }

pub inline fn Wakeups.woken_count(self) -> Size { @woken.size }

// If this is true, nobody is to be woken in this frame.
pub inline fn Wakeups.is_idle(self, store: Store, frame: Int) -> Bool {
  not store.has_queued()
    and @change_count == 0
    and @woken.size == 0
    and @wheel.is_clear(spoke_of(frame))
    and not @lists.has_timers(frame)
}

// Asks for the memory that a script's check or turn will need.
pub inline fn Wakeups.fetch(self, store: Store, position: u32) {
  store.fetch(@sleepers[position].home)
  store.fetch(@sleepers[position].target)
}

pub inline fn Wakeups.fetch_details(self, position: u32) {
  @details.prefetch(position)
  @numbers.fetch(position)
}

pub inline fn Wakeups.begin_frame(edit self) {
  @audiences.renew()
  if @stirred.size > 0 { @stirred.clear() }
}

// Sets the woken scripts aside to be sifted, and returns how many there are.
pub fn Wakeups.stir(edit self) -> Size {
  swap(edit @woken, edit @stirred)
  @stirred.size
}

pub inline fn Wakeups.was_stirred(self, position: u32) -> Bool { @stirred.has(position) }

// Listing this many scripts at a time leaves plenty to fetch ahead, and keeps the list in the
// cache.
const enough_to_list = 1024

// Lists the stirred scripts in the next few groups of positions, and returns how many there were.
pub fn Wakeups.list_stirred(self, edit group: Int, edit positions: List<u32>) -> Size {
  // A group is listed whole, so the last one may add all of its members to a list that's nearly
  // full.
  most = min(@stirred.size, enough_to_list + wake_set.group_size)
  positions.grow_to(most + wake_set.spare, 0)
  var count: Size = 0
  while group < @stirred.group_count() and count < enough_to_list {
    count = @stirred.list_group(group, edit positions, count)
    group += 1
  }

  count
}

// Whether a stirred script has more to do than to check its marked places again.
pub inline fn Wakeups.needs_turn(self, position: u32) -> Bool {
  @sleepers[position].alarm >= arriving or (@sleepers[position].fields & is_listed) != 0
}

// Returns the first woken script that's at or after start.
pub inline fn Wakeups.first_woken(self, start: Size) -> u32? { u32(try @woken.first_from(start)) }

// Puts a script to sleep until one of these reads changes.
pub fn Wakeups.watch(edit self, edit store: Store, position: u32, me: Object, reads: [Read]) {
  home = store.row(slot_of(me))
  var noted: Marks = 0, target = nowhere
  for each in reads {
    if store.place(each.place).is_variable {
      bits = @mark_variable(edit store, each.place)
      if bits == marks.listed { @lists.watch(each.place, 0, position) }
      noted |= bits
      continue
    }

    bits = @mark_field(edit store, each.place)
    if bits != marks.listed and each.slot == slot_of(me) and store.owner(home) == position {
      noted |= bits & marks.own
    } else if bits != marks.listed and (target == nowhere or target == each.slot) {
      target = each.slot
      noted |= bits & marks.target
    } else {
      @list_field(edit store, each.place, each.slot, position)
      noted |= marks.listed
    }
  }

  @watch_marks(edit store, position, home, noted, target)
}

// Puts a script to sleep on marked places. The target matters only if some of the marks are its.
pub inline fn Wakeups.watch_marks(
  edit self,
  edit store: Store,
  position: u32,
  home: Row,
  reads: Marks,
  target: u32,
) {
  proved require store.is_row(home)

  if store.owner(home) == position { store.set_own_marks(home, reads) }
  follows = (reads & marks.target) != 0
  if follows & (@sleepers[position].target != target) { @follow(edit store, position, target) }

  // A script that follows nothing adds no marks, to row 0. That saves a branch that would be hard
  // to predict, and leaves alone a row that may not be in the cache.
  store.add_marks(store.row(target) * Int(follows), reads & marks.target)
  @sleepers[position].fields = marks.target_half(reads)
  @watch_variables(position, marks.variable_half(reads))
}

// What a script read when it was last checked.
pub inline fn Wakeups.reads_of(self, store: Store, position: u32) -> Marks {
  sleeper = @sleepers[position]
  home = store.row(sleeper.home)
  own = if store.owner(home) == position { store.marks(home) & marks.own } else { 0 }
  own | (u64(sleeper.fields) << 16) | (u64(sleeper.variables) << 32)
}

// Whether a script owns its object's row. It becomes the owner if there's none.
pub inline fn Wakeups.claim_home(self, edit store: Store, position: u32, me: Object) -> Bool {
  home = store.row(slot_of(me))
  if store.owner(home) == nowhere and store.exists(me) { store.set_owner(home, position) }
  store.owner(home) == position
}

// A script's own writes during its turn don't earn it another.
pub inline fn Wakeups.end_turn(edit self, position: u32) { _ = @woken.remove(position) }

// Returns a variable's mark, which is `listed` if the bits ran out before it was first waited for.
inline fn Wakeups.mark_variable(edit self, edit store: Store, place: u32) -> Marks {
  proved require store.has_variable(place)

  if store.place(place).marks == marks.listed and @audiences.add_variable() is some(bit) {
    store.mark_place(place, marks.of_variable(bit))
  }

  store.place(place).marks
}

inline fn Wakeups.watch_variables(edit self, position: u32, variables: u32) {
  @audiences.watch(position, replace(edit @sleepers[position].variables, variables), variables)
}

pub inline fn Wakeups.note_variable(edit self, store: Store, place: u32) {
  bits = store.place(place).marks
  if bits == marks.listed {
    @wake_watchers(place, 0)
  } else {
    @audiences.fire(marks.variable_half(bits), edit @woken)
  }
}

inline fn Wakeups.wake_watchers(edit self, place: u32, slot: u32) {
  @lists.fire(place, slot, position => @woken.add(position))
}

// Drops a woken script's watches on fields and in the lists. Those on marked variables can stay.
pub inline fn Wakeups.forget_reads(edit self, edit store: Store, position: u32) {
  home = store.row(@sleepers[position].home)
  if store.owner(home) == position { store.set_own_marks(home, 0) }
  if (replace(edit @sleepers[position].fields, 0) & is_listed) != 0 {
    @lists.forget_reads(position)
  }
}

// Drops everything that could wake a script that has ended.
pub fn Wakeups.forget(edit self, edit store: Store, position: u32) {
  @forget_reads(edit store, position)
  home = store.row(@sleepers[position].home)
  if store.owner(home) == position { store.set_owner(home, nowhere) }
  @unfollow(edit store, position)
  @watch_variables(position, 0)
  @arrive(position)
  @sleepers[position].program = none
  _ = @woken.remove(position)
}

inline fn Wakeups.has_ended(self, position: Size) -> Bool { @sleepers[position].program is none }

// Closes the gaps that ended scripts have left. A new script can't just fill one, since that would
// put it ahead of older ones.
pub simd fn Wakeups.compact(edit self, edit store: Store) {
  renumbering = Renumbering.new(@sleepers.size, position => not @has_ended(position))
  renumbering.each_move((from, to) => {
    if from == to and @sleepers[from].target == nowhere { return }
    if from + moves_ahead < @sleepers.size { @fetch(store, from + moves_ahead) }
    @renumber(edit store, renumbering, from, to)
  })

  @sleepers.truncate(renumbering.kept_count)
  @details.truncate(renumbering.kept_count)
  @numbers.renumber(renumbering)
  @audiences.renumber(renumbering)
  @woken.renumber(renumbering)
  @stirred.clear()  // Its frame is over, and some of its members may have ended.
  @stirred.renumber(renumbering)
  @refill_wheel()
}

// How far ahead `compact` asks for the rows that lead to a script.
const moves_ahead = 24

// Moves a script to the position of one that has ended or moved, or else leaves it where it is.
inline fn Wakeups.renumber(
  edit self,
  edit store: Store,
  renumbering: Renumbering,
  from: u32,
  to: u32,
) {
  @sleepers.swap(from, to)
  @lists.renumber(from, to)
  previous = renumbering.of_link(@details[from].previous)
  @details[to] = Detail { ..@details[from], previous }
  edit sleeper = @sleepers[to]
  sleeper.next = renumbering.of_link(sleeper.next)
  if store.owner(store.row(sleeper.home)) == from { store.set_owner(store.row(sleeper.home), to) }

  // For any but a first follower, this writes to the first row what's already there.
  is_first = (sleeper.target != nowhere) & (previous == nowhere)
  store.set_first_follower(
    store.row(sleeper.target) * Int(is_first),
    if is_first { to } else { nowhere },
  )
}
