// Watches objects' fields through the marks in their rows.
//
// The first of an object's scripts to wait becomes its owner, and keeps its marks in the row. A
// script that reads another object, its target, is linked among that object's followers. It stays
// linked from one wait to the next, so checking it again usually moves nothing.

part of wakeups

// Changes wait in a batch of this size, so that their sleepers can be fetched side by side.
const batch_size = 256

type ChangeCount = Int where 0 <= it <= batch_size

// A change may pass over about this many followers without waking them. Any more are moved to the
// lists, so that a crowd which watches one field doesn't slow the writes to another.
const longest_walk = 16

// The next follower to visit, the fields that changed, and those of them that nobody so far has
// read.
type Walk { at: u32 = 0, fields: u16 = 0, unread: u16 = 0 }

// Makes the store's queued writes, and notes those that may be watched.
pub simd fn Wakeups.flush(edit self, edit store: Store) {
  @change_count += store.flush(edit @changes[@change_count..@change_count + write_queue.capacity])
  @make_room(edit store)
}

pub inline fn Wakeups.note_change(edit self, edit store: Store, place: u32, slot: u32) {
  @changes[@change_count] = Cell { place, slot }
  @change_count += 1
  @make_room(edit store)
}

inline fn Wakeups.make_room(edit self, edit store: Store) {
  if @change_count > batch_size - write_queue.capacity { @apply_changes(edit store) }
}

// Wakes the watchers of all the changes so far. This has to come before any script runs or sleeps.
pub inline fn Wakeups.settle(edit self, edit store: Store) {
  if store.has_queued() { @flush(edit store) }
  if @change_count > 0 { @apply_changes(edit store) }
}

simd fn Wakeups.apply_changes(edit self, edit store: Store) {
  var walk_count: Size = 0
  for index in 0..@change_count {
    change = @changes[index]
    row = store.row(change.slot)
    (watched, owner, first) = (store.marks(row), store.owner(row), store.first_follower(row))
    var changed = store.place(change.place).marks & (marks.own | marks.target)
    if change.place == existence {
      changed = marks.own | marks.target | marks.listed
      store.set_owner(row, nowhere)

      // The followers stay linked to the slot, and may find its next object there.
      store.clear_marks(row, marks.own | marks.listed)
    }

    @woken.add_if(owner, (watched & changed & marks.own) != 0)
    fields = marks.target_half(watched & changed & marks.target)
    if (fields != 0) & (first == nowhere) { store.clear_marks(row, marks.target) }
    @walks[walk_count] = Walk { at: first, fields, unread: fields }
    walk_count += Int((fields != 0) & (first != nowhere))
    @sleepers.prefetch(first)
    if (watched & marks.listed) != 0 { @wake_listed(store, change) }
  }

  @change_count = 0
  @wake_followers(edit store, walk_count)
}

fn Wakeups.wake_listed(edit self, store: Store, change: Cell) {
  @wake_watchers(change.place, change.slot)
  if change.place != existence { return }
  for field in store.fields { @wake_watchers(field, change.slot) }
}

// Takes one step of every walk in each round, so that their cache misses overlap.
inline fn Wakeups.wake_followers(edit self, edit store: Store, walk_count: Size) {
  var count = walk_count
  for _ in 0..longest_walk {
    if count == 0 { return }
    var kept: Size = 0
    for index in 0..count {
      walk = @walks[index]
      follower = @sleepers[walk.at]
      @woken.add_if(walk.at, (follower.fields & walk.fields) != 0)
      unread = walk.unread & ~follower.fields
      if (unread != 0) & (follower.next == nowhere) {
        store.clear_marks(store.row(follower.target), u64(unread) << 16)
      }

      @walks[kept] = Walk { at: follower.next, fields: walk.fields, unread }
      kept += Int(follower.next != nowhere)
      @sleepers.prefetch(follower.next)
    }

    count = kept
  }

  if count > 0 { @wake_crowds(edit store, count) }
}

// Finishes the long walks. Those through one crowd have all reached the same follower, and go on as
// one.
fn Wakeups.wake_crowds(edit self, edit store: Store, walk_count: Size) {
  var crowds = Map<u32, u16>()
  for walk in @walks[..walk_count] { crowds.get_or_insert(walk.at, 0) |= walk.fields }
  for first, fields in crowds {
    var at = first, wasted = 0
    while at != nowhere {
      woken_before = @woken.size
      @woken.add_if(at, (@sleepers[at].fields & fields) != 0)
      wasted += Int(@woken.size == woken_before)
      at = @sleepers[at].next
    }

    if wasted > longest_walk { @disperse(edit store, first) }
  }
}

// Unlinks a follower and all those after it. The ones that stay asleep are moved to the lists.
fn Wakeups.disperse(edit self, edit store: Store, first: u32) {
  var at = first
  while at != nowhere {
    (fields, target, next) = (@sleepers[at].fields, @sleepers[at].target, @sleepers[at].next)
    @unfollow(edit store, at)
    @sleepers[at].fields &= is_listed
    for bit in 0..@marked_fields.size {
      if (fields & (u16(1) << bit)) != 0 and not @woken.has(at) {
        @list_field(edit store, @marked_fields[bit], target, at)
        @sleepers[at].fields = is_listed
      }
    }

    at = next
  }
}

fn Wakeups.list_field(edit self, edit store: Store, place: u32, slot: u32, position: u32) {
  @lists.watch(place, slot, position)
  store.add_marks(store.row(slot), marks.listed)
}

// Returns a field's marks, which are `listed` if the bits ran out before it was first waited for.
inline fn Wakeups.mark_field(edit self, edit store: Store, place: u32) -> Marks {
  proved require not store.has_variable(place)

  if store.place(place).marks == marks.listed and @marked_fields.size < marks.field_bits {
    store.mark_place(place, marks.of_field(@marked_fields.size))
    @marked_fields.push(place)
  }

  store.place(place).marks
}

// Links a sleeper among an object's followers, in place of any other's.
fn Wakeups.follow(edit self, edit store: Store, position: u32, target: u32) {
  @unfollow(edit store, position)
  next = store.first_follower(store.row(target))
  store.set_first_follower(store.row(target), position)
  if next != nowhere { @details[next].previous = position }
  edit sleeper = @sleepers[position]
  (sleeper.target, sleeper.next) = (target, next)
}

inline fn Wakeups.unfollow(edit self, edit store: Store, position: u32) {
  target = replace(edit @sleepers[position].target, nowhere)
  if target == nowhere { return }
  next = replace(edit @sleepers[position].next, nowhere)
  previous = replace(edit @details[position].previous, nowhere)
  if next != nowhere { @details[next].previous = previous }
  if previous == nowhere {
    store.set_first_follower(store.row(target), next)
  } else {
    @sleepers[previous].next = next
  }
}
