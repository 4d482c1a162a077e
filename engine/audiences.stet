// The readers of each variable that has a mark, as a bit for each position. Thousands of scripts
// may read one variable, and this wakes them 64 at a time.

import ./renumbering { Renumbering }
import ./wake_set { WakeSet, group_size }

// The readers of one variable stay here when they're woken, since most will read it again.
pub type Audiences {
  readers: List<WakeSet> = [],
  // The variables whose readers have all been woken and are still awake, in each 4,096 positions
  // and in all. So a second write doesn't visit the same readers again.
  spent: List<u32> = [],
  all_spent: u32 = 0,
  has_fired: Bool = false,
}

pub fn Audiences.new() -> Audiences { Audiences {} }

// Returns the new variable's bit number, or none if all 32 are taken.
pub fn Audiences.add_variable(edit self) -> Size? {
  if @readers.size == 32 { return none }
  @readers.push(WakeSet.new())
  @readers.size - 1
}

// Makes room for the positions below count.
pub fn Audiences.grow_to(edit self, count: Size) { @spent.grow_to(count.ceil_div(group_size), 0) }

// Notes that a sleeper, which read one set of variables, has gone to sleep on another.
pub inline fn Audiences.watch(edit self, position: u32, before: u32, after: u32) {
  if before != after { @toggle(position, before ^ after) }
  @spent[position / group_size] &= ~after
  @all_spent &= ~after
}

// Notes that any of the readers may have gone back to sleep.
pub inline fn Audiences.renew(edit self) {
  if not @has_fired { return }
  @spent.fill(0)
  (@all_spent, @has_fired) = (0, false)
}

fn Audiences.toggle(edit self, position: u32, variables: u32) {
  var left = variables
  while left != 0 {
    edit readers = @readers[left.trailing_zeros()]
    if position / group_size >= readers.group_count() { readers.grow_to(Int(position) + 1) }
    if not readers.remove(position) { readers.add(position) }
    left &= left - 1
  }
}

// The variable is given as a set of one.
pub inline fn Audiences.fire(edit self, variable: u32, edit woken: WakeSet) {
  if (@all_spent & variable) == 0 { @wake_readers(variable, edit woken) }
}

fn Audiences.wake_readers(edit self, variable: u32, edit woken: WakeSet) {
  (@all_spent, @has_fired) = (@all_spent | variable, true)
  readers = @readers[variable.trailing_zeros()]
  for group, edit spent in @spent.first_items(readers.group_count()) {
    if (spent & variable) == 0 { woken.add_group(readers, group) }
    spent |= variable
  }
}

pub inline fn Audiences.renumber(edit self, renumbering: Renumbering) {
  for edit readers in @readers { readers.renumber(renumbering) }
  @spent.truncate(Int(renumbering.kept_count).ceil_div(group_size))
  @renew()
}
