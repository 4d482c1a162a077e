// The readers of each variable that has a mark, as a bit for each position. Thousands of scripts
// may read one variable, and this wakes them 64 at a time.

import ./wake_set { WakeSet }

// The readers of one variable stay here when they're woken, since most will read it again.
pub type Audiences {
  readers: List<List<u64>> = [],
  // The variables that someone has gone to sleep on since they last changed, in each 4,096
  // positions and in all. So a second write doesn't visit the same readers again.
  armed: List<u32> = [],
  any_armed: u32 = 0,
}

pub fn Audiences.new() -> Audiences { Audiences {} }

// Returns the new variable's bit number, or none if all 32 are taken.
pub fn Audiences.add_variable(edit self) -> Size? {
  if @readers.size == 32 { return none }
  @readers.push([])
  @readers.size - 1
}

// Makes room for the positions below count.
pub fn Audiences.grow_to(edit self, count: Size) { @armed.grow_to(count.ceil_div(4096), 0) }

// Changes the variables that a sleeper reads from one set to another.
pub inline fn Audiences.watch(edit self, position: u32, before: u32, after: u32) {
  if before != after { @toggle(position, before ^ after) }
  @armed[position / 4096] |= after
  @any_armed |= after
}

fn Audiences.toggle(edit self, position: u32, variables: u32) {
  var left = variables
  while left != 0 {
    edit words = @readers[left.trailing_zeros()]
    words.grow_to(position / 64 + 1, 0)
    words[position / 64] ^= u64(1) << (position % 64)
    left &= left - 1
  }
}

// The variable is given as a set of one.
pub inline fn Audiences.fire(edit self, variable: u32, edit woken: WakeSet) {
  if (@any_armed & variable) != 0 { @wake_readers(variable, edit woken) }
}

fn Audiences.wake_readers(edit self, variable: u32, edit woken: WakeSet) {
  @any_armed &= ~variable
  words = @readers[variable.trailing_zeros()]
  for group, edit armed in @armed {
    if (armed & variable) == 0 { continue }
    armed &= ~variable
    woken.add_group(group, words[group * 64..].first_items(64))
  }
}
