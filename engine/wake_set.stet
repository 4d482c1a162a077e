// The scripts that are owed a turn, as a set of their positions in the running order.
//
// It's a bit set with a second level that says which words have any bits, so a search passes over
// 4,096 sleepers at a time, and the members come out in order with no sorting.

pub type WakeSet {
  words: List<u64>,
  // Bit n is set exactly when words[n] isn't 0.
  summary: List<u64>,
  pub readonly size: Size = 0,
}

pub fn WakeSet.new() -> WakeSet { WakeSet { words: [0], summary: [0] } }

fn bit(position: Size) -> u64 { u64(1) << (position % 64) }

// Returns a word without the bits that stand for earlier positions.
fn bits_from(word: u64, position: Size) -> u64 { word & ~(bit(position) - 1) }

// Makes room for the positions below count.
pub fn WakeSet.grow_to(edit self, count: Size) {
  @words.grow_to(count.ceil_div(64), 0)
  @summary.grow_to(count.ceil_div(4096), 0)
}

pub inline fn WakeSet.has(self, position: Size) -> Bool {
  (@words[position / 64] & bit(position)) != 0
}

pub inline fn WakeSet.add(edit self, position: Size) { @add_if(position, true) }

// This takes no branch. If the condition is false, the position can be any number.
pub inline fn WakeSet.add_if(edit self, position: Size, condition: Bool) {
  at = if condition { position } else { 0 }
  added = u64(condition) << (at % 64)
  edit word = @words[at / 64]
  @size += Int((added & ~word) != 0)
  word |= added
  @summary[at / 4096] |= u64(condition) << (at / 64 % 64)
}

// Adds the members of up to 64 words, the first of which is for the position 4096 * group.
pub fn WakeSet.add_group(edit self, group: Size, words: [u64]) {
  require words.size <= 64

  var used: u64 = 0, added = 0
  for index, edit word in @words[group * 64..group * 64 + words.size] {
    added += (words[index] & ~word).count_ones()
    word |= words[index]
    used |= u64(word != 0) << index
  }

  @summary[group] |= used
  @size += added
}

// Returns whether the position was in the set.
pub inline fn WakeSet.remove(edit self, position: Size) -> Bool {
  edit word = @words[position / 64]
  if (word & bit(position)) == 0 { return false }
  word &= ~bit(position)
  if word == 0 { @summary[position / 4096] &= ~bit(position / 64) }
  @size -= 1
  true
}

// Returns the lowest member that's at or after start.
pub inline fn WakeSet.first_from(self, start: Size) -> Size? {
  if @size == 0 { return none }
  near = bits_from(try @words.get(start / 64), start)
  if near != 0 { return start / 64 * 64 + near.trailing_zeros() }

  index = try @first_used_word(start / 64 + 1)
  index * 64 + @words[index].trailing_zeros()
}

fn WakeSet.first_used_word(self, start: Size) -> Size? {
  for group in start / 64..@summary.size {
    used = if group == start / 64 { bits_from(@summary[group], start) } else { @summary[group] }
    if used != 0 { return group * 64 + used.trailing_zeros() }
  }

  none
}

// The number of groups of 4,096 positions that there's room for.
pub fn WakeSet.group_count(self) -> Size { @summary.size }

// Adds the members in one group to a list, in order.
pub inline fn WakeSet.list_group(self, group: Size, edit members: List<u32>) {
  var used = @summary[group]
  while used != 0 {
    index = group * 64 + used.trailing_zeros()
    var word = @words[index]
    while word != 0 {
      members.push(u32(index * 64 + word.trailing_zeros()))
      word &= word - 1
    }

    used &= used - 1
  }
}

pub fn WakeSet.clear(edit self) {
  for group, edit used in @summary {
    while used != 0 {
      @words[group * 64 + used.trailing_zeros()] = 0
      used &= used - 1
    }
  }

  @size = 0
}
