// The scripts that are owed a turn, as a set of their positions in the running order.
//
// It's a bit set with a second level that says which words have any bits, so a search passes over
// 4,096 sleepers at a time, and the members come out in order with no sorting.

import masks
import ./renumbering { Renumbering }

// How far `list_group` may write beyond the members.
pub const spare = 3

pub type WakeSet {
  words: List<u64>,
  // Bit n is set exactly when words[n] isn't 0.
  summary: List<u64>,
  pub readonly size: Size = 0,
}

pub fn WakeSet.new() -> WakeSet { WakeSet { words: List.filled(64, 0), summary: [0] } }

fn bit(position: Size) -> u64 { u64(1) << (position % 64) }

// Returns a word without the bits that stand for earlier positions.
fn bits_from(word: u64, position: Size) -> u64 { word & ~(bit(position) - 1) }

// Makes room for the positions below count, in whole groups of 4,096.
pub fn WakeSet.grow_to(edit self, count: Size) {
  @words.grow_to(count.ceil_div(4096) * 64, 0)
  @summary.grow_to(count.ceil_div(4096), 0)
}

pub inline fn WakeSet.has(self, position: Size) -> Bool {
  (@words[position / 64] & bit(position)) != 0
}

pub inline fn WakeSet.add(edit self, position: Size) { @add_if(position, true) }

// This takes no branch. If the condition is false, the position can be any number.
pub inline fn WakeSet.add_if(edit self, position: Size, condition: Bool) {
  at = if condition { position } else { 0 }
  added = u64(condition) << (at % 64)
  edit word = @words[at / 64]
  @size += Int((added & ~word) != 0)
  word |= added
  @summary[at / 4096] |= u64(condition) << (at / 64 % 64)
}

// Adds another set's members in one group.
pub inline fn WakeSet.add_group(edit self, other: WakeSet, group: Size) {
  var used = other.summary[group], added = 0
  @summary[group] |= used
  while used != 0 {
    index = group * 64 + used.trailing_zeros()
    added += (other.words[index] & ~@words[index]).count_ones()
    @words[index] |= other.words[index]
    used &= used - 1
  }

  @size += added
}

// Returns whether the position was in the set.
pub inline fn WakeSet.remove(edit self, position: Size) -> Bool {
  edit word = @words[position / 64]
  if (word & bit(position)) == 0 { return false }
  word &= ~bit(position)
  if word == 0 { @summary[position / 4096] &= ~bit(position / 64) }
  @size -= 1
  true
}

// Returns the lowest member that's at or after start.
pub inline fn WakeSet.first_from(self, start: Size) -> Size? {
  if @size == 0 { return none }
  near = bits_from(try @words.get(start / 64), start)
  if near != 0 { return start / 64 * 64 + near.trailing_zeros() }

  index = try @first_used_word(start / 64 + 1)
  index * 64 + @words[index].trailing_zeros()
}

fn WakeSet.first_used_word(self, start: Size) -> Size? {
  for group in start / 64..@summary.size {
    used = if group == start / 64 { bits_from(@summary[group], start) } else { @summary[group] }
    if used != 0 { return group * 64 + used.trailing_zeros() }
  }

  none
}

// The number of groups of 4,096 positions that there's room for.
pub fn WakeSet.group_count(self) -> Size { @summary.size }

// Writes one group's members in order, starting at `count`, and returns the count after them. There
// has to be room for `spare` more, which are left with any values.
pub inline fn WakeSet.list_group(self, group: Size, edit members: [u32], count: Size) -> Size {
  var used = @summary[group], end = count
  while used != 0 {
    index = group * 64 + used.trailing_zeros()
    var word = @words[index], at = end
    end += word.count_ones()

    // Most words have fewer members than this, so the loop's branch is easy to predict.
    loop {
      for edit member in members[at..at + spare] {
        member = u32(index * 64 + word.trailing_zeros())
        word = masks.clear_first_set_bit(word)
      }

      at += spare
      if word == 0 { break }
    }

    used &= used - 1
  }

  end
}

pub fn WakeSet.clear(edit self) {
  for group, edit used in @summary {
    while used != 0 {
      @words[group * 64 + used.trailing_zeros()] = 0
      used &= used - 1
    }
  }

  @size = 0
}

// Every member has to be kept.
pub inline fn WakeSet.renumber(edit self, renumbering: Renumbering) {
  if @size == 0 { return }
  @summary.fill(0)
  for index in renumbering.settled_words()..@words.size {
    // Members only move down, so none lands in a word that's still to be read.
    var left = replace(edit @words[index], 0)
    while left != 0 {
      position = renumbering.of(u32(index * 64 + left.trailing_zeros()))
      @words[position / 64] |= bit(position)
      left &= left - 1
    }
  }

  for index, word in @words { @summary[index / 64] |= u64(word != 0) << (index % 64) }
}
