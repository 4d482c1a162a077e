// The scripts that are owed a turn, as a set of their positions in the running order.
//
// It's a bit set with a second level that says which words have any bits, so a search passes over
// 4,096 sleepers at a time, and the members come out in order with no sorting.

part proofs/bits

import masks
import ./renumbering { Renumbering }

// A group is the positions that one word of the summary covers.
pub const group_size = 64 * 64

// How far `list_group` may write beyond the members.
pub const spare = 3

pub type WakeSet { words: List<u64>, summary: List<u64>, pub readonly size: Size = 0 }
  // Bit n of the summary is set exactly when words[n] isn't 0.
  claim @words.size == 64 * @summary.size
  claim every n in 0..@words.size { has_bit(@summary[n / 64], n % 64) == (@words[n] != 0) }
  claim @size == members_in(@words)

spec fn members_in(words: [u64]) -> Int { words.sum(word => word.count_ones()) }

pub spec fn WakeSet.holds(self, position: Int) -> Bool {
  0 <= position < 64 * @words.size and has_bit(@words[position / 64], position % 64)
}

pub fn WakeSet.new() -> WakeSet { WakeSet { words: List.filled(64, 0), summary: [0] } }

fn bit(position: Size) -> u64 { u64(1) << (position % 64) }

// Returns a word without the bits that stand for earlier positions.
fn bits_from(word: u64, position: Size) -> u64 { word & ~(bit(position) - 1) }

// Makes room for the positions below count, in whole groups.
pub fn WakeSet.grow_to(edit self, count: Size) {
  claim every position: Size { @holds(position) == (old self).holds(position) }

  @words.grow_to(count.ceil_div(group_size) * 64, 0)
  @summary.grow_to(count.ceil_div(group_size), 0)
}

pub inline fn WakeSet.has(self, position: Size) -> Bool {
  claim result == @holds(position)

  (@words[position / 64] & bit(position)) != 0
}

pub inline fn WakeSet.add(edit self, position: Size) { @add_if(position, true) }

// This takes no branch. If the condition is false, the position can be any number.
pub inline fn WakeSet.add_if(edit self, position: Size, condition: Bool) {
  claim every other: Size {
    @holds(other) == ((old self).holds(other) or (condition and other == position))
  }

  at = if condition { position } else { 0 }
  added = u64(condition) << (at % 64)
  proof if at / 64 < @words.size { adds_bit(@words[at / 64], at % 64, condition) }

  edit word = @words[at / 64]
  @size += Int((added & ~word) != 0)
  word |= added
  @summary[at / group_size] |= u64(condition) << (at / 64 % 64)
}

// Adds another set's members in one group.
pub inline fn WakeSet.add_group(edit self, other: WakeSet, group: Size) {
  claim every position: Size {
    @holds(position)
      == ((old self).holds(position) or (position / group_size == group and other.holds(position)))
  }

  spec before = @words
  var used = other.summary[group], added = 0
  @summary[group] |= used
  while used != 0 {
    invariant @words.size == before.size and added >= 0 and members_in(@words) == @size + added
    invariant every n in 0..@words.size {
      @words[n]
        == if n / 64 == group and not has_bit(used, n % 64) {
          before[n] | other.words[n]
        } else {
          before[n]
        }
    }

    index = group * 64 + used.trailing_zeros()
    proof drops_lowest(used)
    added += (other.words[index] & ~@words[index]).count_ones()
    @words[index] |= other.words[index]
    used &= used - 1
  }

  @size += added
}

// Returns whether the position was in the set.
pub inline fn WakeSet.remove(edit self, position: Size) -> Bool {
  claim result == (old self).holds(position)
  claim every other: Size {
    @holds(other) == ((old self).holds(other) and other != position)
  }

  edit word = @words[position / 64]
  if (word & bit(position)) == 0 { return false }
  word &= ~bit(position)
  if word == 0 { @summary[position / group_size] &= ~bit(position / 64) }
  @size -= 1
  true
}

// Returns the lowest member that's at or after start.
pub inline fn WakeSet.first_from(self, start: Size) -> Size? {
  claim if result is some(found) { found >= start and @holds(found) }
  claim every position: Size {
    if position >= start and @holds(position) { result is some(found) and found <= position }
  }

  proof {
    has_members(@words)
    if start / 64 < @words.size { finds_from(@words[start / 64], start % 64) }
  }

  if @size == 0 { return none }
  near = bits_from(try @words.get(start / 64), start)
  if near != 0 { return start / 64 * 64 + near.trailing_zeros() }

  index = try @first_used_word(start / 64 + 1)
  index * 64 + @words[index].trailing_zeros()
}

fn WakeSet.first_used_word(self, start: Size) -> Size? {
  claim if result is some(found) { start <= found < @words.size and @words[found] != 0 }
  claim every n in start..(result else @words.size) { @words[n] == 0 }

  for group in start / 64..@summary.size {
    invariant every n in start..min(64 * group, @words.size) { @words[n] == 0 }

    proof finds_from(@summary[group], if group == start / 64 { start % 64 } else { 0 })
    used = if group == start / 64 { bits_from(@summary[group], start) } else { @summary[group] }
    if used != 0 { return group * 64 + used.trailing_zeros() }
  }

  none
}

// The number of groups that there's room for.
pub fn WakeSet.group_count(self) -> Size { @summary.size }

// Writes one group's members in order, starting at `count`, and returns the count after them. There
// has to be room for `spare` more, which are left with any values.
pub inline fn WakeSet.list_group(self, group: Size, edit members: [u32], count: Size) -> Size {
  var used = @summary[group], end = count
  while used != 0 {
    index = group * 64 + used.trailing_zeros()
    var word = @words[index], at = end
    end += word.count_ones()

    // Most words have fewer members than this, so the loop's branch is easy to predict.
    loop {
      for edit member in members[at..at + spare] {
        member = u32(index * 64 + word.trailing_zeros())
        word = masks.clear_first_set_bit(word)
      }

      at += spare
      if word == 0 { break }
    }

    used &= used - 1
  }

  end
}

pub fn WakeSet.clear(edit self) {
  claim every position: Size { not @holds(position) }

  proof zero_has_no_bits()
  for group, edit used in @summary {
    invariant every n in 0..@words.size { @words[n] == 0 or has_bit(@summary[n / 64], n % 64) }
    invariant every k in 0..group { @summary[k] == 0 }

    while used != 0 {
      invariant every n in 0..@words.size {
        @words[n] == 0 or has_bit(if n / 64 == group { used } else { @summary[n / 64] }, n % 64)
      }

      proof drops_lowest(used)
      @words[group * 64 + used.trailing_zeros()] = 0
      used &= used - 1
    }
  }

  @size = 0
}

// Every member has to be kept. This leaves only the groups that the kept positions need, so that a
// crowd which has gone slows nothing.
pub inline fn WakeSet.renumber(edit self, renumbering: Renumbering) {
  groups = max(Int(renumbering.kept_count).ceil_div(group_size), 1)
  if @size == 0 and @summary.size <= groups { return }
  for index in renumbering.settled_words()..@words.size {
    // Members only move down, so none lands in a word that's still to be read.
    var left = replace(edit @words[index], 0)
    while left != 0 {
      position = renumbering.of(u32(index * 64 + left.trailing_zeros()))
      @words[position / 64] |= bit(position)
      left &= left - 1
    }
  }

  @words.truncate(64 * groups)
  @summary.truncate(groups)
  @summary.fill(0)
  @size = 0
  proof zero_has_no_bits()
  for index, word in @words {
    invariant @size == members_in(@words[..index]) and @words.size == 64 * @summary.size
    invariant every n in 0..@words.size {
      has_bit(@summary[n / 64], n % 64) == (n < index and @words[n] != 0)
    }

    proof adds_bit(@summary[index / 64], index % 64, word != 0)
    @summary[index / 64] |= u64(word != 0) << (index % 64)
    @size += word.count_ones()
  }
}
