// What each of the set's tricks does to the bits of a word.

part of wake_set

proof fn adds_bit(word: u64, k: Int, is_added: Bool) {
  require 0 <= k < 64

  spec added = u64(is_added) << k
  claim every j in 0..64 {
    has_bit(word | added, j) == (has_bit(word, j) or (is_added and j == k))
  }

  claim ((word | added) != 0) == (word != 0 or is_added)
  claim (word | added).count_ones() == word.count_ones() + Int((added & ~word) != 0) by {
    joins(word, added)
    prove (u64(1) << k).count_ones() == 1
  }
}

proof fn joins(word: u64, other: u64) {
  claim every j in 0..64 {
    has_bit(word | other, j) == (has_bit(word, j) or has_bit(other, j))
  }

  claim (word | other).count_ones() == word.count_ones() + (other & ~word).count_ones()
}

proof fn drops_lowest(word: u64) {
  require word != 0

  spec lowest = word.trailing_zeros()
  claim 0 <= lowest < 64 and has_bit(word, lowest)
  claim every j in 0..64 {
    has_bit(word & (word - 1), j) == (has_bit(word, j) and j != lowest)
  }

  claim every j in 0..64 {
    if has_bit(word, j) { lowest <= j }
  }
}

proof fn finds_from(word: u64, k: Int) {
  require 0 <= k < 64

  spec near = word & ~((u64(1) << k) - 1)
  claim if near != 0 {
    k <= near.trailing_zeros() < 64 and has_bit(word, near.trailing_zeros())
  }

  claim every j in 0..64 {
    if j >= k and has_bit(word, j) { near != 0 and near.trailing_zeros() <= j }
  }
}

proof fn has_members(words: [u64]) {
  claim if members_in(words) == 0 {
    every word in words { word == 0 }
  }
}
