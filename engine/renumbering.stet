// Says where each script goes when the gaps between them are closed. It's small enough to stay in
// the cache, so each link can be mended without visiting what it leads to.

import ./store { nowhere }

// A bit for each of 64 positions that's kept, and the number that are kept before them.
type Stretch { kept: u64, before: u32 }

pub type Renumbering { stretches: List<Stretch>, pub readonly kept_count: u32 }

pub inline fn Renumbering.new(count: Size, is_kept: fn(Size) -> Bool) -> Renumbering {
  var kept_count: u32 = 0
  stretches = List.filled_by(count.ceil_div(64), index => {
    var kept: u64 = 0
    for bit in 0..min(64, count - index * 64) { kept |= u64(is_kept(index * 64 + bit)) << bit }
    Stretch { kept, before: replace(edit kept_count, kept_count + u32(kept.count_ones())) }
  })

  Renumbering { stretches, kept_count }
}

// The number of whole words of 64 positions, from the start, in which nothing moves.
pub fn Renumbering.settled_words(self) -> Size {
  @stretches.find_where(stretch => stretch.kept != u64.max_value()) else @stretches.size
}

// The new position of one that's kept.
pub inline fn Renumbering.of(self, position: u32) -> u32 {
  stretch = @stretches[position / 64]
  stretch.before + u32((stretch.kept & ((u64(1) << (position % 64)) - 1)).count_ones())
}

// The same for a link, which may lead nowhere. This takes no branch.
pub inline fn Renumbering.of_link(self, link: u32) -> u32 {
  is_linked = u32(link != nowhere)
  @of(link * is_linked) | (nowhere * (1 - is_linked))
}

// Calls `visit` in order with the old and the new position of each one that's kept.
pub inline fn Renumbering.each_move(self, visit: fn(u32, u32)) {
  var to: u32 = 0
  for index, stretch in @stretches {
    var left = stretch.kept
    while left != 0 {
      visit(u32(index * 64 + left.trailing_zeros()), to)
      to += 1
      left &= left - 1
    }
  }
}
