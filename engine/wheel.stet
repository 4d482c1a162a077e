// The timers that are due soon, as a ring with one spoke for each frame.
//
// A spoke is a chain of small blocks of positions, so the sleepers that are due can be fetched from
// memory side by side. Nothing is taken out of one early: its owner skips the canceled timers.

// A timer fits if it's shorter than this, which is over a minute at 60 frames a second.
pub const spokes = 4096

// This many positions fill a cache line, with the rest of their block.
const block_size = 14
const no_block: u32 = u32.max_value()

pub type Spoke = u16 where it < spokes

type Block { next: u32, count: u32, sleepers: [u32; block_size] }

pub type Wheel {
  // The newest block of each spoke. A game that sets no timers has none.
  heads: List<u32> = [],
  blocks: List<Block> = [],
  first_free: u32 = no_block,
  // The number of timers, including canceled ones.
  pub readonly size: Size = 0,
}

pub fn Wheel.new() -> Wheel { Wheel {} }

pub fn spoke_of(frame: Int) -> Spoke { u16(frame & (spokes - 1)) }

// The most blocks that were in use at once.
pub fn Wheel.footprint(self) -> Size { @blocks.size }

pub inline fn Wheel.add(edit self, spoke: Spoke, sleeper: u32) {
  if spoke >= @heads.size
      or @heads[spoke] == no_block
      or @blocks[@heads[spoke]].count == block_size {
    @add_block(spoke)
  }

  edit block = @blocks[@heads[spoke]]
  block.sleepers[block.count] = sleeper
  block.count += 1
  @size += 1
}

fn Wheel.add_block(edit self, spoke: Spoke) {
  @heads.grow_to(Int(spoke) + 1, no_block)
  block = Block { next: @heads[spoke], count: 0, sleepers: [0; block_size] }
  if @first_free == no_block {
    @heads[spoke] = u32(@blocks.size)
    @blocks.push(block)
  } else {
    @heads[spoke] = @first_free
    @first_free = replace(edit @blocks[@first_free], block).next
  }
}

// Calls each_timer for every timer on a spoke, and empties it.
pub inline fn Wheel.drain(edit self, spoke: Spoke, each_timer: fn(u32)) {
  if spoke >= @heads.size { return }
  while @heads[spoke] != no_block {
    index = @heads[spoke]
    edit block = @blocks[index]
    for sleeper in block.sleepers[..block.count] { each_timer(sleeper) }
    @size -= block.count
    @heads[spoke] = replace(edit block.next, replace(edit @first_free, index))
  }
}

pub fn Wheel.clear(edit self) {
  if @size == 0 { return }
  @heads.fill(no_block)
  @blocks.clear()
  (@first_free, @size) = (no_block, 0)
}
