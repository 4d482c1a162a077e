// The timers that are due soon, as a ring with one spoke for each frame.
//
// A spoke is a chain of small blocks of positions, so the sleepers that are due can be fetched from
// memory side by side. Nothing is taken out of one early: its owner skips the canceled timers.

// A timer fits if it's shorter than this, which is over a minute at 60 frames a second.
pub const spokes = 4096

// This many positions fill a cache line, with the link to the next block.
const block_size = 15
const no_block: u32 = u32.max_value()

pub type Spoke = u16 where it < spokes

type Block { next: u32, sleepers: [u32; block_size] }

// A spoke's newest block, which is the only one that may have room. The count is kept here so that
// adding a timer doesn't wait to read the block.
type Head { block: u32 = no_block, count: u32 = block_size }

pub type Wheel {
  // A game that sets no timers has none of these.
  heads: List<Head> = [],
  blocks: List<Block> = [],
  first_free: u32 = no_block,
  // The number of timers, including canceled ones.
  pub readonly size: Size = 0,
}

pub fn Wheel.new() -> Wheel { Wheel {} }

pub fn spoke_of(frame: Int) -> Spoke { u16(frame & (spokes - 1)) }

// The most blocks that were in use at once.
pub fn Wheel.footprint(self) -> Size { @blocks.size }

pub inline fn Wheel.add(edit self, spoke: Spoke, sleeper: u32) {
  if spoke >= @heads.size or @heads[spoke].count == block_size { @add_block(spoke) }
  edit head = @heads[spoke]
  @blocks[head.block].sleepers[head.count] = sleeper
  head.count += 1
  @size += 1
}

fn Wheel.add_block(edit self, spoke: Spoke) {
  @heads.grow_to(Int(spoke) + 1, Head {})
  if @first_free == no_block {
    @first_free = u32(@blocks.size)
    @blocks.push(Block { next: no_block, sleepers: [0; block_size] })
  }

  block = @first_free
  @first_free = replace(edit @blocks[block].next, @heads[spoke].block)
  @heads[spoke] = Head { block, count: 0 }
}

pub inline fn Wheel.is_clear(self, spoke: Spoke) -> Bool {
  @size == 0 or spoke >= @heads.size or @heads[spoke].block == no_block
}

// Calls each_timer for every timer on a spoke, and empties it.
pub inline fn Wheel.drain(edit self, spoke: Spoke, each_timer: fn(u32)) {
  if @is_clear(spoke) { return }
  var head = replace(edit @heads[spoke], Head {})
  while head.block != no_block {
    edit block = @blocks[head.block]
    for sleeper in block.sleepers[..head.count] { each_timer(sleeper) }
    @size -= head.count
    head = Head { block: replace(edit block.next, replace(edit @first_free, head.block)) }
  }
}

pub fn Wheel.clear(edit self) {
  if @size == 0 { return }
  @heads.fill(Head {})
  @blocks.clear()
  (@first_free, @size) = (no_block, 0)
}
