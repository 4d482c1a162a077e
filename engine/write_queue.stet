// The game's latest writes to fields, which wait here while their rows are fetched from memory.

pub const capacity = 64

const buckets = 1024

// One field of one object.
pub data Cell { place: u32 = 0, slot: u32 = 0 }

pub data Write { word: Int = 0, cell: Cell = Cell {} }

type Count = Int where 0 <= it <= capacity

pub type WriteQueue {
  queued: [Write; capacity] = [Write {}; capacity],
  pub readonly size: Count = 0,
  // Whether any of the writes is in each bucket, so that a read seldom has to search them.
  is_used: [Bool; buckets] = [false; buckets],
}

pub fn WriteQueue.new() -> WriteQueue { WriteQueue {} }

inline fn bucket(cell: Cell) -> Size { (cell.slot ^ cell.place) % buckets }

pub inline fn WriteQueue.push(edit self, write: Write) {
  require @size < capacity

  @queued[@size] = write
  @size += 1
  @is_used[bucket(write.cell)] = true
}

// Returns the last word that was queued for a field.
pub inline fn WriteQueue.latest(self, cell: Cell) -> Int? {
  if not @is_used[bucket(cell)] { return none }
  write = try @writes().last_where(each => each.cell == cell)
  write.word
}

pub inline fn WriteQueue.writes(self) -> [Write] { @queued[..@size] }

pub inline fn WriteQueue.clear(edit self) {
  if @size == capacity {
    @is_used.fill(false)
  } else {
    for write in @queued[..@size] { @is_used[bucket(write.cell)] = false }
  }

  @size = 0
}
