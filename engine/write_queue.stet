// The game's latest writes to fields, which wait here while their rows are fetched from memory.

pub const capacity = 64

const buckets = 1024

// One field of one object.
pub data Cell { place: u32 = 0, slot: u32 = 0 }

pub data Write { word: Int = 0, cell: Cell = Cell {} }

type Count = Int where 0 <= it <= capacity

pub type WriteQueue {
  queued: [Write; capacity] = [Write {}; capacity],
  pub readonly size: Count = 0,
  // Whether any of the writes is in each bucket, so that a read seldom has to search them.
  is_used: [Bool; buckets] = [false; buckets],
}
  claim every i in 0..@size { @is_used[bucket(@queued[i].cell)] }

// What the last of these writes to a field puts there.
pub spec fn last_word(writes: [Write], cell: Cell) -> Int? {
  last = writes.last() else return none
  if last.cell == cell { last.word } else { last_word(writes[..writes.size - 1], cell) }
}

proof fn last_word_is_found(writes: [Write], cell: Cell) {
  claim last_word(writes, cell)
    == if writes.find_last_where(each => each.cell == cell) is some(at) {
      some(writes[at].word)
    } else {
      none
    }
}

pub fn WriteQueue.new() -> WriteQueue { WriteQueue {} }

inline fn bucket(cell: Cell) -> Size { (cell.slot ^ cell.place) % buckets }

pub inline fn WriteQueue.push(edit self, write: Write) {
  require @size < capacity
  claim @writes() == (old self).writes() + [write]

  @queued[@size] = write
  @size += 1
  @is_used[bucket(write.cell)] = true
}

// Returns the last word that was queued for a field.
pub inline fn WriteQueue.latest(self, cell: Cell) -> Int? {
  claim result == last_word(@writes(), cell)

  proof last_word_is_found(@writes(), cell)
  if not @is_used[bucket(cell)] { return none }
  write = try @writes().last_where(each => each.cell == cell)
  write.word
}

pub inline fn WriteQueue.writes(self) -> [Write] { @queued[..@size] }

pub inline fn WriteQueue.clear(edit self) {
  claim @size == 0

  if @size == capacity {
    @is_used.fill(false)
  } else {
    for write in @queued[..@size] { @is_used[bucket(write.cell)] = false }
  }

  @size = 0
}
