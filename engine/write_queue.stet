// The game's latest writes to fields, which wait here while their rows are fetched from memory.

pub const capacity = 64

const buckets = 1024

pub data Write { word: Int = 0, place: u32 = 0, slot: u32 = 0 }

type Count = Int where 0 <= it <= capacity

pub type WriteQueue {
  writes: [Write; capacity] = [Write {}; capacity],
  pub readonly size: Count = 0,
  // Whether any of the writes is in each bucket, so that a read seldom has to search them.
  is_used: [Bool; buckets] = [false; buckets],
}

pub fn WriteQueue.new() -> WriteQueue { WriteQueue {} }

inline fn bucket(place: u32, slot: u32) -> Size { (Int(slot) * 9 + Int(place)) % buckets }

pub inline fn WriteQueue.push(edit self, write: Write) {
  require @size < capacity

  @writes[@size] = write
  @size += 1
  @is_used[bucket(write.place, write.slot)] = true
}

// Returns the last word that was queued for a field.
pub inline fn WriteQueue.latest(self, place: u32, slot: u32) -> Int? {
  if not @is_used[bucket(place, slot)] { return none }
  write = try @writes[..@size].last_where(each => each.slot == slot and each.place == place)
  write.word
}

pub inline fn WriteQueue.get(self, index: Size) -> Write { @writes[index] }

pub inline fn WriteQueue.clear(edit self) {
  @size = 0
  @is_used.fill(false)
}
