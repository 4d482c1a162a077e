// Says which objects exist. A slot is reused after its object is deleted, but under a new
// generation, so the deleted object is never mistaken for its successor.

// Generations fit in 31 bits, so that a whole Object fits in a variable's word. A slot that reaches
// the last one is retired, since starting again would revive its old objects.
const last_generation = (1 << 31) - 1

pub type Generation = u32 where it <= last_generation

// A thing in the game, such as a door or a guard.
pub type Object { slot: u32, generation: Generation }

Object is Equal

// Its generation is even, so this object never exists.
pub fn nobody() -> Object { Object { slot: 0, generation: 0 } }

pub fn slot_of(object: Object) -> u32 { object.slot }

pub fn generation_of(object: Object) -> Generation { object.generation }

pub fn object_at(slot: u32, generation: Generation) -> Object { Object { slot, generation } }

pub fn pack(object: Object) -> Int {
  claim result >= 0 and unpack(result) == object

  Int(object.generation) * (1 << 32) + object.slot
}

pub fn unpack(word: Int) -> Object {
  require word >= 0

  Object { slot: u32(word % (1 << 32)), generation: u32(word / (1 << 32)) }
}

// Every write looks at a slot's generation, so it's kept in a byte, which stays in the cache, until
// it reaches `aged`.
const aged: u8 = 254

type Generations { young: List<u8> = [], older: List<u32> = [] }
  claim every slot in 0..@young.size {
    @young[slot] < aged or (@young[slot] == aged and slot < @older.size)
  }

inline fn Generations.get(self, slot: u32) -> u32 {
  if @young[slot] < aged { @young[slot] } else { @older[slot] }
}

inline fn Generations.advance(edit self, slot: u32) {
  claim @young.size == (old self).young.size and @get(slot) == (old self).get(slot) + 1
  claim every other: u32 {
    other == slot or other >= @young.size or @get(other) == (old self).get(other)
  }

  next = @get(slot) + 1
  if next < aged {
    @young[slot] = u8(next)
  } else {
    @older.grow_to(Int(slot) + 1, 0)
    @older[slot] = next
    @young[slot] = aged
  }
}

// A slot's generation goes up by one on each create and each delete, so it's odd while it's in use.
pub type Objects { generations: Generations = Generations {}, vacant: List<u32> = [] }
  claim every slot in @vacant {
    slot < @generations.young.size
      and @generations.get(slot) % 2 == 0
      and @generations.get(slot) < last_generation
  }

  claim every i in 0..@vacant.size {
    every j in 0..i { @vacant[i] != @vacant[j] }
  }

pub fn Objects.new() -> Objects { Objects {} }

pub inline fn Objects.exists(self, object: Object) -> Bool {
  claim if result { object != nobody() and not @was_deleted(object) }

  young = @generations.young
  if object.slot >= young.size or object.generation % 2 == 0 { return false }

  // `aged` is even, so it doesn't match here.
  if young[object.slot] == object.generation { return true }
  young[object.slot] == aged and @generations.older[object.slot] == object.generation
}

// Whether the object's slot has moved on from it.
pub spec fn Objects.was_deleted(self, object: Object) -> Bool {
  object.slot < @generations.young.size and object.generation < @generations.get(object.slot)
}

pub fn Objects.create(edit self) -> Object {
  claim @exists(result) and not (old self).exists(result) and not (old self).was_deleted(result)
  claim every other: Object {
    other == result or @exists(other) == (old self).exists(other)
  }

  claim every other: Object {
    if (old self).was_deleted(other) { @was_deleted(other) }
  }

  slot = @vacant.pop() else {
    @generations.young.push(0)
    u32(@generations.young.size - 1)
  }

  @generations.advance(slot)
  Object { slot, generation: @generations.get(slot) }
}

// Returns whether the object existed.
pub fn Objects.delete(edit self, object: Object) -> Bool {
  claim result == (old self).exists(object) and not @exists(object)
  claim if result { @was_deleted(object) }
  claim every other: Object {
    other == object or @exists(other) == (old self).exists(other)
  }

  claim every other: Object {
    if (old self).was_deleted(other) { @was_deleted(other) }
  }

  if not @exists(object) { return false }
  @generations.advance(object.slot)
  if object.generation < last_generation { @vacant.push(object.slot) }
  true
}
