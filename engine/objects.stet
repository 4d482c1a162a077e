// Says which objects exist. A slot is reused after its object is deleted, but under a new
// generation, so the deleted object is never mistaken for its successor.

// Generations fit in 31 bits, so that a whole Object fits in a variable's word. A slot that reaches
// the last one is retired, since starting again would revive its old objects.
const last_generation = (1 << 31) - 1

type Generation = u32 where it <= last_generation

// A thing in the game, such as a door or a guard.
pub type Object { slot: u32, generation: Generation }

Object is Equal

// Slots start at generation 1, so this object never exists.
pub fn nobody() -> Object { Object { slot: 0, generation: 0 } }

pub fn slot_of(object: Object) -> u32 { object.slot }

pub fn pack(object: Object) -> Int { Int(object.generation) * (1 << 32) + object.slot }

pub fn unpack(word: Int) -> Object {
  require word >= 0

  Object { slot: u32(word % (1 << 32)), generation: u32(word / (1 << 32)) }
}

// A vacant slot has the generation that its next object will get.
pub type Objects { generations: List<Generation> = [], vacant: List<u32> = [] }

pub fn Objects.new() -> Objects { Objects {} }

pub fn Objects.slot_count(self) -> Size { @generations.size }

pub fn Objects.exists(self, object: Object) -> Bool {
  object.slot < @generations.size and @generations[object.slot] == object.generation
}

pub fn Objects.create(edit self) -> Object {
  slot = @vacant.pop() else {
    @generations.push(1)
    u32(@generations.size - 1)
  }

  Object { slot, generation: @generations[slot] }
}

// Returns whether the object existed.
pub fn Objects.delete(edit self, object: Object) -> Bool {
  if not @exists(object) { return false }
  @generations[object.slot] += 1
  if @generations[object.slot] < last_generation { @vacant.push(object.slot) }
  true
}
