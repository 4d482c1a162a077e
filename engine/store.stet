// Holds the variables and the objects' fields, each as one word beside the list of its watchers.
// Every change goes through here, so none can miss a sleeper.

import ./objects { Object, Objects, slot_of }
import ./wakeups { Sleep, Wakeups }
import ./watches { WatchList }

// Something that a condition can read. A field is given by its index and then the object's slot.
pub type Read = variable(u32) | field(u32, u32) | existence(u32)

type Cell { word: Int, watchers: WatchList = WatchList.new() }

// One field of every object, by slot.
type Column { initial: Int, cells: List<Cell> }

pub type Store {
  variables: List<Cell> = [],
  columns: List<Column> = [],
  objects: Objects = Objects.new(),
  existence_watchers: List<WatchList> = [],
}

pub fn Store.new() -> Store { Store {} }

inline fn Cell.write(edit self, word: Int, edit wakeups: Wakeups) {
  if word == @word { return }
  @word = word
  wakeups.wake_watchers(edit @watchers)
}

pub fn Store.add_variable(edit self, initial: Int) -> u32 {
  @variables.push(Cell { word: initial })
  u32(@variables.size - 1)
}

pub fn Store.variable(self, index: u32) -> Int { @variables[index].word }

pub inline fn Store.set_variable(edit self, index: u32, word: Int, edit wakeups: Wakeups) {
  @variables[index].write(word, edit wakeups)
}

pub fn Store.add_field(edit self, initial: Int) -> u32 {
  cells = List.filled(@objects.slot_count(), Cell { word: initial })
  @columns.push(Column { initial, cells })
  u32(@columns.size - 1)
}

// Returns none if the object doesn't exist.
pub inline fn Store.field(self, object: Object, index: u32) -> Int? {
  if @objects.exists(object) { @columns[index].cells[slot_of(object)].word } else { none }
}

// Returns whether the object exists.
pub inline fn Store.set_field(
  edit self,
  object: Object,
  index: u32,
  word: Int,
  edit wakeups: Wakeups,
) -> Bool {
  if not @objects.exists(object) { return false }
  @columns[index].cells[slot_of(object)].write(word, edit wakeups)
  true
}

pub fn Store.exists(self, object: Object) -> Bool { @objects.exists(object) }

pub fn Store.create(edit self) -> Object {
  object = @objects.create()
  slots = @objects.slot_count()
  @existence_watchers.grow_to(slots, WatchList.new())
  for edit column in @columns { column.cells.grow_to(slots, Cell { word: column.initial }) }
  object
}

// Wakes everyone who read anything of the object, and leaves its slot ready for the next one.
// Returns whether it existed.
pub fn Store.delete(edit self, object: Object, edit wakeups: Wakeups) -> Bool {
  if not @objects.delete(object) { return false }
  wakeups.wake_watchers(edit @existence_watchers[slot_of(object)])
  for edit column in @columns {
    edit cell = column.cells[slot_of(object)]
    wakeups.wake_watchers(edit cell.watchers)
    cell.word = column.initial
  }

  true
}

// Has the next change to any of these reads wake the sleeper.
pub inline fn Store.watch(
  edit self,
  reads: [Read],
  sleeper: u32,
  edit sleep: Sleep,
  edit wakeups: Wakeups,
) {
  for each in reads {
    edit watchers = match each {
      :variable(index) => @variables[index].watchers
      :field(index, slot) => @columns[index].cells[slot].watchers
      :existence(slot) => @existence_watchers[slot]
    }

    wakeups.watch(edit watchers, sleeper, edit sleep)
  }
}
