// Holds the variables and the objects' fields.
//
// A big game spends its time waiting for memory, so an object's fields share one short row of
// bytes. Each field takes only as many bytes as the largest value that it has held, and all the
// rows are spread out when a larger one comes, which is at most seven times for each field.

import ./marks { Marks }
import ./objects { Object, Objects, slot_of }
import ./write_queue { Cell, Write, WriteQueue }

// A row starts with three u32s for wakeups.stet, which a write then finds in the same cache line.
// A value is read as the top bytes of an eight-byte window, which may reach back into those.
const owner_at = 0
const follower_at = 4
const marks_at = 8
const header_size = 12

// A row couldn't reach this size without over a hundred million fields.
type RowSize = Int where header_size <= it < 1 << 30

// Where a row starts.
pub type Row = Int where 0 <= it < 1 << 62

// No script's position, or no object's slot.
pub const nowhere: u32 = u32.max_value()

// The number of bits in a window that lie below its value.
type Shift = u8 where it < 64

// Where a variable or a field is kept.
pub data Place {
  // A variable's value.
  word: Int = 0,
  // Where a field's window starts in each row. Any other place's has the top byte of the marks.
  offset: u32 = header_size - 8,
  shift: Shift = 56,
  marks: Marks = marks.listed,
  is_variable: Bool = false,
}

// The place that's read by asking whether an object exists. It holds nothing.
pub const existence: u32 = 0

pub type Store {
  objects: Objects = Objects.new(),
  places: List<Place>,
  // The places that are fields, in the order that they lie in a row.
  pub readonly fields: List<u32> = [],
  // The first row has the fields' initial values, and the others are the slots'.
  rows: List<u8>,
  row_size: RowSize = header_size,
  // The part of that which isn't padding.
  used_size: RowSize = header_size,
  queue: WriteQueue = WriteQueue.new(),
}

pub fn Store.new() -> Store {
  var store = Store {
    places: [Place { marks: marks.of_field(0) }],
    rows: List.filled(header_size, 0),
  }

  store.set_owner(0, nowhere)
  store.set_first_follower(0, nowhere)
  store
}

// Where a slot's row starts. That's good until a field is added or written. `nowhere` wraps round
// to the first row, which has no owner and no followers.
pub inline fn Store.row(self, slot: u32) -> Row { Int(slot +% 1) * @row_size }

// Makes sure that a slot has a row, even if it has never had an object.
pub inline fn Store.provide_row(edit self, slot: u32) {
  while @row(slot) >= @rows.size {
    @rows.grow_by(@row_size, 0)
    @rows.copy_items(0, @rows.size - @row_size, header_size)
  }
}

// Asks for a slot's memory ahead of time. The slot may be `nowhere`.
pub inline fn Store.fetch(self, slot: u32) {
  @rows.prefetch(@row(slot))
  @rows.prefetch(@row(slot) + @row_size - 1)
}

pub inline fn Store.owner(self, row: Row) -> u32 { @rows.load_le32(row + owner_at) }

pub inline fn Store.set_owner(edit self, row: Row, position: u32) {
  @rows.store_le32(row + owner_at, position)
}

pub inline fn Store.first_follower(self, row: Row) -> u32 { @rows.load_le32(row + follower_at) }

pub inline fn Store.set_first_follower(edit self, row: Row, position: u32) {
  @rows.store_le32(row + follower_at, position)
}

// The owner's marks are exact. The followers' may include some that nobody watches any longer.
pub inline fn Store.marks(self, row: Row) -> Marks { @rows.load_le32(row + marks_at) }

inline fn Store.set_marks(edit self, row: Row, bits: Marks) {
  @rows.store_le32(row + marks_at, u32(bits))
}

pub inline fn Store.add_marks(edit self, row: Row, bits: Marks) {
  @set_marks(row, @marks(row) | bits)
}

pub inline fn Store.clear_marks(edit self, row: Row, bits: Marks) {
  @set_marks(row, @marks(row) & ~bits)
}

pub inline fn Store.set_own_marks(edit self, row: Row, bits: Marks) {
  @set_marks(row, (@marks(row) & ~marks.own) | (bits & marks.own))
}

pub inline fn Store.place(self, index: u32) -> Place { @places[index] }

pub fn Store.mark_place(edit self, index: u32, bits: Marks) { @places[index].marks = bits }

inline fn Store.load(self, row: Row, place: Place) -> Int {
  Int.wrap(@rows.load_le64(row + Int(place.offset))) >> place.shift
}

// Reads a field or a variable in the same way. A variable's row is the first, whose marks are 0.
pub inline fn Store.value(self, row: Row, place: Place) -> Int { @load(row, place) | place.word }

// Returns whether the value changed.
inline fn save(edit rows: [u8], row: Row, place: Place, word: Int) -> Bool {
  at = row + Int(place.offset)
  window = rows.load_le64(at)
  difference = ((window >> place.shift) ^ u64.wrap(word)) <<% place.shift
  rows.store_le64(at, window ^ difference)
  difference != 0
}

// Saves a word that fits, and returns whether it's a change that someone may be watching.
inline fn write(edit rows: [u8], row: Row, place: Place, word: Int) -> Bool {
  watched = rows.load_le32(row + marks_at) & u32.wrap(place.marks | marks.listed)
  (if save(edit rows, row, place, word) { watched } else { 0 }) != 0
}

inline fn fits(word: Int, shift: Shift) -> Bool { (word <<% shift) >> shift == word }

// Pads a row if adding at most a third lets it lie within one cache line.
fn padded(size: RowSize) -> RowSize {
  [16, 32, 64].first_where(line => size <= line and 3 * line <= 4 * size) else size
}

// Makes a gap of `count` bytes, which hold nothing yet, at the same point in every row.
fn Store.spread_rows(edit self, at: Size, count: Size) {
  (old_size, new_size) = (@row_size, padded(@used_size + count))
  row_count = @rows.size / old_size
  @rows.grow_to(row_count * new_size, 0)
  for row in reverse 0..row_count {
    @rows.copy_items(row * old_size + at, row * new_size + at + count, @used_size - at)
    @rows.copy_items(row * old_size, row * new_size, at)
  }

  @row_size = new_size
  @used_size += count
}

// Gives a field enough bytes for the word.
fn Store.widen(edit self, index: u32, word: Int) {
  narrow = @places[index]
  var count = 1
  while not fits(word, u8(narrow.shift - 8 * count)) { count += 1 }
  @spread_rows(Int(narrow.offset) + 8, count)
  @places[index].shift = u8(narrow.shift - 8 * count)
  for field in @fields {
    if field >= index { @places[field].offset += u32(count) }
  }

  for row in 0..@rows.size by @row_size {
    value = @load(row, narrow)
    _ = save(edit @rows, row, @places[index], value)
  }
}

pub fn Store.add_variable(edit self, initial: Int) -> u32 {
  @places.push(Place { word: initial, is_variable: true })
  u32(@places.size - 1)
}

pub fn Store.variable(self, index: u32) -> Int { @places[index].word }

// Returns whether the value changed.
pub inline fn Store.set_variable(edit self, index: u32, word: Int) -> Bool {
  replace(edit @places[index].word, word) != word
}

pub fn Store.add_field(edit self, initial: Int) -> u32 {
  index = u32(@places.size)
  @spread_rows(@used_size, 1)
  @places.push(Place { offset: u32(@used_size - 8) })
  @fields.push(index)
  if not fits(initial, @places[index].shift) { @widen(index, initial) }
  for row in 0..@rows.size by @row_size { _ = save(edit @rows, row, @places[index], initial) }
  index
}

// Returns none if the object doesn't exist.
pub inline fn Store.field(self, object: Object, index: u32) -> Int? {
  if not @objects.exists(object) { return none }
  @queue.latest(Cell { place: index, slot: slot_of(object) })
    else @load(@row(slot_of(object)), @places[index])
}

// Writes a field of an object that exists, and returns whether someone may have to be woken.
// Nothing may be queued, or it would overwrite this later.
pub inline fn Store.set_field(edit self, slot: u32, index: u32, word: Int) -> Bool {
  if not fits(word, @places[index].shift) { @widen(index, word) }

  row = @row(slot)
  write(edit @rows, row, @places[index], word)
}

// Does the same later, and returns whether the queue is now full. Only `field` sees what's queued,
// so flush it before any other use of the rows.
pub inline fn Store.queue_write(edit self, slot: u32, index: u32, word: Int) -> Bool {
  @fetch(slot)
  @queue.push(Write { word, cell: Cell { place: index, slot } })
  @queue.size == write_queue.capacity
}

pub inline fn Store.has_queued(self) -> Bool { @queue.size > 0 }

// Makes the queued writes. Those that someone may be watching are listed in `changes`, and this
// returns how many they are.
pub inline fn Store.flush(edit self, edit changes: [Cell]) -> Size {
  require changes.size == write_queue.capacity

  var done: Size = 0, count: Size = 0
  loop {
    (done, count) = write_while_fitting(
      edit @rows,
      @row_size,
      @places,
      @queue.writes(),
      done,
      edit changes,
      count,
    )
    wide = @queue.writes().get(done) else break
    (index, word) = (wide.cell.place, wide.word)
    @widen(index, word)
  }

  @queue.clear()
  count
}

// This loop makes no calls and takes no branch on a row, so the writes don't wait for each other.
inline fn write_while_fitting(
  edit rows: [u8],
  row_size: RowSize,
  places: [Place],
  writes: [Write],
  start: Size,
  edit changes: [Cell],
  count_before: Size,
) -> (Size, Size) {
  var count = count_before
  for index in start..writes.size {
    Write { word, cell } = writes[index]
    place = places[cell.place]
    if not fits(word, place.shift) { return (index, count) }
    changes[count] = cell
    count += Int(write(edit rows, Int(cell.slot +% 1) * row_size, place, word))
  }

  (writes.size, count)
}

pub inline fn Store.exists(self, object: Object) -> Bool { @objects.exists(object) }

pub fn Store.create(edit self) -> Object {
  object = @objects.create()
  row = @row(slot_of(object))
  @provide_row(slot_of(object))

  // A reused row keeps its header, which may still lead to the last object's watchers.
  @rows.copy_items(header_size, row + header_size, @row_size - header_size)
  object
}

// Returns whether the object existed.
pub fn Store.delete(edit self, object: Object) -> Bool { @objects.delete(object) }
