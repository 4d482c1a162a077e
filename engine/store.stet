// Holds the variables and the objects' fields.
//
// A big game spends its time waiting for memory, so an object's fields share one short row of
// bytes. Each field takes only as many bytes as the largest value that it has held, and all the
// rows are spread out when a larger one comes, which is at most seven times for each field.

part proofs/rows

import ./marks { Marks }
import ./objects { Object, Objects, slot_of }
import ./write_queue { Cell, Write, WriteQueue, last_word }

// A row starts with three u32s for wakeups.stet, which a write then finds in the same cache line.
// A value is read as the top bytes of an eight-byte window, which may reach back into those.
const owner_at = 0
const follower_at = 4
const marks_at = 8
const header_size = 12

// A row couldn't reach this size without over a hundred million fields.
type RowSize = Int where header_size <= it < 1 << 30

// Where a row starts.
pub type Row = Int where 0 <= it < 1 << 62

// No script's position, or no object's slot.
pub const nowhere: u32 = u32.max_value()

// The number of bits in a window that lie below its value.
type Shift = u8 where it < 64 and it % 8 == 0

// Where a variable or a field is kept.
pub data Place {
  // A variable's value.
  word: Int = 0,
  // Where a field's window starts in each row. Any other place's is loaded and ignored.
  offset: u32 = header_size - 8,
  shift: Shift = 56,
  marks: Marks = marks.listed,
  is_variable: Bool = false,
  is_field: Bool = false,
}

// The place that's read by asking whether an object exists. It holds nothing.
pub const existence: u32 = 0

pub type Store {
  objects: Objects = Objects.new(),
  places: List<Place>,
  // The places that are fields, in the order that they lie in a row.
  pub readonly fields: List<u32> = [],
  // The first row has the fields' initial values, and the others are the slots'.
  rows: List<u8>,
  row_size: RowSize = header_size,
  // The part of that which isn't padding.
  used_size: RowSize = header_size,
  queue: WriteQueue = WriteQueue.new(),
}
  claim @used_size <= @row_size <= padded(@used_size)
  claim @row_size <= @rows.size and @rows.size % @row_size == 0
  claim is_laid_out(@places, @used_size)
  claim every place in @places { place.may_have(place.marks) }
  claim every place in @places { not (place.is_field and place.is_variable) }
  claim @places.first() is some(first)
    and not first.is_field
    and not first.is_variable
    and first.word == 0
  // Nothing else changes a field, not even a write to the header beside it.
  claim every pub method except [set_field, flush, create] { @keeps_fields_of(old self) }
  // Nothing else loses a queued write, or changes which objects exist.
  claim every pub method except [queue_write, flush] { identical(@queue, old @queue) }
  claim every pub method except [create, delete] { identical(@objects, old @objects) }

// Every field has bytes of its own, after the header and after those of the fields before it.
spec fn is_laid_out(places: [Place], used_size: Int) -> Bool {
  every j in 0..places.size {
    if places[j].is_field {
      places[j].lies_in(used_size) and every i in 0..j {
        if places[i].is_field { places[i].end() <= places[j].start() }
      }
    }
  }
}

spec fn Place.may_have(self, bits: Marks) -> Bool {
  if @is_variable { marks.suit_variable(bits) } else { marks.suit_field(bits) }
}

// The part of a row that holds a field's value.
spec fn Place.start(self) -> Int { @offset + @shift / 8 }
spec fn Place.end(self) -> Int { @offset + 8 }
spec fn Place.lies_in(self, size: Int) -> Bool { header_size <= @start() and @end() <= size }

// The first row is number 0, and a slot's row has the number after the slot's.
pub spec fn number_of(slot: u32) -> Int { Int(slot +% 1) }

pub spec fn Store.row_count(self) -> Int { @rows.size / @row_size }

pub spec fn Store.has_field(self, index: Int) -> Bool {
  0 <= index < @places.size and @places[index].is_field
}

pub spec fn Store.has_variable(self, index: Int) -> Bool {
  0 <= index < @places.size and @places[index].is_variable
}

pub spec fn Store.variable_word(self, index: Int) -> Int {
  claim Int.min_value() <= result <= Int.max_value()

  if 0 <= index < @places.size { @places[index].word } else { 0 }
}

pub spec fn Store.marks_of(self, index: Int) -> Marks {
  claim if @has_variable(index) { marks.suit_variable(result) } else { marks.suit_field(result) }

  if 0 <= index < @places.size { @places[index].marks } else { marks.listed }
}

// What a row holds for a field.
pub spec fn Store.stored(self, number: Int, index: Int) -> Int {
  if @has_field(index) { value_in(@rows, @row_size, number, @places[index]) } else { 0 }
}

// What a field holds once the queued writes are made.
pub spec fn Store.word(self, cell: Cell) -> Int {
  last_word(@queue.writes(), cell) else @stored(number_of(cell.slot), cell.place)
}

// Whether a row's marks say that someone may be watching a field.
pub spec fn Store.is_watched(self, cell: Cell) -> Bool {
  cell.place < @places.size and is_marked(@rows, @row_size, cell.slot, @places[cell.place].marks)
}

// Every row and every place that was there before is still there, with the same header or variable.
pub spec fn Store.keeps_frame_of(self, before: Store) -> Bool {
  @row_count() >= before.row_count()
    and has_same_headers(before.rows, before.row_size, @rows, @row_size)
    and has_same_places(before.places, @places)
}

// Every field that was there before has the same value in every row.
pub spec fn Store.keeps_fields_of(self, before: Store) -> Bool { @keeps_all_but(before, -1, -1) }

// The same, apart from one field in one row.
pub spec fn Store.keeps_all_but(self, before: Store, number: Int, index: Int) -> Bool {
  every n in 0..before.row_count() {
    every i in 0..before.places.size {
      (n == number and i == index) or @stored(n, i) == before.stored(n, i)
    }
  }
}

pub fn Store.new() -> Store {
  var store = Store {
    places: [Place { marks: marks.of_field(0) }],
    rows: List.filled(header_size, 0),
  }

  store.set_owner(0, nowhere)
  store.set_first_follower(0, nowhere)
  store
}

// Where a slot's row starts. That's good until a field is added or written. `nowhere` wraps round
// to the first row, which has no owner and no followers.
pub inline fn Store.row(self, slot: u32) -> Row { Int(slot +% 1) * @row_size }

// Makes sure that a slot has a row, even if it has never had an object.
pub inline fn Store.provide_row(edit self, slot: u32) {
  claim @keeps_frame_of(old self) and number_of(slot) < @row_count()

  spec before = self
  while @row(slot) >= @rows.size {
    @rows.grow_by(@row_size, 0)
    @rows.copy_items(0, @rows.size - @row_size, header_size)
  }

  proof after_growing(before.rows, @rows, @row_size)
}

// Asks for a slot's memory ahead of time. The slot may be `nowhere`.
pub inline fn Store.fetch(self, slot: u32) {
  @rows.prefetch(@row(slot))
  @rows.prefetch(@row(slot) + @row_size - 1)
}

pub spec fn Store.is_row(self, row: Int) -> Bool { row % @row_size == 0 }

inline fn Store.set_header(edit self, row: Row, at: Size, value: u32) {
  proved require @is_row(row) and at + 4 <= header_size
  claim @keeps_fields_of(old self)

  spec before = @rows
  @rows.store_le32(row + at, value)
  proof after_setting_header(before, @rows, @row_size, row / @row_size)
}

pub spec fn Store.owner_of(self, row: Int) -> u32 {
  if 0 <= row + owner_at <= @rows.size - 4 { @rows.load_le32(row + owner_at) } else { nowhere }
}

pub inline fn Store.owner(self, row: Row) -> u32 { @rows.load_le32(row + owner_at) }

pub inline fn Store.set_owner(edit self, row: Row, position: u32) {
  proved require @is_row(row)

  @set_header(row, owner_at, position)
}

pub inline fn Store.first_follower(self, row: Row) -> u32 { @rows.load_le32(row + follower_at) }

pub inline fn Store.set_first_follower(edit self, row: Row, position: u32) {
  proved require @is_row(row)

  @set_header(row, follower_at, position)
}

// The owner's marks are exact. The followers' may include some that nobody watches any longer.
pub inline fn Store.marks(self, row: Row) -> Marks { @rows.load_le32(row + marks_at) }

inline fn Store.set_marks(edit self, row: Row, bits: Marks) {
  proved require @is_row(row)

  @set_header(row, marks_at, u32(bits))
}

pub inline fn Store.add_marks(edit self, row: Row, bits: Marks) {
  proved require @is_row(row)

  @set_marks(row, @marks(row) | bits)
}

pub inline fn Store.clear_marks(edit self, row: Row, bits: Marks) {
  proved require @is_row(row)

  @set_marks(row, @marks(row) & ~bits)
}

pub inline fn Store.set_own_marks(edit self, row: Row, bits: Marks) {
  proved require @is_row(row)

  @set_marks(row, (@marks(row) & ~marks.own) | (bits & marks.own))
}

pub inline fn Store.place(self, index: u32) -> Place { @places[index] }

pub fn Store.mark_place(edit self, index: u32, bits: Marks) {
  proved require if @has_variable(index) {
    marks.suit_variable(bits)
  } else {
    marks.suit_field(bits)
  }

  @places[index].marks = bits
}

inline fn Store.load(self, row: Row, place: Place) -> Int {
  claim result == top_of(@rows, row + place.offset, place.shift) and fits(result, place.shift)

  Int.wrap(@rows.load_le64(row + Int(place.offset))) >> place.shift
}

// Reads a field or a variable in the same way, with no branch.
pub inline fn Store.value(self, row: Row, place: Place) -> Int {
  loaded = @load(row, place)
  if place.is_field { loaded } else { place.word }
}

// Returns whether the value changed.
inline fn save(edit rows: [u8], row: Row, place: Place, word: Int) -> Bool {
  spec window_at = row + place.offset
  claim window_at + 8 <= rows.size
  claim differ_within(old rows, rows, row + place.start(), row + place.end())
  claim if fits(word, place.shift) {
    top_of(rows, window_at, place.shift) == word
      and result == (top_of(old rows, window_at, place.shift) != word)
  }

  at = row + Int(place.offset)
  window = rows.load_le64(at)
  difference = ((window >> place.shift) ^ u64.wrap(word)) <<% place.shift
  spec before = rows
  rows.store_le64(at, window ^ difference)
  proof {
    splice(window, word, place.shift)
    low_bytes_match(before, rows, at, place.shift)
  }

  difference != 0
}

inline fn save_in_row(
  edit rows: [u8],
  row_size: RowSize,
  number: Size,
  place: Place,
  word: Int,
) -> Bool {
  proved require place.lies_in(row_size) and rows.size % row_size == 0 and fits(word, place.shift)
  claim rows.size == (old rows).size and number < rows.size / row_size
  claim value_in(rows, row_size, number, place) == word
  claim result == (value_in(old rows, row_size, number, place) != word)
  claim has_same_headers(old rows, row_size, rows, row_size)
  claim keeps_others(old rows, rows, row_size, number, place)

  spec before = rows
  has_changed = save(edit rows, number * row_size, place, word)
  proof after_saving(before, rows, row_size, number, place)
  has_changed
}

// Saves a word that fits, and returns whether it's a change that someone may be watching.
inline fn write(edit rows: [u8], row_size: RowSize, slot: u32, place: Place, word: Int) -> Bool {
  require place.is_field
  proved require if place.is_field { place.lies_in(row_size) }
  proved require rows.size % row_size == 0 and fits(word, place.shift)
  claim rows.size == (old rows).size and number_of(slot) < rows.size / row_size
  claim value_in(rows, row_size, number_of(slot), place) == word
  claim has_same_headers(old rows, row_size, rows, row_size)
  claim keeps_others(old rows, rows, row_size, number_of(slot), place)
  claim result
    == (value_in(old rows, row_size, number_of(slot), place) != word
      and is_marked(rows, row_size, slot, place.marks))

  number = Int(slot +% 1)
  watched = rows.load_le32(number * row_size + marks_at) & u32.wrap(place.marks | marks.listed)
  (if save_in_row(edit rows, row_size, number, place, word) { watched } else { 0 }) != 0
}

inline fn fits(word: Int, shift: Shift) -> Bool { (word <<% shift) >> shift == word }

// Pads a row if adding at most a third lets it lie within one cache line.
fn padded(size: RowSize) -> RowSize {
  [16, 32, 64].first_where(line => size <= line and 3 * line <= 4 * size) else size
}

// Makes a gap of `count` bytes, which hold nothing yet, at the same point in every row.
fn Store.spread_rows(edit self, at: Size, count: Size) {
  proved require at <= @used_size
  claim identical(@places, old @places) and @used_size == old @used_size + count
  claim identical(@objects, old @objects) and identical(@queue, old @queue)
  claim @row_count() == (old self).row_count()
  claim every n in 0..@row_count() {
    is_spread(old @rows, n * old @row_size, @rows, n * @row_size, old @used_size, at, count)
  }

  spec before = @rows
  (old_size, new_size) = (@row_size, padded(@used_size + count))
  row_count = @rows.size / old_size
  @rows.grow_to(row_count * new_size, 0)
  for row in reverse 0..row_count {
    invariant @rows.size == row_count * new_size
    invariant every i in 0..row * old_size { @rows[i] == before[i] }
    invariant every n in row..row_count {
      is_spread(before, n * old_size, @rows, n * new_size, @used_size, at, count)
    }

    prove row * old_size <= row * new_size
    @rows.copy_items(row * old_size + at, row * new_size + at + count, @used_size - at)
    @rows.copy_items(row * old_size, row * new_size, at)
  }

  @row_size = new_size
  @used_size += count
}

// Adds `count` bytes to the end of a field, and moves the later ones along.
fn make_way(edit places: [Place], index: u32, count: Size) {
  claim has_made_way(old places, places, index, count)

  for at in Int(index)..places.size {
    if places[at].is_field { places[at].offset += u32(count) }
  }

  places[index].shift = u8(places[index].shift - 8 * count)
}

// Gives a field enough bytes for the word.
fn Store.widen(edit self, index: u32, word: Int) {
  require @places[index].is_field
  claim @keeps_frame_of(old self) and @keeps_fields_of(old self)
  claim @row_count() == (old self).row_count() and @places.size == old @places.size
  claim fits(word, @places[index].shift)

  spec before = self
  narrow = @places[index]
  var count = 1
  while not fits(word, u8(narrow.shift - 8 * count)) { count += 1 }
  @spread_rows(Int(narrow.offset) + 8, count)
  make_way(edit @places, index, count)
  proof after_spreading(before, self, index, count)

  for number in 0..@rows.size / @row_size {
    invariant @rows.size == before.row_count() * @row_size
    invariant every n in 0..before.row_count() {
      every i in 0..@places.size {
        if @places[i].is_field {
          before.stored(n, i) == value_in(
            @rows,
            @row_size,
            n,
            if i == index and n >= number { narrow } else { @places[i] },
          )
        }
      }
    }

    value = @load(number * @row_size, narrow)
    _ = save_in_row(edit @rows, @row_size, number, @places[index], value)
  }
}

pub fn Store.add_variable(edit self, initial: Int) -> u32 {
  @places.push(Place { word: initial, is_variable: true })
  u32(@places.size - 1)
}

pub fn Store.variable(self, index: u32) -> Int { @places[index].word }

// Returns whether the value changed.
pub inline fn Store.set_variable(edit self, index: u32, word: Int) -> Bool {
  require @places[index].is_variable
  claim result == ((old self).variable_word(index) != word)
  claim every i: u32 {
    @variable_word(i) == if i == index { word } else { (old self).variable_word(i) }
  }

  replace(edit @places[index].word, word) != word
}

pub fn Store.add_field(edit self, initial: Int) -> u32 {
  claim result == old @places.size and @has_field(result) and @keeps_frame_of(old self)
  claim @row_count() == (old self).row_count()
  claim every n in 0..@row_count() { @stored(n, result) == initial }

  spec before = self
  index = u32(@places.size)
  @spread_rows(@used_size, 1)
  proof after_extending(before, self)
  @places.push(Place { offset: u32(@used_size - 8), is_field: true })
  @fields.push(index)
  if not fits(initial, @places[index].shift) { @widen(index, initial) }
  for number in 0..@rows.size / @row_size {
    invariant @rows.size == before.row_count() * @row_size
    invariant has_same_headers(before.rows, before.row_size, @rows, @row_size)
    invariant @keeps_fields_of(before)
    invariant every n in 0..number { @stored(n, index) == initial }

    _ = save_in_row(edit @rows, @row_size, number, @places[index], initial)
  }

  index
}

// Returns none if the object doesn't exist.
pub inline fn Store.field(self, object: Object, index: u32) -> Int? {
  claim (result is not none) == @exists(object)
  claim if result is some(word) and @has_field(index) {
    word == @word(Cell { place: index, slot: slot_of(object) })
  }

  if not @objects.exists(object) { return none }
  @queue.latest(Cell { place: index, slot: slot_of(object) })
    else @load(@row(slot_of(object)), @places[index])
}

// Writes a field of an object that exists, and returns whether someone may have to be woken.
// Nothing may be queued, or it would overwrite this later.
pub inline fn Store.set_field(edit self, slot: u32, index: u32, word: Int) -> Bool {
  claim @stored(number_of(slot), index) == word
  claim result
    == ((old self).stored(number_of(slot), index) != word
      and @is_watched(Cell { place: index, slot }))
  claim @keeps_frame_of(old self) and @keeps_all_but(old self, number_of(slot), index)

  if not fits(word, @places[index].shift) { @widen(index, word) }
  write(edit @rows, @row_size, slot, @places[index], word)
}

// Does the same later, and returns whether the queue is now full. Only `field` sees what's queued,
// so flush it before any other use of the rows.
pub inline fn Store.queue_write(edit self, slot: u32, index: u32, word: Int) -> Bool {
  claim every cell: Cell {
    @word(cell)
      == if cell.place == index and cell.slot == slot { word } else { (old self).word(cell) }
  }

  @fetch(slot)
  @queue.push(Write { word, cell: Cell { place: index, slot } })
  @queue.size == write_queue.capacity
}

pub inline fn Store.has_queued(self) -> Bool { @queue.size > 0 }

// Makes the queued writes. Those that someone may be watching are listed in `changes`, and this
// returns how many they are.
pub inline fn Store.flush(edit self, edit changes: [Cell]) -> Size {
  require changes.size == write_queue.capacity
  claim not @has_queued() and @keeps_frame_of(old self)
  claim every cell: Cell {
    if @has_field(cell.place) and number_of(cell.slot) < @row_count() {
      @word(cell) == (old self).word(cell)
        and if @word(cell) != (old self).stored(number_of(cell.slot), cell.place)
            and @is_watched(cell) {
              result <= changes.size and changes[..result].has(cell)
            }
    }
  }

  spec before = self
  var done: Size = 0, count: Size = 0
  loop {
    invariant @keeps_frame_of(before)
      and @row_count() == before.row_count()
      and @places.size == before.places.size

    // The writes so far have been made, and a widening in between changes no value.
    invariant has_made(before, @rows, @row_size, @places, @queue.writes()[..done], changes[..count])

    (done, count) = write_while_fitting(
      edit @rows,
      @row_size,
      @places,
      @queue.writes(),
      done,
      edit changes,
      count,
      proof_only(before),
    )
    wide = @queue.writes().get(done) else break
    (index, word) = (wide.cell.place, wide.word)
    spec narrow = self
    @widen(index, word)
    proof same_marks(narrow.rows, narrow.row_size, @rows, @row_size)
  }

  @queue.clear()
  count
}

// This loop makes no calls and takes no branch on a row, so the writes don't wait for each other.
inline fn write_while_fitting(
  edit rows: [u8],
  row_size: RowSize,
  places: [Place],
  writes: [Write],
  start: Size,
  edit changes: [Cell],
  count_before: Size,
  before: ProofOnly<Store>,
) -> (Size, Size) {
  proved require is_laid_out(places, row_size) and rows.size % row_size == 0
  proved require count_before <= start <= writes.size <= changes.size
  proved require has_made(before, rows, row_size, places, writes[..start], changes[..count_before])
  claim rows.size == (old rows).size and has_same_headers(old rows, row_size, rows, row_size)
  claim result.1 <= result.0 <= writes.size
  claim has_made(before, rows, row_size, places, writes[..result.0], changes[..result.1])

  var count = count_before
  for index in start..writes.size {
    invariant count <= index and has_same_headers(old rows, row_size, rows, row_size)
    invariant has_made(before, rows, row_size, places, writes[..index], changes[..count])

    spec (earlier, listed) = (rows, changes[..count])
    Write { word, cell } = writes[index]
    place = places[cell.place]
    if not fits(word, place.shift) { return (index, count) }
    changes[count] = cell
    count += Int(write(edit rows, row_size, cell.slot, place, word))
    proof after_writing(
      before,
      earlier,
      rows,
      row_size,
      places,
      writes[..index],
      Write { word, cell },
      listed,
      changes[..count],
    )
    prove writes[..index + 1] == writes[..index] + [Write { word, cell }]
  }

  (writes.size, count)
}

pub inline fn Store.exists(self, object: Object) -> Bool { @objects.exists(object) }

pub fn Store.create(edit self) -> Object {
  // The new object's fields have their initial values, and no other row changes.
  claim @keeps_frame_of(old self) and number_of(slot_of(result)) < @row_count()
  claim every i in 0..@places.size {
    @stored(number_of(slot_of(result)), i) == (old self).stored(0, i)
  }

  claim every n in 0..(old self).row_count() {
    n == number_of(slot_of(result))
      or every i in 0..@places.size { @stored(n, i) == (old self).stored(n, i) }
  }

  object = @objects.create()
  row = @row(slot_of(object))
  @provide_row(slot_of(object))

  // A reused row keeps its header, which may still lead to the last object's watchers.
  spec before = @rows
  @rows.copy_items(header_size, row + header_size, @row_size - header_size)
  proof after_resetting(before, @rows, @row_size, number_of(slot_of(object)))
  object
}

// Returns whether the object existed.
pub fn Store.delete(edit self, object: Object) -> Bool {
  claim result == (old self).exists(object)
  claim every other: Object {
    @exists(other) == ((old self).exists(other) and other != object)
  }

  claim identical(self, Store { ..old self, objects: @objects })

  @objects.delete(object)
}
