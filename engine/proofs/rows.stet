// What the bytes of the rows mean, and the lemmas about them.

part of store

// The signed number in the top bytes of a window.
spec fn top_of(bytes: [u8], at: Int, shift: Shift) -> Int {
  opaque
  if 0 <= at <= bytes.size - 8 { Int.wrap(bytes.load_le64(at)) >> shift } else { 0 }
}

spec fn differ_within(before: [u8], after: [u8], start: Int, end: Int) -> Bool {
  after.size == before.size
    and every i in 0..before.size { start <= i < end or after[i] == before[i] }
}

proof fn splice(window: u64, word: Int, shift: Shift) {
  // This project's proof passes without this, but an importer's doesn't.
  require Int.min_value() <= word <= Int.max_value()

  spec difference = ((window >> shift) ^ u64.wrap(word)) <<% shift
  claim ((window ^ difference) <<% (63 - shift)) <<% 1 == (window <<% (63 - shift)) <<% 1 by bits
  claim if fits(word, shift) { Int.wrap(window ^ difference) >> shift == word } by bits
  claim if fits(word, shift) { (difference != 0) == (Int.wrap(window) >> shift != word) } by bits
}

proof fn bytes_of_window(bytes: [u8], at: Int) {
  require 0 <= at <= bytes.size - 8
  claim every k in 0..8 { bytes[at + k] == (bytes.load_le64(at) >> (8 * k)) & 0xff }
}

proof fn low_bytes_match(a: [u8], b: [u8], at: Int, shift: Shift) {
  require 0 <= at <= a.size - 8, a.size == b.size
  require (a.load_le64(at) <<% (63 - shift)) <<% 1 == (b.load_le64(at) <<% (63 - shift)) <<% 1
  claim every i in at..at + shift / 8 { a[i] == b[i] }

  bytes_of_window(a, at)
  bytes_of_window(b, at)
}

// A value depends only on its own bytes, and not on the rest of its window.
proof fn same_bytes_same_value(a: [u8], i: Int, b: [u8], j: Int, shift: Shift) {
  require 0 <= i <= a.size - 8, 0 <= j <= b.size - 8
  require every k in Int(shift / 8)..8 { a[i + k] == b[j + k] }
  claim top_of(a, i, shift) == top_of(b, j, shift)

  unfold top_of(a, i, shift)
}

spec fn value_in(rows: [u8], row_size: Int, number: Int, place: Place) -> Int {
  top_of(rows, number * row_size + place.offset, place.shift)
}

// Whether `count` bytes from one position in `a` are the same as those from another in `b`.
spec fn is_copy(a: [u8], from: Int, b: [u8], to: Int, count: Int) -> Bool {
  0 <= from <= a.size - count
    and 0 <= to <= b.size - count
    and every k in 0..count { b[to + k] == a[from + k] }
}

spec fn has_same_headers(before: [u8], old_size: RowSize, after: [u8], new_size: RowSize) -> Bool {
  every n in 0..before.size / old_size {
    is_copy(before, n * old_size, after, n * new_size, header_size)
  }
}

// They may have been moved or widened.
spec fn has_same_places(before: [Place], after: [Place]) -> Bool {
  before.size <= after.size and every i in 0..before.size {
    after[i] == Place { ..before[i], offset: after[i].offset, shift: after[i].shift }
  }
}

// Every value that doesn't share a byte with that place in that row is as it was.
spec fn keeps_others(
  before: [u8],
  after: [u8],
  row_size: RowSize,
  number: Int,
  place: Place,
) -> Bool {
  every n in 0..before.size / row_size {
    every other: Place {
      if other.lies_in(row_size)
          and (n != number or other.end() <= place.start() or place.end() <= other.start()) {
        value_in(after, row_size, n, other) == value_in(before, row_size, n, other)
      }
    }
  }
}

proof fn after_saving(before: [u8], after: [u8], row_size: RowSize, number: Int, place: Place) {
  require place.lies_in(row_size)
  require differ_within(
    before,
    after,
    number * row_size + place.start(),
    number * row_size + place.end(),
  )
  claim has_same_headers(before, row_size, after, row_size)
  claim keeps_others(before, after, row_size, number, place)

  prove every n in 0..before.size / row_size {
    every other: Place {
      if other.lies_in(row_size)
          and (n != number or other.end() <= place.start() or place.end() <= other.start()) {
        value_in(after, row_size, n, other) == value_in(before, row_size, n, other)
      }
    }
  } by {
    same_bytes_same_value(
      after,
      n * row_size + other.offset,
      before,
      n * row_size + other.offset,
      other.shift,
    )
  }
}

// A row of `size` bytes has been copied, with a gap of `count` bytes at `at`.
spec fn is_spread(a: [u8], from: Int, b: [u8], to: Int, size: Int, at: Int, count: Int) -> Bool {
  is_copy(a, from, b, to, at) and is_copy(a, from + at, b, to + at + count, size - at)
}

spec fn has_made_way(before: [Place], after: [Place], index: Int, count: Int) -> Bool {
  after.size == before.size and has_same_places(before, after) and every i in 0..before.size {
    after[i].offset
        == before[i].offset + (if i >= index and before[i].is_field { count } else { 0 })
      and after[i].shift == before[i].shift - (if i == index { 8 * count } else { 0 })
  }
}

// The field that's being widened still has its narrow value.
proof fn after_spreading(before: Store, after: Store, index: Int, count: Size) {
  require before.has_field(index), has_made_way(before.places, after.places, index, count)
  require after.row_count() == before.row_count(), after.used_size == before.used_size + count
  require every n in 0..before.row_count() {
    is_spread(
      before.rows,
      n * before.row_size,
      after.rows,
      n * after.row_size,
      before.used_size,
      before.places[index].end(),
      count,
    )
  }

  claim every n in 0..before.row_count() {
    every i in 0..before.places.size {
      if before.places[i].is_field {
        before.stored(n, i) == value_in(
          after.rows,
          after.row_size,
          n,
          if i == index { before.places[i] } else { after.places[i] },
        )
      }
    }
  } by {
    spec was = before.places[i]
    same_bytes_same_value(
      before.rows,
      n * before.row_size + was.offset,
      after.rows,
      n * after.row_size + was.offset + (if i > index { count } else { 0 }),
      was.shift,
    )
  }
}

// The rows with those numbers have the same value at every place that a field could have.
spec fn has_same_values(a: [u8], from: Int, b: [u8], to: Int, row_size: Int) -> Bool {
  every place: Place {
    if place.lies_in(row_size) {
      value_in(b, row_size, to, place) == value_in(a, row_size, from, place)
    }
  }
}

proof fn same_fields_same_values(a: [u8], from: Int, b: [u8], to: Int, row_size: RowSize) {
  require from >= 0, to >= 0
  require is_copy(
    a,
    from * row_size + header_size,
    b,
    to * row_size + header_size,
    row_size - header_size,
  )
  claim has_same_values(a, from, b, to, row_size)

  prove every place: Place {
    if place.lies_in(row_size) {
      value_in(b, row_size, to, place) == value_in(a, row_size, from, place)
    }
  } by {
    same_bytes_same_value(
      a,
      from * row_size + place.offset,
      b,
      to * row_size + place.offset,
      place.shift,
    )
  }
}

proof fn after_growing(before: [u8], after: [u8], row_size: RowSize) {
  require before.is_prefix_of(after)
  claim every n in 0..before.size / row_size {
    is_copy(before, n * row_size, after, n * row_size, header_size)
      and has_same_values(before, n, after, n, row_size)
  }
}

proof fn after_setting_header(before: [u8], after: [u8], row_size: RowSize, number: Int) {
  require differ_within(before, after, number * row_size, number * row_size + header_size)
  claim every n in 0..before.size / row_size { has_same_values(before, n, after, n, row_size) } by {
    same_fields_same_values(before, n, after, n, row_size)
  }
}

proof fn after_resetting(before: [u8], after: [u8], row_size: RowSize, number: Size) {
  spec start = number * row_size

  require differ_within(before, after, start + header_size, start + row_size)
  require is_copy(before, header_size, after, start + header_size, row_size - header_size)

  claim has_same_values(before, 0, after, number, row_size)
  claim every n in 0..before.size / row_size {
    is_copy(before, n * row_size, after, n * row_size, header_size)
      and (n == number or has_same_values(before, n, after, n, row_size))
  } by {
    if n != number { same_fields_same_values(before, n, after, n, row_size) }
  }
}

// A gap after the last field moves none of them within its row.
proof fn after_extending(before: Store, after: Store) {
  require identical(before.places, after.places)
  require every n in 0..before.row_count() {
    is_copy(before.rows, n * before.row_size, after.rows, n * after.row_size, before.used_size)
  }

  claim every n in 0..before.row_count() {
    every i in 0..before.places.size { after.stored(n, i) == before.stored(n, i) }
  }
}

spec fn is_marked(rows: [u8], row_size: Int, slot: u32, bits: Marks) -> Bool {
  at = number_of(slot) * row_size + marks_at
  0 <= at <= rows.size - 4 and (rows.load_le32(at) & u32.wrap(bits | marks.listed)) != 0
}

proof fn same_marks(before: [u8], old_size: RowSize, after: [u8], new_size: RowSize) {
  require has_same_headers(before, old_size, after, new_size)
  claim every slot: u32 {
    every bits: Marks {
      if number_of(slot) < before.size / old_size {
        is_marked(after, new_size, slot, bits) == is_marked(before, old_size, slot, bits)
      }
    }
  } by {
    spec (from, to) = (number_of(slot) * old_size, number_of(slot) * new_size)
    if number_of(slot) < before.size / old_size {
      prove is_copy(before, from, after, to, header_size)
    }
  }
}

// The rows hold what the store did before, but for these writes, and each watched change is listed.
spec fn has_made(
  before: Store,
  rows: [u8],
  row_size: RowSize,
  places: [Place],
  writes: [Write],
  changes: [Cell],
) -> Bool {
  every cell: Cell {
    if cell.place < places.size
        and places[cell.place].is_field
        and number_of(cell.slot) < rows.size / row_size {
      was = before.stored(number_of(cell.slot), cell.place)
      now = value_in(rows, row_size, number_of(cell.slot), places[cell.place])
      now == (last_word(writes, cell) else was)
        and (now == was
          or not is_marked(rows, row_size, cell.slot, places[cell.place].marks)
          or changes.has(cell))
    }
  }
}

proof fn after_writing(
  before: Store,
  earlier: [u8],
  rows: [u8],
  row_size: RowSize,
  places: [Place],
  writes: [Write],
  last: Write,
  listed: [Cell],
  changes: [Cell],
) {
  require last.cell.place < places.size, is_laid_out(places, row_size), rows.size == earlier.size

  spec (number, place) = (number_of(last.cell.slot), places[last.cell.place])

  require place.is_field, has_made(before, earlier, row_size, places, writes, listed)
  require has_same_headers(earlier, row_size, rows, row_size)
  require value_in(rows, row_size, number, place) == last.word
  require keeps_others(earlier, rows, row_size, number, place)
  require listed.is_prefix_of(changes)
  require value_in(earlier, row_size, number, place) == last.word
    or not is_marked(rows, row_size, last.cell.slot, place.marks)
    or changes.has(last.cell)

  claim has_made(before, rows, row_size, places, writes + [last], changes)

  same_marks(earlier, row_size, rows, row_size)
}
