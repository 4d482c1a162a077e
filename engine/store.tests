type Width = Int where 0 <= it < 64
type Change = create | delete(u8) | add_field(Int, Width) | write(u8, u8, Int, Width)

test "packed rows hold the same values as a table of words" (changes: List<Change>) {
  var store = Store.new(), initials = List<Int>(), model = List<(Object, List<Int>)>()
  for change in changes {
    match change {
      :create => model.push((store.create(), initials))
      :delete(which) if not model.is_empty() => {
        expect store.delete(model.swap_remove(Int(which) % model.size).0)
      }
      :add_field(word, width) => {
        _ = store.add_variable(word)
        _ = store.add_field(word >> width)
        initials.push(word >> width)
        for edit entry in model { entry.1.push(word >> width) }
      }
      :write(which, field, word, width) if not model.is_empty() and not initials.is_empty() => {
        edit entry = model[Int(which) % model.size]
        at = Int(field) % initials.size
        has_changed = replace(edit entry.1[at], word >> width) != word >> width
        store.add_marks(store.row(slot_of(entry.0)), marks.listed)
        expect store.set_field(slot_of(entry.0), store.fields[at], word >> width) == has_changed
      }
      else => {}
    }

    for (object, words) in model {
      for at, word in words { expect store.field(object, store.fields[at]) == word }
    }
  }
}

test "a field widens at the edge of each size, and leaves its neighbors alone" {
  var store = Store.new()
  (before, field, after) = (store.add_field(-3), store.add_field(-1), store.add_field(300))
  (written, other) = (store.create(), store.create())
  sign = each(0, -1)
  for bytes in 1..8 {
    for step in 0..=1 {
      word = ((1 << (8 * bytes - 1)) - 1 + step) ^ sign
      _ = store.set_field(slot_of(written), field, word)
      expect store.field(written, field) == word and store.field(other, field) == -1
      expect store.field(written, before) == -3 and store.field(written, after) == 300
      expect store.used_size == header_size + 3 + bytes + step
    }
  }
}
