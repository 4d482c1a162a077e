// These are the positions on each side of the edge of a word and of a summary word.
const edges = [0, 1, 62, 63, 64, 65, 127, 128, 4031, 4032, 4095, 4096, 4097, 8191, 8192, 12_287]

type Edge = Int where 0 <= it < 16
type Change = add(Edge) | remove(Edge)

test "it agrees with a plain set" (changes: List<Change>) {
  var set = WakeSet.new(), model = Set<Int>()
  set.grow_to(12_288)
  for change in changes {
    match change {
      :add(edge) => {
        set.add(edges[edge])
        model.add(edges[edge])
      }
      :remove(edge) => {
        expect set.remove(edges[edge]) == model.has(edges[edge])
        _ = model.swap_remove(edges[edge])
      }
    }

    expect set.size == model.size
    for edge in edges {
      for start in edge..=edge + 1 {
        expect set.first_from(start) == model.keys().filter(member => member >= start).min()
      }
    }
  }
}

test "growing keeps the members" {
  var set = WakeSet.new()
  expect set.first_from(0) is none
  set.grow_to(1)
  set.add(0)
  set.grow_to(100_000)
  set.add(99_999)
  expect set.first_from(0) == 0 and set.first_from(1) == 99_999
}
