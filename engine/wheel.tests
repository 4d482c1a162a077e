const edges: [Spoke; 4] = [0, 1, 64, 4095]

type Edge = Int where 0 <= it < 4
type Few = Int where 0 <= it <= 2 * block_size + 1
type Change = add(Edge, Few) | drain(Edge) | clear

test "it agrees with a plain list for each spoke, and reuses its blocks" (changes: List<Change>) {
  var wheel = Wheel.new(), model = List.filled(4, List<u32>()), added: u32 = 0, most_blocks = 0
  for change in changes {
    match change {
      :add(edge, count) => for _ in 0..count {
        wheel.add(edges[edge], added)
        model[edge].push(added)
        added += 1
      }
      :drain(edge) => {
        var due = List<u32>()
        wheel.drain(edges[edge], sleeper => due.push(sleeper))
        expect due.sorted() == replace(edit model[edge], [])
      }
      :clear => {
        wheel.clear()
        model.fill([])
      }
    }

    most_blocks = max(most_blocks, model.sum(timers => timers.size.ceil_div(block_size)))
    expect wheel.size == model.sum(timers => timers.size) and wheel.footprint() <= most_blocks
    for edge in 0..4 { expect wheel.is_clear(edges[edge]) == model[edge].is_empty() }
  }
}
