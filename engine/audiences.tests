// These are the positions on each side of the edge of a word and of a group.
const edges: [u32; 8] = [0, 63, 64, 4095, 4096, 4160, 8191, 8192]

type Edge = Int where 0 <= it < 8
type Change = watch(Edge, Edge) | fire(Edge)

test "a variable wakes all of its readers, and nobody else" (changes: List<Change>) {
  var audiences = Audiences.new(), woken = WakeSet.new()
  var reads = [u32(0); 8], is_woken = [false; 8]
  audiences.grow_to(8193)
  woken.grow_to(8193)
  for _ in 0..3 { _ = audiences.add_variable() }
  for change in changes {
    match change {
      :watch(who, variables) => {
        audiences.watch(edges[who], replace(edit reads[who], u32(variables)), u32(variables))
        _ = woken.remove(edges[who])
        is_woken[who] = false
      }
      :fire(which) => {
        variable = u32(1) << (which % 3)
        audiences.fire(variable, edit woken)
        for who in 0..8 {
          if (reads[who] & variable) != 0 { is_woken[who] = true }
        }
      }
    }

    expected = List.filled_by(8, who => who).filter(who => is_woken[who])
    expect woken.size == expected.size and expected.all(who => woken.has(edges[who]))
    expect woken.first_from(0) == expected.first().map(who => Int(edges[who]))
  }
}
