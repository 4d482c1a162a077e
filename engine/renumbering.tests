test "the kept positions close up in order" (pattern: List<Bool>, repeats: u8) {
  is_kept = pattern.repeat(Int(repeats % 20)) + [true].list()
  renumbering = Renumbering.new(is_kept.size, position => is_kept[position])
  var moved = List<Int>()
  renumbering.each_move((from, to) => {
    expect to == moved.size and renumbering.of(from) == to and renumbering.of_link(from) == to
    moved.push(from)
  })

  expect moved == List.filled_by(is_kept.size, n => n).filter(n => is_kept[n])
  expect renumbering.kept_count == moved.size and renumbering.of_link(nowhere) == nowhere
}
