// The number that each script was started under, by its position. The numbers rise with the
// positions, so each is kept in two bytes as its distance from a landmark a little before it.

import ./renumbering { Renumbering }

// The distances from one landmark fill a cache line.
const spacing = 32

// Stands for a distance that doesn't fit.
const too_far = u16.max_value()

pub type Numbers {
  landmarks: List<Int> = [],
  distances: List<u16> = [],
  // The numbers that are too far from their landmarks, by position.
  outliers: Map<u32, Int> = Map(),
}

pub fn Numbers.new() -> Numbers { Numbers {} }

// The number has to be above all the others.
pub inline fn Numbers.push(edit self, number: Int) {
  if @distances.size % spacing == 0 { @landmarks.push(0) }
  @distances.push(0)
  @put(u32(@distances.size - 1), number)
}

inline fn Numbers.put(edit self, position: u32, number: Int) {
  if position % spacing == 0 { @landmarks[position / spacing] = number }
  distance = min(number - @landmarks[position / spacing], too_far)
  @distances[position] = u16(distance)
  if distance == too_far { @outliers[position] = number }
}

pub inline fn Numbers.get(self, position: u32) -> Int {
  number_at(position, @distances[position], @landmarks, @outliers)
}

inline fn number_at(
  position: u32,
  distance: u16,
  landmarks: [Int],
  outliers: Map<u32, Int>,
) -> Int {
  if distance == too_far {
    return outliers.get(position) else panic("`put` keeps each outlier")
  }

  landmarks[position / spacing] + Int(distance)
}

pub inline fn Numbers.fetch(self, position: u32) { @distances.prefetch(position) }

pub fn Numbers.position_of(self, number: Int) -> u32? {
  start = try Size.of((@landmarks.partition_point(landmark => landmark <= number) - 1) * spacing)
  for position in start..min(start + spacing, @distances.size) {
    if @get(u32(position)) == number { return u32(position) }
  }

  none
}

pub inline fn Numbers.renumber(edit self, renumbering: Renumbering) {
  (landmarks, outliers) = (copy @landmarks, replace(edit @outliers, Map()))
  renumbering.each_move((from, to) => {
    number = number_at(from, @distances[from], landmarks, outliers)
    @put(to, number)
  })

  @distances.truncate(renumbering.kept_count)
  @landmarks.truncate(@distances.size.ceil_div(spacing))
}
