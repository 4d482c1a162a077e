// Where the ways of a check lead, in exact arithmetic.

part of checks

// All that a run of a check depends on, and the marks that it ends up with.
spec data Scene { store: Store, me: Object, pointer: Pointer, nodes: List<Node>, watched: Marks }

spec fn value_at(store: Store, slot: u32, place: u32) -> Int {
  if store.has_field(place) { store.word(Cell { place, slot }) } else { store.variable_word(place) }
}

spec fn Scene.pointed(self, pointer: Pointer) -> Int {
  if pointer.place == existence { return pointer.constant }
  value_at(@store, if pointer.source is :own { slot_of(@me) } else { nowhere }, pointer.place)
}

spec fn Scene.has_target(self) -> Bool { @store.exists(object_in(@pointed(@pointer))) }

spec fn Scene.slot(self, source: Source) -> u32 {
  match source {
    :own => slot_of(@me)
    :target if @has_target() => slot_of(object_in(@pointed(@pointer)))
    else => nowhere
  }
}

spec fn Scene.value(self, source: Source, place: u32) -> Int {
  opaque
  value_at(@store, @slot(source), place)
}

spec fn marks_for(store: Store, source: Source, place: u32) -> Marks {
  store.marks_of(place) & reach[Int(source)]
}

spec fn Scene.has_marked(self, source: Source, place: u32) -> Bool {
  has_all(@watched, marks_for(@store, source, place))
}

// Whether a node's read is small enough to add up, and is among the marks.
spec fn Scene.is_sure(self, source: Source, place: u32) -> Bool {
  opaque

  claim if result { -largest_value <= @value(source, place) < largest_value }

  -largest_value <= @value(source, place) < largest_value
    and @has_marked(source, place)
    and (source is not :target
      or @store.has_variable(place)
      or @pointer.place == existence
      or @has_marked(@pointer.source, @pointer.place))
}

// The outcome that a way leads to, given the sum that's passed along it.
spec fn Scene.follow(self, way: Int, sum: Int) -> Int {
  decreases max(way + 1, 0)

  if way < 0 { return way }
  node = @nodes.get(way) else return unsure
  if not @is_sure(node.source, node.place) { return unsure }
  total = sum + node.scale * @value(node.source, node.place)
  next = way_for(total, node.low, node.span, node.ways)
  if next < way {
    @follow(next, passed_on(total, node.low, node.span, node.sequel))
  } else {
    unsure
  }
}

spec fn way_for(total: Int, low: Int, span: Int, ways: [i32; 2]) -> Int {
  if low <= total <= low + span { ways[1] } else { ways[0] }
}

spec fn passed_on(total: Int, low: Int, span: Int, sequel: Sequel) -> Int {
  match sequel {
    :carry => total
    :quotient if span > 0 => (total + low) / span
    :remainder if span > 0 => (total + low) % span
    else => 0
  }
}

spec fn Scene.total(self, terms: [Term]) -> Int {
  terms.sum(term => term.scale * @value(term.source, term.place))
}

spec fn Scene.are_sure(self, terms: [Term]) -> Bool {
  every term in terms { @is_sure(term.source, term.place) }
}

spec fn Division.worth(self, scene: Scene) -> Int {
  passed_on(scene.total(@dividend.terms), @dividend.constant, @divisor, @sequel)
}

spec fn Test.is_sure(self, scene: Scene) -> Bool {
  scene.are_sure(@terms)
    and if @division is some(division) { scene.are_sure(division.dividend.terms) }
}

spec fn Test.holds(self, scene: Scene) -> Bool {
  total = scene.total(@terms) + if @division is some(division) { division.worth(scene) } else { 0 }
  (@low <= total <= @high) == @holds_inside
}

// How a condition comes out by its moves from `at` on, if its word so far is `truth`. It's none if
// the check gives up.
spec fn Scene.decide(self, moves: [Move], at: Int, truth: Bool) -> Bool? {
  decreases moves.size - at

  move = moves.get(at) else return truth
  match move {
    :nothing => @decide(moves, at + 1, truth)
    :test(test) if test.is_sure(self) => @decide(moves, at + 1, test.holds(self))
    :test(_) | :give_up => none
    :negate => @decide(moves, at + 1, not truth)
    :skip_if(decisive, count) =>
      @decide(moves, at + 1 + if truth == decisive { count } else { 0 }, truth)
  }
}

// Unless the check gives up on it, the way leads to the end for this answer.
spec fn Scene.leads(self, way: Int, truth: Bool?, ends: [i32; 2]) -> Bool {
  @follow(way, 0) == unsure
    or (truth is some(holds)
      and @follow(way, 0) == @follow(if holds { ends[1] } else { ends[0] }, 0))
}

// A sum of any size.
spec data Carried { sum: Int }

// Unless the check gives up on it, the way adds up these terms and then goes on as that node does.
spec fn Scene.adds_up(
  self,
  way: Int,
  terms: [Term],
  low: Int,
  span: Int,
  ways: [i32; 2],
  sequel: Sequel,
) -> Bool {
  every carried: Carried {
    total = carried.sum + @total(terms)
    @follow(way, carried.sum) == unsure
      or (@are_sure(terms)
        and @follow(way, carried.sum)
          == @follow(way_for(total, low, span, ways), passed_on(total, low, span, sequel)))
  }
}

// The `count` nodes from `first` on are for the first few terms, as `add_sum` makes them.
spec fn is_chain(
  nodes: [Node],
  first: Int,
  count: Int,
  terms: [Term],
  low: Int,
  span: Int,
  ways: [i32; 2],
  sequel: Sequel,
) -> Bool {
  0 <= first <= nodes.size - count and every index in 0..count {
    node = nodes[first + index]
    Term { source: node.source, place: node.place, scale: node.scale }
        == (terms.get(index) else no_term)
      and if index == 0 {
        node.low == low and node.span == span and node.ways == ways and node.sequel == sequel
      } else {
        node.ways[0] == first + index - 1 and node.ways[1] == node.ways[0] and node.sequel is :carry
      }
  }
}

proof fn chain_adds_up(
  scene: Scene,
  first: Int,
  count: Int,
  terms: [Term],
  low: Int,
  span: Int,
  ways: [i32; 2],
  sequel: Sequel,
) {
  require 1 <= count <= max(terms.size, 1)
  require is_chain(scene.nodes, first, count, terms, low, span, ways, sequel)
  decreases count
  claim scene.adds_up(first + count - 1, terms[..min(count, terms.size)], low, span, ways, sequel)

  prove every carried: Carried {
    chain_total = carried.sum + scene.total(terms[..min(count, terms.size)])
    outcome = scene.follow(first + count - 1, carried.sum)
    outcome == unsure
      or (scene.are_sure(terms[..min(count, terms.size)])
        and outcome == scene.follow(
          way_for(chain_total, low, span, ways),
          passed_on(chain_total, low, span, sequel),
        ))
  } by {
    if count > 1 {
      chain_adds_up(scene, first, count - 1, terms, low, span, ways, sequel)
    }
  }
}
