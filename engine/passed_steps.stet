// The waits, races and loop tests that the current turn has got past, which it can't pass again.
//
// A step is known by the index of its first instruction. All scripts share one set, since a turn
// runs only one of them.

pub type PassedSteps {
  // Numbering the turns empties the set without visiting its steps.
  turn: Int = 1,
  // The last turn that passed each step, or 0 if none has.
  last_turns: List<Int> = [],
}

pub fn PassedSteps.new() -> PassedSteps { PassedSteps {} }

// The number of instructions that there's room for.
pub fn PassedSteps.footprint(self) -> Size { @last_turns.size }

// Makes room for a script of so many instructions.
pub inline fn PassedSteps.grow_to(edit self, size: Size) { @last_turns.grow_to(size, 0) }

pub inline fn PassedSteps.clear(edit self) { @turn += 1 }

pub inline fn PassedSteps.has(self, step: Int) -> Bool { @last_turns[step] == @turn }

pub inline fn PassedSteps.add(edit self, step: Int) { @last_turns[step] = @turn }

// Adds a step, or returns false if it has been passed already.
pub inline fn PassedSteps.try_add(edit self, step: Int) -> Bool {
  if @has(step) { return false }
  @add(step)
  true
}
