// Decides which scripts get a turn: those whose watches have fired, and those whose timers are due.
// A sleeper is known here by its position in the running order.

part timers

import ./lists { Lists }
import ./wake_set { WakeSet }
import ./wheel { Wheel, spoke_of, spokes }

// What one script is waiting for.
type Sleeper { alarm: Alarm = just_started }

pub type Wakeups {
  sleepers: List<Sleeper> = [],
  wheel: Wheel = Wheel.new(),
  lists: Lists = Lists.new(),
  woken: WakeSet = WakeSet.new(),
}

pub fn Wakeups.new() -> Wakeups { Wakeups {} }

// The number of entries that are held for watches and timers.
pub fn Wakeups.footprint(self) -> Int { @lists.footprint() + @wheel.footprint() }

// Adds a script at the end of the order, and wakes it.
pub fn Wakeups.add(edit self) {
  @sleepers.push(Sleeper {})
  @woken.grow_to(@sleepers.size)
  @woken.add(u32(@sleepers.size - 1))
}

// Removes and returns the first woken sleeper that's at or after start.
pub inline fn Wakeups.take_woken(edit self, start: Size) -> u32? {
  sleeper = try @woken.first_from(start)
  _ = @woken.remove(sleeper)
  u32(sleeper)
}

// Has the next change to a place wake the sleeper.
pub inline fn Wakeups.watch(edit self, place: u32, slot: u32, position: u32) {
  @lists.watch(place, slot, position)
}

pub inline fn Wakeups.wake_watchers(edit self, place: u32, slot: u32) {
  @lists.fire(place, slot, position => @woken.add(position))
}

pub inline fn Wakeups.forget_reads(edit self, position: u32) { @lists.forget_reads(position) }

// Drops everything that could wake a script that has ended.
pub fn Wakeups.forget(edit self, position: u32) {
  @forget_reads(position)
  @cancel_timer(position)
  @sleepers[position].alarm = ended
  _ = @woken.remove(position)
}

pub inline fn Wakeups.has_ended(self, position: Size) -> Bool { @sleepers[position].alarm == ended }

// Closes the gaps that ended scripts have left, and says where each script that moves has gone.
pub inline fn Wakeups.compact(edit self, moved: fn(u32, u32)) {
  var kept: u32 = 0
  for from in 0..u32(@sleepers.size) {
    if @has_ended(from) { continue }
    if kept != from {
      @sleepers[kept] = @sleepers[from]
      @lists.renumber(from, kept)
      if @woken.remove(from) { @woken.add(kept) }
      moved(from, kept)
    }

    kept += 1
  }

  @sleepers.truncate(kept)
  @refill_wheel()
}
