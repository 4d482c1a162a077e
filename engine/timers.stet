// Wakes a sleeper on a later frame.

part of wakeups

// The spoke that a script's timer is on, or else one of the states below. It isn't a variant, so
// that it fits in two bytes.
type Alarm = u16

const no_timer: Alarm = spokes

// The timer is too long for the wheel, and is in the lists.
const distant: Alarm = spokes + 1

// A script in one of these states is owed a turn, or is taking one, whether or not anything has
// changed. It has reached its instruction in this frame or the last, or else its timer is due.
const arriving: Alarm = spokes + 2
const held_back: Alarm = spokes + 3
const ringing: Alarm = spokes + 4

// It's ringing, and nothing that the script read had changed when the frame began.
const only_ringing: Alarm = spokes + 5

pub inline fn Wakeups.is_only_ringing(self, position: u32) -> Bool {
  @sleepers[position].alarm == only_ringing
}

// The number of frames that a woken script has spent at its instruction, if the shortest timer
// there is `shortest`. It's none while that timer is running, since the number then doesn't matter.
pub inline fn Wakeups.frames_waited(self, position: u32, shortest: Int) -> Int? {
  match @sleepers[position].alarm {
    wakeups.ringing | wakeups.only_ringing => shortest
    wakeups.held_back => 1
    wakeups.arriving => 0
    else => none
  }
}

// Wakes a sleeper that has no timer running once it has waited for `length` frames in all.
pub inline fn Wakeups.start_timer(edit self, position: u32, frame: Int, length: Int, waited: Int) {
  if length == endless {
    @sleepers[position].alarm = no_timer
    return
  }

  frames = length - waited
  due = due_frame(frame, frames)
  if frames >= spokes {
    @sleepers[position].alarm = distant
    @lists.set_timer(due, position)
    return
  }

  // Clearing out the canceled timers only when they're the majority averages a few steps for each.
  if @wheel.size > 2 * @sleepers.size + 64 { @refill_wheel() }
  spoke = spoke_of(due)
  @sleepers[position].alarm = spoke
  @wheel.add(spoke, position)
}

// Notes that a script has moved to another instruction, and drops its timer if it has one.
pub inline fn Wakeups.arrive(edit self, position: u32) {
  if @sleepers[position].alarm == distant { @lists.cancel_timer(position) }
  @sleepers[position].alarm = arriving
}

// Wakes a script for the next frame, at an instruction that it has just reached.
pub fn Wakeups.hold_back(edit self, position: u32) {
  @sleepers[position].alarm = held_back
  @woken.add(position)
}

// This has to be called for every frame that isn't idle, in order, once the changes have been
// settled.
pub inline fn Wakeups.fire_timers(edit self, frame: Int) {
  spoke = spoke_of(frame)
  @wheel.drain(spoke, position => {
    if @sleepers[position].alarm == spoke { @sleepers[position].ring(position, edit @woken) }
  })

  if @lists.has_timers(frame) { @fire_distant_timers(frame) }
}

fn Wakeups.fire_distant_timers(edit self, frame: Int) {
  var due = List<u32>()
  @lists.fire_timers(frame, position => due.push(position))
  for position in due {
    @lists.cancel_timer(position)
    @sleepers[position].ring(position, edit @woken)
  }
}

inline fn Sleeper.ring(edit self, position: u32, edit woken: WakeSet) {
  @alarm = if woken.has(position) { ringing } else { only_ringing }
  woken.add(position)
}

fn Wakeups.refill_wheel(edit self) {
  claim @wheel.size <= @sleepers.size and @sleepers.size == old @sleepers.size

  @wheel.clear()
  for position, sleeper in @sleepers {
    if sleeper.alarm < spokes { @wheel.add(sleeper.alarm, u32(position)) }
  }
}
