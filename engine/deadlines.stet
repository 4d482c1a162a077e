// When a timer is due, and what becomes of one that's too long to come due.
//
// Frames count from 1, and no game lasts until frame `Int.max_value()`. So that number means
// "never", both as a frame and as a length:
// - A deadline that an Int can't hold is moved to that frame by `due_frame`.
// - No script waits for that many frames, so a timer of that length is `endless`.
//
// The claims and tests go as far as a game could, which is one less. They have their own constants
// for that: `longest_wait` in polling.stet, and `last_frame` in waituntil.tests.

// This also stands for having no timer at all.
pub const endless = Int.max_value()

// The frame in which a timer that counts from frame `since` is due.
pub inline fn due_frame(since: Int, length: Int) -> Int { since.saturating_add(length) }
