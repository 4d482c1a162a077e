// Checks costs that `turns()` doesn't count, by timing games that ought to take about as long as
// each other. Each time is the processor's, for the best of several frames, and each limit is a few
// times what's usual, so a busy machine doesn't fail this.

import unix { Process }
import waituntil { Operand, Runtime, wait_until }

const crowd = 50_000

data TooSlow { game: Text, nanoseconds: Int, limit: Int }

fn check(game: Str, nanoseconds: Int, limit: Int) {
  Console.print("{game}: {nanoseconds.with_commas()} ns, of {limit.with_commas()} allowed")
  if nanoseconds > limit { fail TooSlow { game, nanoseconds, limit } }
}

// The time of a frame, including the work that `prepare` does before it.
fn best_frame<E>(edit game: Runtime<Int>, prepare: fn(edit Runtime<Int>, Int) fails E) -> Int {
  _ = game.tick()
  var best = Int.max_value()
  for frame in 1..=7 {
    start = Process.read_clock(:thread)
    prepare(edit game, frame)
    _ = game.tick()
    best = min(best, Process.read_clock(:thread) - start)
  }

  best
}

fn boss_fight(hits: Int) -> Int {
  var game = Runtime<Int>.new()
  (wounds, boss) = (game.add_field(0), game.create())
  fan = game.define([wait_until(boss.field(wounds).at_least(1_000_000))])
  for _ in 0..crowd { game.start(fan) }
  best_frame(edit game, (edit runtime, frame) => {
    for hit in 0..hits { runtime.set_field(boss, wounds, frame * hits + hit) }
  })
}

fn main() {
  check("a crowd watches a boss who's hit 256 times", boss_fight(256), 10 * boss_fight(1))
}
