#!/bin/sh
# Games copy README.md's turret, so this runs that very code, and deletes the turret in it.

set -eu
status=0
mkdir -p tmp/turret
sh test/helpers/example.sh turret.stet | sed 's|jam/waituntil|waituntil|' > tmp/turret/example.stet

# Runs a program in that folder, and expects it to print the second argument.
expect() {
  printed=$(stet run "tmp/turret/$1.stet")
  if [ "$printed" != "$2" ]; then
    echo "expected $2, but $1 printed $printed" >&2
    status=1
  fi
}

expect example 'frame 1: shot
frame 11: shot
frame 14: shot'

# Makes a program of the example's game and script, with the frames that are on standard input.
replace_frames() {
  { sed '/^  for frame/,$d' tmp/turret/example.stet; cat; echo '}'; } > "tmp/turret/$1.stet"
}

replace_frames deleted <<'FRAMES'
  for frame in 1..=40 {
    if frame == 2 { game.delete(turret) }
    for event in game.tick() {
      if event.what is :emitted(cue) { Console.print("frame {frame}: {cue}") }
    }

    if frame == 11 { Console.print("frame {frame}: {game.running} running") }
  }
FRAMES

expect deleted 'frame 1: shot
frame 11: 0 running'

# Whenever it's deleted, its run just finishes, by the frame in which it would next have shot.
replace_frames whenever <<'FRAMES'
  var mistakes = 0
  for length in 0..=12 {
    for lifetime in 0..=30 {
      var trial = copy game, afterward = List<waituntil.Happening<Text>>()
      trial.set_field(turret, reload, length)
      for _ in 0..lifetime { _ = trial.tick() }
      trial.delete(turret)
      for _ in 0..max(length, 1) { afterward.append(trial.tick().map(event => event.what)) }
      if afterward != [:finished] { mistakes += 1 }
    }
  }

  Console.print("{mistakes} mistakes")
FRAMES

expect whenever '0 mistakes'
exit $status
