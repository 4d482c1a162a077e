#!/bin/sh
# Games copy README.md's turret, so this runs that very code, and deletes the turret in it.

set -eu
mkdir -p tmp/turret
awk '/^```$/ { on = 0 } on; /^```stet$/ { on = (++count == 3) }' README.md |
  sed 's|jam/waituntil|waituntil|' > tmp/turret/example.stet

# Runs a program in that folder, and expects it to print the second argument.
expect() {
  printed=$(stet run "tmp/turret/$1.stet")
  if [ "$printed" != "$2" ]; then
    echo "expected $2, but $1 printed $printed" >&2
    exit 1
  fi
}

expect example 'frame 1: shot
frame 11: shot
frame 14: shot'

# The example's game and script, with other frames in place of its own.
sed '/^  for frame/,$d' tmp/turret/example.stet > tmp/turret/deleted.stet
cat >> tmp/turret/deleted.stet <<'FRAMES'
  for frame in 1..=40 {
    if frame == 2 { game.delete(turret) }
    for event in game.tick() {
      if event.what is :emitted(cue) { Console.print("frame {frame}: {cue}") }
    }

    if frame == 11 { Console.print("frame {frame}: {game.running} running") }
  }
}
FRAMES

expect deleted 'frame 1: shot
frame 11: 0 running'
