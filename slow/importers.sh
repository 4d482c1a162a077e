#!/bin/sh
# Adds this package to a new project, as a game would, and releases games there. An importer proves
# the package's claims again, and may refuse one that `stet prove` accepts here.
#
# With nothing cached this takes over a minute, so the gate doesn't run it.

set -eu
package=$(cd "$(dirname "$0")/.." && pwd)
project=$(mktemp -d)
trap 'rm -rf "$project"' EXIT
cd "$project"
stet new . tool empty > /dev/null
stet add "$package" jam/waituntil > /dev/null

# Releases the game that's on standard input, and expects it to print the argument.
release() {
  cat > src/main.stet
  stet release
  printed=$(out/main)
  if [ "$printed" != "$1" ]; then
    echo "expected $1, but the game printed $printed" >&2
    exit 1
  fi
}

sed -n '/^```stet$/,/^```$/p' "$package/README.md" | grep -v '^```' | release 'frame 90: sneak_in'
