# Prints the example in README.md whose fence has the given name, as in ```stet file=turret.stet.
# Run it with `sh`. It has no #! line, or `stet test` would take it for a misplaced test.

set -eu
awk -v fence="\`\`\`stet file=$1" '
  /^```$/ { on = 0 }
  on
  $0 == fence { on = found = 1 }
  END { exit !found }
' "$(dirname "$0")/../../README.md" || {
  echo "README.md has no example named $1" >&2
  exit 1
}
