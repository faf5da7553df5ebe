#!/usr/bin/env bash
# Runs README.md's example on the built collector, and compares the report with the one shown there.
set -euo pipefail

readme="$(dirname "$0")/../README.md"
block() { sed -n "/^\`\`\`$1\$/,/^\`\`\`\$/p" "$readme" | sed '1d;$d'; }

mkfifo output
"$PROGRAM" --shoes "127.0.0.1:$PORT" --coach "$PORT" > output &
server=$!
trap 'kill "$server"; wait "$server"' EXIT
exec 9< output
read -r -t 60 <&9  # It prints a line when it's ready.

block bash | sed "s|/740[01]\$|/$PORT|" > example.sh
timeout 120 bash example.sh > report
grep -q '^Pace:      Lifting starts at' report
block text | diff - report
