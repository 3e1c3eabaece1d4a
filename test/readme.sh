#!/bin/sh
# Runs README.md's example as it's shown, and checks its output and that it leaves nothing behind.
set -eu
. "$(dirname "$0")/common.sh"

# block LANGUAGE
block() { sed -n "/^\`\`\`$1\$/,/^\`\`\`\$/p" "$(dirname "$0")/../README.md" | sed '1d;$d'; }

mkdir bin temp
ln -s "$PROGRAM" bin/histkeep
block sh > example
printed=$(PATH=$PWD/bin:$PATH HOME=$PWD TMPDIR=$PWD/temp timeout 60 bash example 2>&1)
[ -n "$printed" ]
same "$printed" "$(block text)"
same "$(find . -mindepth 1 | sort)" "$(printf '%s\n' ./bin ./bin/histkeep ./example ./temp)"
