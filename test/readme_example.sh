#!/bin/sh
# Runs the commands of README.md's example, and compares what they print with what it shows.
set -eu

blocks() { sed -n "/^\`\`\`$1\$/,/^\`\`\`\$/p" "$(dirname "$0")/../README.md" | grep -v '^```'; }

blocks sh > commands
blocks text > shown
mkdir programs
ln -s "$PROGRAM" programs/drives
TMPDIR=$PWD PATH="$PWD/programs:$PATH" sh -e commands > printed
diff shown printed
