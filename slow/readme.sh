#!/bin/sh
# Builds the program and runs README.md's examples, from top to bottom, in a copy of the project.
# Then it checks the lengths and the diagram that README.md gives for those with a seed.
set -eu
project=$(cd "$(dirname "$0")/.." && pwd)
. "$project/test/helpers.sh"

work=$(mktemp -d)
trap 'rm -rf "$work"' EXIT
cd "$work"
cp -R "$project/package.stet" "$project/src" "$project/saved" .

blocks() { sed -n "/^\`\`\`$1\$/,/^\`\`\`\$/p" "$project/README.md" | grep -v '^```'; }

blocks sh > examples
expect_exit 0 sh -eu examples

# The last six diagrams are the one that's shown, two for seeded.json, mine.txt's, and two more.
lengths=$(sed -n 's/ moves, with .*//p' out | tail -n 6 | sed 4d | tr '\n' ' ')
[ "$lengths" = '35 126 134 134 142 ' ] || give_up "the seeded examples drew games of $lengths"

# The last hunt but one falls short of the record, so only its log has the length of its try.
grep -B 1 'stopped after' err | grep 'found a game' | tail -n 2 | head -n 1 | grep ' 126 moves'

blocks text > shown
grep -x -B "$(($(wc -l < shown) - 1))" "$(tail -n 1 shown)" out | tail -n "$(wc -l < shown)" | diff shown -
