#!/bin/sh
# Runs the first example in README.md, and checks that it prints what README.md shows.
set -eu

# Prints the lines of the block that's fenced as $1.
block() { sed -n "/^\`\`\`$1\$/,/^\`\`\`\$/p" "$(dirname "$0")/../README.md" | sed '1d;$d'; }

ln -s "$PROGRAM" distant
block sh > example
block text > expected
[ -s expected ]
sh -e example > printed 2>&1 || { cat printed; exit 1; }
diff expected printed
