#!/bin/sh
# Runs README.md's commands as they're written. test/cluster.sh checks its report and its figures.
set -e

# Prints each block of README.md whose first line matches.
shown() { sed -n "/^    $1/,/^\$/s/^    //p" "$(dirname "$0")/../README.md"; }

shown "# A burst" > day.txt
shown "job,dispatcher" > expected
"$PROGRAM" --replay day.txt --workers 3 --dispatchers 2 --jobs trading | diff expected -

shown "tmp\/main" > commands
test -s commands
while read -r _ arguments; do "$PROGRAM" $arguments > /dev/null; done < commands
