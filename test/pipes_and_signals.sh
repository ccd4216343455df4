#!/bin/sh
# Tries the built program, $PROGRAM, with what a simulated machine lacks. It runs in an empty folder.
set -eu
. "$(dirname "$0")/expect_exit.sh"

head -c 3000000 /dev/urandom > part
{ cat part; echo between; cat part; } > original

# The packed data goes through pipes both ways.
"$PROGRAM" pack original | tee packed | "$PROGRAM" restore -o restored
cmp original restored
[ "$(wc -c < packed)" -lt 3000100 ]

# A pipe whose writer died isn't taken for the whole.
expect_exit 1 'cut short' 'head -c 2000000 packed | "$PROGRAM" restore -o restored'
cmp original restored

mkfifo pipe
expect_exit 2 'regular file' '"$PROGRAM" pack pipe'
expect_exit 2 'regular file' '"$PROGRAM" pack original --base pipe'
expect_exit 2 'regular file' '"$PROGRAM" restore packed --base pipe -o restored'
if [ -e /dev/full ]; then expect_exit 3 'full' '"$PROGRAM" pack original -o /dev/full'; fi

# A restore that's stopped halfway leaves nothing behind. The pipe holds much less than what's
# written to it, so the program is at work by the time that `head` ends.
mkdir stopped
"$PROGRAM" restore pipe -o stopped/restored 2> /dev/null &
exec 3> pipe
head -c 2000000 packed >&3
kill -TERM $!
expect_exit 143 '' 'wait $!'
[ -z "$(ls -A stopped)" ]
