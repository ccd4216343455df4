#!/bin/sh
# Tries --remove with real streams, links and signals, which a simulated machine lacks.
set -eu
. "$(dirname "$0")/expect_exit.sh"

trap 'rm -f in large packed' EXIT
head -c 300000 /dev/urandom > original
cp original in
mkfifo pipe
ln -s /dev/null to_null
ln -s /dev/stdout to_stdout
ln in hard

# Like expect_exit, for pack with --remove and the rest of a shell line. It also checks that nothing
# was written or lost.
try_to_remove() {
  : > shells
  expect_exit "$1" "$2" "\"\$PROGRAM\" pack --remove $3"
  if ! cmp -s original in || [ -s shells ] || [ -e packed ]; then
    echo "$3: it wrote or lost a file"
    exit 1
  fi
}

try_to_remove 2 --out 'in > shells'
for out in pipe to_null /dev/null '/dev/stdout > shells' '//dev/stdout > shells' \
  '/dev/fd/3 3> shells'; do
  try_to_remove 2 regular "in -o $out"
done
try_to_remove 3 denied 'in -o to_stdout > shells'
try_to_remove 2 link '/dev/stdin -o packed < in'
try_to_remove 2 base 'in -o packed --base /dev/stdin < in'

# Only the name that was given goes, so another hard link can be the base.
"$PROGRAM" pack in -o packed --base /dev/stdin --remove < hard
[ ! -e in ]
"$PROGRAM" restore packed --base hard -o in
cmp original in
rm packed

# Starts a pack that takes a second or more, and stops it once its output is under way.
start_and_pause() {
  dd if=/dev/null of=large bs=1048576 seek=4096 2> /dev/null
  "$PROGRAM" pack large -o packed --remove 2> err &
  pause_once_writing
}

pause_once_writing() {
  until ls .packed.* > /dev/null 2>&1; do kill -0 $!; done
  kill -STOP $!
}

# The paused pack's messages go to "err" too, where expect_exit looks for them.
resume() {
  kill -CONT $!
  wait $!
}

start_and_pause
kill -TERM $!
expect_exit 143 '' resume
[ -e large ]
[ ! -e packed ]

# Another file takes FILE's name.
start_and_pause
mv in large
expect_exit 3 '^distant: can.t remove "large"' resume
cmp original large
[ -s packed ]

# BASE is given as standard input, and is deleted during the pack.
rm packed
cp original base
dd if=/dev/null of=large bs=1048576 seek=4096 2> /dev/null
"$PROGRAM" pack large --base /dev/stdin -o packed --remove < base 2> err &
pause_once_writing
rm base
expect_exit 3 '' resume
[ -e large ]
