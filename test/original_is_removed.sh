#!/bin/sh
# Tries --remove with real streams, links and signals, which a simulated machine lacks.
set -eu

trap 'rm -f in large packed' EXIT
head -c 300000 /dev/urandom > original
cp original in
mkfifo pipe
ln -s /dev/null to_null
ln -s /dev/stdout to_stdout
ln in hard

# Runs pack with --remove and the rest of a shell line, and checks that nothing was written or lost.
expect_refusal() {
  : > shells
  code=0
  eval "\"\$PROGRAM\" pack --remove $3" 2> err || code=$?
  if [ "$code" != "$1" ] || ! grep -qF -- "$2" err || ! cmp -s original in || [ -s shells ] ||
    [ -e packed ]; then
    echo "$3: expected exit code $1 and '$2', but got $code: $(cat err)"
    exit 1
  fi
}

expect_refusal 2 --out 'in > shells'
for out in pipe to_null /dev/null '/dev/stdout > shells' '//dev/stdout > shells' \
  '/dev/fd/3 3> shells'; do
  expect_refusal 2 regular "in -o $out"
done
expect_refusal 3 denied 'in -o to_stdout > shells'
expect_refusal 2 link '/dev/stdin -o packed < in'
expect_refusal 2 base 'in -o packed --base /dev/stdin < in'

# Only the name that was given goes, so another hard link can be the base.
"$PROGRAM" pack in -o packed --base /dev/stdin --remove < hard
[ ! -e in ]
"$PROGRAM" restore packed --base hard -o in
cmp original in
rm packed

# Starts a pack that takes a second or more, and stops it once its output is under way.
start_and_pause() {
  dd if=/dev/null of=large bs=1048576 seek=4096 2> /dev/null
  "$PROGRAM" pack large -o packed --remove 2> err &
  pause_once_writing
}

pause_once_writing() {
  until ls .packed.* > /dev/null 2>&1; do kill -0 $!; done
  kill -STOP $!
}

expect_exit() {
  kill -CONT $!
  code=0
  wait $! || code=$?
  [ "$code" = "$1" ] || { echo "expected exit code $1, but got $code: $(cat err)"; exit 1; }
}

start_and_pause
kill -TERM $!
expect_exit 143
[ -e large ]
[ ! -e packed ]

# Another file takes FILE's name.
start_and_pause
mv in large
expect_exit 3
grep -q '^distant: can.t remove "large"' err
cmp original large
[ -s packed ]

# BASE is given as standard input, and is deleted during the pack.
rm packed
cp original base
dd if=/dev/null of=large bs=1048576 seek=4096 2> /dev/null
"$PROGRAM" pack large --base /dev/stdin -o packed --remove < base 2> err &
pause_once_writing
rm base
expect_exit 3
[ -e large ]
