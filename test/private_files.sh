#!/bin/sh
# A new output is no more open than the file that it was made from.
set -eu

umask 022
head -c 300000 /dev/urandom > original
"$PROGRAM" pack original -o packed

failures=0
expect_mode() {
  if [ -z "$(find "$1" -perm "$2")" ]; then
    echo "$3: expected mode $2, but got $(ls -l "$1")"
    failures=$((failures + 1))
  fi
  rm "$1"
}

for modes in 600:600 400:600 640:640 666:644 755:644; do
  chmod "${modes%:*}" original packed
  "$PROGRAM" pack original -o new
  expect_mode new "${modes#*:}" "pack of ${modes%:*}"
  "$PROGRAM" restore packed -o new
  expect_mode new "${modes#*:}" "restore of ${modes%:*}"
done

# Standard input and a pipe have no say, however private they are.
chmod 600 original packed
"$PROGRAM" restore -o new < packed
expect_mode new 644 'restore of standard input'
mkfifo -m 600 pipe
cat packed > pipe &
"$PROGRAM" restore pipe -o new
wait
expect_mode new 644 'restore of a pipe'

# The shell's own file is written where it is, with the mode that the shell gave it.
for out in /dev/stdout /dev/fd/3; do
  "$PROGRAM" pack original -o $out > new 3> new
  cmp packed new
  expect_mode new 644 "pack to $out"
done

[ "$failures" = 0 ]
