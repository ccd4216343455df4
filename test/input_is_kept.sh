#!/bin/sh
# A command whose output leads to its own input is refused, and the input stays as it was.
set -eu

head -c 300000 /dev/urandom > original
"$PROGRAM" pack original -o packed

# Runs a shell line on a fresh file named "in".
failures=0
expect_refusal() {
  cat packed > in
  code=0
  eval "$1" 2> err || code=$?
  if [ "$code" != 2 ] || ! grep -q 'is the input file$' err || ! cmp -s packed in; then
    echo "$1: exit code $code, and $(cmp -s packed in && echo the same || echo a changed) input"
    failures=$((failures + 1))
  fi
}

expect_refusal '"$PROGRAM" pack in >> in'
expect_refusal '"$PROGRAM" restore -o in < in'

[ "$failures" = 0 ]
