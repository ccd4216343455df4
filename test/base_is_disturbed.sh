#!/bin/sh
# However BASE is named, and whatever happens to it, --remove only deletes a FILE that can be restored.
set -eu

head -c 300000 /dev/urandom > original

# Packs "in" against the BASE $1, and runs the shell line $2 once the packed file is complete. The
# summary holds up the deletion until then, since it goes to a pipe that's full.
pack_and_disturb() {
  rm -rf dir moved link packed
  mkdir dir
  cp original in
  cp original dir/base
  cp -p dir/base twin
  ln -s dir/base link
  sleep 0.02 # An edit is known by its time, and a disk's clock has ticks.
  {
    dd if=/dev/zero of=/dev/stdout oflag=nonblock 2> /dev/null || true
    code=0
    "$PROGRAM" pack in --base "$1" -o packed --remove -v < dir/base 3< dir/base 2>&1 || code=$?
    echo $code > code
    touch packed
  } | {
    until [ -e packed ]; do sleep 0.01; done
    eval "$2"
    tr -d '\0' > err
  }
}

failures=0
report() {
  echo "$1: exit code $(cat code), and FILE is $([ -e in ] && echo there || echo gone)"
  failures=$((failures + 1))
}

for base in dir/base link /dev/stdin /dev/fd/3 /proc/self/fd/3; do
  for change in 'rm dir/base' 'mv twin dir/base' 'rm dir/base; cp -p twin dir/base' \
    'mv dir/base moved' 'mv dir moved' ': > dir/base' \
    'printf XXXX 1<> dir/base; touch -r twin dir/base'; do
    pack_and_disturb $base "$change"
    { [ "$(cat code)" = 3 ] && cmp -s original in && grep -q 'can.t remove "in"' err; } ||
      report "$base, $change"
  done

  # Reading BASE, or changing what's beside it, does no harm.
  pack_and_disturb $base 'cp dir/base dir/other'
  { [ "$(cat code)" = 0 ] && [ ! -e in ] && "$PROGRAM" restore packed --base dir/base -o in &&
    cmp -s original in; } || report "$base, left alone"
done

[ "$failures" = 0 ]
