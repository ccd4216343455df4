#!/bin/sh
# Measures the built program's peak memory on a file of 42 MB and one of 4.2 GB, and fails if the
# larger takes more, alone or with a base of its own size. The numbers depend on the machine, so
# this is run by hand, and not by the gate:
#
#     stet build -o distant && slow/memory_stays_flat.sh ./distant
#
# It needs GNU time, and 14 GB in $TMPDIR.
set -eu

program=$(realpath "$1")
folder=$(mktemp -d)
trap 'rm -rf "$folder"' EXIT
cd "$folder"

# Runs of `pack` differ by about 1 MB at any size.
slack_kb=2048

# Runs the program, and prints the most memory that it held, in KB.
peak_kb() {
  /usr/bin/time -f %M -o peak "$program" "$@"
  cat peak
}

# Makes a file with a long remainder, a long copy, a long run and many short copies, and sets
# pack_kb and restore_kb, and the same with a base.
measure() {
  unit=$1
  head -c $((10 * unit)) /dev/urandom > noise
  line=$(head -c 1500 /dev/urandom | base64 -w 0)
  {
    cat noise noise
    head -c $((2 * unit)) /dev/zero
    seq -f "%09.0f $line" $((unit / 100))
  } > original
  rm noise

  pack_kb=$(peak_kb pack original -o packed --memory 256K)
  restore_kb=$(peak_kb restore packed -o restored)
  cmp original restored
  echo "$(wc -c < original) bytes: pack $pack_kb KB, restore $restore_kb KB"

  mv restored base
  based_pack_kb=$(peak_kb pack original --base base -o packed --memory 256K)
  based_restore_kb=$(peak_kb restore packed --base base -o restored)
  cmp original restored
  echo "with a base: pack $based_pack_kb KB, restore $based_restore_kb KB"
}

measure 1000000
small_pack_kb=$pack_kb small_restore_kb=$restore_kb
small_based_pack_kb=$based_pack_kb small_based_restore_kb=$based_restore_kb
measure 100000000
[ "$pack_kb" -le $((small_pack_kb + slack_kb)) ]
[ "$restore_kb" -le $((small_restore_kb + slack_kb)) ]
[ "$based_pack_kb" -le $((small_based_pack_kb + slack_kb)) ]
[ "$based_restore_kb" -le $((small_based_restore_kb + slack_kb)) ]
