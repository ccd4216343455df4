#!/bin/sh
# Edits a file in the middle of a pack, and puts its modification time back. The edit makes the
# first MiB the same as the last, so pack copies bytes that differ from those that it has sent.
set -eu
. "$(dirname "$0")/expect_exit.sh"

trap 'rm -f part original packed' EXIT

# Writes four bytes into a file, 500,000 bytes from its start.
put() { printf %s "$2" | dd of="$1" bs=1 seek=500000 conv=notrunc 2> /dev/null; }

head -c 1048576 /dev/urandom > part
put part 'new!'
{ cat part; head -c 20971520 /dev/urandom; cat part; } > original

# Pack waits at the full pipe while the edit is made. Its exit code goes to the file "code".
pack_with_edit() {
  put original 'old!'
  touch -r part original
  { "$PROGRAM" pack original "$@" 2> err && echo 0 > code || echo $? > code; } | {
    head -c 2097152
    put original 'new!'
    touch -r part original
    cat
  } > packed
}

pack_with_edit
echo "pack exited with $(cat code): $(cat err)"
[ "$(cat code)" = 3 ]
grep -q '^distant: "original": .*changed' err

expect_exit 1 'cut short$' '"$PROGRAM" restore packed -o restored'

# Without the second reading, nothing notices.
pack_with_edit --read-once
[ "$(cat code)" = 0 ]
