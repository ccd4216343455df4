#!/bin/sh
# Packs and restores a file whose repeat is over 4 GiB from its original, with an index that has
# room for only a small part of the file's landmarks.
set -eu

if [ "$(df -Pk . | awk 'NR == 2 { print $4 }')" -lt 7000000 ]; then
  echo 'it needs 7 GB of free disk' > "$SKIP_FILE"
  exit 0
fi

trap 'rm -f part original packed restored' EXIT

# The 500 MB of noise makes the index thin itself, and the zeros after it add distance cheaply.
head -c 20000000 /dev/urandom > part
{ cat part; head -c 499999999 /dev/urandom; printf x; } > original
truncate -s 4500000000 original
cat part >> original

"$PROGRAM" pack original -o packed --memory 256K --verbose 2> summary
cat > expected <<END
read    4,520,000,000 bytes
copied  3,999,999,999 bytes, in 2 copies
left    520,000,001 bytes
index   262,144 bytes, with a landmark about every 16,384 bytes
END
diff expected summary

"$PROGRAM" restore packed -o restored
cmp original restored

# As a base, the file has what's wanted past 4 GiB, and no earlier.
head -c 1000000 /dev/urandom > part
cat part >> original
"$PROGRAM" pack part --base original -o packed --memory 256K --read-once --verbose 2> summary
grep -x 'base    4,521,000,000 bytes, 1,000,000 copied from it' summary
"$PROGRAM" restore packed --base original -o restored
cmp part restored
