#!/bin/sh
# Packs two versions of a dump of a million similar rows, with the default index and with one that
# has room for about one landmark in twenty. The second version costs the same whether it's joined
# to the first or has that as its base.
set -eu

trap 'rm -f first second original packed restored' EXIT

awk 'BEGIN {
  for (id = 1; id <= 1000000; id++) {
    printf "INSERT INTO orders (id, customer, cents) VALUES (%d, %d, %d);\n", id, id % 97, id % 9973
  }
}' > first

# Of each 100,000 rows, one is edited, one is inserted and one is removed.
inserted='-- a row that is new'
awk -v inserted="$inserted" '
  NR % 100000 == 20000 { sub(/orders/, "ordeRs") }
  NR % 100000 == 50000 { print inserted }
  NR % 100000 != 80000 { print }
' first > second
cat first second > original

# What's left is the first version, and then a byte for each edit and a line for each insertion.
# That line's newline is copied, since the row after it followed one in the first version too.
new=$((10 + 10 * ${#inserted}))
left=$(($(wc -c < first) + new))
for memory in 64M 48K; do
  "$PROGRAM" pack original -o packed --memory $memory --verbose 2> summary
  cat summary
  grep -q 'in 31 copies$' summary
  tr -d , < summary | grep -qx "left    $left bytes"

  "$PROGRAM" restore packed -o restored
  cmp original restored

  "$PROGRAM" pack second --base first --memory $memory --verbose 2> summary |
    "$PROGRAM" restore --base first -o restored
  cat summary
  grep -q 'in 31 copies$' summary
  tr -d , < summary | grep -qx "left    $new bytes"
  cmp second restored
done
