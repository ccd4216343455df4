#!/bin/sh
# Packs 102 MB of records that each have the same heading and then 100 cells of two values. With
# this seed, all of the landmarks are in the heading. A second copy should add under 1 MB.
set -eu

trap 'rm -f once twice alone joined based restored' EXIT

python3 - > once <<'END'
import random
r = random.Random(4)
head = r.randbytes(500).hex() + "\n"
cells = ['<td class="cell">Y</td>\n', '<td class="cell">N</td>\n']
for _ in range(30000): print(head + "".join(r.choices(cells, k=100)), end="")
END
cat once once > twice

"$PROGRAM" pack once -o alone
"$PROGRAM" pack twice -o joined
"$PROGRAM" pack once --base once -o based
wc -c alone joined based
[ $(($(wc -c < joined) - $(wc -c < alone))) -lt 1000000 ]
[ "$(wc -c < based)" -lt 1000000 ]

"$PROGRAM" restore joined -o restored
cmp twice restored
"$PROGRAM" restore based --base once -o restored
cmp once restored
