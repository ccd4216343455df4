#!/bin/sh
# A command whose output leads to its own input or base is refused, and that file stays as it was.
set -eu
. "$(dirname "$0")/expect_exit.sh"

head -c 300000 /dev/urandom > original
"$PROGRAM" pack original -o packed

# Runs the program with the rest of a shell line, $2, whose output is its $1 file. That's a fresh one
# named "in", which has a hard link and a soft one.
try_to_overwrite() {
  rm -f in hard soft
  cp packed in
  ln in hard
  ln -s in soft
  expect_exit 2 "is the $1 file$" "\"\$PROGRAM\" $2"
  cmp packed in || { echo "$2: it changed the $1 file"; exit 1; }
}

# Each way to give the input meets each way to give the output, under each name of the file.
for name in in ./in hard soft; do
  for input in in '/dev/stdin < in'; do
    for output in -o '>>' '1<>' '-o /dev/stdout >>' '-o /dev/fd/3 3>>'; do
      try_to_overwrite input "pack $input $output $name"
      try_to_overwrite base "pack original --base $input $output $name"
    done
  done

  for input in in '< in' '<> in' '/dev/stdin < in'; do
    try_to_overwrite input "restore $input -o $name"
  done

  for base in in soft '/dev/stdin < in'; do
    try_to_overwrite base "restore packed --base $base -o $name"
  done
done

# A save of "out" clears this name, so a file that has it is refused, even as a stream.
hidden=.out.19f79b1921bbcfff.saving~
for line in 'pack /dev/stdin' 'pack /dev/fd/3' 'pack original --base /proc/self/fd/3' restore \
  'restore /dev/stdin' 'restore packed --base /dev/fd/3'; do
  cp packed $hidden
  expect_exit 2 temporary "\"\$PROGRAM\" $line -o out < $hidden 3< $hidden"
  cmp packed $hidden || { echo "$line: it changed or deleted its input"; exit 1; }
done

# Redirections to and from other files still work.
"$PROGRAM" pack original > other
"$PROGRAM" restore -o in < other
cmp original in

# So does one from a file that has no name.
{ rm other; "$PROGRAM" restore -o unnamed; } < other
cmp original unnamed
