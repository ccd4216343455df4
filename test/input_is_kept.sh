#!/bin/sh
# A command whose output leads to its own input or base is refused, and that file stays as it was.
set -eu

head -c 300000 /dev/urandom > original
"$PROGRAM" pack original -o packed

# Runs a shell line on a fresh file named "in", which has a hard link and a soft one.
failures=0
expect_refusal() {
  role=${2:-input}
  rm -f in hard soft
  cp packed in
  ln in hard
  ln -s in soft
  code=0
  eval "$1" 2> err || code=$?
  if [ "$code" != 2 ] || ! grep -q "is the $role file$" err || ! cmp -s packed in; then
    echo "$1: exit code $code, and $(cmp -s packed in && echo the same || echo a changed) input"
    failures=$((failures + 1))
  fi
}

# Each way to give the input meets each way to give the output, under each name of the file.
for name in in ./in hard soft; do
  for input in in '/dev/stdin < in'; do
    for output in -o '>>' '1<>' '-o /dev/stdout >>' '-o /dev/fd/3 3>>'; do
      expect_refusal "\"\$PROGRAM\" pack $input $output $name"
      expect_refusal "\"\$PROGRAM\" pack original --base $input $output $name" base
    done
  done

  for input in in '< in' '<> in' '/dev/stdin < in'; do
    expect_refusal "\"\$PROGRAM\" restore $input -o $name"
  done

  for base in in soft '/dev/stdin < in'; do
    expect_refusal "\"\$PROGRAM\" restore packed --base $base -o $name" base
  done
done

# A save of "out" clears this name, so a file that has it is refused, even as a stream.
hidden=.out.19f79b1921bbcfff.saving~
for line in 'pack /dev/stdin' 'pack /dev/fd/3' 'pack original --base /proc/self/fd/3' restore \
  'restore /dev/stdin' 'restore packed --base /dev/fd/3'; do
  cp packed $hidden
  code=0
  "$PROGRAM" $line -o out < $hidden 3< $hidden 2> err || code=$?
  if [ "$code" != 2 ] || ! grep -q temporary err || ! cmp -s packed $hidden; then
    echo "$line: exit code $code, and $([ -e $hidden ] && echo a kept || echo a deleted) input"
    failures=$((failures + 1))
  fi
done

# Redirections to and from other files still work.
"$PROGRAM" pack original > other
"$PROGRAM" restore -o in < other
cmp original in

# So does one from a file that has no name.
{ rm other; "$PROGRAM" restore -o unnamed; } < other
cmp original unnamed

[ "$failures" = 0 ]
