#!/bin/sh
# Runs the built program on real files, links and pipes.
set -eu

expect_exit() {
  expected=$1
  shift
  code=0
  "$@" > list 2> errors || code=$?
  [ "$code" = "$expected" ] || { echo "$*: exited with $code, not $expected: $(cat errors)"; exit 1; }
}

printf '0: B0 63 01 62 08 06 10\n2: 06 F8 11\n' > a
printf '1: B0 65 00 64 00 06 02\n' > b
printf '0: B0 63 01 62 08 06 10\n1: 65 00 64 00 06 02\n2: F8 63 01 62 08 06 11\n' > expected

expect_exit 0 "$PROGRAM" a b -o merged
diff expected merged
grep -q 'NRPN 1/8 coarse 17' list

# The merged stream can be a source, and this one has nothing left to compact.
expect_exit 0 "$PROGRAM" merged -o again
diff expected again

expect_exit 0 "$PROGRAM" b --raw -o raw
printf '\260\145\000\144\000\006\002' | cmp - raw

# A source can be a pipe.
expect_exit 0 sh -c 'cat a | "$PROGRAM" /dev/stdin b -o piped'
diff expected piped

# The stream can go down a pipe, and the list doesn't follow it there.
expect_exit 0 sh -c '"$PROGRAM" b --raw -o /dev/stdout | cat > played'
cmp raw played

# However --out names standard output, it gets just the stream, and the list goes to standard error.
"$PROGRAM" a b -o merged > expected_list
ln -s /dev/stdout to_stdout
for out in /dev/stdout /dev/fd/1 to_stdout; do
  for redirection in '> played' '| cat > played'; do
    expect_exit 0 sh -c "\"\$PROGRAM\" a b -o $out $redirection"
    diff expected played
    diff expected_list errors
  done
done
expect_exit 0 sh -c '"$PROGRAM" a b -o played > played'
diff expected played
diff expected_list errors

# A source isn't overwritten through a link.
cp a original
ln -s a link
expect_exit 2 "$PROGRAM" a b -o link
diff original a

# Raw bytes aren't mistaken for a timed stream.
expect_exit 2 "$PROGRAM" raw -o never
[ ! -e never ]

[ ! -c /dev/full ] || expect_exit 3 sh -c '"$PROGRAM" a -o merged > /dev/full'
[ ! -c /dev/full ] || expect_exit 3 sh -c '"$PROGRAM" a -o /dev/stdout 2> /dev/full'

# A MIDI file can come down a pipe too, even a byte at first.
expect_exit 0 "$PROGRAM" a b -o merged.mid
diff expected_list list
expect_exit 0 sh -c '{ printf M; sleep 0.2; tail -c +2 merged.mid; } | "$PROGRAM" /dev/stdin -o /dev/stdout'
diff expected list
