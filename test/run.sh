#!/bin/sh
# Runs the built program on real files, links and pipes.
set -eu

expect_exit() {
  expected=$1
  shift
  code=0
  "$@" > list 2> errors || code=$?
  [ "$code" = "$expected" ] || { echo "$*: exited with $code, not $expected: $(cat errors)"; exit 1; }
}

printf '0: B0 63 01 62 08 06 10\n2: 06 F8 11\n' > a
printf '1: B0 65 00 64 00 06 02\n' > b
printf '0: B0 63 01 62 08 06 10\n1: 65 00 64 00 06 02\n2: F8 63 01 62 08 06 11\n' > expected

expect_exit 0 "$PROGRAM" a b -o merged
diff expected merged
grep -q 'NRPN 1/8 coarse 17' list

# The merged stream can be a source, and this one has nothing left to compact.
expect_exit 0 "$PROGRAM" merged -o again
diff expected again

expect_exit 0 "$PROGRAM" b --raw -o raw
printf '\260\145\000\144\000\006\002' | cmp - raw

# A source can be a pipe.
expect_exit 0 sh -c 'cat a | "$PROGRAM" /dev/stdin b -o piped'
diff expected piped

# The stream can go down a pipe, and the list doesn't follow it there.
expect_exit 0 sh -c '"$PROGRAM" b --raw -o /dev/stdout | cat > played'
cmp raw played

# However --out names standard output, it gets just the stream, and the list goes to standard error.
"$PROGRAM" a b -o merged --force > expected_list
ln -s /dev/stdout to_stdout
for out in /dev/stdout /dev/fd/1 to_stdout; do
  for redirection in '> played' '| cat > played'; do
    expect_exit 0 sh -c "\"\$PROGRAM\" a b -o $out $redirection"
    diff expected played
    diff expected_list errors
  done
done
expect_exit 0 sh -c '"$PROGRAM" a b -o played > played'
diff expected played
diff expected_list errors

# A source isn't overwritten through a link.
cp a original
ln -s a link
expect_exit 2 "$PROGRAM" a b -o link
expect_exit 2 "$PROGRAM" a b -o link --force
diff original a

# Without --force, nor is any other file that has something in it, however --out leads there.
ln a hard_link
for out in a link hard_link 'a >> a' '/dev/fd/3 3>> a'; do
  expect_exit 2 sh -c "\"\$PROGRAM\" b -o $out"
  grep -q -e --force errors
  diff original a
done
expect_exit 2 sh -c 'cat a | "$PROGRAM" /dev/stdin b -o a'
expect_exit 3 sh -c '"$PROGRAM" b -o link 1< a'
diff original a

# Standard output needs no --force, wherever it leads.
for out in /dev/stdout /dev/fd/1 to_stdout; do
  cp b played
  expect_exit 0 sh -c "\"\$PROGRAM\" a b -o $out >> played"
  cat b expected | diff - played
done

# Nor does a device, a named pipe, a link to no file yet, or a descriptor whose file is empty.
expect_exit 0 "$PROGRAM" a b -o /dev/null
mkfifo pipe
timeout 20 cat pipe > played &
expect_exit 0 "$PROGRAM" a b -o pipe
wait
diff expected played
ln -s later dangling
expect_exit 0 "$PROGRAM" a b -o dangling
diff expected later
for out in '/dev/fd/3 3> played' '/dev/stderr 2> played'; do
  expect_exit 0 sh -c "\"\$PROGRAM\" a b -o $out"
  diff expected played
done

# The run's own report of damage doesn't count as something in standard error's file.
printf '0: 3C\n' > damaged
expect_exit 1 "$PROGRAM" a b damaged -o /dev/stderr
tail -n +2 errors | diff expected -

# Raw bytes aren't mistaken for a timed stream.
expect_exit 2 "$PROGRAM" raw -o never
[ ! -e never ]

[ ! -c /dev/full ] || expect_exit 3 sh -c '"$PROGRAM" a -o merged --force > /dev/full'
[ ! -c /dev/full ] || expect_exit 3 sh -c '"$PROGRAM" a -o /dev/stdout 2> /dev/full'

# A MIDI file can come down a pipe too, even a byte at first.
expect_exit 0 "$PROGRAM" a b -o merged.mid
diff expected_list list
expect_exit 0 sh -c '{ printf M; sleep 0.2; tail -c +2 merged.mid; } | "$PROGRAM" /dev/stdin -o /dev/stdout'
diff expected list
