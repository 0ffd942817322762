#!/bin/sh
# Runs four large merges:
# - about what two MIDI cables can carry in ten minutes
# - one of those cables, held up behind a SysEx of a megabyte
# - that cable beside SysExes that lack their F7
# - two sources that set every NRPN on every channel
set -eu

count=600000
knob() {
  awk -v n=$count -v lsb="$1" 'BEGIN {
    print "0: B0 63 01 62 " lsb
    for (t = 1; t <= n; t++) printf "%d: 06 F8 %02X\n", t, t % 128
  }'
}
knob 08 > a
knob 09 > b
awk -v n=$count 'BEGIN { print "0: F0"; for (t = 0; t < n; t++) print t ": 01 02"; print n + 1 ": F7" }' > dump

start=$(date +%s)
"$PROGRAM" a b -o merged > list
[ "$(grep -c ' a  .*NRPN 1/8 coarse' list)" = $count ]
[ "$(grep -c ' b  .*NRPN 1/9 coarse' list)" = $count ]
[ "$(grep -c '63 01 62 08 06 .. F8 63 01 62 09 06 ..$' merged)" = $count ]

"$PROGRAM" dump a -o merged --force > list
grep -q "SysEx of $((2 * count + 2)) bytes" list
[ "$(grep -c 'NRPN 1/8 coarse.*waited' list)" = $count ]
[ "$(grep -c ': 01 02 F8$' merged)" = $((count - 1)) ]
echo "the two merges took $(( $(date +%s) - start )) s"

# Without its F7, the same SysEx holds nothing up once its data stops, through ten minutes of active
# sensing. Nor do ten minutes of short ones.
awk -v n=$count 'BEGIN {
  print "0: F0"
  for (t = 1; t <= n; t++) print "0: 01 02"
  for (t = 1; t <= n; t++) print t ": FE"
  print n ": F6"
}' > unended
awk -v n=$count 'BEGIN { for (t = 1; t <= n; t++) print t ": F0 7D FE"; print n ": F6" }' > short

"$PROGRAM" unended short a -o merged --force > list
grep -q " 0.000  unended .*SysEx of $((2 * count + 2)) bytes" list
[ "$(grep -c 'SysEx of 3 bytes' list)" = $count ]
[ "$(grep -c 'NRPN 1/8 coarse' list)" = $count ]
[ "$(grep -c waited list)" = 0 ]

# One source sets every NRPN on every channel, and another changes them all. Each of the first's fine
# values then gets its own coarse value back.
sweep() {
  awk -v time="$1" -v change="$2" 'BEGIN {
    for (n = 0; n < 262144; n++)
      printf "%d: B%X 63 %02X 62 %02X %s\n", time, int(n / 16384), int(n / 128) % 128, n % 128, change
  }'
}
{ sweep 0 '06 40'; sweep 2 '26 05'; } > first
sweep 1 '06 10' > second

"$PROGRAM" first second -o merged --force > list
[ "$(grep -c 'fine 5, making 8197 .*coarse value resent' list)" = 262144 ]
