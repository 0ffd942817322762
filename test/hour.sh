#!/bin/sh
# Takes an hour of two full MIDI cables into MIDI files, and merges those into a third.
set -eu

# A cable carries three bytes every 0.96 ms, which is a whole number of ticks.
count=3750000
knob() {
  awk -v n=$count -v lsb="$1" 'BEGIN {
    print "0: B0 63 01 62 " lsb
    for (t = 1; t <= n; t++) printf "%d.%02d: 06 F8 %02X\n", t * 96 / 100, t * 96 % 100, t % 128
  }'
}
knob 08 > a
knob 09 > b

"$PROGRAM" a -o a.mid > /dev/null
"$PROGRAM" b -o b.mid > /dev/null

start=$(date +%s)
rows=$("$PROGRAM" a.mid b.mid -o merged.mid | grep -c -e ' a.mid  .*NRPN 1/8 c' -e ' b.mid  .*NRPN 1/9 c')
echo "the merge took $(( $(date +%s) - start )) s"
[ "$rows" = $((2 * count)) ]

# It plays as the text sources merge, to the last tick.
"$PROGRAM" merged.mid -o played > /dev/null
"$PROGRAM" a b -o /dev/stdout 2> /dev/null | cmp - played
tail -n 1 played | grep -q '^3600000: '

# With the second knob on channel 10, --channel 1 gives the same stream.
sed '1s/B0/B9/' b > pads
"$PROGRAM" a pads --channel 1 -o /dev/stdout 2> /dev/null | cmp - played
