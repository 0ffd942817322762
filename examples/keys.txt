# A keyboard sets its pitch bend range, and plays with running status.
0: B0 65 00 64 00 06 02
10: 90 3C F8 64          # a clock in the middle of a note
20: 40 64
30: B0 06 0C             # a new range, without selecting it again
45: F8 90 3C 00 40 00    # these arrive during the other source's SysEx
