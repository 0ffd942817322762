# A box of knobs on the same channel sets an NRPN in two steps, and then sends a slow SysEx.
15: B0 63 01 62 08 06 40
35: 26 05
40: F0 7D 01 02
50: 03 04 F7
