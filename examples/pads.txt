# Drum pads play on channel 10.
12: 99 24 7F
25: 24 00
