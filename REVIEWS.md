# Reviews

## 2027-01-08, at d5bb04d
**No bug was found.**

### What was tried
- The 22 given cases, on the built program.
- 3,000 random MIDI files of one to five tracks, with tempo changes, SMPTE timing, split and unended
  SysExes, resets, damage and a MIDI file inside a meta event. Each was merged to text, raw bytes and a
  MIDI file, with and without `--channel`. A model written for this review checked each value's
  parameter, each program's bank, that nothing was lost or early, and each byte of the written file.
  Each file was also compared with its tracks as text, and run cut short and with bytes changed.
- Odd values of `--channel`, odd and huge times, a byte-order mark, empty sources and odd file names.
- Links, pipes, appending to a file, the program piped into itself, a source replaced or emptied while
  it's read, two runs with one `--out`, kills, and a write that fails partway. None left half a file.
- A SysEx of 10 million bytes on one line, 500,000 tempo changes, 500,000 damaged lines and 1.8 million
  messages waiting behind a SysEx. Each took under a second.

### For the owner to decide
Each of these was seen, with exit code 0 and no warning. They follow from README.md and NOTES.md, so
they aren't counted as bugs, but they could hurt. The limits that the owner has already settled are left
out. A `/` separates a source's lines.

1. **Should a fine value ever join another source's coarse value?** It does once its source has
   deselected, selected another parameter or stepped the value, even if it then selects the same one.
   - A is `0: B0 63 01 62 08 06 40 65 7F 64 7F / 20: 63 01 62 08 26 05`, and B is
     `10: B0 63 01 62 08 06 10`.
   - The merge ends with `20: 26 05`. A plugin that keeps each parameter's coarse half gets 2053, which
     neither sent. From A alone it gets 8197.
2. **Should a bank or a selection on one track hold for the file's other tracks?** Each track is a
   source, so a file with a setup track plays differently after the merge, even with no other file.
   - Track 1 has `B0 00 05 20 01 65 00 64 00`, and track 2 later has `C0 07 B0 06 0C`.
   - The merge is `B0 00 05 20 01` and then `00 00 20 00 C0 07 B0 06 0C`. Program 7 comes from bank 0,
     not 5/1, and the pitch bend range is never set.
3. **Should a selection that's dropped be reported?** Knobs on controllers 98 to 101 vanish:
   `0: B0 63 14 / 100: 63 1E / 200: 62 10` gives an empty stream and no rows. A deselection by NRPN
   127/127 is dropped too: `0: B0 63 01 62 08 06 40 63 7F 62 7F` gives `0: B0 63 01 62 08 06 40`.
4. **Should half a selection be filled in with 127?** `0: B0 64 00 06 0C` becomes
   `0: B0 65 7F 64 00 06 0C`. If the recording began after the controller sent `65 00`, its pitch bend
   range now goes to RPN 127/0.
5. **Is it fine that one source's resets and settings act on the others?** With
   `0: B0 40 7F 90 3C 64 3C 00 / 100: B0 40 00`, another source's `10: B0 79 00` or `10: FF` is passed
   on, and lifts the pedal 90 ms early. The README's Limits don't mention those resets. With `--channel`
   it happens from any channel: the pads' `B9 07 00` silences the keyboard, and their pitch bend range
   replaces its own.
6. **Should a SysEx that has waited keep its pace?** Behind `0: F0 01 / 100: F7`, the source
   `10: F0 02 / 30: 03 / 50: F7 / 70: F0 04 F7` goes out all at 100 ms, though a receiver may need the
   pauses in a dump. A note that starts and ends during the wait has no length either, and its source's
   later Stop goes out ahead of it.
7. **Should tracks for different MIDI ports be reported?** The port events (FF 21) are skipped, so two
   instruments on channel 1 of ports 0 and 1 share a channel, and the second's program replaces the
   first's.
8. **Do files with thousands of tracks matter?** Two million note messages took 0.6 s in 16 tracks,
   4 s in 1,000 tracks and 54 s in 4,000.
9. **Should an empty source be reported?** In
   `midimerge missing.txt -o /dev/stdout | midimerge /dev/stdin b.txt -o out.txt`, the first run says
   that it failed, but the second exits with 0 and replaces out.txt with just b.txt's part.
10. **Should zeros after a MIDI file's last chunk always be refused?** 7 or 9 of them are, but 8 or 16
    pass as empty unknown chunks.
