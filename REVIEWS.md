# Reviews

## 2027-01-08, at d5bb04d
**No bug was found.**

### What was tried
- The 22 given cases, on the built program.
- 3,000 random MIDI files of one to five tracks, with tempo changes, SMPTE timing, split and unended
  SysExes, resets, damage and a MIDI file inside a meta event. Each was merged to text, raw bytes and a
  MIDI file, with and without `--channel`. A model written for this review checked each value's
  parameter, each program's bank, that nothing was lost or early, and each byte of the written file.
  Each file was also compared with its tracks as text, and run cut short and with bytes changed.
- Odd values of `--channel`, odd and huge times, a byte-order mark, empty sources and odd file names.
- Links, pipes, appending to a file, the program piped into itself, a source replaced or emptied while
  it's read, two runs with one `--out`, kills, and a write that fails partway. None left half a file.
- A SysEx of 10 million bytes on one line, 500,000 tempo changes, 500,000 damaged lines and 1.8 million
  messages waiting behind a SysEx. Each took under a second.

### For the owner to decide
Each of these was seen, with exit code 0 and no warning. They follow from README.md and NOTES.md, so
they aren't counted as bugs, but they could hurt. The limits that the owner has already settled are left
out. A `/` separates a source's lines.

1. **Should a fine value ever join another source's coarse value?** It does once its source has
   deselected, selected another parameter or stepped the value, even if it then selects the same one.
   - A is `0: B0 63 01 62 08 06 40 65 7F 64 7F / 20: 63 01 62 08 26 05`, and B is
     `10: B0 63 01 62 08 06 10`.
   - The merge ends with `20: 26 05`. A plugin that keeps each parameter's coarse half gets 2053, which
     neither sent. From A alone it gets 8197.
2. **Should a bank or a selection on one track hold for the file's other tracks?** Each track is a
   source, so a file with a setup track plays differently after the merge, even with no other file.
   - Track 1 has `B0 00 05 20 01 65 00 64 00`, and track 2 later has `C0 07 B0 06 0C`.
   - The merge is `B0 00 05 20 01` and then `00 00 20 00 C0 07 B0 06 0C`. Program 7 comes from bank 0,
     not 5/1, and the pitch bend range is never set.
3. **Should a selection that's dropped be reported?** Knobs on controllers 98 to 101 vanish:
   `0: B0 63 14 / 100: 63 1E / 200: 62 10` gives an empty stream and no rows. A deselection by NRPN
   127/127 is dropped too: `0: B0 63 01 62 08 06 40 63 7F 62 7F` gives `0: B0 63 01 62 08 06 40`.
4. **Should half a selection be filled in with 127?** `0: B0 64 00 06 0C` becomes
   `0: B0 65 7F 64 00 06 0C`. If the recording began after the controller sent `65 00`, its pitch bend
   range now goes to RPN 127/0.
5. **Is it fine that one source's resets and settings act on the others?** With
   `0: B0 40 7F 90 3C 64 3C 00 / 100: B0 40 00`, another source's `10: B0 79 00` or `10: FF` is passed
   on, and lifts the pedal 90 ms early. The README's Limits don't mention those resets. With `--channel`
   it happens from any channel: the pads' `B9 07 00` silences the keyboard, and their pitch bend range
   replaces its own.
6. **Should a SysEx that has waited keep its pace?** Behind `0: F0 01 / 100: F7`, the source
   `10: F0 02 / 30: 03 / 50: F7 / 70: F0 04 F7` goes out all at 100 ms, though a receiver may need the
   pauses in a dump. A note that starts and ends during the wait has no length either, and its source's
   later Stop goes out ahead of it.
7. **Should tracks for different MIDI ports be reported?** The port events (FF 21) are skipped, so two
   instruments on channel 1 of ports 0 and 1 share a channel, and the second's program replaces the
   first's.
8. **Do files with thousands of tracks matter?** Two million note messages took 0.6 s in 16 tracks,
   4 s in 1,000 tracks and 54 s in 4,000.
9. **Should an empty source be reported?** In
   `midimerge missing.txt -o /dev/stdout | midimerge /dev/stdin b.txt -o out.txt`, the first run says
   that it failed, but the second exits with 0 and replaces out.txt with just b.txt's part.
10. **Should zeros after a MIDI file's last chunk always be refused?** 7 or 9 of them are, but 8 or 16
    pass as empty unknown chunks.

## 2027-01-08, second review, at 150a827
**No bug was found.**

### What was tried
- 6,000 random merges of one to eight text sources, with many ties, messages split across lines, damage,
  comments that look like MIDI and mixed line ends, some with `--channel`. A model written for this
  review checked each event's exact time and place, each value's parameter, each row of the list with
  its wait, each damage report's line, and the exit code.
- Each of those results, merged again. Nothing was lost or moved, though selections and coarse values
  were added, since the sources had become one.
- Ways to reach a source through `--out`: a hard link, `..` after a link or a missing folder, a trailing
  slash and an open descriptor. All were refused.
- Closed and full standard streams, named pipes, and slow readers on sockets, non-blocking pipes and a
  terminal. No stream or list was cut short without an error.
- A text source cut at every byte, one named twice, UTF-16, RMID, and two MIDI files joined together.
- 5,000 source files, 256 tracks that all change tempo, a 60 MB line through a pipe, and 900,000 SysExes
  and Song Positions waiting behind a SysEx. Each took under 2 s.

### For the owner to decide
The ten questions above are still open. These follow from README.md and NOTES.md too, and each was seen
with no warning of the harm.

11. **Should a file that's already at `--out` be replaced without asking?** With keys.txt and pads.txt in
    a folder, `midimerge -o *.txt` replaces keys.txt with the pads' part, and the keyboard's take is gone.
    The two gaps that README.md names also lost a recording: one that's piped in by `cat`, and a link at
    `--out` that's pointed at a source during the merge.
12. **Should active sensing (FE) be passed on?** A receiver that obeys it stops all notes after 300 ms
    of silence, and the list doesn't show it.
    - A is `0: FE / 250: FE`, and B is `0: 90 3C 64 / 5000: 3C 00`. The merge is silent from 250 to
      5000 ms, so such a receiver would end B's note at about 550 ms.
    - The merge can also make that silence. `0: FE / 200: B0 63 01 62 08 / 400: FE` becomes
      `0: FE / 400: FE`, and FEs behind a waiting Song Position are held until the SysEx ends.
13. **Should plain sliders on controllers 0, 6, 32 and 38 be left alone?** They get values that nobody
    played then.
    - `0: B0 00 64` with another source's `10: C0 05` gives `10: 00 00 20 00 C0 05`, so the slider jumps
      from 100 to 0.
    - `0: B0 06 10 / 20: 26 7F` with another's `10: B0 06 70` gives `20: 06 10 26 7F`. Controller 6 jumps
      back to 16, though no parameter was ever selected.
14. **Should a step or a coarse value build on another source's value?** B is
    `10: B0 63 01 62 08 06 10 26 70`, and A is `0: B0 63 01 62 08 06 40 26 05 / 20: 06 41`. The merge ends
    with `20: 06 41`, so a plugin that keeps the fine half gets 8432, where A alone gives 8325. An
    increment also steps from the other source's value.
15. **Should two sources' time code be reported?** Its eight messages are interleaved, as in
    `F1 20`, `F1 25`, `F1 30`, `F1 30`, so a receiver can put together a time that neither sent. The list
    leaves them out, and the README's Limits mention only clocks.
16. **Should a track that ends in zeros be reported?** A crash or an unfinished download can leave one.
    Take `00903C64 60803C40 00903E64 60803E40 00FF2F00`, and zero its last 12 bytes. It passes as a track
    that lacks End of Track, with four note-offs of key 0 in place of the second note.
17. **Should a bank that a SysEx selects be undone for the other sources?** After XG's
    `0: F0 43 10 4C 08 00 01 40 F7`, another source's `10: C0 05` goes out with no bank, so an XG receiver
    would take it from bank 64. README.md names this gap.
18. **Is the README's 830 MB for an hour of two full cables meant as a limit?** Notes took 800 MB as text,
    but channel pressure took 1.3 GB as MIDI files. With a path of 106 characters for one source, the
    two took 1.8 and 3.5 GB as MIDI files, and up to 12 s.
