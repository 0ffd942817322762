# Notes

## Rules that must always hold
1. Every value reaches the parameter that its own controller selected, on the channel that it came on.
2. A message without a status byte never takes on the status of another controller's message.
3. No real-time byte, not even a System Reset, disturbs a partly read message.
4. Nothing but real-time bytes gets inside a system-exclusive message (SysEx), and none of its data is
   lost. One that lacks its F7 gives the same merged stream and list as it would with an F7 straight
   after its last data byte.
5. No note or change that I played is lost, sent early or put out of order, and a Start, Continue or
   Stop keeps its place among all that its source sent. I'm told of any damaged bytes that were left out.
6. A run never overwrites one of its sources, or leaves half a file. Without `--force`, it never
   replaces a file that has anything in it.
7. A MIDI file that it writes is valid, and plays each message of the merged stream once, in the order
   they end, never early and under 0.02 ms late, however long the take.
8. A track merges exactly as a text source with the same bytes at the same times would, apart from the
   bank selects and selections that it takes from its file's other tracks. Once it has selected a bank
   or a parameter itself, no other track changes that choice.
9. With `--channel N`, every channel message in the merged stream is on channel N, and every note keeps
   its key, velocity, time and order.

## Other rules

### Sources and damage
- Lines end with LF or CR LF. A source with a CR in the middle of a line is refused.
- Each source, and the receiver, starts as at power-up: no status, no parameter selected, and bank 0.
- A SysEx lacks its F7 if its source's next status byte, apart from real-time ones, is any other, or
  if its file ends first. Only the second counts as damage.
- Other damaged bytes are left out: data with no status, a message that's cut short, a stray F7, and
  the undefined F4 and F5. The undefined real-time bytes F9 and FD are passed on.
- An unfinished message or SysEx is reported at its own last byte. A report gives the byte's line, or in
  a track its time, as in `take.mid#2: at 5.209 ms: …`. A run of the same damage there is reported once.

### Parameters, banks and resets
- A selection is always sent as both halves.
- A value with no selection is passed on, after a deselection if another source's parameter is in force.
- A source's own Reset All Controllers deselects its parameter on the channel that it came on, even with
  `--channel`. Its System Reset does so on every channel, and returns it to bank 0. Other sources keep
  their choices.
- After either reset or any SysEx, the next value has its selection sent again. A bank is sent again
  after a System Reset or another source's SysEx, unless it was 0 already, but not for its own SysEx.
- Some receivers clear a bank's LSB at each MSB. So a bank is sent again if either kind of receiver
  needs it, and its LSB goes first if that isn't 0 and its source gave the MSB last.
- Until its source selects another parameter or deselects, a coarse value is sent again if any receiver
  could have lost it. After that, it's sent only if the merged stream has since stepped that parameter
  or left it with a different coarse value. Another source's System Reset, Reset All Controllers, SysEx
  or fine value doesn't bring it back then, and nothing brings back one that had no parameter.

### Order
- A System Reset waits for another source's SysEx, as a message does, and the merged stream gives a
  status after it.
- A message's place among real-time bytes is that of its last byte, and a selection's is that of the
  value that it's sent for.
- Bytes take no time to send, so the merged stream may be denser than a cable could carry.

### The output and the list
- Without `--force`, a file that turns up at `--out` during the merge is refused too. Any link that
  leads where standard output does counts as `/dev/stdout`, but that file's own name doesn't.
- The list leaves out clocks, active sensing, time code, F9, FD and selections. It numbers channels
  from 1 and programs from 0, and calls key 60 C4.

### Tracks
- Tempo starts at 500,000 microseconds a quarter note. A change in any track holds for that whole file
  and no other, and at equal ticks the last in the file wins. SMPTE timing (24, 25, 29.97 or 30 frames a
  second) ignores tempo. Other meta events and unknown chunks are skipped.
- An F0 event gives F0 and its bytes, and an F7 event just its bytes.
- A channel event always gives its status, and an omitted one is that of the track's last channel event,
  even across other events. So it ends a SysEx that lacks its F7, and cuts short a message that an F7
  event began.
- A track that has no MIDI bytes, such as a tempo track, still has its number.
- A track's own half of a bank or a selection joins the half that it took from another track. Its own
  reset clears what it took, but never makes it follow the others again once it has chosen for itself.
- Tracks share by the channel that a message came on, and in the order of the merged stream. So at
  equal times, a later track's choice comes too late for an earlier one. A file that's named twice
  counts as two.
- A missing End of Track is reported once, after its track's other damage, at the time of the last event
  that isn't a meta event, or at 0 if there's none.

### MIDI files that are refused
- An offset is decimal and counts from 0. It's that of the wrong field's first byte, or of the first
  byte that's missing.
- A header is impossible if it's under 6 bytes, or has a format above 2, no tracks, format 0 with
  several, 0 ticks to a quarter note or a frame, or another frame rate. A longer one's rest is skipped.
- A file is broken if it has more or fewer tracks than its header counts, anything after an End of
  Track, or stray bytes after its last chunk. Bytes in the form of a whole chunk count as an unknown one.
- A tempo is impossible if it's 0 or isn't 3 bytes long, even with SMPTE timing. A delta time or a
  length is impossible if it takes over 4 bytes, and so is an End of Track whose length isn't 0.
- An event is impossible if it begins with F1 to F6 or F8 to FE, omits a status that its track never
  gave, or has a data byte or a meta type above 7F.
- MIDI bytes later than a text source's time can be (about 292,000 years) are refused, with their
  offset.

### MIDI files that are written
- The file is format 0, with 25,000 ticks a quarter note and one tempo of 500,000.
- A status is left out only straight after a channel event with the same one.
- A SysEx is one F0 event at its F7's time, after any real-time bytes from inside it. Each real-time
  byte or system common message is an F7 event of its own.
- A silence has to fit in one delta time. It counts from the start or the event before, so it includes
  the time that a SysEx takes to arrive.
- A SysEx of over 256 MB or a track of over 4 GB is refused, since a MIDI file can't hold it.
