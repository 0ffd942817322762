# Notes

## Open questions
- SPEC.md names no file format. A timed stream is text here, with lines such as `12.5: 90 3C 64`, and
  the merged stream has the same form. Should Standard MIDI Files be read too?
- Two sources may play the same key, or turn the same controller, on the same channel. Both are passed
  on as they are, so one source's note-off ends the other's note, as it does with a hardware merger.
  Should a note last until both have let go?

## Rules that must always hold
1. Every value reaches the parameter that its own controller selected.
2. A message without a status byte never takes on the status of another controller's message.
3. A clock byte never disturbs a partly read message.
4. Nothing but real-time bytes gets inside a system-exclusive message (SysEx).
5. Nothing that I played is lost, sent early or put out of order, and I'm told of any damaged bytes
   that were left out.
6. A run never overwrites my recordings, or leaves half of a merged stream.
