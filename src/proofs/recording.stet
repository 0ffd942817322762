part of recording

// Every message and every piece of a SysEx is still there, in order and with its time.
spec fn is_kept(before: [Timed], after: [Timed]) -> Bool {
  without_real_time(before).is_prefix_of(without_real_time(after))
}

spec fn without_real_time(events: [Timed]) -> [Timed] {
  events.filter(each => each.event is not :real_time(_))
}

// A SysEx that lacks its F7 is recorded as it would be with one straight after its `last` byte. Any
// real-time bytes may follow, and then another status byte, or the file's end if `next` is none.
// The two readers agree from there on, so this covers whole files. Only the prover runs it.
pub fn ends_as_if_sent(
  take lacking: Reader,
  last: u8,
  pause: [(Milliseconds, RealTime)],
  next_time: Milliseconds,
  next: u8?,
) -> Bool {
  require last == 0xF0 or (lacking.decoder is :in_sysex and last < 0x80)
  require next is none | some(0x80..=0xF6)
  claim result

  lacking.add_byte(last)
  var whole = copy lacking
  whole.add_byte(0xF7)

  spec sysex = lacking.draft.events
  spec ended = whole.draft.events
  for at, (time, byte) in pause {
    invariant lacking.decoder is :in_sysex and lacking.draft.events == sysex + timed(pause[..at])
    invariant whole.decoder is :idle and whole.draft.events == ended + timed(pause[..at])

    wait_until(time, edit lacking, edit whole)
    lacking.add_byte(byte)
    whole.add_byte(byte)
  }

  wait_until(next_time, edit lacking, edit whole)
  status = next else return lacking.finish().events == whole.finish().events
  lacking.add_byte(status)
  whole.add_byte(status)
  lacking.draft.events == whole.draft.events
    and lacking.decoder == whole.decoder
    and lacking.time == whole.time
}

// A file whose times go back is refused.
fn wait_until(time: Milliseconds, edit first: Reader, edit second: Reader) {
  require time >= first.time, time >= second.time

  first.time = time
  second.time = time
}

spec fn timed(pause: [(Milliseconds, RealTime)]) -> [Timed] {
  pause.map(((time, byte)) => Timed { time, event: :real_time(byte) })
}
