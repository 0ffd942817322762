// Why a MIDI file can't be read.

// `offset` is that of the wrong field's first byte, or of the first byte that is missing.
pub data Refusal { offset: Size, reason: Reason }

pub table Reason  | message: LogLine {
  event_cut_short | "the track ends in the middle of an event"
  long_quantity   | "a delta time or a length takes more than four bytes"
  bad_status      | "no event can begin with this byte"
  no_status       | "an event omits its status, but no channel event came before it"
  bad_data        | "expected a byte below 80 in hex"
  bad_tempo       | "expected a tempo of three bytes that isn't 0"
  bad_end         | "End of Track has a length that isn't 0"
  after_end       | "the track has bytes after End of Track"
}
