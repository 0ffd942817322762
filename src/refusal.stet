// Why a MIDI file can't be read.

// `offset` is that of the wrong field's first byte, or of the first byte that is missing.
pub data Refusal { offset: Size, reason: Reason }

pub table Reason  | message: LogLine {
  cut_short       | "the file is cut short"
  bad_header      | "expected one header, of at least six bytes"
  format_2        | "format 2 isn't supported, since its tracks are separate songs"
  bad_format      | "expected format 0 or 1"
  bad_track_count | "expected one track in format 0, or at least one in format 1"
  bad_frame_rate  | "expected 24, 25, 29 or 30 frames a second"
  no_ticks        | "a quarter note or a frame has no ticks"
  missing_track   | "the file is missing a track that its header counts"
  extra_track     | "the file has more tracks than its header counts"
  event_cut_short | "the track ends in the middle of an event"
  long_quantity   | "a delta time or a length takes more than four bytes"
  bad_status      | "no event can begin with this byte"
  no_status       | "an event omits its status, but no channel event came before it"
  bad_data        | "expected a byte below 80 in hex"
  bad_tempo       | "expected a tempo of three bytes that isn't 0"
  bad_end         | "End of Track has a length that isn't 0"
  after_end       | "the track has bytes after End of Track"
  too_late        | "the event is later than a time can be"
}
