// Reads a Standard MIDI File as a recording for each track.
import cursor { Cursor }
import ./recording { Recording }
import ./refusal { Refusal }
import ./stream_text { Milliseconds }
import ./tempo_map { Division, FrameRate, TempoChange, TempoMap, TicksPerBeat, TicksPerFrame }
import ./track { Track }
import ./warning { Warning }

pub const signature: Str = "MThd"

data Header { track_count: Int, division: Division }

// Any track can change the tempo of the others, so all are read once before any is recorded.
pub fn read(file: [u8]) -> List<Recording> {
  require file.starts_with(signature)

  (division, tracks) = split(file) catch cursor.Error(_) {
    fail Refusal { offset: file.size, reason: :cut_short }
  }

  tempos = TempoMap.new(division, tracks.flat_map(events => tempo_changes(events)))
  tracks.map(events => record(events, tempos))
}

fn split(file: [u8]) -> (Division, List<Track>) {
  var input = cursor.new(file), tracks = List<Track>()
  header = read_header(edit input)
  while not input.is_at_end() {
    offset = input.position()
    kind = input.bytes(4)
    if kind == signature.bytes { fail Refusal { offset, reason: :bad_header } }
    size = input.be32()
    start = input.position()
    _ = input.bytes(size)
    if kind != "MTrk".bytes { continue }
    if tracks.size == header.track_count { fail Refusal { offset, reason: :extra_track } }
    var events = cursor.new(file[..start + size])
    _ = events.bytes(start)
    tracks.push(Track.new(events))
  }

  if tracks.size < header.track_count { fail Refusal { offset: file.size, reason: :missing_track } }
  (header.division, tracks)
}

fn read_header(edit input: Cursor) -> Header {
  _ = input.bytes(signature.size)
  size = input.be32()
  if size < 6 { fail Refusal { offset: 4, reason: :bad_header } }

  format = input.be16()
  if format == 2 { fail Refusal { offset: 8, reason: :format_2 } }
  if format > 2 { fail Refusal { offset: 8, reason: :bad_format } }

  track_count = input.be16()
  if track_count == 0 or (format == 0 and track_count > 1) {
    fail Refusal { offset: 10, reason: :bad_track_count }
  }

  division = division_of(input.be16())
  _ = input.bytes(size - 6)  // The standard lets later versions add to the header.
  Header { track_count, division }
}

// With SMPTE timing, the high byte is the frame rate as a negative number.
fn division_of(field: Int) -> Division {
  if field < 0x8000 {
    return :per_quarter(TicksPerBeat.of(field) else fail Refusal { offset: 12, reason: :no_ticks })
  }

  rate = FrameRate.all.first_where(each => each.code == 0x100 - field / 0x100)
    else fail Refusal { offset: 12, reason: :bad_frame_rate }
  ticks = TicksPerFrame.of(field % 0x100) else fail Refusal { offset: 13, reason: :no_ticks }
  :per_frame(rate, ticks)
}

fn tempo_changes(take events: Track) -> List<TempoChange> {
  var changes = List<TempoChange>()
  while events.next() is some(event) {
    if event.content is :tempo(tempo) { changes.push(TempoChange { tick: event.tick, tempo }) }
  }

  changes
}

// A missing End of Track is reported last, at the time of the last event that isn't a meta event.
fn record(take events: Track, tempos: TempoMap) -> Recording {
  var reader = recording.Reader.new(), time: Milliseconds = 0, has_end = false
  while events.next() is some(event) {
    if event.content is :end { has_end = true }
    :midi(first, rest) = event.content else continue
    time = tempos.time_at(event.tick) else fail Refusal { offset: event.offset, reason: :too_late }
    if first is some(byte) { reader.add_timed(time, [byte]) }
    reader.add_timed(time, rest)
  }

  var recorded = reader.finish()
  if not has_end {
    recorded.warnings.push(Warning { place: :time(time), cause: :unended_track })
  }

  recorded
}
