// Reads the events in one track of a MIDI file.
import cursor { Cursor }
import ./midi { Status }
import ./quantity
import ./refusal { Refusal }
import ./tempo_map { Tempo, Tick }

// A channel event gives its status, even an omitted one, and then its data. An F0 event gives F0
// and then its bytes, and an F7 event just its bytes.
pub type Content = midi(first: u8?, rest: [u8]) | tempo(Tempo) | end | skipped

pub data TrackEvent { offset: Size, tick: Tick, content: Content }

// `running` is the last channel event's status, which no other event cancels.
pub type Track {
  pub readonly input: Cursor,
  pub readonly tick: Tick = 0,
  pub readonly running: Status? = none,
}

const end_of_track: u8 = 0x2F
const set_tempo: u8 = 0x51

// `input` has the track's events left to read, and counts its position from the file's start.
pub fn Track.new(input: Cursor) -> Track { Track { input } }

pub fn Track.next(edit self) -> TrackEvent? {
  if @input.is_at_end() { return none }
  end = @input.position() + @input.remaining()
  @read_event() catch cursor.Error(_) { fail Refusal { offset: end, reason: :event_cut_short } }
}

fn Track.read_event(edit self) -> TrackEvent {
  offset = @input.position()
  @tick += quantity.read(edit @input)
  tick = @tick
  TrackEvent { offset, tick, content: @read_content() }
}

fn Track.read_content(edit self) -> Content {
  offset = @input.position()
  if @input.rest.first() is some(0..=0x7F) {
    return read_channel_data(edit @input, @running else fail Refusal { offset, reason: :no_status })
  }

  match @input.u8() {
    status if status is 0x80..=0xEF => {
      @running = status
      read_channel_data(edit @input, status)
    }
    0xF0 => :midi(midi.start_of_sysex, read_sized(edit @input))
    0xF7 => :midi(none, read_sized(edit @input))
    0xFF => read_meta(edit @input)
    else => fail Refusal { offset, reason: :bad_status }
  }
}

fn read_channel_data(edit input: Cursor, status: Status) -> Content {
  :midi(status, read_data(edit input, midi.data_size(status)))
}

fn read_meta(edit input: Cursor) -> Content {
  kind = read_data(edit input, 1)[0]
  size_offset = input.position()
  size = quantity.read(edit input)
  offset = input.position()
  match kind {
    track.set_tempo => {
      if size != 3 { fail Refusal { offset: size_offset, reason: :bad_tempo } }
      :tempo(Tempo.of(input.be24()) else fail Refusal { offset, reason: :bad_tempo })
    }
    track.end_of_track => {
      if size != 0 { fail Refusal { offset: size_offset, reason: :bad_end } }
      if not input.is_at_end() { fail Refusal { offset, reason: :after_end } }
      :end
    }
    else => {
      _ = input.bytes(size)
      :skipped
    }
  }
}

fn read_data(edit input: Cursor, size: Int) -> [u8] {
  offset = input.position()
  bytes = input.bytes(size)
  if bytes.find_where(byte => byte >= 0x80) is some(at) {
    fail Refusal { offset: offset + at, reason: :bad_data }
  }

  bytes
}

fn read_sized(edit input: Cursor) -> [u8] {
  size = quantity.read(edit input)
  input.bytes(size)
}
