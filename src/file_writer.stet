// Builds a Standard MIDI File of format 0 from the merged events.
part proofs/file_writer

import ./midi { Event, Message, Status }
import ./order { framing_after, framing_when }
import ./quantity { Quantity }
import ./stream_text { Milliseconds, time_text }
import ./track { Track, TrackEvent }

// The format can't hold these. A silence or a SysEx is known by the time that it ends.
pub type TooLong = silence(Milliseconds) | sysex(Milliseconds) | track

pub fn TooLong.message(self) -> LogLine {
  match self {
    :silence(end) => "the silence before {time_text(end)} ms is too long for a MIDI file, which allows about 89 minutes"
    :sysex(end) => "the SysEx that ends at {time_text(end)} ms is too long for a MIDI file"
    :track => "the merged stream is too long for a MIDI file"
  }
}

const ticks_per_quarter: u16 = 25_000
const microseconds_per_tick = 20

// Format 0 has one track.
const header: List<u8> = concat([
  "MThd",
  u32(6).be_bytes(),
  u16(0).be_bytes(),
  u16(1).be_bytes(),
  ticks_per_quarter.be_bytes(),
])

// Each has a delta time of 0. The tempo is 500,000 microseconds a quarter note.
const opening_tempo: [u8] = [0x00, 0xFF, 0x51, 0x03, 0x07, 0xA1, 0x20]
const end_of_track: [u8] = [0x00, 0xFF, 0x2F, 0x00]

// An F7 event carries bytes that are played as they are.
const escape: u8 = 0xF7

// `tick` is the last event's, and `running` is its status if it was a channel event. `sysex` has
// what has followed the F0 of the latest SysEx.
pub type FileWriter {
  events: List<u8> = [],
  tick: Int = 0,
  running: Status? = none,
  pub readonly is_in_sysex: Bool = false,
  sysex: List<u8> = [],
}

pub fn FileWriter.new() -> FileWriter { FileWriter {} }

// Add events in order of time.
pub fn FileWriter.add(edit self, time: Milliseconds, event: Event) {
  // Every caller has to prove that nothing but a real-time byte comes while a SysEx is held back.
  proved require framing_after(framing_when(@is_in_sysex), event) is not :broken
  claim if succeeds {
    framing_when(@is_in_sysex) == framing_after(framing_when(old @is_in_sysex), event)
  }

  // A SysEx is held back whole until its end. All else adds to the file, and changes none of it.
  claim (old @events).is_prefix_of(@events)
  claim if event is :sysex_start | :sysex_data(_) {
    succeeds and @events == old @events and @tick == old @tick and @running == old @running
  }

  claim if succeeds {
    match event {
      :sysex_start => @sysex.size == 0
      :sysex_data(value) => @sysex == old @sysex + [value]
      :real_time(_) => @sysex == old @sysex
      :message(_) | :sysex_end => true
    }
  }

  // An event is never early and under 0.02 ms late, and is refused only if the format can't hold
  // it.
  claim if event is not :sysex_start | :sysex_data(_) {
    if succeeds {
      time.units <= 20 * @tick < time.units + 20
    } else {
      time.units > 20 * (old @tick + 0x0FFF_FFFF)
        or (event is :sysex_end and old @sysex.size >= 0x0FFF_FFFF)
    }
  }

  match event {
    :message(message) => @add_message(time, message)
    :real_time(byte) => {
      @begin_system_event(time, escape, 1)
      @events.push(byte)
    }
    :sysex_start => {
      @is_in_sysex = true
      @sysex.clear()
    }
    :sysex_data(value) => @sysex.push(value)
    :sysex_end => {
      @is_in_sysex = false
      @sysex.push(midi.end_of_sysex)
      size = Quantity.of(@sysex.size) else fail TooLong.sysex(time)
      @begin_system_event(time, midi.start_of_sysex, size)
      @events.extend(@sysex)
    }
  }
}

pub fn FileWriter.finish(self) -> List<u8> {
  proved require not @is_in_sysex

  size = u32.of(opening_tempo.size + @events.size + end_of_track.size) else fail TooLong.track
  concat([header, "MTrk", size.be_bytes(), opening_tempo, @events, end_of_track])
}

fn FileWriter.add_message(edit self, time: Milliseconds, message: Message) {
  size = midi.data_size(message.status)
  if midi.can_run(message.status) {
    @write_delta(time)
    if @running != message.status { @events.push(message.status) }
    @running = message.status
  } else {
    @begin_system_event(time, escape, 1 + size)
    @events.push(message.status)
  }

  if size >= 1 { @events.push(message.first) }
  if size == 2 { @events.push(message.second) }
}

// Writes all of an F0 or F7 event but its `size` bytes.
fn FileWriter.begin_system_event(edit self, time: Milliseconds, kind: u8, size: Quantity) {
  @write_delta(time)
  @events.push(kind)
  quantity.write(size, edit @events)
  @running = none
}

// Each tick is rounded from the start of the take, so that no error builds up.
fn FileWriter.write_delta(edit self, time: Milliseconds) {
  tick = time.units.ceil_div(microseconds_per_tick)
  if tick < @tick { panic("the merged events are in order of time") }
  delta = Quantity.of(tick - @tick) else fail TooLong.silence(time)
  quantity.write(delta, edit @events)
  @tick = tick
}
