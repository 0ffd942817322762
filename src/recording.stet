// Decodes one source, a line of text or an event of a track at a time.
part proofs/recording

import ./decoder { Damage, Decoder, Step }
import ./midi { Event, RealTime }
import ./order { framing, framing_when, is_in_time_order }
import ./stream_text { Milliseconds, Mistake }
import ./warning { Place, Warning }

// An event arrives with its last byte.
pub data Timed { time: Milliseconds, event: Event }

pub data BadLine { line: Size, mistake: Mistake }

pub type Recording { pub readonly events: List<Timed> = [], pub warnings: List<Warning> = [] }
  // Every SysEx is whole and has its end, so none can keep the other sources waiting for good.
  claim framing(@events) is :outside
  claim is_in_time_order(@events) and every each in @events { each.time >= 0 }

// A recording so far, which may stop inside a SysEx.
type Draft { events: List<Timed> = [], warnings: List<Warning> = [] }

// `message_place` is that of the last byte that isn't real-time. A message or a SysEx that is left
// unfinished broke off there, though only a later byte may show it.
pub type Reader {
  draft: Draft = Draft {},
  decoder: Decoder = :idle,
  time: Milliseconds = 0,
  line: Size = 0,
  place: Place = :line(0),
  message_place: Place = :line(0),
}
  claim @draft.has_reached(@decoder, @time)

pub fn Reader.new() -> Reader { Reader {} }

pub fn Reader.add_line(edit self, line: [u8]) {
  @line += 1
  content = stream_text.read_line(line) catch mistake { fail BadLine { line: @line, mistake } }
  chunk = content else return
  if chunk.time < @time { fail BadLine { line: @line, mistake: :time_goes_back } }
  @add_bytes(chunk.time, :line(@line), chunk.bytes)
}

// Adds bytes that a track gives.
pub fn Reader.add_timed(edit self, time: Milliseconds, bytes: [u8]) {
  @add_bytes(time, :time(time), bytes)
}

fn Reader.add_bytes(edit self, time: Milliseconds, place: Place, bytes: [u8]) {
  require time >= @time

  @time = time
  @place = place
  for byte in bytes { @add_byte(byte) }
}

fn Reader.add_byte(edit self, byte: u8) {
  spec before = old @draft.events
  claim is_kept(before, @draft.events)

  // A SysEx's data and its own F7 keep their times, however long it has paused.
  claim if old @decoder is :in_sysex and byte < 0x80 {
    @draft.events == before + [Timed { time: @time, event: :sysex_data(byte) }]
  }

  claim if old @decoder is :in_sysex and byte == 0xF7 {
    @draft.events == before + [Timed { time: @time, event: :sysex_end }]
  }

  @draft.add(@decoder.read(byte), @time, @place, @message_place)
  if RealTime.of(byte) is none { @message_place = @place }
}

pub fn Reader.finish(take self) -> Recording {
  claim is_kept(old @draft.events, result.events)

  var draft = take @draft
  draft.add(@decoder.finish(), @time, @message_place, @message_place)
  Recording { events: take draft.events, warnings: take draft.warnings }
}

fn Draft.add(edit self, step: Step, time: Milliseconds, place: Place, message_place: Place) {
  if step.sysex_lacks_end { @end_sysex() }
  if step.lost is some(damage) { @warn(message_place, damage) }
  if step.event is some(event) { @events.push(Timed { time, event }) }
  if step.damage is some(damage) { @warn(place, damage) }
}

// Gives the open SysEx an F7 where its data stopped, ahead of any real-time bytes since.
fn Draft.end_sysex(edit self) {
  claim is_kept(old @events, @events)
  claim every time: Milliseconds {
    if (old self).has_reached(:in_sysex, time) { @has_reached(:idle, time) }
  }

  last = @events.find_last_where(each => each.event is not :real_time(_))
    else panic("an open SysEx has its F0")
  end = Timed { time: @events[last].time, event: :sysex_end }
  spec sysex = @events[..last + 1]
  spec since = @events[last + 1..]
  prove @events == sysex + since
  proof order.real_time_keeps_framing(sysex, since)
  proof order.real_time_keeps_framing(sysex + [end], since)
  @events.insert(last + 1, end)
  prove @events == sysex + [end] + since
}

// A run of bytes with the same damage in one place gets one warning.
fn Draft.warn(edit self, place: Place, damage: Damage) {
  found = Warning { place, cause: :bytes(damage) }
  if @warnings.last() != found { @warnings.push(found) }
}

spec fn Draft.has_reached(self, decoder: Decoder, time: Milliseconds) -> Bool {
  framing(@events) == framing_when(decoder is :in_sysex)
    and is_in_time_order(@events)
    and time >= 0
    and every each in @events { 0 <= each.time <= time }
}
