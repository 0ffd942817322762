// Decodes one source's file, a line at a time.
import ./decoder { Damage, Decoder, Step }
import ./midi { Event, RealTime }
import ./order { framing, framing_when, is_in_time_order }
import ./stream_text { Milliseconds, Mistake }

// An event arrives with its last byte.
pub data Timed { time: Milliseconds, event: Event }

pub data Warning { line: Size, damage: Damage }
pub data BadLine { line: Size, mistake: Mistake }

pub type Recording {
  pub readonly events: List<Timed> = [],
  pub readonly warnings: List<Warning> = [],
}
  // Every SysEx is whole and has its end, so none can keep the other sources waiting for good.
  claim framing(@events) is :outside
  claim is_in_time_order(@events) and every each in @events { each.time >= 0 }

// A recording so far, which may stop inside a SysEx.
type Draft { events: List<Timed> = [], warnings: List<Warning> = [] }

// `message_line` is the last line with a byte that isn't real-time. A message that is cut short
// broke off there, though only a later line may show it.
pub type Reader {
  draft: Draft = Draft {},
  decoder: Decoder = :idle,
  time: Milliseconds = 0,
  line: Size = 0,
  message_line: Size = 0,
}
  claim @draft.has_reached(@decoder, @time)

pub fn Reader.new() -> Reader { Reader {} }

pub fn Reader.add_line(edit self, line: [u8]) {
  @line += 1
  content = stream_text.read_line(line) catch mistake { fail BadLine { line: @line, mistake } }
  chunk = content else return
  if chunk.time < @time { fail BadLine { line: @line, mistake: :time_goes_back } }
  @time = chunk.time
  for byte in chunk.bytes {
    invariant @draft.has_reached(@decoder, @time)

    @draft.add(@decoder.read(byte), @time, @line, @message_line)
    if RealTime.of(byte) is none { @message_line = @line }
  }
}

pub fn Reader.finish(take self) -> Recording {
  var draft = take @draft
  draft.add(@decoder.finish(), @time, @line, @message_line)
  Recording { events: take draft.events, warnings: take draft.warnings }
}

fn Draft.add(edit self, step: Step, time: Milliseconds, line: Size, message_line: Size) {
  if step.ended is some(event) { @events.push(Timed { time, event }) }
  if step.lost is some(damage) { @warn(Warning { line: message_line, damage }) }
  if step.event is some(event) { @events.push(Timed { time, event }) }
  if step.damage is some(damage) { @warn(Warning { line, damage }) }
}

// A run of bytes with the same damage on one line gets one warning.
fn Draft.warn(edit self, warning: Warning) {
  if @warnings.last() != warning { @warnings.push(warning) }
}

spec fn Draft.has_reached(self, decoder: Decoder, time: Milliseconds) -> Bool {
  framing(@events) == framing_when(decoder is :in_sysex)
    and is_in_time_order(@events)
    and time >= 0
    and every each in @events { 0 <= each.time <= time }
}
