// Decodes one source's file, a line at a time.
import ./decoder { Damage, Decoder, Step }
import ./midi { Event }
import ./stream_text { Milliseconds, Mistake }

// An event arrives with its last byte.
pub data Timed { time: Milliseconds, event: Event }

pub data Warning { line: Size, damage: Damage }
pub data BadLine { line: Size, mistake: Mistake }

pub data Recording { events: List<Timed> = [], warnings: List<Warning> = [] }

pub type Reader {
  recording: Recording = Recording {},
  decoder: Decoder = :idle,
  time: Milliseconds = 0,
  line: Size = 0,
}

pub fn Reader.new() -> Reader { Reader {} }

pub fn Reader.add_line(edit self, line: [u8]) {
  @line += 1
  content = stream_text.read_line(line) catch mistake { fail BadLine { line: @line, mistake } }
  chunk = content else return
  if chunk.time < @time { fail BadLine { line: @line, mistake: :time_goes_back } }
  @time = chunk.time
  for byte in chunk.bytes { @add_step(@decoder.read(byte)) }
}

// Every SysEx in the result has its end, so none can keep the other sources waiting for good.
pub fn Reader.finish(take self) -> Recording {
  @add_step(@decoder.finish())
  @recording
}

fn Reader.add_step(edit self, step: Step) {
  if step.ended is some(event) { @recording.events.push(Timed { time: @time, event }) }
  if step.lost is some(damage) { @warn(damage) }
  if step.event is some(event) { @recording.events.push(Timed { time: @time, event }) }
  if step.damage is some(damage) { @warn(damage) }
}

// A run of bytes with the same damage on one line gets one warning.
fn Reader.warn(edit self, damage: Damage) {
  warning = Warning { line: @line, damage }
  if @recording.warnings.last() != warning { @recording.warnings.push(warning) }
}
