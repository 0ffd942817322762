// Builds the merged stream's file.
import ./encoder { Encoder }
import ./file_writer { FileWriter }
import ./merger { Turn }
import ./midi { Event }
import ./order { framing_after, framing_when }
import ./stream_text { Chunk, Milliseconds }

// `timed` has a line for each time, as the inputs do. `raw` is just the bytes, as a cable has them.
pub type Format = timed | raw | midi_file

pub type StreamWriter = cable(CableWriter) | midi_file(FileWriter)

// Writes the bytes that a cable would carry, with or without their times.
pub type CableWriter { is_timed: Bool, encoder: Encoder, chunk: Chunk, contents: List<u8> = [] }

pub spec fn StreamWriter.is_in_sysex(self) -> Bool {
  match self {
    :cable(writer) => writer.encoder.is_in_sysex
    :midi_file(writer) => writer.is_in_sysex
  }
}

pub fn StreamWriter.new(format: Format) -> StreamWriter {
  claim not result.is_in_sysex()

  match format {
    :timed | :raw => :cable(CableWriter {
      is_timed: format is :timed,
      encoder: Encoder.new(),
      chunk: Chunk { time: 0, bytes: [] },
    })
    :midi_file => :midi_file(FileWriter.new())
  }
}

pub fn StreamWriter.add(edit self, turn: Turn) {
  proved require framing_after(framing_when(@is_in_sysex()), turn.arrival.event) is not :broken
  claim if old self is :cable(_) { succeeds }
  claim if succeeds {
    framing_when(@is_in_sysex())
      == framing_after(framing_when((old self).is_in_sysex()), turn.arrival.event)
  }

  for at, event in turn.events {
    invariant framing_when(@is_in_sysex())
      == if at == 0 {
        framing_when((old self).is_in_sysex())
      } else {
        framing_after(framing_when((old self).is_in_sysex()), turn.arrival.event)
      }

    match edit self {
      :cable(writer) => writer.add(turn.time, event)
      :midi_file(writer) => writer.add(turn.time, event)
    }
  }
}

pub fn StreamWriter.finish(take self) -> List<u8> {
  // No stream ends inside a SysEx.
  proved require not @is_in_sysex()

  match take self {
    :cable(writer) => writer.finish()
    :midi_file(writer) => writer.finish()
  }
}

fn CableWriter.add(edit self, time: Milliseconds, event: Event) {
  proved require framing_after(framing_when(@encoder.is_in_sysex), event) is not :broken

  if time != @chunk.time {
    @end_chunk()
    @chunk.time = time
  }

  @encoder.write(event, edit @chunk.bytes)
}

fn CableWriter.finish(take self) -> List<u8> {
  @end_chunk()
  @contents
}

fn CableWriter.end_chunk(edit self) {
  if @chunk.bytes.is_empty() { return }
  if @is_timed { @contents.extend(@chunk.line()) } else { @contents.extend(@chunk.bytes) }
  @chunk.bytes.clear()
}
