// Builds the merged stream's file.
import ./encoder { Encoder }
import ./merger { Turn }
import ./order { framing_after, framing_when }
import ./stream_text { Chunk }

// `timed` has a line for each time, as the inputs do. `raw` is just the bytes, as a cable has them.
pub type Format = timed | raw

pub type StreamWriter { format: Format, encoder: Encoder, chunk: Chunk, contents: List<u8> = [] }

pub spec fn StreamWriter.is_in_sysex(self) -> Bool { @encoder.is_in_sysex }

pub fn StreamWriter.new(format: Format) -> StreamWriter {
  claim not result.is_in_sysex()

  StreamWriter { format, encoder: Encoder.new(), chunk: Chunk { time: 0, bytes: [] } }
}

pub fn StreamWriter.add(edit self, turn: Turn) {
  proved require framing_after(framing_when(@is_in_sysex()), turn.arrival.event) is not :broken
  claim framing_when(@is_in_sysex())
    == framing_after(framing_when((old self).is_in_sysex()), turn.arrival.event)

  if turn.time != @chunk.time {
    @end_chunk()
    @chunk.time = turn.time
  }

  for at, event in turn.events {
    invariant framing_when(@is_in_sysex())
      == if at == 0 {
        framing_when((old self).is_in_sysex())
      } else {
        framing_after(framing_when((old self).is_in_sysex()), turn.arrival.event)
      }

    @encoder.write(event, edit @chunk.bytes)
  }
}

pub fn StreamWriter.finish(take self) -> List<u8> {
  // No stream ends inside a SysEx.
  proved require not @is_in_sysex()

  @end_chunk()
  @contents
}

fn StreamWriter.end_chunk(edit self) {
  if @chunk.bytes.is_empty() { return }
  match @format {
    :timed => @contents.extend(@chunk.line())
    :raw => @contents.extend(@chunk.bytes)
  }

  @chunk.bytes.clear()
}
