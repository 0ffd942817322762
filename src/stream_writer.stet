// Builds the merged stream's file.
import ./encoder { Encoder }
import ./merger { Turn }
import ./stream_text { Chunk }

// `timed` has a line for each time, as the inputs do. `raw` is just the bytes, as a cable has them.
pub type Format = timed | raw

pub type StreamWriter { format: Format, encoder: Encoder, chunk: Chunk, contents: List<u8> = [] }

pub fn StreamWriter.new(format: Format) -> StreamWriter {
  StreamWriter { format, encoder: Encoder.new(), chunk: Chunk { time: 0, bytes: [] } }
}

pub fn StreamWriter.add(edit self, turn: Turn) {
  if turn.time != @chunk.time {
    @end_chunk()
    @chunk.time = turn.time
  }

  for event in turn.events { @encoder.write(event, edit @chunk.bytes) }
}

pub fn StreamWriter.finish(take self) -> List<u8> {
  @end_chunk()
  @contents
}

fn StreamWriter.end_chunk(edit self) {
  if @chunk.bytes.is_empty() { return }
  match @format {
    :timed => @contents.extend(@chunk.line())
    :raw => @contents.extend(@chunk.bytes)
  }

  @chunk.bytes.clear()
}
