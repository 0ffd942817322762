import ./merger
import ./recording { Recording }
import ./stream_writer { StreamWriter }

pub fn recording_of(text: Str) -> Recording {
  var reader = recording.Reader.new()
  for line in text.lines() { reader.add_line(line) }
  reader.finish()
}

// Merges sources that are given as text, and returns the stream as text.
pub fn merged(sources: [Str]) -> Text {
  var writer = StreamWriter.new(:timed)
  merger.merge(sources.map(text => recording_of(text)), turn => writer.add(turn))
  writer.finish().utf8_lossy()
}
