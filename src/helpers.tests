import ./recording { Recording }

pub fn recording_of(text: Str) -> Recording {
  var reader = recording.Reader.new()
  for line in text.lines() { reader.add_line(line) }
  reader.finish()
}
