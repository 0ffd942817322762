// The text form of a timed stream. A line such as `12.5: 90 3C 64` gives a time in milliseconds and
// the bytes that arrive then, and `#` starts a comment.

pub type Milliseconds = Decimal(3)

pub data Chunk { time: Milliseconds, bytes: List<u8> }

pub table Mistake | message: LogLine {
  no_colon        | "expected a time, a colon and bytes, as in 12.5: 90 3C 64"
  bad_time        | "expected a time in milliseconds, from 0, with up to three decimal places"
  bad_byte        | "expected bytes of two hex digits each, with spaces between them"
  bare_cr         | "expected lines that end with LF or CR LF, and not with CR alone"
  time_goes_back  | "the time is earlier than the one before it"
}

// Returns none for a line that is blank or only a comment.
pub fn read_line(line: [u8]) -> Chunk? {
  // What follows a CR looks like another line, but a comment would swallow it.
  if line.trim().has('\r') { fail Mistake.bare_cr }

  (content, _) = line.cut('#')
  if content.trim().is_empty() { return none }
  (time, some(bytes)) = content.cut(':') else fail Mistake.no_colon
  Chunk {
    time: read_time(time.trim()) else fail Mistake.bad_time,
    bytes: bytes.words().map(word => read_byte(word) else fail Mistake.bad_byte),
  }
}

fn read_time(word: [u8]) -> Milliseconds? {
  time = try Milliseconds.read(try word.utf8())
  if time >= 0 { time } else { none }
}

fn read_byte(word: [u8]) -> u8? {
  if word.size == 2 { u8.of(try word.parse_digits(16)) } else { none }
}

pub fn time_text(time: Milliseconds) -> Text { time.text().without_trailing_zeros() }

pub fn Chunk.line(self) -> Text {
  var line = "{time_text(@time)}:"
  for byte in @bytes { line.add(" {Int(byte).hex(2).upper_ascii()}") }
  line + "\n"
}
