// Takes a text stream apart for the models, with none of the program's code.

pub data TimedLine { time: Int, bytes: List<Int> }

// Panics unless each line has a time in whole milliseconds, a colon and bytes in hex.
pub fn parse(stream: Str) -> List<TimedLine> {
  stream.lines().map(line => {
    (digits, some(words)) = line.cut(':') else panic("a line has no colon")
    TimedLine {
      time: digits.to_int() else panic("a time isn't a number"),
      bytes: words.words().map(word => word.parse_digits(16) else panic("bad byte")),
    }
  })
}
