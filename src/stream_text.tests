test "a line gives a time and bytes" {
  expect read_line("12.5: 90 3C 64") == Chunk { time: 12.5, bytes: [0x90, 0x3C, 0x64] }
  expect read_line("\t0 :f8\tFe  # two: at once") == Chunk { time: 0, bytes: [0xF8, 0xFE] }
  expect read_line("7:") == Chunk { time: 7, bytes: [] }
}

test "blank lines and comments are skipped" { expect read_line(each("", " \t", "# 1: F8")) is none }

test "a line without its time isn't taken for one that starts at 90 ms" {
  expect read_line("90 3C 64") fails :no_colon
}

test "a time is never rounded, negative or too large to hold" {
  time = each("", "-1", "0.0001", "1 2", "soon", "99999999999999999999")
  expect read_line("{time}: F8") fails :bad_time
}

test "a byte is exactly two hex digits" {
  expect read_line("0: {each("9", "903C", "0x90", "G0", "+9", "é", "1: F8")}") fails :bad_byte
}

test "a line is written in capitals, with no needless zeros" {
  expect Chunk { time: 100, bytes: [0xB0, 6, 0] }.line() == "100: B0 06 00\n"
  expect Chunk { time: 0.25, bytes: [0xF8] }.line() == "0.25: F8\n"
}

test "what is written reads back" (microseconds: Size, bytes: List<u8>) {
  chunk = Chunk { time: Milliseconds.units(microseconds), bytes }
  expect read_line(chunk.line()) == chunk
}
