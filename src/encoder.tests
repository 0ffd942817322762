fn encode(events: [Event]) -> List<u8> {
  var encoder = Encoder.new(), bytes = List<u8>()
  for event in events { encoder.write(event, edit bytes) }
  bytes
}

const note: Event = :message(Message { status: 0x90, first: 60, second: 100 })
const program: Event = :message(Message { status: 0xC0, first: 5 })
const song_select: Event = :message(Message { status: 0xF3, first: 2 })

test "a status is left out only while it is the last one sent" {
  expect encode([note, note, program, program, note])
    == [0x90, 60, 100, 60, 100, 0xC0, 5, 5, 0x90, 60, 100]
}

test "a status runs on through a clock, but not through a reset" {
  expect encode([program, :real_time(0xF8), program]) == [0xC0, 5, 0xF8, 5]
  expect encode([program, :real_time(0xFF), program]) == [0xC0, 5, 0xFF, 0xC0, 5]
}

test "a status is sent again after a system message" {
  expect encode([program, song_select, song_select, program])
    == [0xC0, 5, 0xF3, 2, 0xF3, 2, 0xC0, 5]
  expect encode([program, :sysex_start, :sysex_data(1), :real_time(0xF8), :sysex_end, program])
    == [0xC0, 5, 0xF0, 1, 0xF8, 0xF7, 0xC0, 5]
}

test "a new encoder is in step with a new receiver" { expect Encoder.new().is_in_step_with(:idle) }
