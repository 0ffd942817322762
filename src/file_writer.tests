import ./helpers { hex, recording_of }

fn file_of(text: Str) -> List<u8> {
  var writer = FileWriter.new()
  for each in recording_of(text).events { writer.add(each.time, each.event) }
  writer.finish()
}

// What lies between the opening tempo and End of Track.
fn events_of(text: Str) -> List<u8> {
  file = file_of(text)
  copy file[29..file.size - 4]
}

test "a silent take has just a tempo and End of Track" {
  expect file_of("")
    == hex("4D546864 00000006 0000000161A8 4D54726B 0000000B 00FF510307A120 00FF2F00")
}

test "a message goes at the first tick that isn't before it, and the rounding doesn't add up" {
  expect events_of("0: C0 00\n0.001: 01\n0.02: 02\n0.021: 03\n0.022: 04\n2.6: 05")
    == hex("00C000 0101 0002 0103 0004 810005")
}

test "a status is left out only straight after a channel event with the same one" {
  expect events_of("0: 90 3C 64 90 3E 64 91 3C 64") == hex("00903C64 003E64 00913C64")
  expect events_of("0: 90 3C 64 F8 3E 64") == hex("00903C64 00F701F8 00903E64")
  expect events_of("0: C0 01 F0 F7 C0 02") == hex("00C001 00F001F7 00C002")
}

test "each real-time byte and system common message is an F7 event of its own" {
  expect events_of("0: F8 FF F1 01 F1 02 F2 03 04 F3 05 F6")
    == hex("00F701F8 00F701FF 00F702F101 00F702F102 00F703F20304 00F702F305 00F701F6")
}

test "a SysEx is one event at its F7's time, after the real-time bytes from inside it" {
  expect events_of("0: F0 7D\n0.1: F8 01\n0.2: FE F7 F8 F0 02 F7")
    == hex("05F701F8 05F701FE 00F0037D01F7 00F701F8 00F00202F7")
}

test "a long SysEx's length takes several bytes" {
  expect events_of("0: F0{" 01".repeat(127)} F7") == hex("00F08100 {"01".repeat(127)} F7")
}

test "a silence may fill a delta time, and no more" {
  expect events_of("5368709.1: F8\n10737418.2: F8") == hex("FFFFFF7FF701F8 FFFFFF7FF701F8")
  expect file_of("5368709.101: F8") fails TooLong.silence(5368709.101)
  expect file_of("0: F0\n4000000: 01\n8000000: F7") fails TooLong.silence(8000000)
  expect file_of("9223372036854775.807: F8") fails TooLong.silence(9223372036854775.807)
}
