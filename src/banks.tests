import ./helpers { merged }

test "a bank is sent again when another source has replaced it, and only then" {
  expect merged(["0: B0 00 01 20 02\n2: C0 05\n3: 06", "1: B0 00 03 20 04 C0 07"])
    == "0: B0 00 01 20 02\n1: 00 03 20 04 C0 07\n2: B0 00 01 20 02 C0 05\n3: 06\n"
}

test "a source that never selected a bank gets bank 0" {
  expect merged(["0: C0 05\n2: 06", "1: B0 00 03"])
    == "0: C0 05\n1: B0 00 03\n2: 00 00 20 00 C0 06\n"
}

test "another source's MSB may have cleared the LSB, even if the MSB is the same" {
  expect merged(["0: B0 00 01 20 02\n2: C0 05", "1: B0 00 01"])
    == "0: B0 00 01 20 02\n1: 00 01\n2: 00 01 20 02 C0 05\n"
}

test "another source's MSB may have cleared the LSB, even if both halves are the same" {
  expect merged(["0: B0 00 01 20 02\n2: C0 05", "1: B0 20 02 00 01"])
    == "0: B0 00 01 20 02\n1: 20 02 00 01\n2: 00 01 20 02 C0 05\n"
}

test "an LSB that its own source's MSB may have cleared is sent again ahead of that MSB" {
  expect merged(["0: B0 20 02 00 01\n2: C0 05", "1: B0 00 01 20 02"])
    == "0: B0 20 02 00 01\n1: 00 01 20 02\n2: 20 02 00 01 C0 05\n"
}

test "a source by itself keeps its bank, in whatever order it gives the halves" {
  stream = "0: B0 {each("00 01 20 02", "20 02 00 01", "00 01 20 02 00 03")} C0 05\n"
  expect merged([stream]) == stream
}

test "channels have banks of their own" {
  expect merged(["1: C0 05", "0: B1 00 03"]) == "0: B1 00 03\n1: C0 05\n"
}

test "a System Reset clears only its own source's bank" {
  expect merged(["0: B0 00 01\n2: C0 05", "1: FF"])
    == "0: B0 00 01\n1: FF\n2: B0 00 01 20 00 C0 05\n"
  expect merged(["0: B0 00 01 FF C0 05"]) == "0: B0 00 01 FF B0 00 00 20 00 C0 05\n"
}

test "another source's SysEx may have reset the bank" {
  expect merged(["0: B0 00 01 20 02\n2: C0 05\n3: 06", "1: F0 7E 7F 09 01 F7"])
    == "0: B0 00 01 20 02\n1: F0 7E 7F 09 01 F7\n2: B0 00 01 20 02 C0 05\n3: 06\n"
}

test "a bank isn't sent again after its own source's SysEx" {
  stream = "0: B0 00 01 F0 7E 7F 09 01 F7 C0 05\n"
  expect merged([stream]) == stream
}

test "a source's own SysEx doesn't hide another's" {
  expect merged(["0: B0 00 01\n2: F0 F7\n4: C0 05", "{each(1, 3)}: F0 7E 7F 09 01 F7"])
    .ends_with("\n4: B0 00 01 20 00 C0 05\n")
}

test "channels that are moved onto one keep their own banks, from two sources or from one" {
  (first, second, third) = ("0: B0 00 02 20 03", "1: C9 05", "2: C0 07")
  stream = "0: B2 00 02 20 03\n1: 00 00 20 00 C2 05\n2: B2 00 02 20 03 C2 07\n"
  expect merged(["{first}\n{third}", second], onto: 2) == stream
  expect merged(["{first}\n{second}\n{third}"], onto: 2) == stream
}
