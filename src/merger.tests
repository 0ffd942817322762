import ./helpers { merged }

test "an omitted status is put back after another source's message" {
  expect merged(["0: 90 3C 64\n2: 3E 64\n3: 40 64", "1: B0 07 50"])
    == "0: 90 3C 64\n1: B0 07 50\n2: 90 3E 64\n3: 40 64\n"
}

test "sources that use the same status share it, and at one time the first named goes first" {
  expect merged(["1: 90 3C 64", "0: 90 30 64\n1: 90 32 64"]) == "0: 90 30 64\n1: 3C 64 32 64\n"
}

test "a source with no status can't borrow another's" {
  expect merged(["0: 90 3C 64", "1: 07 50"]) == "0: 90 3C 64\n"
}

test "messages that arrive a byte at a time don't mix" {
  expect merged(["0: 90\n2: 3C F8\n4: 64", "1: B0\n3: 07\n5: 50"])
    == "2: F8\n4: 90 3C 64\n5: B0 07 50\n"
}

test "a SysEx keeps its pace and lets clocks through, and a note waits for its end" {
  expect merged(["0: F0 7D\n2: 01\n4: 02 F7", "1: 90 3C 64\n3: F8"])
    == "0: F0 7D\n2: 01\n3: F8\n4: 02 F7 90 3C 64\n"
}

test "a SysEx that is never ended doesn't hold up the others for good" {
  expect merged(["0: F0 7D\n2: 01", "1: C0 05"]) == "0: F0 7D\n2: 01 F7 C0 05\n"
}

test "silent sources make an empty stream" { expect merged(["", "5:"]) == "" }
