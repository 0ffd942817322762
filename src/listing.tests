import ./helpers { recording_of }

fn listed(sources: [Str]) -> Text {
  var listing = Listing.new(["keyboard", "pâds"])
  merger.merge(sources.map(text => recording_of(text)), turn => listing.add(turn))
  listing.text
}

// The event column for one source's bytes.
fn events_of(bytes: Str) -> List<Text> {
  listed(["0: {bytes}"]).lines()[1..].map(row => "{row[28..]}")
}

test events_of {
  "90 00 01 7F 7F"             => ["note on C-1 (0), velocity 1", "note on G9 (127), velocity 127"]
  "90 3D 00 80 46 40"          => ["note off C#4 (61)", "note off A#4 (70), velocity 64"]
  "A0 45 09 D0 08 C0 00"       => ["key pressure A4 (69) = 9", "channel pressure 8", "program 0"]
  "E0 00 00 00 40 7F 7F"       => ["pitch bend -8192", "pitch bend 0", "pitch bend 8191"]
  "B0 07 64 79 00"             => ["controller 7 = 100", "reset all controllers"]
  "B0 06 01"                   => ["controller 6 = 1, with no parameter selected"]
  "B0 65 00 64 00 06 0C"       => ["RPN 0/0 (pitch bend range) coarse 12  [selection sent]"]
  "B0 65 3D 64 00 26 01"       => ["RPN 61/0 fine 1  [selection sent]"]
  "B0 63 00 62 00 60 00 61 00" => ["NRPN 0/0 increment  [selection sent]", "NRPN 0/0 decrement"]
  "F2 01 02 F3 04 F6"          => ["song position 257", "song select 4", "tune request"]
  "FA FC FB FF"                => ["start", "stop", "continue", "system reset"]
  "F0 01 F8 F7 F0 F7"          => ["SysEx of 3 bytes, begun at 0 ms", "SysEx of 2 bytes, begun at 0 ms"]
  "F8 FE F1 00 B0 63 01"       => []
}

test "each row names its source and channel, and says what the merger did" {
  expect listed([
    "0: BF 63 01 62 08 06 10\n2.25: 26 05 CF 03",
    "1: BF 63 01 62 09 06 20 00 01 F0\n3: F7",
  ]) == """
       time (ms)  source    ch  event
           0.000  keyboard  16  NRPN 1/8 coarse 16  [selection sent]
           1.000  pâds      16  NRPN 1/9 coarse 32  [selection sent]
           1.000  pâds      16  controller 0 = 1
           3.000  pâds          SysEx of 2 bytes, begun at 1 ms
           3.000  keyboard  16  NRPN 1/8 fine 5, making 2053  [waited 0.75 ms, selection sent, coarse value resent]
           3.000  keyboard  16  program 3  [waited 0.75 ms, bank resent]

    """
}
