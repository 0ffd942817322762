import server/scenarios {
  CommandResult, check_all_or_nothing, check_concurrent, read_file, read_file_bytes, run_command,
  write_file,
}

import sim
import ./helpers { file_with, hex, whole_file }

const keys = "# Two notes\r\n0: 90 3C F8 64\r\n2.5: 3C 00\r\n"

fn with_tool(scene: fn()) {
  files: [(Str, [u8])] = [
    ("keys", keys),
    ("knobs", "1: B0 63 01 62 08 06 40\n2: F0 7D\n3: F7\n"),
    ("late", "0: 3C 64\n1: C0 05\n"),
    ("typo", "0: F8\n1: 9O\n"),
    ("old", "0: FE\n"),
  ]
  scenarios.run(main, autostart: false, files: files, scene)
}

test "the merged stream is saved, and its list is printed" with scenarios {
  with_tool(() => {
    expect run_command("keys knobs --out new") == CommandResult {
      stdout: """
           time (ms)  source  ch  event
               0.000  keys     1  note on C4 (60), velocity 100
               1.000  knobs    1  NRPN 1/8 coarse 64  [selection sent]
               3.000  knobs       SysEx of 3 bytes, begun at 2 ms
               3.000  keys     1  note off C4 (60)  [waited 0.5 ms]

        """,
    }

    expect read_file("new") == "0: F8 90 3C 64\n1: B0 63 01 62 08 06 40\n2: F0 7D\n3: F7 90 3C 00\n"
  })
}

test "--raw saves just the bytes" with scenarios {
  with_tool(() => {
    expect run_command("keys --raw -o new").exit_code == 0
    expect read_file_bytes("new") == [0xF8, 0x90, 0x3C, 0x64, 0x3C, 0x00]
  })
}

test "damaged MIDI is reported, and the rest is merged" with scenarios {
  with_tool(() => {
    result = run_command("late -o new")
    expect result.exit_code == 1
    expect result.stderr == "midimerge: late: line 1: left out data that has no status byte\n"
    expect read_file("new") == "1: C0 05\n"
  })
}

test "a source that can't be read stops the run before anything is written" with scenarios {
  with_tool(() => {
    expect run_command("keys typo -o old") == CommandResult {
      exit_code: 2,
      stderr: "midimerge: typo: line 2: expected bytes of two hex digits each, with spaces between them\n",
    }

    expect run_command("keys absent -o old")
      == CommandResult { exit_code: 2, stderr: "midimerge: absent: no such file or folder\n" }
    expect read_file("old") == "0: FE\n"
  })
}

test "a source is never overwritten" with scenarios {
  with_tool(() => {
    expect run_command("{each("knobs keys", "keys knobs", "keys")} -o ./keys{each("", " --force")}")
      == CommandResult { exit_code: 2, stderr: "midimerge: keys: a source can't also be --out\n" }
    expect read_file("keys") == keys
  })
}

fn refusal_to_replace(name: Str) -> CommandResult {
  CommandResult {
    exit_code: 2,
    stderr: "midimerge: {name}: the file isn't empty, so only --force replaces it\n",
  }
}

test "a recording that `-o *.txt` names as --out is kept" with scenarios {
  with_tool(() => {
    write_file("keys.txt", "0: 90 3C 64\n")
    write_file("pads.txt", "10: 99 24 7F\n")
    result = run_command("-o keys.txt pads.txt")
    expect read_file("keys.txt") == "0: 90 3C 64\n"
    expect result == refusal_to_replace("keys.txt")
  })
}

test "without --force, no run changes a file that has anything in it" (first: u8, rest: List<u8>)
    with scenarios {
  with_tool(() => {
    contents: List<u8> = [first] + rest
    for (name, options) in [("take", ""), ("take.bin", " --raw"), ("take.mid", " --channel 2")] {
      write_file(name, contents)
      for sources in ["keys", "keys late"] {
        result = run_command("{sources} -o {name}{options}")
        expect read_file_bytes(name) == contents
        expect result == refusal_to_replace(name)
      }
    }
  })
}

test "a file that another program saves at --out during the run is kept" with scenarios {
  with_tool(() => {
    operation = each(1..=40)
    (result, was_first) = sim.pause_at_file_operation(
      operation,
      1m,
      () => run_command("keys -o new"),
      _ => {
        is_first = read_file("new") is none
        write_file("new", "0: FE\n")
        is_first
      },
    )

    if operation == 40 { expect was_first is none }  // So no operation was left out.
    if was_first is not none { expect read_file("new") == "0: FE\n" }
    if was_first == true { expect result == refusal_to_replace("new") }
  })
}

test "of two runs at once with one --out, just one writes it" with scenarios {
  with_tool(() => {
    if each(false, true) { write_file("new", "") }
    check_concurrent("keys -o new", "knobs -o new")
  })
}

test "--force replaces a file, and an empty one needs no --force" with scenarios {
  with_tool(() => {
    write_file("keys.txt", "0: 90 3C 64\n")
    write_file("pads.txt", "10: 99 24 7F\n")
    (contents, option) = each(("5: C0 01\n", " --force"), ("", " --force"), ("", ""))
    write_file("merged.txt", contents)
    expect run_command("keys.txt pads.txt{option} --out merged.txt") == CommandResult {
      stdout: """
           time (ms)  source    ch  event
               0.000  keys.txt   1  note on C4 (60), velocity 100
              10.000  pads.txt  10  note on C2 (36), velocity 127

        """,
    }

    expect read_file("merged.txt") == "0: 90 3C 64\n10: 99 24 7F\n"
  })
}

test "it needs a source, and a place that it can write to" with scenarios {
  with_tool(() => {
    expect run_command("-o new").exit_code == 2
    expect run_command("keys").exit_code == 2
    expect run_command("keys -o absent/new").exit_code == 3
  })
}

test "whatever fails, the stream is the old one or the new one" with scenarios {
  with_tool(() => check_all_or_nothing("keys knobs -o {each("old --force", "new")}"))
}

test "whatever fails, a MIDI file is the old one or the new one" with scenarios {
  with_tool(() => {
    expect run_command("keys -o old.mid").exit_code == 0
    check_all_or_nothing("keys knobs -o old.mid --force")
  })
}

// Runs the command on a.txt and b.txt, and leaves the stream in merged.txt.
fn run_on(a: Str, b: Str) -> CommandResult {
  write_file("a.txt", a)
  write_file("b.txt", b)
  run_command("a.txt b.txt --out merged.txt")
}

test "a SysEx that lacks its F7 holds up no note after its data stops" with scenarios {
  with_tool(() => {
    result = run_on(
      "1000: F0 7D 01 02\n1300: FE\n60000: B0 07 64\n",
      "1000: 90 3C 64\n1250: 3C 00\n1500: 3E 64\n1750: 3E 00\n",
    )

    expect result.exit_code == 0
    expect read_file("merged.txt") == """
      1000: F0 7D 01 02 F7 90 3C 64
      1250: 3C 00
      1300: FE
      1500: 3E 64
      1750: 3E 00
      60000: B0 07 64

      """
  })
}

test "a SysEx that lacks its F7 is listed at the time of its last data byte" with scenarios {
  with_tool(() => {
    result = run_on("0: F0 7D\n10: 01 02\n300: FE\n900: B0 07 64\n", "5: 90 3C 64\n500: 3C 00\n")
    expect result == CommandResult {
      stdout: """
           time (ms)  source  ch  event
              10.000  a.txt       SysEx of 5 bytes, begun at 0 ms
              10.000  b.txt    1  note on C4 (60), velocity 100  [waited 5 ms]
             500.000  b.txt    1  note off C4 (60)
             900.000  a.txt    1  controller 7 = 100

        """,
    }
  })
}

test "a SysEx that its file leaves open is ended and reported at its last data byte"
    with scenarios {
  with_tool(() => {
    result =
      run_on("0: F0 7D\n2: F8 01 F8\n100: FE\n# unplugged\n90000: FE\n", "1: 90 3C 64\n50: 3C 00\n")
    expect result.exit_code == 1
    expect result.stderr == "midimerge: a.txt: line 2: added the F7 of a SysEx that never ends\n"
    expect read_file("merged.txt")
      == "0: F0 7D\n2: F8 01 F7 90 3C 64 F8\n50: 3C 00\n100: FE\n90000: FE\n"
  })
}

test "a SysEx with no data and no F7 ends at its F0, though the next SysEx has an F7"
    with scenarios {
  with_tool(() => {
    expect run_on("0: F0\n20: F0 7D 01\n30: F7\n", "10: 90 3C 64\n25: 3C 00\n").exit_code == 0
    expect read_file("merged.txt") == "0: F0 F7\n10: 90 3C 64\n20: F0 7D 01\n30: F7 90 3C 00\n"
  })
}

test "a SysEx lasts until its own F7, however late that comes" with scenarios {
  with_tool(() => {
    expect run_on("0: F0 7D 01\n300: FE\n5000: F7\n", "10: 90 3C 64\n20: F8\n").exit_code == 0
    expect read_file("merged.txt") == "0: F0 7D 01\n20: F8\n300: FE\n5000: F7 90 3C 64\n"
  })
}

test "a SysEx that lacks its F7 and waits for another goes out whole" with scenarios {
  with_tool(() => {
    expect run_on(
      "0: F0 7D 01\n10: F7\n20: 90 3C 64\n",
      "2: F0 7D 02\n4: 03\n800: C0 05\n",
    ).exit_code == 0
    expect read_file("merged.txt")
      == "0: F0 7D 01\n10: F7 F0 7D 02 03 F7\n20: 90 3C 64\n800: C0 05\n"
  })
}

test "an --out that ends in .mid or .midi gets a MIDI file" with scenarios {
  with_tool(() => {
    write_file("a.txt", "0.001: 90 3C 64\n0.02: 3E 64\n1: FF 3C 00\n9.45: F2 10 00 C0 05\n")
    name = each("Take.MIDI", "take.mid", ".Mid")
    expect run_command("a.txt --out {name}") == CommandResult {
      stdout: """
           time (ms)  source  ch  event
               0.001  a.txt    1  note on C4 (60), velocity 100
               0.020  a.txt    1  note on D4 (62), velocity 100
               1.000  a.txt       system reset
               1.000  a.txt    1  note off C4 (60)
               9.450  a.txt       song position 16
               9.450  a.txt    1  program 5

        """,
    }

    expect read_file_bytes(name) == hex("""
      4D546864 00000006 0000000161A8
      4D54726B 00000024 00FF510307A120 01903C64 003E64 31F701FF 00903C00 8327F703F21000 00C005
      00FF2F00
      """)
  })
}

test "any other --out gets text" with scenarios {
  with_tool(() => {
    name = each("amid", "take.mid.txt", "take.midis")
    expect run_command("old --out {name}").exit_code == 0
    expect read_file(name) == "0: FE\n"
  })
}

test "--raw is refused with a MIDI file's name" with scenarios {
  with_tool(() => {
    name = each("merged.mid", "merged.MIDI")
    expect run_command("keys --raw --out {name}") == CommandResult {
      exit_code: 2,
      stderr: "midimerge: {name}: --raw can't write a MIDI file\n",
    }

    expect read_file_bytes(name) is none
  })
}

test "a silence that a MIDI file can't hold is refused, and nothing is written" with scenarios {
  with_tool(() => {
    write_file("a.txt", "0: 90 3C 64\n5368709.101: 3C 00\n")
    expect run_command("a.txt --out merged.mid") == CommandResult {
      exit_code: 2,
      stderr: "midimerge: merged.mid: the silence before 5368709.101 ms is too long for a MIDI file, which allows about 89 minutes\n",
    }

    expect read_file_bytes("merged.mid") is none
    expect run_command("a.txt --out merged.txt").exit_code == 0
  })
}

test "a merged MIDI file has the same list, and can be a source" with scenarios {
  with_tool(() => {
    write_file("keys.txt", "0: B0 65 00 64 00 06 02\n10: 90 3C 64\n30: B0 06 0C\n45: F8 90 3C 00\n")
    write_file("knobs.txt", "15: B0 63 01 62 08 06 40\n40: F0 7D 01\n50: 02 F7\n")
    expect run_command("keys.txt knobs.txt --out merged.mid") == CommandResult {
      stdout: """
           time (ms)  source     ch  event
               0.000  keys.txt    1  RPN 0/0 (pitch bend range) coarse 2  [selection sent]
              10.000  keys.txt    1  note on C4 (60), velocity 100
              15.000  knobs.txt   1  NRPN 1/8 coarse 64  [selection sent]
              30.000  keys.txt    1  RPN 0/0 (pitch bend range) coarse 12  [selection sent]
              50.000  knobs.txt      SysEx of 5 bytes, begun at 40 ms
              50.000  keys.txt    1  note off C4 (60)  [waited 5 ms]

        """,
    }

    expect run_command("merged.mid --out again").exit_code == 0
    expect read_file("again") == """
      0: B0 65 00 64 00 06 02
      10: 90 3C 64
      15: B0 63 01 62 08 06 40
      30: 65 00 64 00 06 0C
      45: F8
      50: F0 7D 01 02 F7 90 3C 00

      """
  })
}

test "a MIDI file is merged with a text source" with scenarios {
  with_tool(() => {
    write_file("a.txt", "0.001: 90 3C 64\n0.02: 3E 64\n1: FF 3C 00\n9.45: F2 10 00 C0 05\n")
    write_file("b.txt", "0.02: 80 40 00\n5: B0 00 02 C0 07\n")
    expect run_command("a.txt --out Take.MIDI").exit_code == 0
    result = run_command("b.txt Take.MIDI --out new")
    expect result.exit_code == 0
    expect result.stdout.contains("9.460  Take.MIDI      song position 16")
    expect read_file("new") == """
      0.02: 80 40 00 90 3C 64 3E 64
      1: FF 90 3C 00
      5: B0 00 02 C0 07
      9.46: F2 10 00 B0 00 00 20 00 C0 05

      """
  })
}

const three_tracks = """
  4D546864 00000006 000100030060
  4D54726B 0000000B 60FF510303D090 00FF2F00
  4D54726B 0000000F 00B06500 006400 8140060C 00FF2F00
  4D54726B 0000000E 01B06301 006208 000640 00FF2F00
  """

test "each of a file's tracks is a source, with its number in its name" with scenarios {
  with_tool(() => {
    write_file("take.mid", hex(three_tracks))
    expect run_command("take.mid --out new") == CommandResult {
      stdout: """
           time (ms)  source      ch  event
               5.209  take.mid#3   1  NRPN 1/8 coarse 64  [selection sent]
             750.000  take.mid#2   1  RPN 0/0 (pitch bend range) coarse 12  [selection sent]

        """,
    }

    expect read_file("new") == "5.209: B0 63 01 62 08 06 40\n750: 65 00 64 00 06 0C\n"
  })
}

const setup_track = "00B00005 002001 006500 006400"
const playing_track = "60C007 00B0060C"

test "a setup track's bank and selection hold for its file's other tracks" with scenarios {
  with_tool(() => {
    write_file("take.mid", whole_file("0001 0002 0060", [setup_track, playing_track]))
    result = run_command("take.mid --out new")
    expect read_file("new") == "0: B0 00 05 20 01\n500: C0 07 B0 65 00 64 00 06 0C\n"
    expect result == CommandResult {
      stdout: """
           time (ms)  source      ch  event
               0.000  take.mid#1   1  controller 0 = 5
               0.000  take.mid#1   1  controller 32 = 1
             500.000  take.mid#2   1  program 7
             500.000  take.mid#2   1  RPN 0/0 (pitch bend range) coarse 12  [selection sent]

        """,
    }
  })
}

test "a setup track holds for no other file" with scenarios {
  with_tool(() => {
    write_file("setup.mid", whole_file("0001 0002 0060", ["", setup_track]))
    write_file("take.mid", whole_file("0001 0002 0060", [playing_track, ""]))
    expect run_command("setup.mid take.mid --out new").exit_code == 0
    expect read_file("new") == "0: B0 00 05 20 01\n500: 00 00 20 00 C0 07 B0 06 0C\n"
  })
}

test "tracks go at their file's place, and its tempo holds for no other file" with scenarios {
  with_tool(() => {
    write_file("fast.txt", whole_file("0001 0002 0001", ["00FF510303D090 02C001", "02C002"]))
    write_file("text.mid", "500: C0 03\n")
    write_file("plain", whole_file("0001 0001 0001", ["01C004"]))
    expect run_command("fast.txt text.mid plain --out new").exit_code == 0
    expect read_file("new") == "500: C0 01 02 03 04\n"
    expect run_command("plain fast.txt text.mid --out new --force").exit_code == 0
    expect read_file("new") == "500: C0 04 01 02 03\n"
  })
}

test "a track's damage is reported by track and time, and the rest is merged" with scenarios {
  with_tool(() => {
    write_file("take.mid", whole_file("0001 0002 0060", ["00C005", "01F702903C 02F0017D 03F701FE"]))
    result = run_command("take.mid late --out new")
    expect result.exit_code == 1
    expect result.stderr == """
      midimerge: take.mid#2: at 5.209 ms: left out a message that was cut short
      midimerge: take.mid#2: at 15.625 ms: added the F7 of a SysEx that never ends
      midimerge: late: line 1: left out data that has no status byte

      """
    expect read_file("new") == "0: C0 05\n1: 05\n15.625: F0 7D F7\n31.25: FE\n"
  })
}

test "a track whose tail was zeroed is merged, and reported as damaged" with scenarios {
  with_tool(() => {
    write_file("take.mid", file_with("0000 0001 0060", ["00903C64 60803C40" + "00".repeat(12)]))
    result = run_command("take.mid --out new")
    expect result.exit_code == 1
    expect result.stderr
      == "midimerge: take.mid: at 500 ms: the track lacks End of Track, so it may be cut short\n"
    expect read_file("new") == "0: 90 3C 64\n500: 80 3C 40 00 00 00 00 00 00 00 00\n"
  })
}

test "each track that lacks End of Track is reported by name, after its other damage"
    with scenarios {
  with_tool(() => {
    write_file("take.mid", file_with("0001 0003 0060", ["60FF0100", "00FF2F00", "60F0017D"]))
    expect run_command("take.mid --out new").stderr == """
      midimerge: take.mid#1: at 0 ms: the track lacks End of Track, so it may be cut short
      midimerge: take.mid#3: at 500 ms: added the F7 of a SysEx that never ends
      midimerge: take.mid#3: at 500 ms: the track lacks End of Track, so it may be cut short

      """
  })
}

test "an empty track is reported as damaged" with scenarios {
  with_tool(() => {
    write_file("a.txt", "0: 90 3C 64\n")
    write_file("cut.mid", file_with("0000 0001 0060", [""]))
    result = run_command("a.txt cut.mid --out new")
    expect result.exit_code == 1
    expect result.stderr
      == "midimerge: cut.mid: at 0 ms: the track lacks End of Track, so it may be cut short\n"
    expect read_file("new") == "0: 90 3C 64\n"
  })
}

test "format 2 or a broken file is refused, and nothing is written" with scenarios {
  with_tool(() => {
    write_file("songs.dat", hex("4D546864 00000006 000200010060 4D54726B 00000000"))
    expect run_command("songs.dat --out old") == CommandResult {
      exit_code: 2,
      stderr: "midimerge: songs.dat: offset 8: format 2 isn't supported, since its tracks are separate songs\n",
    }

    write_file("cut.mid", hex("4D546864 00000006 000000010060 4D54726B 00000010 00"))
    expect run_command("cut.mid --out old") == CommandResult {
      exit_code: 2,
      stderr: "midimerge: cut.mid: offset 23: the file is cut short\n",
    }

    expect read_file("old") == "0: FE\n"
  })
}

test "a MIDI file that is a source is never overwritten" with scenarios {
  with_tool(() => {
    write_file("take.mid", hex(three_tracks))
    expect run_command("keys take.mid -o ./take.mid") == CommandResult {
      exit_code: 2,
      stderr: "midimerge: take.mid: a source can't also be --out\n",
    }

    expect read_file_bytes("take.mid") == hex(three_tracks)
  })
}

test "looking for a MIDI file's start takes nothing from a text source" with scenarios {
  with_tool(() => {
    (text, stream) = each(("", ""), ("0:", ""), ("0:F8", "0: F8\n"), ("\u{FEFF}0: F8", "0: F8\n"))
    write_file("short", text)
    expect run_command("short -o new").exit_code == 0
    expect read_file("new") == stream
  })
}

fn write_keys_and_pads() {
  write_file("keys.txt", "0: 90 3C 64\n20: 3C 00\n30: E0 00 50\n")
  write_file("pads.txt", "10: 99 24 7F\n20: 24 00\n25: B9 01 40\n")
}

test "--channel moves every source onto one channel, where they share statuses" with scenarios {
  with_tool(() => {
    write_keys_and_pads()
    expect run_command("keys.txt pads.txt --channel 3 --out new").exit_code == 0
    expect read_file("new")
      == "0: 92 3C 64\n10: 24 7F\n20: 3C 00 24 00\n25: B2 01 40\n30: E2 00 50\n"
  })
}

test "--channel applies to --raw, and the list shows it" with scenarios {
  with_tool(() => {
    write_keys_and_pads()
    expect run_command("keys.txt pads.txt --channel 1 --raw --out merged.bin") == CommandResult {
      stdout: """
           time (ms)  source    ch  event
               0.000  keys.txt   1  note on C4 (60), velocity 100
              10.000  pads.txt   1  note on C2 (36), velocity 127
              20.000  keys.txt   1  note off C4 (60)
              20.000  pads.txt   1  note off C2 (36)
              25.000  pads.txt   1  controller 1 = 64
              30.000  keys.txt   1  pitch bend 2048

        """,
    }

    expect read_file_bytes("merged.bin") == hex("903C64 247F 3C00 2400 B00140 E00050")
  })
}

test "--channel moves every kind of channel message, and nothing else" with scenarios {
  with_tool(() => {
    write_file(
      "a.txt",
      """
        0: 81 3C 40 92 3E F8 64
        1: A3 3E 10 B4 07 64 C5 05 D6 20 EF 00 40
        2: F2 10 00 F3 01 F6
        3: F0 43 10 4C 08 01 F7
        4: 90 3E 00

        """,
    )
    expect run_command("a.txt --channel 16 --out new").exit_code == 0
    expect read_file("new") == """
      0: 8F 3C 40 F8 9F 3E 64
      1: AF 3E 10 BF 07 64 CF 05 DF 20 EF 00 40
      2: F2 10 00 F3 01 F6
      3: F0 43 10 4C 08 01 F7
      4: 9F 3E 00

      """
  })
}

test "--channel sends no selection or bank again that nothing replaced" with scenarios {
  with_tool(() => {
    write_file("keys.txt", "0: 90 3C 64\n10: 3C 00\n")
    write_file("knobs.txt", "5: B6 63 01 62 08 06 40\n15: 26 05\n20: 00 02 C6 07\n")
    expect run_command("keys.txt knobs.txt --channel 2 --out new").exit_code == 0
    expect read_file("new")
      == "0: 91 3C 64\n5: B1 63 01 62 08 06 40\n10: 91 3C 00\n15: B1 26 05\n20: 00 02 C1 07\n"
  })
}

test "--channel applies to a MIDI file that is written, and to one that is read" with scenarios {
  with_tool(() => {
    write_file("keys.txt", "0: 90 3C 64\n2: 3C 00\n")
    write_file("pads.txt", "1: 99 24 7F\n")
    expect run_command("keys.txt pads.txt --channel 5 --out one.mid") == CommandResult {
      stdout: """
           time (ms)  source    ch  event
               0.000  keys.txt   5  note on C4 (60), velocity 100
               1.000  pads.txt   5  note on C2 (36), velocity 127
               2.000  keys.txt   5  note off C4 (60)

        """,
    }

    expect read_file_bytes("one.mid") == hex("""
      4D546864 00000006 0000000161A8
      4D54726B 00000015 00FF510307A120 00943C64 32247F 323C00 00FF2F00
      """)

    expect run_command("one.mid --channel 10 --out new").exit_code == 0
    expect read_file("new") == "0: 99 3C 64\n1: 24 7F\n2: 3C 00\n"
  })
}

test "--channel changes no report of damage" with scenarios {
  with_tool(() => {
    write_file("a.txt", "0: 3C 64\n1: 90 3C 99 24 7F\n2: F0 01\n")
    result = run_command("a.txt --channel 4 --out new")
    expect (result.exit_code, result.stderr) == (1, run_command("a.txt --out plain").stderr)
    expect read_file("new") == "1: 93 24 7F\n2: F0 01 F7\n"
  })
}

test "a --channel that isn't from 1 to 16 is refused, and nothing is written" with scenarios {
  with_tool(() => {
    number = each("0", "17", "-1", "257", "99999999999999999999", "1.5", "ten", "")
    result = run_command("keys --out old --channel {number}")
    expect (result.exit_code, result.stdout) == (2, "")
    expect result.stderr.lines()[0].contains("--channel")
    expect read_file("old") == "0: FE\n"
  })
}

test "the help describes --channel" with scenarios {
  with_tool(() => {
    expect run_command("--help").stdout
      .lines()
      .any(line => line.contains("--channel N") and line.contains("every channel message"))
  })
}
