// Runs the command with MIDI files as sources.
import server/scenarios { CommandResult, read_file, run_command, write_file }
import ../helpers { file_with, hex, whole_file }
import ../main { expect_nothing_written, three_tracks, with_tool }

test "a MIDI file is merged with a text source" with scenarios {
  with_tool(() => {
    write_file("a.txt", "0.001: 90 3C 64\n0.02: 3E 64\n1: FF 3C 00\n9.45: F2 10 00 C0 05\n")
    write_file("b.txt", "0.02: 80 40 00\n5: B0 00 02 C0 07\n")
    expect run_command("a.txt --out Take.MIDI").exit_code == 0
    result = run_command("b.txt Take.MIDI --out new")
    expect result.exit_code == 0
    expect result.stdout.contains("9.460  Take.MIDI      song position 16")
    expect read_file("new") == """
      0.02: 80 40 00 90 3C 64 3E 64
      1: FF 90 3C 00
      5: B0 00 02 C0 07
      9.46: F2 10 00 B0 00 00 20 00 C0 05

      """
  })
}

test "looking for a MIDI file's start takes nothing from a text source" with scenarios {
  with_tool(() => {
    (text, stream) = each(("", ""), ("0:", ""), ("0:F8", "0: F8\n"), ("\u{FEFF}0: F8", "0: F8\n"))
    write_file("short", text)
    expect run_command("short -o new").exit_code == 0
    expect read_file("new") == stream
  })
}

test "each of a file's tracks is a source, with its number in its name" with scenarios {
  with_tool(() => {
    write_file("take.mid", hex(three_tracks))
    expect run_command("take.mid --out new") == CommandResult {
      stdout: """
           time (ms)  source      ch  event
               5.209  take.mid#3   1  NRPN 1/8 coarse 64  [selection sent]
             750.000  take.mid#2   1  RPN 0/0 (pitch bend range) coarse 12  [selection sent]

        """,
    }

    expect read_file("new") == "5.209: B0 63 01 62 08 06 40\n750: 65 00 64 00 06 0C\n"
  })
}

test "tracks go at their file's place, and its tempo holds for no other file" with scenarios {
  with_tool(() => {
    write_file("fast.txt", whole_file("0001 0002 0001", ["00FF510303D090 02C001", "02C002"]))
    write_file("text.mid", "500: C0 03\n")
    write_file("plain", whole_file("0001 0001 0001", ["01C004"]))
    expect run_command("fast.txt text.mid plain --out new").exit_code == 0
    expect read_file("new") == "500: C0 01 02 03 04\n"
    expect run_command("plain fast.txt text.mid --out new --force").exit_code == 0
    expect read_file("new") == "500: C0 04 01 02 03\n"
  })
}

const setup_track = "00B00005 002001 006500 006400"
const playing_track = "60C007 00B0060C"

test "a setup track's bank and selection hold for its file's other tracks" with scenarios {
  with_tool(() => {
    write_file("take.mid", whole_file("0001 0002 0060", [setup_track, playing_track]))
    result = run_command("take.mid --out new")
    expect read_file("new") == "0: B0 00 05 20 01\n500: C0 07 B0 65 00 64 00 06 0C\n"
    expect result == CommandResult {
      stdout: """
           time (ms)  source      ch  event
               0.000  take.mid#1   1  controller 0 = 5
               0.000  take.mid#1   1  controller 32 = 1
             500.000  take.mid#2   1  program 7
             500.000  take.mid#2   1  RPN 0/0 (pitch bend range) coarse 12  [selection sent]

        """,
    }
  })
}

test "a setup track holds for no other file" with scenarios {
  with_tool(() => {
    write_file("setup.mid", whole_file("0001 0002 0060", ["", setup_track]))
    write_file("take.mid", whole_file("0001 0002 0060", [playing_track, ""]))
    expect run_command("setup.mid take.mid --out new").exit_code == 0
    expect read_file("new") == "0: B0 00 05 20 01\n500: 00 00 20 00 C0 07 B0 06 0C\n"
  })
}

test "a track's damage is reported by track and time, and the rest is merged" with scenarios {
  with_tool(() => {
    write_file("take.mid", whole_file("0001 0002 0060", ["00C005", "01F702903C 02F0017D 03F701FE"]))
    result = run_command("take.mid no_status --out new")
    expect result.exit_code == 1
    expect result.stderr == """
      midimerge: take.mid#2: at 5.209 ms: left out a message that was cut short
      midimerge: take.mid#2: at 15.625 ms: added the F7 of a SysEx that never ends
      midimerge: no_status: line 1: left out data that has no status byte

      """
    expect read_file("new") == "0: C0 05\n1: 05\n15.625: F0 7D F7\n31.25: FE\n"
  })
}

test "a track whose tail was zeroed is merged, and reported as damaged" with scenarios {
  with_tool(() => {
    write_file("take.mid", file_with("0000 0001 0060", ["00903C64 60803C40" + "00".repeat(12)]))
    result = run_command("take.mid --out new")
    expect result.exit_code == 1
    expect result.stderr
      == "midimerge: take.mid: at 500 ms: the track lacks End of Track, so it may be cut short\n"
    expect read_file("new") == "0: 90 3C 64\n500: 80 3C 40 00 00 00 00 00 00 00 00\n"
  })
}

test "each track that lacks End of Track is reported by name, after its other damage"
    with scenarios {
  with_tool(() => {
    write_file("take.mid", file_with("0001 0003 0060", ["60FF0100", "00FF2F00", "60F0017D"]))
    expect run_command("take.mid --out new").stderr == """
      midimerge: take.mid#1: at 0 ms: the track lacks End of Track, so it may be cut short
      midimerge: take.mid#3: at 500 ms: added the F7 of a SysEx that never ends
      midimerge: take.mid#3: at 500 ms: the track lacks End of Track, so it may be cut short

      """
  })
}

test "an empty track is reported as damaged" with scenarios {
  with_tool(() => {
    write_file("a.txt", "0: 90 3C 64\n")
    write_file("cut.mid", file_with("0000 0001 0060", [""]))
    result = run_command("a.txt cut.mid --out new")
    expect result.exit_code == 1
    expect result.stderr
      == "midimerge: cut.mid: at 0 ms: the track lacks End of Track, so it may be cut short\n"
    expect read_file("new") == "0: 90 3C 64\n"
  })
}

test "format 2 or a broken file is refused, and nothing is written" with scenarios {
  expect_nothing_written(out => {
    write_file("songs.dat", hex("4D546864 00000006 000200010060 4D54726B 00000000"))
    expect run_command("songs.dat {out}") == CommandResult {
      exit_code: 2,
      stderr: "midimerge: songs.dat: offset 8: format 2 isn't supported, since its tracks are separate songs\n",
    }

    write_file("cut.mid", hex("4D546864 00000006 000000010060 4D54726B 00000010 00"))
    expect run_command("cut.mid {out}") == CommandResult {
      exit_code: 2,
      stderr: "midimerge: cut.mid: offset 23: the file is cut short\n",
    }
  })
}
