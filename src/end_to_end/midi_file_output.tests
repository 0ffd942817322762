// Runs the command with a MIDI file as --out.
import server/scenarios { CommandResult, read_file, read_file_bytes, run_command, write_file }
import ../helpers { hex }
import ../main { with_tool }

test "an --out that ends in .mid or .midi gets a MIDI file" with scenarios {
  with_tool(() => {
    write_file("a.txt", "0.001: 90 3C 64\n0.02: 3E 64\n1: FF 3C 00\n9.45: F2 10 00 C0 05\n")
    name = each("Take.MIDI", "take.mid", ".Mid")
    expect run_command("a.txt --out {name}") == CommandResult {
      stdout: """
           time (ms)  source  ch  event
               0.001  a.txt    1  note on C4 (60), velocity 100
               0.020  a.txt    1  note on D4 (62), velocity 100
               1.000  a.txt       system reset
               1.000  a.txt    1  note off C4 (60)
               9.450  a.txt       song position 16
               9.450  a.txt    1  program 5

        """,
    }

    expect read_file_bytes(name) == hex("""
      4D546864 00000006 0000000161A8
      4D54726B 00000024 00FF510307A120 01903C64 003E64 31F701FF 00903C00 8327F703F21000 00C005
      00FF2F00
      """)
  })
}

test "any other --out gets text" with scenarios {
  with_tool(() => {
    name = each("amid", "take.mid.txt", "take.midis")
    expect run_command("earlier_take --out {name}").exit_code == 0
    expect read_file(name) == "0: FE\n"
  })
}

test "--raw is refused with a MIDI file's name" with scenarios {
  with_tool(() => {
    name = each("merged.mid", "merged.MIDI")
    expect run_command("keys --raw --out {name}") == CommandResult {
      exit_code: 2,
      stderr: "midimerge: {name}: --raw can't write a MIDI file\n",
    }

    expect read_file_bytes(name) is none
  })
}

test "a silence that a MIDI file can't hold is refused, and nothing is written" with scenarios {
  with_tool(() => {
    write_file("a.txt", "0: 90 3C 64\n5368709.101: 3C 00\n")
    expect run_command("a.txt --out merged.mid") == CommandResult {
      exit_code: 2,
      stderr: "midimerge: merged.mid: the silence before 5368709.101 ms is too long for a MIDI file, which allows about 89 minutes\n",
    }

    expect read_file_bytes("merged.mid") is none
    expect run_command("a.txt --out merged.txt").exit_code == 0
  })
}

test "a merged MIDI file has the same list, and can be a source" with scenarios {
  with_tool(() => {
    write_file("keys.txt", "0: B0 65 00 64 00 06 02\n10: 90 3C 64\n30: B0 06 0C\n45: F8 90 3C 00\n")
    write_file("knobs.txt", "15: B0 63 01 62 08 06 40\n40: F0 7D 01\n50: 02 F7\n")
    expect run_command("keys.txt knobs.txt --out merged.mid") == CommandResult {
      stdout: """
           time (ms)  source     ch  event
               0.000  keys.txt    1  RPN 0/0 (pitch bend range) coarse 2  [selection sent]
              10.000  keys.txt    1  note on C4 (60), velocity 100
              15.000  knobs.txt   1  NRPN 1/8 coarse 64  [selection sent]
              30.000  keys.txt    1  RPN 0/0 (pitch bend range) coarse 12  [selection sent]
              50.000  knobs.txt      SysEx of 5 bytes, begun at 40 ms
              50.000  keys.txt    1  note off C4 (60)  [waited 5 ms]

        """,
    }

    expect run_command("merged.mid --out again").exit_code == 0
    expect read_file("again") == """
      0: B0 65 00 64 00 06 02
      10: 90 3C 64
      15: B0 63 01 62 08 06 40
      30: 65 00 64 00 06 0C
      45: F8
      50: F0 7D 01 02 F7 90 3C 00

      """
  })
}
