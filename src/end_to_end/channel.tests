// Runs the command with --channel.
import server/scenarios { CommandResult, read_file, read_file_bytes, run_command, write_file }
import ../helpers { hex }
import ../main { expect_nothing_written, with_tool }

fn write_keys_and_pads() {
  write_file("keys.txt", "0: 90 3C 64\n20: 3C 00\n30: E0 00 50\n")
  write_file("pads.txt", "10: 99 24 7F\n20: 24 00\n25: B9 01 40\n")
}

test "--channel moves every source onto one channel, where they share statuses" with scenarios {
  with_tool(() => {
    write_keys_and_pads()
    expect run_command("keys.txt pads.txt --channel 3 --out new").exit_code == 0
    expect read_file("new")
      == "0: 92 3C 64\n10: 24 7F\n20: 3C 00 24 00\n25: B2 01 40\n30: E2 00 50\n"
  })
}

test "--channel applies to --raw, and the list shows it" with scenarios {
  with_tool(() => {
    write_keys_and_pads()
    expect run_command("keys.txt pads.txt --channel 1 --raw --out merged.bin") == CommandResult {
      stdout: """
           time (ms)  source    ch  event
               0.000  keys.txt   1  note on C4 (60), velocity 100
              10.000  pads.txt   1  note on C2 (36), velocity 127
              20.000  keys.txt   1  note off C4 (60)
              20.000  pads.txt   1  note off C2 (36)
              25.000  pads.txt   1  controller 1 = 64
              30.000  keys.txt   1  pitch bend 2048

        """,
    }

    expect read_file_bytes("merged.bin") == hex("903C64 247F 3C00 2400 B00140 E00050")
  })
}

test "--channel moves every kind of channel message, and nothing else" with scenarios {
  with_tool(() => {
    write_file(
      "a.txt",
      """
        0: 81 3C 40 92 3E F8 64
        1: A3 3E 10 B4 07 64 C5 05 D6 20 EF 00 40
        2: F2 10 00 F3 01 F6
        3: F0 43 10 4C 08 01 F7
        4: 90 3E 00

        """,
    )
    expect run_command("a.txt --channel 16 --out new").exit_code == 0
    expect read_file("new") == """
      0: 8F 3C 40 F8 9F 3E 64
      1: AF 3E 10 BF 07 64 CF 05 DF 20 EF 00 40
      2: F2 10 00 F3 01 F6
      3: F0 43 10 4C 08 01 F7
      4: 9F 3E 00

      """
  })
}

test "--channel sends no selection or bank again that nothing replaced" with scenarios {
  with_tool(() => {
    write_file("keys.txt", "0: 90 3C 64\n10: 3C 00\n")
    write_file("knobs.txt", "5: B6 63 01 62 08 06 40\n15: 26 05\n20: 00 02 C6 07\n")
    expect run_command("keys.txt knobs.txt --channel 2 --out new").exit_code == 0
    expect read_file("new")
      == "0: 91 3C 64\n5: B1 63 01 62 08 06 40\n10: 91 3C 00\n15: B1 26 05\n20: 00 02 C1 07\n"
  })
}

test "--channel sends again what another channel of the same source replaced" with scenarios {
  with_tool(() => {
    write_file("a.txt", "0: B0 00 02 63 01 62 08 06 10\n10: B9 06 20 C9 05\n20: B0 26 05 C0 07\n")
    expect run_command("a.txt --channel 3 --out new").exit_code == 0
    expect read_file("new") == """
      0: B2 00 02 63 01 62 08 06 10
      10: 65 7F 64 7F 06 20 00 00 20 00 C2 05
      20: B2 63 01 62 08 06 10 26 05 00 02 20 00 C2 07

      """
  })
}

test "--channel applies to a MIDI file that is written, and to one that is read" with scenarios {
  with_tool(() => {
    write_file("keys.txt", "0: 90 3C 64\n2: 3C 00\n")
    write_file("pads.txt", "1: 99 24 7F\n")
    expect run_command("keys.txt pads.txt --channel 5 --out one.mid") == CommandResult {
      stdout: """
           time (ms)  source    ch  event
               0.000  keys.txt   5  note on C4 (60), velocity 100
               1.000  pads.txt   5  note on C2 (36), velocity 127
               2.000  keys.txt   5  note off C4 (60)

        """,
    }

    expect read_file_bytes("one.mid") == hex("""
      4D546864 00000006 0000000161A8
      4D54726B 00000015 00FF510307A120 00943C64 32247F 323C00 00FF2F00
      """)

    expect run_command("one.mid --channel 10 --out new").exit_code == 0
    expect read_file("new") == "0: 99 3C 64\n1: 24 7F\n2: 3C 00\n"
  })
}

test "--channel changes no report of damage" with scenarios {
  with_tool(() => {
    write_file("a.txt", "0: 3C 64\n1: 90 3C 99 24 7F\n2: F0 01\n")
    result = run_command("a.txt --channel 4 --out new")
    expect (result.exit_code, result.stderr) == (1, run_command("a.txt --out plain").stderr)
    expect read_file("new") == "1: 93 24 7F\n2: F0 01 F7\n"
  })
}

test "a --channel that isn't from 1 to 16 is refused, and nothing is written" with scenarios {
  expect_nothing_written(out => {
    number = each("0", "17", "-1", "257", "99999999999999999999", "1.5", "ten", "")
    result = run_command("keys {out} --channel {number}")
    expect (result.exit_code, result.stdout) == (2, "")
    expect result.stderr.lines()[0].contains("--channel")
  })
}

test "the help describes --channel" with scenarios {
  with_tool(() => {
    expect run_command("--help").stdout
      .lines()
      .any(line => line.contains("--channel N") and line.contains("every channel message"))
  })
}
