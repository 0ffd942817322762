// Runs the whole command on text sources. out_file.tests and end_to_end/ run it too, by subject.
import server/scenarios { CommandResult, read_file, read_file_bytes, run_command, write_file }

pub const keys = "# Two notes\r\n0: 90 3C F8 64\r\n2.5: 3C 00\r\n"

pub const three_tracks = """
  4D546864 00000006 000100030060
  4D54726B 0000000B 60FF510303D090 00FF2F00
  4D54726B 0000000F 00B06500 006400 8140060C 00FF2F00
  4D54726B 0000000E 01B06301 006208 000640 00FF2F00
  """

pub fn with_tool(scene: fn()) {
  files: [(Str, [u8])] = [
    ("keys", keys),
    ("knobs", "1: B0 63 01 62 08 06 40\n2: F0 7D\n3: F7\n"),
    ("no_status", "0: 3C 64\n1: C0 05\n"),  // damaged, but merged
    ("typo", "0: F8\n1: 9O\n"),             // refused
    ("earlier_take", "0: FE\n"),            // an --out with something to lose
  ]
  scenarios.run(main, autostart: false, files: files, scene)
}

// Passes `scene` the options for each kind of --out, and expects that it writes none of them.
pub fn expect_nothing_written(scene: fn(Str)) {
  with_tool(() => {
    scene(each("--out new", "--out earlier_take --force", "--out earlier_take"))
    expect read_file_bytes("new") is none
    expect read_file("earlier_take") == "0: FE\n"
  })
}

test "the merged stream is saved, and its list is printed" with scenarios {
  with_tool(() => {
    expect run_command("keys knobs --out new") == CommandResult {
      stdout: """
           time (ms)  source  ch  event
               0.000  keys     1  note on C4 (60), velocity 100
               1.000  knobs    1  NRPN 1/8 coarse 64  [selection sent]
               3.000  knobs       SysEx of 3 bytes, begun at 2 ms
               3.000  keys     1  note off C4 (60)  [waited 0.5 ms]

        """,
    }

    expect read_file("new") == "0: F8 90 3C 64\n1: B0 63 01 62 08 06 40\n2: F0 7D\n3: F7 90 3C 00\n"
  })
}

test "a fine value's row has the whole value only if its coarse one is in force or resent"
    with scenarios {
  with_tool(() => {
    write_file(
      "a.txt",
      "0: B0 63 01 62 08 06 40\n10: 26 01\n20: 62 09 06 20\n30: 62 08 26 02\n50: 26 03\n",
    )
    write_file("b.txt", "40: B0 63 01 62 08 61 00\n")
    expect run_command("a.txt b.txt --out merged.txt") == CommandResult {
      stdout: """
           time (ms)  source  ch  event
               0.000  a.txt    1  NRPN 1/8 coarse 64  [selection sent]
              10.000  a.txt    1  NRPN 1/8 fine 1, making 8193
              20.000  a.txt    1  NRPN 1/9 coarse 32  [selection sent]
              30.000  a.txt    1  NRPN 1/8 fine 2  [selection sent]
              40.000  b.txt    1  NRPN 1/8 decrement
              50.000  a.txt    1  NRPN 1/8 fine 3, making 8195  [coarse value resent]

        """,
    }
  })
}

test "--raw saves just the bytes" with scenarios {
  with_tool(() => {
    expect run_command("keys --raw -o new").exit_code == 0
    expect read_file_bytes("new") == [0xF8, 0x90, 0x3C, 0x64, 0x3C, 0x00]
  })
}

test "damaged MIDI is reported, and the rest is merged" with scenarios {
  with_tool(() => {
    result = run_command("no_status -o new")
    expect result.exit_code == 1
    expect result.stderr == "midimerge: no_status: line 1: left out data that has no status byte\n"
    expect read_file("new") == "1: C0 05\n"
  })
}

test "messages that arrive a byte at a time are merged, though both sources are damaged"
    with scenarios {
  with_tool(() => {
    write_file("a.txt", "0: 90\r\n2: 3C F8\r\n4: 64\r\n6: 3E # unplugged\r\n")
    write_file("b.txt", "1: 07 50 B0\n3: 07\n5: 50\n")
    result = run_command("a.txt b.txt --out new")
    expect result.exit_code == 1
    expect read_file("new") == "2: F8\n4: 90 3C 64\n5: B0 07 50\n"
    expect result.stderr.contains("a.txt: line 4: left out a message that was cut short")
  })
}

test "a source that can't be read stops the run before anything is written" with scenarios {
  expect_nothing_written(out => {
    expect run_command("keys typo {out}") == CommandResult {
      exit_code: 2,
      stderr: "midimerge: typo: line 2: expected bytes of two hex digits each, with spaces between them\n",
    }

    expect run_command("keys absent {out}")
      == CommandResult { exit_code: 2, stderr: "midimerge: absent: no such file or folder\n" }
  })
}

test "it needs a source, and a place that it can write to" with scenarios {
  with_tool(() => {
    expect run_command("-o new").exit_code == 2
    expect run_command("keys").exit_code == 2
    expect run_command("keys -o absent/new").exit_code == 3
  })
}

test "a merged stream outlasts a forced run that is refused, and can be a source" with scenarios {
  with_tool(() => {
    write_file("a.txt", "0: B0 65 00 64 00 06 02\n20: 60 00\n30: 79 00\n40: 06 03\n")
    write_file("b.txt", "10: B0 62 09 06 10\n")
    write_file("merged.txt", "")
    expect run_command("a.txt b.txt --out merged.txt") == CommandResult {
      stdout: """
           time (ms)  source  ch  event
               0.000  a.txt    1  RPN 0/0 (pitch bend range) coarse 2  [selection sent]
              10.000  b.txt    1  NRPN 127/9 coarse 16  [selection sent]
              20.000  a.txt    1  RPN 0/0 (pitch bend range) increment  [selection sent]
              30.000  a.txt    1  reset all controllers
              40.000  a.txt    1  controller 6 = 3, with no parameter selected  [selection sent]

        """,
    }

    write_file("back.txt", "5: 90 3C 64\n4.999: 3C 00\n")
    expect run_command("a.txt back.txt --force --out merged.txt") == CommandResult {
      exit_code: 2,
      stderr: "midimerge: back.txt: line 2: the time is earlier than the one before it\n",
    }

    expect run_command("merged.txt --out new").exit_code == 0
    expect read_file("new") == """
      0: B0 65 00 64 00 06 02
      10: 63 7F 62 09 06 10
      20: 65 00 64 00 60 00
      30: 79 00
      40: 65 7F 64 7F 06 03

      """
  })
}
