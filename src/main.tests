// Runs the whole command on text sources. out_file.tests and end_to_end/ run it too, by subject.
import server/scenarios { CommandResult, read_file, read_file_bytes, run_command }

pub const keys = "# Two notes\r\n0: 90 3C F8 64\r\n2.5: 3C 00\r\n"

pub const three_tracks = """
  4D546864 00000006 000100030060
  4D54726B 0000000B 60FF510303D090 00FF2F00
  4D54726B 0000000F 00B06500 006400 8140060C 00FF2F00
  4D54726B 0000000E 01B06301 006208 000640 00FF2F00
  """

pub fn with_tool(scene: fn()) {
  files: [(Str, [u8])] = [
    ("keys", keys),
    ("knobs", "1: B0 63 01 62 08 06 40\n2: F0 7D\n3: F7\n"),
    ("no_status", "0: 3C 64\n1: C0 05\n"),  // damaged, but merged
    ("typo", "0: F8\n1: 9O\n"),             // refused
    ("earlier_take", "0: FE\n"),            // an --out with something to lose
  ]
  scenarios.run(main, autostart: false, files: files, scene)
}

// Passes `scene` the options for each kind of --out, and expects that it writes none of them.
pub fn expect_nothing_written(scene: fn(Str)) {
  with_tool(() => {
    scene(each("--out new", "--out earlier_take --force", "--out earlier_take"))
    expect read_file_bytes("new") is none
    expect read_file("earlier_take") == "0: FE\n"
  })
}

test "the merged stream is saved, and its list is printed" with scenarios {
  with_tool(() => {
    expect run_command("keys knobs --out new") == CommandResult {
      stdout: """
           time (ms)  source  ch  event
               0.000  keys     1  note on C4 (60), velocity 100
               1.000  knobs    1  NRPN 1/8 coarse 64  [selection sent]
               3.000  knobs       SysEx of 3 bytes, begun at 2 ms
               3.000  keys     1  note off C4 (60)  [waited 0.5 ms]

        """,
    }

    expect read_file("new") == "0: F8 90 3C 64\n1: B0 63 01 62 08 06 40\n2: F0 7D\n3: F7 90 3C 00\n"
  })
}

test "--raw saves just the bytes" with scenarios {
  with_tool(() => {
    expect run_command("keys --raw -o new").exit_code == 0
    expect read_file_bytes("new") == [0xF8, 0x90, 0x3C, 0x64, 0x3C, 0x00]
  })
}

test "damaged MIDI is reported, and the rest is merged" with scenarios {
  with_tool(() => {
    result = run_command("no_status -o new")
    expect result.exit_code == 1
    expect result.stderr == "midimerge: no_status: line 1: left out data that has no status byte\n"
    expect read_file("new") == "1: C0 05\n"
  })
}

test "a source that can't be read stops the run before anything is written" with scenarios {
  expect_nothing_written(out => {
    expect run_command("keys typo {out}") == CommandResult {
      exit_code: 2,
      stderr: "midimerge: typo: line 2: expected bytes of two hex digits each, with spaces between them\n",
    }

    expect run_command("keys absent {out}")
      == CommandResult { exit_code: 2, stderr: "midimerge: absent: no such file or folder\n" }
  })
}

test "it needs a source, and a place that it can write to" with scenarios {
  with_tool(() => {
    expect run_command("-o new").exit_code == 2
    expect run_command("keys").exit_code == 2
    expect run_command("keys -o absent/new").exit_code == 3
  })
}
