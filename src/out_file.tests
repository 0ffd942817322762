import server/scenarios {
  CommandResult, check_all_or_nothing, check_concurrent, read_file, read_file_bytes, run_command,
  write_file,
}

import sim
import ./helpers { hex }
import ./main { keys, three_tracks, with_tool }

test "a source is never overwritten" with scenarios {
  with_tool(() => {
    expect run_command("{each("knobs keys", "keys knobs", "keys")} -o ./keys{each("", " --force")}")
      == CommandResult { exit_code: 2, stderr: "midimerge: keys: a source can't also be --out\n" }
    expect read_file("keys") == keys
  })
}

test "a MIDI file that is a source is never overwritten" with scenarios {
  with_tool(() => {
    write_file("take.mid", hex(three_tracks))
    expect run_command("keys take.mid -o ./take.mid") == CommandResult {
      exit_code: 2,
      stderr: "midimerge: take.mid: a source can't also be --out\n",
    }

    expect read_file_bytes("take.mid") == hex(three_tracks)
  })
}

fn refusal_to_replace(name: Str) -> CommandResult {
  CommandResult {
    exit_code: 2,
    stderr: "midimerge: {name}: the file isn't empty, so only --force replaces it\n",
  }
}

test "a recording that `-o *.txt` names as --out is kept" with scenarios {
  with_tool(() => {
    write_file("keys.txt", "0: 90 3C 64\n")
    write_file("pads.txt", "10: 99 24 7F\n")
    result = run_command("-o keys.txt pads.txt")
    expect read_file("keys.txt") == "0: 90 3C 64\n"
    expect result == refusal_to_replace("keys.txt")
  })
}

test "without --force, no run changes a file that has anything in it" (first: u8, rest: List<u8>)
    with scenarios {
  with_tool(() => {
    contents: List<u8> = [first] + rest
    for (name, options) in [("take", ""), ("take.bin", " --raw"), ("take.mid", " --channel 2")] {
      write_file(name, contents)
      for sources in ["keys", "keys no_status"] {
        result = run_command("{sources} -o {name}{options}")
        expect read_file_bytes(name) == contents
        expect result == refusal_to_replace(name)
      }
    }
  })
}

test "--force replaces a file, and an empty one needs no --force" with scenarios {
  with_tool(() => {
    write_file("keys.txt", "0: 90 3C 64\n")
    write_file("pads.txt", "10: 99 24 7F\n")
    (contents, option) = each(("5: C0 01\n", " --force"), ("", " --force"), ("", ""))
    write_file("merged.txt", contents)
    expect run_command("keys.txt pads.txt{option} --out merged.txt") == CommandResult {
      stdout: """
           time (ms)  source    ch  event
               0.000  keys.txt   1  note on C4 (60), velocity 100
              10.000  pads.txt  10  note on C2 (36), velocity 127

        """,
    }

    expect read_file("merged.txt") == "0: 90 3C 64\n10: 99 24 7F\n"
  })
}

test "a file that another program saves at --out during the run is kept" with scenarios {
  with_tool(() => {
    operation = each(1..=40)
    (result, was_first) = sim.pause_at_file_operation(
      operation,
      1m,
      () => run_command("keys -o new"),
      _ => {
        is_first = read_file("new") is none
        write_file("new", "0: FE\n")
        is_first
      },
    )

    if operation == 40 { expect was_first is none }  // So no operation was left out.
    if was_first is not none { expect read_file("new") == "0: FE\n" }
    if was_first == true { expect result == refusal_to_replace("new") }
  })
}

test "of two runs at once with one --out, just one writes it" with scenarios {
  with_tool(() => {
    if each(false, true) { write_file("new", "") }
    check_concurrent("keys -o new", "knobs -o new")
  })
}

test "whatever fails, the stream is the old one or the new one" with scenarios {
  with_tool(() => check_all_or_nothing("keys knobs -o {each("earlier_take --force", "new")}"))
}

test "whatever fails, a MIDI file is the old one or the new one" with scenarios {
  with_tool(() => {
    expect run_command("keys -o take.mid").exit_code == 0
    check_all_or_nothing("keys knobs -o take.mid --force")
  })
}
