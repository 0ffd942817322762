// Runs the command on SysExes, with and without their F7.
import server/scenarios { CommandResult, read_file, run_command, write_file }
import ../main { with_tool }

// Runs the command on a.txt and b.txt, and leaves the stream in merged.txt.
fn run_on(a: Str, b: Str) -> CommandResult {
  write_file("a.txt", a)
  write_file("b.txt", b)
  run_command("a.txt b.txt --out merged.txt")
}

test "a clock goes through a SysEx, unless its source's Song Position or reset waits"
    with scenarios {
  with_tool(() => {
    write_file("a.txt", "0: F0 01\n10: F7\n")
    write_file("b.txt", "1: F2 10 00\n2: F8\n")
    write_file("c.txt", "3: F8\n4: FF\n5: F8 90 3C 64\n")
    expect run_command("a.txt b.txt c.txt --out new").exit_code == 0
    expect read_file("new") == "0: F0 01\n3: F8\n10: F7 F2 10 00 F8 FF F8 90 3C 64\n"
  })
}

test "each program change finds its own bank after a General MIDI reset" with scenarios {
  with_tool(() => {
    write_file("a.txt", "0: B0 20 02 00 01\n20: C0 05\n30: 06\n")
    write_file("b.txt", "10: F0 7E 7F 09 01 F7\n40: C0 07\n")
    expect run_command("a.txt b.txt --out new").exit_code == 0
    expect read_file("new") == """
      0: B0 20 02 00 01
      10: F0 7E 7F 09 01 F7
      20: B0 20 02 00 01 C0 05
      30: 06
      40: B0 00 00 20 00 C0 07

      """
  })
}

test "a SysEx lasts until its own F7, however late that comes" with scenarios {
  with_tool(() => {
    expect run_on("0: F0 7D 01\n300: FE\n5000: F7\n", "10: 90 3C 64\n20: F8\n").exit_code == 0
    expect read_file("merged.txt") == "0: F0 7D 01\n20: F8\n300: FE\n5000: F7 90 3C 64\n"
  })
}

test "a SysEx that lacks its F7 holds up no note after its data stops" with scenarios {
  with_tool(() => {
    result = run_on(
      "1000: F0 7D 01 02\n1300: FE\n60000: B0 07 64\n",
      "1000: 90 3C 64\n1250: 3C 00\n1500: 3E 64\n1750: 3E 00\n",
    )

    expect result.exit_code == 0
    expect read_file("merged.txt") == """
      1000: F0 7D 01 02 F7 90 3C 64
      1250: 3C 00
      1300: FE
      1500: 3E 64
      1750: 3E 00
      60000: B0 07 64

      """
  })
}

test "a SysEx that lacks its F7 is listed at the time of its last data byte" with scenarios {
  with_tool(() => {
    result = run_on("0: F0 7D\n10: 01 02\n300: FE\n900: B0 07 64\n", "5: 90 3C 64\n500: 3C 00\n")
    expect result == CommandResult {
      stdout: """
           time (ms)  source  ch  event
              10.000  a.txt       SysEx of 5 bytes, begun at 0 ms
              10.000  b.txt    1  note on C4 (60), velocity 100  [waited 5 ms]
             500.000  b.txt    1  note off C4 (60)
             900.000  a.txt    1  controller 7 = 100

        """,
    }
  })
}

test "a SysEx that its file leaves open is ended and reported at its last data byte"
    with scenarios {
  with_tool(() => {
    result =
      run_on("0: F0 7D\n2: F8 01 F8\n100: FE\n# unplugged\n90000: FE\n", "1: 90 3C 64\n50: 3C 00\n")
    expect result.exit_code == 1
    expect result.stderr == "midimerge: a.txt: line 2: added the F7 of a SysEx that never ends\n"
    expect read_file("merged.txt")
      == "0: F0 7D\n2: F8 01 F7 90 3C 64 F8\n50: 3C 00\n100: FE\n90000: FE\n"
  })
}

test "a SysEx with no data and no F7 ends at its F0, though the next SysEx has an F7"
    with scenarios {
  with_tool(() => {
    expect run_on("0: F0\n20: F0 7D 01\n30: F7\n", "10: 90 3C 64\n25: 3C 00\n").exit_code == 0
    expect read_file("merged.txt") == "0: F0 F7\n10: 90 3C 64\n20: F0 7D 01\n30: F7 90 3C 00\n"
  })
}

test "a SysEx that lacks its F7 and waits for another goes out whole" with scenarios {
  with_tool(() => {
    expect run_on(
      "0: F0 7D 01\n10: F7\n20: 90 3C 64\n",
      "2: F0 7D 02\n4: 03\n800: C0 05\n",
    ).exit_code == 0
    expect read_file("merged.txt")
      == "0: F0 7D 01\n10: F7 F0 7D 02 03 F7\n20: 90 3C 64\n800: C0 05\n"
  })
}
