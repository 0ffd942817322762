import ./helpers { recording_of }
import ./midi { Message }

test "a message may span lines, and arrives with its last byte" {
  expect recording_of("1: 90 3C\n2: F8\n\n2: 64 3E\n3.5: 00") == Recording {
    events: [
      Timed { time: 2, event: :real_time(0xF8) },
      Timed { time: 2, event: :message(Message { status: 0x90, first: 60, second: 100 }) },
      Timed { time: 3.5, event: :message(Message { status: 0x90, first: 62, second: 0 }) },
    ],
  }
}

test "a SysEx that never ends is closed and reported where its data stops" {
  expect recording_of("1: F0\n4:") == Recording {
    events: [Timed { time: 1, event: :sysex_start }, Timed { time: 1, event: :sysex_end }],
    warnings: [Warning { place: :line(1), cause: :bytes(:unended_sysex) }],
  }

  expect recording_of("0: F0 7D 01\n100: FE").warnings
    == [Warning { place: :line(1), cause: :bytes(:unended_sysex) }]
}

test "damage is reported by line, once for each run of it" {
  expect recording_of("# joined late\n0: 3C 64 3E 64\n1: 40 90 3C F7").warnings == [
    Warning { place: :line(2), cause: :bytes(:no_status) },
    Warning { place: :line(3), cause: :bytes(:no_status) },
    Warning { place: :line(3), cause: :bytes(:cut_short) },
    Warning { place: :line(3), cause: :bytes(:stray_end) },
  ]
}

test "a line that can't be read is refused, with its number" {
  expect recording_of("0: F8\n\n1: G0") fails BadLine { line: 3, mistake: :bad_byte }
  expect recording_of("2: F8\n1.999: F8") fails BadLine { line: 2, mistake: :time_goes_back }
}

test "an empty file is a silent source" { expect recording_of("") == Recording {} }

fn data_bytes_in(event: Event) -> Int {
  match event {
    :message(message) => midi.data_size(message.status)
    :sysex_data(_) => 1
    :real_time(_) | :sysex_start | :sysex_end => 0
  }
}

test "no data byte is left out without a warning" (lines: List<List<u8>>) {
  var text = ""
  for time, bytes in lines {
    text.add("{time}: {bytes.map(byte => Int(byte).hex(2)).join(" ")}\n")
  }

  recording = recording_of(text)
  given = lines.sum(bytes => bytes.count(byte => byte < 0x80))
  kept = recording.events.sum(each => data_bytes_in(each.event))
  expect kept <= given
  if kept < given {
    expect recording.warnings.any(each => each.cause is :bytes(:no_status | :cut_short))
  }

  if recording.warnings.any(each => each.cause is :bytes(:no_status)) { expect kept < given }
}

test "a comment doesn't swallow a file whose lines end with CR alone" {
  expect recording_of("# keys\r0: 90 3C 64\r1: 3C 00\r") fails BadLine {
    line: 1,
    mistake: :bare_cr,
  }
}

type LineEnd = lf | cr_lf | cr

test "every line is read or the file is refused, whatever its line ends and comments" (
  lines: List<(Bool, LineEnd)>,
) {
  var text = ""
  for time, (has_comment, end) in lines {
    text.add("{time}: F8")
    if has_comment { text.add(" # a clock") }
    text.add(match end {
      :lf => "\n"
      :cr_lf => "\r\n"
      :cr => "\r"
    })
  }

  recording = recording_of(text) catch _ {
    expect lines.any(line => line.1 is :cr)
    return
  }

  expect recording.events.size == lines.size
}

test "a message that is cut short is reported on its own line, and not where that is found out" {
  expect recording_of("0: 90 3C\n1: F8\n{each("2: C0 05", "# the end")}").warnings
    == [Warning { place: :line(1), cause: :bytes(:cut_short) }]
}

table LineKind      | text: Str        | is_damaged: Bool {
  comment           | "# a remark"     | false
  silence           | "0:"             | false
  clock             | "0: F8"          | false
  note              | "0: 90 3C 64"    | false
  sysex             | "0: F0 7D F7"    | false
  open_sysex        | "0: F0 7D F8"    | false
  lone_f0           | "0: F0"          | false
  lone_status       | "0: C0"          | true
  half_note         | "0: 90 3C F8"    | true
  half_running_note | "0: 90 3C 64 3E" | true
  stray_data        | "0: F6 01"       | true
  stray_end         | "0: F7"          | true
  undefined_status  | "0: F4"          | true
}

test "just the damaged lines are reported, in order" (kinds: List<LineKind>) {
  var text = "", damaged = List<Int>(), open_sysex: Int? = none
  for at, kind in kinds {
    text.add("{kind.text}\n")
    if kind is :comment | :silence | :clock { continue }
    ends_sysex = kind is :stray_end and open_sysex is not none
    if kind.is_damaged and not ends_sysex { damaged.push(at + 1) }
    open_sysex = if kind is :open_sysex | :lone_f0 { at + 1 } else { none }
  }

  if open_sysex is some(line) { damaged.push(line) }

  var reported = recording_of(text).warnings.map(warning => warning.place)
  reported.dedup()
  expect reported == damaged.map(line => Place.line(line))
}

test "a track's damage is reported by time, once for each run of it" {
  var reader = Reader.new()
  reader.add_timed(1, [0x3C])
  reader.add_timed(1, [0x64])
  reader.add_timed(2.5, [0x90, 0x3C])
  reader.add_timed(3, [0xF8])
  reader.add_timed(4, [0xF0, 0x7D])
  reader.add_timed(5, [0xFE])
  expect reader.finish().warnings == [
    Warning { place: :time(1), cause: :bytes(:no_status) },
    Warning { place: :time(2.5), cause: :bytes(:cut_short) },
    Warning { place: :time(4), cause: :bytes(:unended_sysex) },
  ]
}
