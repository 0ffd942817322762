import ./daw { Part }
import ./helpers { chunk, file_with, hex, recording_of, whole_file }

fn texts(sources: [Str]) -> List<Recording> { sources.map(text => recording_of(text)) }

test "each track is a recording, and a later track's tempo holds for an earlier one" {
  file = whole_file("0001 0003 0002", ["02C001 0202", "", "02FF51030003E8 01C103"])
  expect read(file) == texts(["500: C0 01\n501: 02", "", "500.5: C1 03"])
}

test "at equal ticks, the last tempo in the file wins" {
  file = whole_file("0001 0002 0001", ["00FF5103000001 01C000", "00FF5103000002 00FF5103000003"])
  expect read(file) == texts(["0.003: C0 00", ""])
}

test "a header can give SMPTE timing" {
  (division, time) = each(("E802", "20.834"), ("E728", "1"), ("E301", "33.367"), ("E2FF", "0.131"))
  expect read(whole_file("0000 0001 {division}", ["00FF5103000001 01C000"]))
    == texts(["{time}: C0 00"])
}

test "unknown chunks, and the rest of a long header, are skipped" {
  other = chunk("XFIH", chunk("MTrk", hex("00C007")))
  events = chunk("MTrk", hex("00C005 00FF2F00"))
  file = concat([file_with("0001 0002 0060 FFFF", []), other, events, other, events, other])
  expect read(file) == texts(["0: C0 05", "0: C0 05"])
}

test "a SysEx may come in pieces, and an event that omits its status ends one that lacks its F7" {
  file = whole_file("0000 0001 01F4", ["00903C64 01F0017D 01F70201F7 01F00102 01F701F8 013C00"])
  expect read(file) == texts(["0: 90 3C 64\n1: F0 7D\n2: 01 F7\n3: F0 02 F7\n4: F8\n5: 90 3C 00"])
}

test "a track doesn't take the status of the one before" {
  expect read(file_with("0001 0002 0060", ["00C005", "0006"])) fails Refusal {
    offset: 34,
    reason: :no_status,
  }
}

fn refusal_of(file: [u8]) -> Refusal? {
  _ = read(file) catch refused { return refused }
  none
}

test "an impossible header is refused" {
  (header, offset, reason) = each(
    ("0000 0001 00", 4, refusal.Reason.bad_header),
    ("0002 0001 0060", 8, :format_2),
    ("0003 0001 0060", 8, :bad_format),
    ("0001 0000 0060", 10, :bad_track_count),
    ("0000 0002 0060", 10, :bad_track_count),
    ("0000 0001 0000", 12, :no_ticks),
    ("0000 0001 E601", 12, :bad_frame_rate),
    ("0000 0001 8001", 12, :bad_frame_rate),
    ("0000 0001 E700", 13, :no_ticks),
  )
  expect refusal_of(file_with(header, [""])) == Refusal { offset, reason }
}

test "a file has one header, and just the tracks that it counts" {
  expect refusal_of(file_with("0001 0002 0060", [""]))
    == Refusal { offset: 22, reason: :missing_track }
  expect refusal_of(file_with("0001 0001 0060", ["", ""]))
    == Refusal { offset: 22, reason: :extra_track }
  one = file_with("0000 0001 0060", [""])
  expect refusal_of(one + one) == Refusal { offset: 22, reason: :bad_header }
}

test "a file that is cut short anywhere is refused where it ends" {
  file = file_with("0001 0002 0060", ["00C005", "00903C64 00FF2F00"])
  for size in 4..file.size {
    expect refusal_of(file[..size])
      == Refusal { offset: size, reason: if size is 14 | 25 { :missing_track } else { :cut_short } }
  }

  expect refusal_of(file + [0]) == Refusal { offset: file.size + 1, reason: :cut_short }
}

test "an event can't run on into the next chunk" {
  expect refusal_of(file_with("0001 0002 0060", ["00F004", "00C005"]))
    == Refusal { offset: 25, reason: :event_cut_short }
}

test "a note that is later than a time can be is refused, but a skipped event isn't" {
  wait = "00FF5103FFFFFF" + "FFFFFF7FFF0100".repeat(2049)
  expect refusal_of(file_with("0000 0001 0001", [wait])) is none
  expect refusal_of(file_with("0000 0001 0001", [wait + "00C005"]))
    == Refusal { offset: 22 + 7 * 2050, reason: :too_late }
}

fn by_time(warning: Warning, text: Str) -> Warning {
  :line(line) = warning.place else panic("a text source has lines")
  given = stream_text.read_line(text.lines()[line - 1]) else panic("each line has a time")
  Warning { ..warning, place: :time(given.time) }
}

test "a track is recorded as a text source with the same bytes at the same times" (seed: u64) {
  made = daw.random_take(seed)
  tracks = read(made.file)
  expect tracks.size == made.tracks.size
  for at, Part { text, has_end_of_track, .. } in made.tracks {
    same = recording_of(text)
    expect tracks[at].events == same.events

    var warnings = same.warnings.map(warning => by_time(warning, text))
    warnings.dedup()
    var reported = copy tracks[at].warnings
    if not has_end_of_track { expect reported.pop()?.cause == :unended_track }
    expect reported == warnings
  }
}

test "a file with any bytes changed is read, or refused at an offset that it has" (
  seed: u64,
  changes: List<(u16, u8)>,
) {
  var file = daw.random_take(seed).file
  for (at, byte) in changes.first_items(3) { file[4 + at % (file.size - 4)] = byte }
  if refusal_of(file) is some(refused) { expect refused.offset <= file.size }
}

fn reports_of_no_end(recorded: Recording) -> Int {
  recorded.warnings.count(warning => warning.cause is :unended_track)
}

test "a track is reported once if it lacks End of Track, as it does with any tail zeroed" (
  seed: u64,
) {
  made = daw.random_take(seed)
  for at, written in made.tracks {
    expect reports_of_no_end(read(made.file)[at]) == if written.has_end_of_track { 0 } else { 1 }

    var file = copy made.file
    for offset in reverse written.start..written.end {
      file[offset] = 0
      if file == made.file { continue }
      tracks = read(file) catch _ { continue }
      expect reports_of_no_end(tracks[at]) == 1
    }
  }
}
