import ./daw
import ./helpers { merged, merged_files }

// In hex, 63 and 62 select an NRPN, 65 and 64 select an RPN, and 06, 26, 60 and 61 change it.

test "a selection is sent again when another source has replaced it, and only then" {
  change = each("06", "60", "61")
  expect merged([
    "0: B0 63 01 62 08 06 10\n2: {change} 11\n3: {change} 12",
    "1: B0 65 00 64 00 06 02",
  ])
    == "0: B0 63 01 62 08 06 10\n1: 65 00 64 00 06 02\n2: 63 01 62 08 {change} 11\n3: {change} 12\n"
}

test "the halves of two selections don't mix" {
  expect merged(["0: B0 63 01\n2: 62 08\n4: 06 10", "1: B0 63 02\n3: 62 09\n5: 06 20"])
    == "4: B0 63 01 62 08 06 10\n5: 63 02 62 09 06 20\n"
}

test "a source that changes half of its selection keeps its own other half" {
  expect merged(["0: B0 63 01 62 08\n2: 62 09 06 10", "1: B0 63 02 62 00 06 20"])
    == "1: B0 63 02 62 00 06 20\n2: 63 01 62 09 06 10\n"
}

test "a half that was never selected is 127, and not another source's" {
  expect merged(["1: B0 62 09 06 10", "0: B0 63 02 62 00 06 20"])
    == "0: B0 63 02 62 00 06 20\n1: 63 7F 62 09 06 10\n"
}

test "a selection that is already in force is left out" {
  expect merged(["0: B0 63 01 62 08 06 10\n1: 63 01 62 08 06 11", "2: B0 63 01 62 08 06 12"])
    == "0: B0 63 01 62 08 06 10\n1: 06 11\n2: 06 12\n"
}

test "channels have selections of their own" {
  expect merged(["0: B0 63 01 62 08 06 10\n2: 06 11", "1: BF 63 02 62 09 06 20"])
    == "0: B0 63 01 62 08 06 10\n1: BF 63 02 62 09 06 20\n2: B0 06 11\n"
}

test "a value with no selection doesn't reach another source's parameter" {
  expect merged(["0: B0 06 10\n2: 06 11", "1: B0 63 02 62 09 06 20"])
    == "0: B0 06 10\n1: 63 02 62 09 06 20\n2: 65 7F 64 7F 06 11\n"
}

test "a fine value completes its own source's coarse value" {
  own = "0: B0 63 01 62 08 06 10\n2: 26 05\n3: 26 06"
  expect merged([own, "1: B0 63 01 62 09 06 20"])
    == "0: B0 63 01 62 08 06 10\n1: 63 01 62 09 06 20\n2: 63 01 62 08 06 10 26 05\n3: 26 06\n"
  expect merged([own, "1: B0 63 01 62 08 06 20"])
    == "0: B0 63 01 62 08 06 10\n1: 06 20\n2: 06 10 26 05\n3: 26 06\n"
}

test "a source that repeats its selection before a fine value keeps its coarse value" {
  own = "0: B0 63 01 62 08 06 10\n2: 63 01 62 08 26 05"
  expect merged([own]) == "0: B0 63 01 62 08 06 10\n2: 26 05\n"
  expect merged([own, "1: B0 63 01 62 08 06 20"])
    == "0: B0 63 01 62 08 06 10\n1: 06 20\n2: 06 10 26 05\n"
}

test "a fine value gets back a coarse value that another source changed, whatever was selected since" {
  other = "10: B0 63 01 62 08 06 10"
  expect merged(["0: B0 63 01 62 08 06 40 65 7F 64 7F\n20: 63 01 62 08 26 05", other])
    == "0: B0 63 01 62 08 06 40 65 7F 64 7F\n10: 63 01 62 08 06 10\n20: 06 40 26 05\n"

  own = "0: B0 63 01 62 08 06 40\n5: 62 09 06 20\n20: 62 08 26 05\n30: 62 09 26 07"
  expect merged([own, other]) == """
    0: B0 63 01 62 08 06 40
    5: 63 01 62 09 06 20
    10: 63 01 62 08 06 10
    20: 06 40 26 05
    30: 63 01 62 09 26 07

    """
}

// Whether a source's coarse value is sent again, after it and then another have sent these bytes.
fn is_coarse_resent(own: Str, other: Str, onto: Channel? = none) -> Bool {
  merged(["0: B0 63 01 62 08 06 40 {own}\n2: B0 63 01 62 08 26 05 26 06", "1: {other}"], onto)
    .ends_with(" 06 40 26 05 26 06\n")
}

test "a deselected coarse value is sent again just if another source has changed or stepped it" {
  away = each("65 7F 64 7F", "62 09", "62 09 60 00", "79 00")
  expect is_coarse_resent(away, "B0 63 01 62 08 {each("06 10", "60 00", "61 00", "06 10 FF")}")
  for other in ["", "B0 63 01 62 08 06 40 26 01", "B0 63 01 62 09 06 10", "FF", "F0 F7"] {
    expect not is_coarse_resent(away, other)
  }
}

test "a source's own System Reset or step ends the sending again of its coarse value" {
  expect not is_coarse_resent(each("FF", "60 00", "62 09 62 08 61 00"), "B0 63 01 62 08 06 10")
}

test "another channel's change or step loses a coarse value only if both are moved onto one" {
  own = "65 7F 64 7F B9 63 01 62 08 {each("06 10", "60 00")}"
  expect is_coarse_resent(own, "", onto: 2)
  expect not is_coarse_resent(own, "")
}

test "a coarse value with no parameter isn't kept past a selection" {
  expect merged(["0: B0 06 10 63 01 65 7F\n2: 26 05", "1: B0 06 70"]).ends_with("\n2: 26 05\n")
}

test "a source's own step isn't undone by its old coarse value" {
  stream = "0: B0 63 01 62 08 06 10 60 00 26 05\n"
  expect merged([stream]) == stream
}

test "a deselection is passed on, and doesn't take away another source's parameter" {
  expect merged(["0: B0 63 01 62 08 06 10\n2: 06 11", "1: B0 65 7F 64 7F"])
    == "0: B0 63 01 62 08 06 10\n1: 65 7F 64 7F\n2: 63 01 62 08 06 11\n"
}

test "a selection is sent again after anything that may have reset the receiver" {
  (reset, status) = each(("B0 79 00", ""), ("FF", "B0 "), ("F0 7E 7F 09 01 F7", "B0 "))
  expect merged(["0: B0 63 01 62 08 06 10\n2: 06 11", "1: {reset}"])
    .ends_with("\n2: {status}63 01 62 08 06 11\n")
}

test "a source's own reset deselects its parameter" {
  expect merged(["0: B0 63 01 62 08 06 10\n1: {each("79 00", "FF")}\n2: 06 11"])
    .ends_with(" 65 7F 64 7F 06 11\n")
}

test "values that waited for a SysEx still reach their own parameters" {
  expect merged(["0: B0 63 01 62 08 06 10\n2: 06 11", "1: F0\n3: F7", "2: B0 63 02 62 09 06 20"])
    == "0: B0 63 01 62 08 06 10\n1: F0\n3: F7 B0 63 01 62 08 06 11 63 02 62 09 06 20\n"
}

test "channels that are moved onto one keep their own selections, from two sources or from one" {
  (first, second, third) = ("0: B0 63 01 62 08 06 10", "1: B9 65 00 64 00 06 02", "2: B0 26 05")
  stream = "0: B2 63 01 62 08 06 10\n1: 65 00 64 00 06 02\n2: 63 01 62 08 06 10 26 05\n"
  expect merged(["{first}\n{third}", second], onto: 2) == stream
  expect merged(["{first}\n{second}\n{third}"], onto: 2) == stream
}

test "the halves of one source's selections on two moved channels don't mix" {
  expect merged(["0: B0 63 01 B9 63 02 B0 62 08 B9 62 09 B0 06 10 B9 06 20"], onto: 0)
    == "0: B0 63 01 62 08 06 10 63 02 62 09 06 20\n"
}

test "a moved value with no selection doesn't reach another channel's parameter" {
  expect merged(["0: B0 63 01 62 08 06 10\n1: B9 06 20"], onto: 0)
    == "0: B0 63 01 62 08 06 10\n1: 65 7F 64 7F 06 20\n"
}

test "a moved Reset All Controllers doesn't take away another channel's parameter" {
  expect merged(["0: B0 63 01 62 08 06 10\n1: B9 79 00\n2: B0 06 11"], onto: 2)
    == "0: B2 63 01 62 08 06 10\n1: 79 00\n2: 63 01 62 08 06 11\n"
}

test "a selection that another moved channel has put in force is left out" {
  expect merged(["0: B0 63 01 62 08 06 10\n1: B9 63 01 62 08 06 11"], onto: 2)
    == "0: B2 63 01 62 08 06 10\n1: 06 11\n"
}

fn merged_tracks(tracks: [Text], onto: Channel? = none) -> Text {
  merged_files([daw.file_of(tracks)], onto)
}

test "a track's own half of a choice joins the shared half, and no other track changes it then" {
  expect merged_tracks(["0: B0 63 01 62 08\n2: 63 02", "1: B0 62 09\n3: 06 10"])
    == "3: B0 63 01 62 09 06 10\n"
  expect merged_tracks(["0: B0 00 05\n2: 00 06", "1: B0 20 01\n3: C0 07"])
    .ends_with("\n3: 00 05 20 01 C0 07\n")
}

test "a track's banks and selections are its own separately, and on each channel" {
  setup: Text = "1: B0 00 05 65 00 64 00"
  (own, end) = each(
    ("B0 00 02", "2: 65 00 64 00 06 0C 00 02 20 00 C0 07\n"),
    ("B0 63 01 62 08", "2: 63 01 62 08 06 0C C0 07\n"),
    ("B1 00 02 63 01", "2: 65 00 64 00 06 0C C0 07\n"),
  )
  expect merged_tracks([setup, "0: {own}\n2: B0 06 0C C0 07"], each(none, some(0))).ends_with(end)
}

test "a reset or a value isn't shared" {
  expect merged_tracks(["0: B0 00 05 65 00 64 00 06 02 79 00 FF", "1: C0 07 B0 26 05"])
    .ends_with("\n1: B0 00 05 20 00 C0 07 B0 65 00 64 00 26 05\n")
}

test "a track's own reset clears what it shares, but doesn't make it share again" {
  expect merged_tracks(["0: B0 65 00 64 00", "1: B0 79 00 06 0C"]) == "1: B0 79 00 06 0C\n"
  expect merged_tracks(["1: B0 65 00 64 00", "0: B0 63 01 FF\n2: B0 06 0C"])
    == "0: FF\n2: B0 06 0C\n"
}

test "at equal times, a choice is shared only ahead of later tracks' events" {
  expect merged_tracks(["0: C0 01", "0: B0 00 05", "0: C0 02"]) == "0: C0 01 B0 00 05 C0 02\n"
}
