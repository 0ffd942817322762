import codec
import ./helpers { hex }

fn events_of(digits: Str) -> List<Text> {
  bytes = hex(digits)
  var events = Track.new(cursor.new(bytes)), found = List<Text>()
  while events.next() is some(event) {
    found.push(
      "{event.tick}: " + match event.content {
        :midi(some(first), rest) => codec.hex(concat([[first], rest])).upper_ascii()
        :midi(none, rest) => codec.hex(rest).upper_ascii()
        :tempo(tempo) => "tempo {tempo}"
        :end => "end"
        :skipped => "skipped"
      }
    )
  }

  found
}

test events_of {
  ""                             => []
  "00FF2F00"                     => ["0: end"]
  "01903C64 8100C005 00D006"     => ["1: 903C64", "129: C005", "129: D006"]
  "00F0027D01 05F70202F7 00F000" => ["0: F07D01", "5: 02F7", "5: F0"]
  "00F703F8903C 00F700"          => ["0: F8903C", "0: "]
  "02FF510303D090 03FF7F02FF2F"  => ["2: tempo 250000", "5: skipped"]
}

test "an omitted status is the last channel event's, even across other events" {
  other = each("00FF0100", "00FF510307A120", "00F001F7", "00F702C005", "00F701F6")
  expect events_of("00903C64 {other} 013E64").last() == "1: 903E64"
}

test "an impossible event is refused at its first wrong byte" {
  expect events_of("00{each("F1", "F2", "F3", "F4", "F5", "F6", "F8", "FE")}00") fails Refusal {
    offset: 1,
    reason: :bad_status,
  }

  expect events_of("00F702C005 0006") fails Refusal { offset: 6, reason: :no_status }
  expect events_of("00908064") fails Refusal { offset: 2, reason: :bad_data }
  expect events_of("00903C64 003CF8") fails Refusal { offset: 6, reason: :bad_data }
  expect events_of("00FF8000") fails Refusal { offset: 2, reason: :bad_data }
}

test "an impossible length or tempo is refused" {
  expect events_of("8080808000C005") fails Refusal { offset: 0, reason: :long_quantity }
  expect events_of("00F08080808000") fails Refusal { offset: 2, reason: :long_quantity }
  expect events_of("00FF51{each("0207A1", "040007A120")}") fails Refusal {
    offset: 3,
    reason: :bad_tempo,
  }

  expect events_of("00FF5103000000") fails Refusal { offset: 4, reason: :bad_tempo }
  expect events_of("00FF2F0100") fails Refusal { offset: 3, reason: :bad_end }
}

test "nothing may follow End of Track" {
  expect events_of("00FF2F00 {each("00", "00FF2F00")}") fails Refusal {
    offset: 4,
    reason: :after_end,
  }
}

test "an event that runs past its track is refused at the track's end" {
  event = each("8100903C64", "00F0027DF7", "00F701F8", "00FF510307A120", "00FF010141", "00FF2F00")
  for size in 1..event.size / 2 {
    expect events_of(event[..2 * size]) fails Refusal { offset: size, reason: :event_cut_short }
  }
}

// A track of 1.4 GB can get this far.
test "ticks go on past the largest size" {
  bytes = hex("01C005")
  var events = Track { input: cursor.new(bytes), tick: 1 << 56 }
  expect events.next()?.tick == (1 << 56) + 1
}
