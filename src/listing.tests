import ./helpers { merged, sources_of }
import ./midi { Channel }
import ./model { Habits, Heard }
import ./outputs
import ./players
import ./schedule { Delivery }

fn listed(texts: [Str], names: [Str] = ["keyboard", "pâds"], onto: Channel? = none) -> Text {
  outputs.merge(sources_of(texts, names), :timed, onto).list
}

// The event column for one source's bytes.
fn events_of(bytes: Str) -> List<Text> {
  listed(["0: {bytes}"]).lines()[1..].map(row => "{row[28..]}")
}

test events_of {
  "90 00 01 7F 7F"             => ["note on C-1 (0), velocity 1", "note on G9 (127), velocity 127"]
  "90 3D 00 80 46 40"          => ["note off C#4 (61)", "note off A#4 (70), velocity 64"]
  "A0 45 09 D0 08 C0 00"       => ["key pressure A4 (69) = 9", "channel pressure 8", "program 0"]
  "E0 00 00 00 40 7F 7F"       => ["pitch bend -8192", "pitch bend 0", "pitch bend 8191"]
  "B0 07 64 79 00"             => ["controller 7 = 100", "reset all controllers"]
  "B0 06 01"                   => ["controller 6 = 1, with no parameter selected"]
  "B0 65 00 64 00 06 0C"       => ["RPN 0/0 (pitch bend range) coarse 12  [selection sent]"]
  "B0 65 3D 64 00 26 01"       => ["RPN 61/0 fine 1  [selection sent]"]
  "B0 63 00 62 00 60 00 61 00" => ["NRPN 0/0 increment  [selection sent]", "NRPN 0/0 decrement"]
  "F2 01 02 F3 04 F6"          => ["song position 257", "song select 4", "tune request"]
  "FA FC FB FF"                => ["start", "stop", "continue", "system reset"]
  "F0 01 F8 F7 F0 F7"          => ["SysEx of 3 bytes, begun at 0 ms", "SysEx of 2 bytes, begun at 0 ms"]
  "F8 FE F1 00 B0 63 01"       => []
}

test "each row names its source and channel, and says what the merger did" {
  expect listed([
    "0: BF 63 01 62 08 06 10\n2.25: 26 05 CF 03",
    "1: BF 63 01 62 09 06 20 00 01 F0\n3: F7",
  ]) == """
       time (ms)  source    ch  event
           0.000  keyboard  16  NRPN 1/8 coarse 16  [selection sent]
           1.000  pâds      16  NRPN 1/9 coarse 32  [selection sent]
           1.000  pâds      16  controller 0 = 1
           3.000  pâds          SysEx of 2 bytes, begun at 1 ms
           3.000  keyboard  16  NRPN 1/8 fine 5, making 2053  [waited 0.75 ms, selection sent, coarse value resent]
           3.000  keyboard  16  program 3  [waited 0.75 ms, bank resent]

    """
}

test "a coarse value that is sent again after a deselection is listed as any other is" {
  expect listed([
    "0: B0 63 01 62 08 06 40 65 7F 64 7F\n20: 63 01 62 08 26 05",
    "10: B0 63 01 62 08 06 10",
  ]).ends_with("  20.000  keyboard   1  NRPN 1/8 fine 5, making 8197  [coarse value resent]\n")
}

test "a moved row has its new channel, and the parameter that was selected on its old one" {
  expect listed(["0: B0 63 01 62 08 06 10 B9 06 20 00 01\n1: B0 26 05 C0 03 99 24 7F F6"], onto: 2)
    == """
         time (ms)  source    ch  event
             0.000  keyboard   3  NRPN 1/8 coarse 16  [selection sent]
             0.000  keyboard   3  controller 6 = 32, with no parameter selected  [selection sent]
             0.000  keyboard   3  controller 0 = 1
             1.000  keyboard   3  NRPN 1/8 fine 5, making 2053  [selection sent, coarse value resent]
             1.000  keyboard   3  program 3  [bank resent]
             1.000  keyboard   3  note on C2 (36), velocity 127
             1.000  keyboard      tune request

      """
}

// The rest tells the story of a merged stream from what the model receiver heard in it.

fn key_heard(key: Int) -> Text {
  name = "C C# D D# E F F# G G# A A# B".words().list()[key % 12]
  "{name}{key / 12 - 1} ({key})"
}

fn control_heard(delivery: Delivery) -> Text {
  got = delivery.got
  (number, value) = (got.bytes[1], got.bytes[2])
  parameter = got.context.parameter
  if number == 121 { return "reset all controllers" }
  if not got.is_value() { return "controller {number} = {value}" }
  if parameter == model.Parameter {} {
    return "controller {number} = {value}, with no parameter selected"
  }

  var text = "{if parameter.is_nrpn { "NRPN" } else { "RPN" }} {parameter.msb}/{parameter.lsb}"
  if not parameter.is_nrpn and parameter.msb == 0 and parameter.lsb < 7 {
    text += " ({rpn_names[parameter.lsb]})"
  }

  text += match number {
    6 => " coarse {value}"
    38 => " fine {value}"
    96 => " increment"
    else => " decrement"
  }

  was_resent = delivery.added.any(heard => heard.is_value())
  if number == 38
      and (delivery.due.meant.context.coarse is not none or was_resent)
      and got.context.coarse is some(coarse) {
    text += ", making {coarse * 128 + value}"
  }

  text
}

fn event_heard(delivery: Delivery) -> Text? {
  match delivery.got.bytes {
    [0x80..=0x8F, key, velocity] => "note off {key_heard(key)}, velocity {velocity}"
    [0x90..=0x9F, key, 0] => "note off {key_heard(key)}"
    [0x90..=0x9F, key, velocity] => "note on {key_heard(key)}, velocity {velocity}"
    [0xA0..=0xAF, key, pressure] => "key pressure {key_heard(key)} = {pressure}"
    [0xB0..=0xBF, _, _] => control_heard(delivery)
    [0xC0..=0xCF, program] => "program {program}"
    [0xD0..=0xDF, pressure] => "channel pressure {pressure}"
    [0xE0..=0xEF, low, high] => "pitch bend {(high - 64) * 128 + low}"
    [0xF2, low, high] => "song position {high * 128 + low}"
    [0xF3, song] => "song select {song}"
    [0xF6] => "tune request"
    [0xFA] => "start"
    [0xFB] => "continue"
    [0xFC] => "stop"
    [0xFF] => "system reset"
    else => none
  }
}

fn remarks_heard(delivery: Delivery) -> Text {
  Delivery { due, added, got, follows_deselection } = delivery
  var said = List<Text>()
  if got.time > due.meant.time { said.push("waited {got.time - due.meant.time} ms") }
  was_deselected = follows_deselection and got.context.parameter == model.Parameter {}
  if got.is_value()
      and not was_deselected
      and added.any(heard => heard.is_selection() and heard.bytes[0] == got.bytes[0]) {
    said.push("selection sent")
  }

  if added.any(heard => heard.is_value()) { said.push("coarse value resent") }
  if added.any(heard => heard.controller() == 0) { said.push("bank resent") }
  if said.is_empty() { "" } else { "[{said.join(", ")}]" }
}

test "the list tells the same story as the stream" (seed: u64, has_sysex: Bool, channel: Channel) {
  onto = each(none, some(channel))
  sources = players.performance(seed, has_sysex)
  texts = sources.map(text => text[..])
  names: [Str] = ["a", "b", "c", "d"]
  var story = List<Text>(), sysex = List<Heard>()
  for delivery in schedule.deliveries(
    sources,
    merged(texts, onto),
    Habits { clears_lsb: false },
    onto: onto,
  ) {
    got = delivery.got
    status = got.bytes[0]
    if status == 0xF0 { sysex.clear() }
    if status < 0x80 or status is 0xF0 | 0xF7 { sysex.push(got) }
    told: Text? = if status == 0xF7 {
      "SysEx of {sysex.size} bytes, begun at {sysex[0].time} ms"
    } else {
      event_heard(delivery)
    }

    event = told else continue
    number = if status < 0xF0 { "{status % 16 + 1}" } else { "" }
    story.push(
      "{got.time}.000 {names[delivery.due.source]} {number} {event} {remarks_heard(delivery)}"
    )
  }

  rows = listed(texts, names, onto).lines()[1..]
  expect rows.size == story.size
  for at, row in rows { expect row.words().list() == story[at].words().list() }
}
