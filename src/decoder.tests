data Decoded { events: List<Event> = [], damage: List<Damage> = [] }

fn Decoded.add(edit self, step: Step) {
  if step.sysex_lacks_end { @events.push(:sysex_end) }
  if step.lost is some(damage) { @damage.push(damage) }
  if step.event is some(event) { @events.push(event) }
  if step.damage is some(damage) { @damage.push(damage) }
}

fn decode(bytes: [u8]) -> Decoded {
  var decoder = Decoder.idle, decoded = Decoded {}
  for byte in bytes { decoded.add(decoder.read(byte)) }
  decoded.add(decoder.finish())
  decoded
}

fn message(status: Status, first: Data = 0, second: Data = 0) -> Event {
  :message(Message { status, first, second })
}

test "an omitted status is that of the last channel message" {
  status: Status = each(0x80, 0x9F, 0xA0, 0xB1, 0xE0, 0xEF)
  expect decode([status, 1, 2, 3, 4])
    == Decoded { events: [message(status, 1, 2), message(status, 3, 4)] }
}

test "program changes and channel pressure have one data byte" {
  status: Status = each(0xC0, 0xCF, 0xD0, 0xDF)
  expect decode([status, 1, 2]) == Decoded { events: [message(status, 1), message(status, 2)] }
}

test "system common messages have their own sizes, and end a running status" {
  expect decode([0xF1, 1, 0xF2, 2, 3, 0xF3, 4, 0xF6])
    == Decoded { events: [message(0xF1, 1), message(0xF2, 2, 3), message(0xF3, 4), message(0xF6)] }
  expect decode([0xC0, 1, 0xF3, 2, 3])
    == Decoded { events: [message(0xC0, 1), message(0xF3, 2)], damage: [:no_status] }
}

test "no status runs on after any system status" {
  system: List<u8> =
    each([0xF0, 0xF7], [0xF1, 1], [0xF2, 1, 2], [0xF3, 1], [0xF4], [0xF5], [0xF6], [0xF7])
  bytes: List<u8> = [0xC0, 5] + system
  before = decode(bytes)
  expect decode(bytes + [6]) == Decoded { ..before, damage: before.damage + [:no_status] }
}

test "a clock comes out ahead of the message that it interrupts" {
  expect decode([0x90, 0xF8, 60, 0xF8, 100])
    == Decoded { events: [:real_time(0xF8), :real_time(0xF8), message(0x90, 60, 100)] }
}

test "real-time bytes change nothing else, wherever they fall" (bytes: [u8]) {
  with_clocks = decode(bytes)
  without = decode(bytes.filter(byte => byte < 0xF8))
  expect with_clocks.events.filter(event => event is not :real_time(_)) == without.events
  expect with_clocks.damage == without.damage
}

test "a SysEx ends at F7, at any other status, or with the stream" {
  sysex: List<Event> = [:sysex_start, :sysex_data(1), :sysex_end]
  expect decode([0xF0, 1, 0xF7]) == Decoded { events: sysex }
  expect decode([0xF0, 1, 0xF6]) == Decoded { events: sysex + [message(0xF6)] }
  expect decode([0xF0, 1, 0xF0, 1, 0xF7]) == Decoded { events: sysex + sysex }
  expect decode([0xF0, 1]) == Decoded { events: sysex, damage: [:unended_sysex] }
}

test "damage is reported, and the next message is still read" {
  next: List<Event> = [message(0xC0, 5)]
  expect decode([60, 0xC0, 5]) == Decoded { events: next, damage: [:no_status] }
  expect decode([0x90, 60, 0xC0, 5]) == Decoded { events: next, damage: [:cut_short] }
  expect decode([0xC0, 5, 0x90]) == Decoded { events: next, damage: [:cut_short] }
  expect decode([0xF7, 0xC0, 5]) == Decoded { events: next, damage: [:stray_end] }
  expect decode([0x90, each(0xF4, 0xF5), 1, 0xC0, 5])
    == Decoded { events: next, damage: [:cut_short, :undefined_status, :no_status] }
}
