import ./daw
import ./helpers { merged, merged_files, recording_of, sources_of }
import ./midi { Channel }
import ./model { Habits, Heard, Parameter }
import ./outputs
import ./players
import ./schedule { Delivery }

test "an omitted status is put back after another source's message" {
  expect merged(["0: 90 3C 64\n2: 3E 64\n3: 40 64", "1: B0 07 50"])
    == "0: 90 3C 64\n1: B0 07 50\n2: 90 3E 64\n3: 40 64\n"
}

test "sources that use the same status share it, and at one time the first named goes first" {
  expect merged(["1: 90 3C 64", "0: 90 30 64\n1: 90 32 64"]) == "0: 90 30 64\n1: 3C 64 32 64\n"
}

test "a source with no status can't borrow another's" {
  expect merged(["0: 90 3C 64", "1: 07 50"]) == "0: 90 3C 64\n"
}

test "messages that arrive a byte at a time don't mix" {
  expect merged(["0: 90\n2: 3C F8\n4: 64", "1: B0\n3: 07\n5: 50"])
    == "2: F8\n4: 90 3C 64\n5: B0 07 50\n"
}

test "a SysEx keeps its pace and lets clocks through, and a note waits for its end" {
  expect merged(["0: F0 7D\n2: 01\n4: 02 F7", "1: 90 3C 64\n3: F8"])
    == "0: F0 7D\n2: 01\n3: F8\n4: 02 F7 90 3C 64\n"
}

test "a SysEx that is never ended doesn't hold up the others for good" {
  expect merged(["0: F0 7D\n2: 01", "1: C0 05"]) == "0: F0 7D\n2: 01 F7 C0 05\n"
}

test "Start and Stop don't overtake their source's notes" {
  expect merged(["0: F0 01\n10: F7", "2: C0 05\n3: FA\n4: 90 3C 64\n5: FC"])
    == "0: F0 01\n10: F7 C0 05 FA 90 3C 64 FC\n"
  expect merged(["0: F0 01\n10: F7", "1: FC\n2: C0 05 F8\n3: FA\n4: F8 90 3C 64\n5: FC\n6: FB"])
    == "0: F0 01\n1: FC\n2: F8\n10: F7 C0 05 FA F8 90 3C 64 FC FB\n"
}

test "silent sources make an empty stream" { expect merged(["", "5:"]) == "" }

fn expect_as_meant(delivery: Delivery, habits: Habits, has_sysex: Bool) {
  Delivery { due, added, got, .. } = delivery
  expect (got.time, got.bytes) == (due.time, due.meant.bytes)
  if not has_sysex { expect got.time == due.meant.time }

  meant = due.meant.context
  if got.is_value() { expect got.context.parameter == meant.parameter }
  if got.controller() == 38 and meant.coarse is not none {
    expect got.context.coarse == meant.coarse
  }

  // Only another source's System Reset can take away the coarse value that a parameter keeps.
  if got.controller() == 38 and meant.kept is not none {
    expect got.context.kept == meant.kept or (habits.obeys_resets and got.context.kept is none)
  }

  if got.is_program() { expect got.context.bank == meant.bank }

  // What is sent again is the source's own, and goes to its channel along with the event.
  for resent in added {
    if resent.is_selection() { continue }
    expect (resent.time, resent.bytes[0] % 16) == (got.time, got.bytes[0] % 16)
    if resent.is_value() {
      expect resent.context.parameter == meant.parameter
        and resent.bytes[2] == (meant.coarse else meant.kept)
    }
  }
}

test "each event goes out just when it is due, and means what it would from its source alone" (
  seed: u64,
  has_sysex: Bool,
  habits: Habits,
  channel: Channel,
) {
  onto = each(none, some(channel))
  sources = players.performance(seed, has_sysex)
  for delivery in schedule.deliveries(
    sources,
    merged(sources.map(text => text[..]), onto),
    habits,
    onto: onto,
  ) {
    expect_as_meant(delivery, habits, has_sysex)
  }
}

test "a track's event means what it would after its own events and the choices that it shares" (
  seed: u64,
  has_sysex: Bool,
  habits: Habits,
  channel: Channel,
) {
  onto = each(none, some(channel))
  tracks = players.performance(seed, has_sysex)
  per_file = 1 + Int(seed % 4)
  stream = merged_files(tracks.chunks(per_file).map(texts => daw.file_of(texts)), onto)
  files = List.filled_by(tracks.size, track => track / per_file)
  for delivery in schedule.deliveries(tracks, stream, habits, onto: onto, files: files) {
    expect_as_meant(delivery, habits, has_sysex)
  }
}

// For each Start, Continue or Stop, its byte and how many of these events come before it.
fn transport_places(events: [Event]) -> List<(Event, Int)> {
  var places = List<(Event, Int)>()
  for at, event in events {
    if event is :real_time(0xFA..=0xFC) { places.push((event, at)) }
  }

  places
}

test "a Start, Continue or Stop keeps its place among all that its source sent" (
  seed: u64,
  is_noise: Bool,
) {
  sources = if is_noise { players.noise(seed) } else { players.performance(seed, true) }
  recordings = sources.map(text => recording_of(text))
  var turns = Timeline.new(recordings), sent = List.filled(sources.size, List<Event>())
  while turns.next() is some(arrival) { sent[arrival.source].push(arrival.event) }
  for source, played in recordings {
    expect transport_places(sent[source]) == transport_places(played.events.map(each => each.event))
  }
}

fn sources_other_than(own: Int, count: Size) -> List<Int> {
  List.filled_by(count, source => source).filter(source => source != own)
}

test "a program change finds its own source's bank, though the others' SysExes reset the banks" (
  seed: u64,
  habits: Habits,
  channel: Channel,
) {
  onto = each(none, some(channel))
  sources = players.performance(seed, true)
  stream = merged(sources.map(text => text[..]), onto)
  for own in 0..sources.size {
    others = sources_other_than(own, sources.size)
    for delivery in schedule.deliveries(sources, stream, habits, others, onto) {
      if delivery.due.source == own and delivery.got.is_program() {
        expect delivery.got.context.bank == delivery.due.meant.context.bank
      }
    }
  }
}

test "no status byte could have been left out" (seed: u64, has_sysex: Bool, channel: Channel) {
  onto = each(none, some(channel))
  stream = merged(players.performance(seed, has_sysex).map(text => text[..]), onto)
  expect model.hear(stream).filter(heard => heard.repeats_status) == []
}

test "a selection is sent whole, only for a value or to deselect, and only if some receiver lacks it" (
  seed: u64,
  has_sysex: Bool,
  channel: Channel,
) {
  onto = each(none, some(channel))
  stream = merged(players.performance(seed, has_sysex).map(text => text[..]), onto)
  hearings = Habits.all().map(habits => model.hear(stream, habits))
  heard = hearings[0]
  var at = 0
  while at < heard.size {
    if heard[at].is_selection() {
      (msb, lsb) = (heard[at].bytes, heard[at + 1].bytes)
      expect msb[1] is 99 | 101 and lsb[..2] == [msb[0], msb[1] - 1]
      selected = Parameter { is_nrpn: msb[1] == 99, msb: msb[2], lsb: lsb[2] }
      expect selected == Parameter {}
        or (heard[at + 2].is_value() and heard[at + 2].bytes[0] == msb[0])
      expect hearings.any(each => each[at].context.parameter != selected)
      at += 1
    }

    at += 1
  }
}

fn lacked_bank(delivery: Delivery, at: Size) -> Bool {
  delivery.added[at].context.bank != delivery.due.meant.context.bank
}

test "a coarse value or a bank is sent again only if some receiver lacks it, and only once" (
  seed: u64,
  has_sysex: Bool,
  channel: Channel,
) {
  onto = each(none, some(channel))
  sources = players.performance(seed, has_sysex)
  stream = merged(sources.map(text => text[..]), onto)
  hearings = Habits.all().map(habits => schedule.deliveries(sources, stream, habits, onto: onto))

  // For each source, both kinds of bank on a receiver that the other sources' SysExes reset.
  reset_hearings = List.filled_by(sources.size, own => {
    others = sources_other_than(own, sources.size)
    [false, true].map(
      clears_lsb => schedule.deliveries(sources, stream, Habits { clears_lsb }, others, onto)
    )
  })

  for at, delivery in hearings[0] {
    first = delivery.added.find_where(heard => not heard.is_selection()) else continue
    if delivery.got.is_program() {
      expect delivery.added.size == first + 2
      expect hearings.any(each => lacked_bank(each[at], first))
        or reset_hearings[delivery.due.source].any(each => lacked_bank(each[at], first))
    } else {
      expect delivery.added.size == first + 1
      meant = delivery.due.meant.context
      if meant.coarse is not none {
        expect hearings.any(each => each[at].added[first].context.coarse != meant.coarse)
      } else {
        // The first receiver ignores resets, so only a value can have changed what it keeps.
        expect delivery.added[first].context.kept != meant.kept
      }
    }
  }
}

// The time and bytes of each message, apart from the control changes that the merger may add.
fn timed_bytes(heard: [Heard]) -> List<(Int, List<Int>)> {
  heard
    .filter(each => each.controller() is not some(0 | 6 | 32 | 98..=101))
    .map(each => (each.time, each.bytes))
}

test "with a channel, all is on it, and each note and the rest is otherwise just as it was" (
  seed: u64,
  is_noise: Bool,
  channel: Channel,
) {
  sources = if is_noise { players.noise(seed) } else { players.performance(seed, true) }
  texts = sources.map(text => text[..])
  heard = model.hear(merged(texts, channel))
  expect heard.all(each => each.bytes[0] is not 0x80..=0xEF or each.bytes[0] % 16 == channel)

  plain = model.hear(merged(texts))
  expect timed_bytes(heard) == timed_bytes(plain.map(each => schedule.moved(each, channel)))
}

test "any bytes at all make a well-formed stream" (sources: [List<(u8, u8)>; 3]) {
  texts = sources.map(arrivals => {
    var text = "", time = 0
    for (pause, byte) in arrivals {
      time += pause % 3
      text.add("{time}: {Int(byte).hex(2)}\n")
    }

    text
  })

  _ = model.hear(merged(texts.map(text => text[..])))
}

test "a SysEx that lacks its F7 gives the stream and the list that it would with one, among any bytes" (
  seed: u64,
) {
  lacking = players.noise(seed)
  whole = lacking.map(text => schedule.with_every_f7(text))
  expect outputs.merge(sources_of(lacking.map(text => text[..])), :timed)
    == outputs.merge(sources_of(whole.map(text => text[..])), :timed)
}
