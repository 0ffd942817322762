// Random MIDI files, each with the text sources that its tracks stand for. It's written from the
// standard, README.md and NOTES.md, with none of the program's code.
import random { Rng }
import ./helpers { chunk, pick }
import ./timed_lines

pub data Take { file: List<u8>, tracks: List<Part> }

// A track, whose events lie between `start` and `end` in the file.
pub data Part { text: Text, start: Size, end: Size, has_end_of_track: Bool }

// `given` is the MIDI bytes that the event stands for.
data Event { tick: Int, written: List<Int>, given: List<Int> = [], tempo: Int? = none }

// It may be padded, up to four bytes.
fn number(edit rng: Rng, value: Int) -> List<Int> {
  var bytes: List<Int> = [value & 0x7F], rest = value >> 7
  while rest > 0 or (bytes.size < 4 and rng.below(8) == 0) {
    bytes.insert(0, 0x80 | (rest & 0x7F))
    rest = rest >> 7
  }

  bytes
}

fn random_event(edit rng: Rng, tick: Int, edit running: Int) -> Event {
  choices = [0, 1, 0x7F, 0x2F, 0x90, 0xF0, 0xF3, 0xF4, 0xF7, 0xF7, 0xF8, 0xFF]
  bytes = List.filled_by(pick(edit rng, [0, 1, 1, 2, 3, 130]), _ => pick(edit rng, choices))
  sized = number(edit rng, bytes.size) + bytes
  match rng.below(8) {
    0 => Event { tick, written: [0xF0] + sized, given: [0xF0] + bytes }
    1 => Event { tick, written: [0xF7] + sized, given: bytes }
    2 => Event { tick, written: [0xFF, pick(edit rng, [0, 1, 0x54, 0x58, 0x7F])] + sized }
    3 => {
      tempo = pick(edit rng, [1, 7, 250_000, 428_571, 0xFF_FFFF])
      Event {
        tick,
        written: [0xFF, 0x51, 3, tempo >> 16, (tempo >> 8) & 0xFF, tempo & 0xFF],
        tempo,
      }
    }
    else => {
      status = pick(edit rng, [0x80, 0x90, 0x90, 0xA1, 0xB0, 0xB0, 0xC0, 0xDF, 0xEF])
      size = if status is 0xC0..=0xDF { 1 } else { 2 }
      given = [status] + List.filled_by(size, _ => pick(edit rng, [0, 6, 38, 98, 99, 127]))
      omitted = if status == running and rng.below(4) > 0 { 1 } else { 0 }
      running = status
      Event { tick, written: given[omitted..], given }
    }
  }
}

fn random_track(edit rng: Rng) -> List<Event> {
  var events = List<Event>(), tick = 0, running = 0
  for _ in 0..rng.below(25) {
    tick += pick(edit rng, [0, 0, 0, 1, 1, 2, 130])
    events.push(random_event(edit rng, tick, edit running))
  }

  if rng.below(3) > 0 {
    events.push(Event { tick: tick + rng.below(3), written: [0xFF, 0x2F, 0] })
  }

  events
}

// The time of each tick in microseconds, adding up a tick at a time.
fn tick_times(division: Int, events: [Event]) -> List<Int> {
  if division >= 0x8000 {
    rate = 256 - (division >> 8)
    (frames, seconds) = if rate == 29 { (30_000, 1001) } else { (rate, 1) }
    return List.filled_by(
      4000,
      tick => (tick * seconds * 1_000_000).ceil_div(frames * (division & 0xFF)),
    )
  }

  var changes = Map<Int, Int>()
  for event in events {
    if event.tempo is some(tempo) { changes[event.tick] = tempo }
  }

  var times = List<Int>(), tempo = 500_000, total = 0
  for tick in 0..4000 {
    times.push(total.ceil_div(division))
    tempo = changes.get(tick) else tempo
    total += tempo
  }

  times
}

pub fn random_take(seed: u64) -> Take {
  var rng = random.new(seed)
  tracks = List.filled_by(1 + rng.below(4), _ => random_track(edit rng))
  format = if tracks.size == 1 { rng.below(2) } else { 1 }
  division = pick(edit rng, [1, 7, 96, 480, 0x7FFF, 0xE804, 0xE728, 0xE350, 0xE2FF])
  times = tick_times(division, tracks.flat_map(events => events))

  header = [0, format, 0, tracks.size, division >> 8, division & 0xFF]
  var file = chunk("MThd", header.map(byte => u8(byte))), parts = List<Part>()
  for events in tracks {
    var bytes = List<Int>(), text = "", tick = 0
    for event in events {
      bytes.extend(number(edit rng, event.tick - tick) + event.written)
      tick = event.tick
      digits = event.given.map(byte => byte.hex(2)).join(" ")
      text.add("{times[tick] / 1000}.{(times[tick] % 1000).zero_pad(3)}: {digits}\n")
    }

    if rng.below(4) == 0 { file.extend(chunk("XFKM", "MTrk")) }
    file.extend(chunk("MTrk", bytes.map(byte => u8(byte))))
    has_end_of_track = events.last()?.written == [0xFF, 0x2F, 0]
    parts.push(Part { text, start: file.size - bytes.size, end: file.size, has_end_of_track })
  }

  Take { file, tracks: parts }
}

// A file with a track for each of these text sources, whose times are whole milliseconds.
pub fn file_of(texts: [Text]) -> List<u8> {
  var file = chunk("MThd", [0, 1, 0, u8(texts.size), 0x01, 0xF4]), rng = random.new(0)
  for text in texts {
    var bytes = List<Int>(), tick = 0
    for line in timed_lines.parse(text) {
      bytes.extend(number(edit rng, line.time - tick) + [0xF7, line.bytes.size] + line.bytes)
      tick = line.time
    }

    file.extend(chunk("MTrk", (bytes + [0, 0xFF, 0x2F, 0]).map(byte => u8(byte))))
  }

  file
}
