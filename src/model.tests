// Random players and a strict receiver, written from the MIDI standard with none of the program's
// code. A message's last data byte, modulo 3, tells which of the three sources played it.
import random

// Each source keeps time with a real-time byte of its own, and only one sends System Reset.
const clocks: [Int; 3] = [0xF8, 0xFE, 0xFA]
pub const resetting_source = 2

fn random_message(edit rng: random.Rng, source: Int, has_sysex: Bool) -> List<Int> {
  channel = rng.below(2)
  value = 3 * rng.below(3) + source
  match rng.below(20) {
    0..=5 => [0xB0 + channel, 98 + rng.below(4), [0, 1, 127][rng.below(3)]]
    6..=11 => [0xB0 + channel, [6, 6, 38, 38, 96, 97][rng.below(6)], value]
    12 | 13 => [0xB0 + channel, [0, 32, 7, 121][rng.below(4)], value]
    14 => [0xC0 + channel, value]
    15 => [0xF1, value]
    16 if source == resetting_source => [0xFF]
    17 if has_sysex => [0xF0] + List.filled(1 + rng.below(20), value) + [0xF7]
    else => [0x90 + channel, 60, value]
  }
}

// Makes a stream with omitted statuses, and with pauses and clocks between any two bytes.
pub fn performance(edit rng: random.Rng, source: Int, has_sysex: Bool) -> Text {
  var text = "", time = 0, running = 0
  for _ in 0..80 {
    message = random_message(edit rng, source, has_sysex)
    omitted = if message[0] == running and rng.below(4) > 0 { 1 } else { 0 }
    running = if message[0] < 0xF0 { message[0] } else { 0 }
    for byte in message[omitted..] {
      time += rng.below(3)
      if rng.below(8) == 0 { text.add("{time}: {clocks[source].hex(2)}\n") }
      text.add("{time}: {byte.hex(2)}\n")
    }
  }

  text
}

// For a fine value, `coarse` is the meaning of the coarse value that it completes.
pub data Heard {
  time: Int,
  source: Int,
  meaning: Text,
  coarse: Text? = none,
  is_clock: Bool = false,
}

type Channel { controllers: Map<Int, Int> = Map(), is_nrpn: Bool = false, coarse: Text? = none }

fn Channel.parameter(self) -> Text {
  msb = if @is_nrpn { 99 } else { 101 }
  "{msb} {@controllers.get(msb) else 127}/{@controllers.get(msb - 1) else 127}"
}

type Receiver {
  channels: List<Channel> = List.filled(16, Channel {}),
  status: Int? = none,
  pending: List<Int> = [],
  is_mid_message: Bool = false,
  heard: List<Heard> = [],
}

// Panics unless the stream is well formed.
pub fn hear(stream: Str) -> List<Heard> {
  var receiver = Receiver {}, previous = 0
  for line in stream.lines() {
    (digits, some(bytes)) = line.cut(':') else panic("a line has no colon")
    time = digits.to_int() else panic("a time isn't a number")
    if time < previous { panic("time went back") }
    previous = time
    for word in bytes.words() {
      receiver.read(time, word.parse_digits(16) else panic("bad byte"))
    }
  }

  if receiver.is_mid_message { panic("the stream ends inside a message") }
  receiver.heard
}

fn Receiver.read(edit self, time: Int, byte: Int) {
  if byte == 0xFF {
    @channels = List.filled(16, Channel {})
    if not @is_mid_message { @status = none }
    @heard.push(Heard { time, source: resetting_source, meaning: "reset" })
  } else if byte >= 0xF8 {
    if clocks.find(byte) is some(source) {
      @heard.push(Heard { time, source, meaning: "clock", is_clock: true })
    }
  } else if byte == 0xF7 and @status == 0xF0 {
    @complete(time, 0xF0)
  } else if byte >= 0x80 {
    if @is_mid_message { panic("a status broke into a message") }
    if byte is 0xF4 | 0xF5 | 0xF7 { panic("a status has no meaning") }
    @status = byte
    @is_mid_message = true
    if byte == 0xF6 { @complete(time, byte) }
  } else {
    status = @status else panic("data has no status")
    @pending.push(byte)
    @is_mid_message = true
    size = if status is 0xC0..=0xDF | 0xF1 | 0xF3 { 1 } else { 2 }
    if status != 0xF0 and @pending.size == size { @complete(time, status) }
  }
}

fn Receiver.complete(edit self, time: Int, status: Int) {
  bytes = replace(edit @pending, [])
  @is_mid_message = false
  if status >= 0xF0 { @status = none }
  var heard = Heard { time, source: (bytes.last() else 0) % 3, meaning: "{status} {bytes}" }
  edit channel = @channels[status % 16]
  if status is 0xC0..=0xCF {
    heard.meaning += " in {channel.controllers.get(0) else 0}/{channel.controllers.get(32) else 0}"
  } else if status is 0xB0..=0xBF {
    number = bytes[0]
    channel.controllers[number] = bytes[1]
    match number {
      0 | 32 => return
      98..=101 => {
        channel.is_nrpn = number < 100
        channel.coarse = none
        return
      }
      6 | 38 | 96 | 97 => {
        heard.meaning += " to {channel.parameter()}"
        if number == 38 { heard.coarse = channel.coarse }
        if number == 6 { channel.coarse = heard.meaning }
        if number >= 96 { channel.coarse = none }
      }
      121 => channel = Channel {
        controllers: Map.of([0, 32], bank => (bank, channel.controllers.get(bank) else 0)),
      }
      else => {}
    }
  }

  @heard.push(heard)
}
