// The words of MIDI 1.0 that the rest of the program uses.

pub type Data = u8 where it < 0x80
pub type Channel = u8 where it < 16

// The first byte of a channel message, or of one of the four defined system common messages.
pub type Status = u8 where 0x80 <= it <= 0xEF or 0xF1 <= it <= 0xF3 or it == 0xF6

// A byte that is a whole message, and may arrive in the middle of any other.
pub type RealTime = u8 where it >= 0xF8

pub const start_of_sysex: u8 = 0xF0
pub const end_of_sysex: u8 = 0xF7

// How many data bytes follow a status.
pub table data_size(status: Status) -> Int {
  0xF6         => 0
  0xC0..=0xDF  => 1
  0xF1 or 0xF3 => 1
  else         => 2
}

// Only a channel message's status may be left out of the messages that follow it.
pub fn can_run(status: Status) -> Bool { status < 0xF0 }

// A data byte that the status doesn't call for is 0.
pub data Message { status: Status, first: Data = 0, second: Data = 0 }
  where (data_size(status) >= 1 or first == 0) and (data_size(status) == 2 or second == 0)

// A SysEx can take seconds to arrive, so each of its bytes is an event with a time of its own.
pub type Event = message(Message) | real_time(RealTime) | sysex_start | sysex_data(Data) | sysex_end

// The real-time byte that returns a receiver to how it was at power-up.
pub const system_reset: RealTime = 0xFF

// Whether the byte is a Start, a Continue or a Stop.
pub fn starts_or_stops(byte: RealTime) -> Bool { byte is 0xFA..=0xFC }

// Whether the event sets the song or the position that later Start, Continue and clock bytes play
// from.
pub fn Event.is_cue(self) -> Bool { self is :message(message) and message.status is 0xF2 | 0xF3 }

// A control change, without its channel.
pub data Control { number: Data, value: Data }

pub fn Message.channel(self) -> Channel {
  require can_run(@status)

  @status & 0x0F
}

// The same message on `channel`, if that is given and the message has a channel to change.
pub fn Message.moved_to(self, channel: Channel?) -> Message {
  if channel is some(new) and can_run(@status) {
    Message { ..self, status: @status - @channel() + new }
  } else {
    self
  }
}

pub fn Message.control(self) -> Control? {
  if @status is 0xB0..=0xBF { Control { number: @first, value: @second } } else { none }
}

pub fn Control.on(self, channel: Channel) -> Message {
  Message { status: 0xB0 + channel, first: @number, second: @value }
}

pub fn Message.is_program_change(self) -> Bool { @status is 0xC0..=0xCF }
