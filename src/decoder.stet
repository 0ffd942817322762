// Turns one source's bytes into events. Each source has its own decoder, so an omitted status can
// only come from the same source.
import ./midi { Data, Event, Message, RealTime, Status }

pub table Damage   | message: LogLine {
  no_status        | "left out data that has no status byte"
  cut_short        | "left out a message that was cut short"
  undefined_status | "left out an undefined status byte"
  stray_end        | "left out an F7 that ends no SysEx"
  unended_sysex    | "added the F7 of a SysEx that never ends"
}

pub type StatusWithData = Status where midi.data_size(it) >= 1
pub type TwoByteStatus = Status where midi.data_size(it) == 2

pub type Decoder =
  | idle
  | running(StatusWithData)  // between messages, with a status that the next may omit
  | begun(StatusWithData)
  | half_read(TwoByteStatus, Data)
  | in_sysex

// What one byte did. A status byte can break off the SysEx or the message before it, and then
// `sysex_lacks_end` and `lost` are about that one.
pub data Step {
  sysex_lacks_end: Bool = false,
  lost: Damage? = none,
  event: Event? = none,
  damage: Damage? = none,
}

pub fn Decoder.read(edit self, byte: u8) -> Step {
  // A real-time byte is passed on, and disturbs nothing.
  claim if byte >= 0xF8 {
    self == old self and result == Step { event: :real_time(byte) }
  }

  // Nothing else comes out of a SysEx but its data, until it has been ended.
  claim if old self is :in_sysex and byte < 0x80 {
    self is :in_sysex and result == Step { event: :sysex_data(byte) }
  }

  // Its own F7 ends it, and any other status byte shows that it has none.
  claim (result.event == :sysex_end) == (old self is :in_sysex and byte == 0xF7)
  claim result.sysex_lacks_end == (old self is :in_sysex and 0x80 <= byte < 0xF7)

  // A data byte joins the message under way, with this source's own status, or else it's reported.
  claim if byte < 0x80 and old self is not :in_sysex {
    if old self is :idle {
      result.damage == :no_status
    } else if result.event is some(:message(message)) {
      bytes_of(message) == held(old self) + [byte] and not is_partly_read(self)
    } else {
      held(self) == held(old self) + [byte] and is_partly_read(self)
    }
  }

  // A status byte that is left out is reported, as is a message that one cuts short.
  claim (result.lost is not none) == (is_partly_read(old self) and 0x80 <= byte < 0xF8)
  claim if 0x80 <= byte < 0xF8 {
    match byte {
      0xF0 => result.event == :sysex_start
      0xF4 | 0xF5 => result.damage is not none
      0xF6 => result.event is some(:message(message)) and message.status == byte
      0xF7 => (result.damage is none) == (old self is :in_sysex)
      else => held(self) == [byte] and is_partly_read(self)
    }
  }

  // Only a channel message leaves its status to the next, and any system status ends that.
  claim if result.event is some(:message(message)) {
    if message.status <= 0xEF { held(self) == [message.status] } else { self is :idle }
  }

  claim if byte is 0xF4..=0xF7 { self is :idle }

  // No event is made up, and no byte that was kept is reported.
  claim if result.event is some(event) {
    match event {
      :message(_) => byte < 0x80 or byte == 0xF6
      :real_time(_) => byte >= 0xF8
      :sysex_start => byte == 0xF0
      :sysex_data(_) => byte < 0x80 and old self is :in_sysex
      :sysex_end => byte == 0xF7
    }
  }

  claim if result.damage is not none { result.event is none and self is :idle }

  if RealTime.of(byte) is some(real_time) { return Step { event: :real_time(real_time) } }
  if Data.of(byte) is some(value) { return @read_data(value) }
  @read_status(byte)
}

// Ends the message that is being read, since the stream has no more bytes.
pub fn Decoder.finish(self) -> Step {
  claim (result.lost is not none) == is_partly_read(self)
  claim (result.damage is not none) == (self is :in_sysex)

  step = @interrupted()
  if self is :in_sysex { Step { ..step, damage: :unended_sysex } } else { step }
}

// MIDI lets any status byte end a SysEx, so that isn't damage.
fn Decoder.interrupted(self) -> Step {
  match self {
    :idle | :running(_) => Step {}
    :begun(_) | :half_read(_, _) => Step { lost: :cut_short }
    :in_sysex => Step { sysex_lacks_end: true }
  }
}

fn Decoder.read_status(edit self, byte: u8) -> Step {
  if self is :in_sysex and byte == midi.end_of_sysex {
    self = :idle
    return Step { event: :sysex_end }
  }

  var step = @interrupted()
  self = :idle
  if Status.of(byte) is some(status) {
    if midi.data_size(status) == 0 {
      step.event = :message(Message { status })
    } else {
      self = :begun(status)
    }
  } else if byte == midi.start_of_sysex {
    self = :in_sysex
    step.event = :sysex_start
  } else if byte != midi.end_of_sysex {
    step.damage = :undefined_status
  } else {
    step.damage = :stray_end
  }

  step
}

fn Decoder.read_data(edit self, value: Data) -> Step {
  match self {
    :idle => Step { damage: :no_status }
    :in_sysex => Step { event: :sysex_data(value) }
    :half_read(status, first) => @complete(Message { status, first, second: value })
    :running(status) | :begun(status) => if midi.data_size(status) == 1 {
      @complete(Message { status, first: value })
    } else {
      self = :half_read(status, value)
      Step {}
    }
  }
}

fn Decoder.complete(edit self, message: Message) -> Step {
  self = if midi.can_run(message.status) { :running(message.status) } else { :idle }
  Step { event: :message(message) }
}

spec fn is_partly_read(decoder: Decoder) -> Bool { decoder is :begun(_) | :half_read(_, _) }

// The start of the next message, including a status that it would inherit.
spec fn held(decoder: Decoder) -> [u8] {
  match decoder {
    :idle | :in_sysex => []
    :running(status) | :begun(status) => [status]
    :half_read(status, first) => [status, first]
  }
}

// A message with data, in the size that the MIDI standard gives it.
spec fn bytes_of(message: Message) -> [u8] {
  if message.status / 16 is 0xC | 0xD or message.status is 0xF1 | 0xF3 {
    [message.status, message.first]
  } else {
    [message.status, message.first, message.second]
  }
}
