// Turns the merged events into bytes, and leaves out each status that the receiver already has.
import ./decoder { Decoder, Step }
import ./midi { Event, Message, Status }
import ./order { framing_after, framing_when }

pub type Encoder { running: Status? = none, pub readonly is_in_sysex: Bool = false }
  claim if @running is some(status) { midi.can_run(status) }

pub fn Encoder.new() -> Encoder { Encoder {} }

// Whether the event can come next without breaking into a SysEx.
pub fn Encoder.accepts(self, event: Event) -> Bool {
  match event {
    :real_time(_) => true
    :sysex_data(_) | :sysex_end => @is_in_sysex
    :message(_) | :sysex_start => not @is_in_sysex
  }
}

pub fn Encoder.write(edit self, event: Event, edit bytes: List<u8>) {
  require @accepts(event)

  // Every caller has to prove that nothing but a real-time byte gets inside a SysEx.
  proved require framing_after(framing_when(@is_in_sysex), event) is not :broken
  claim framing_when(@is_in_sysex) == framing_after(framing_when(old @is_in_sysex), event)

  // It only adds bytes, and adds no status that is running.
  claim (old bytes).is_prefix_of(bytes)
  claim bytes.size - old bytes.size
    == if event is :message(message) {
      midi.data_size(message.status) + if old @running == message.status { 0 } else { 1 }
    } else {
      1
    }

  // A channel message's status runs on through any real-time byte but System Reset.
  claim if event is :message(message) and message.status <= 0xEF { @running == message.status }
  claim if event is :real_time(0xF8..=0xFE) { self == old self }

  match event {
    :message(message) => @write_message(message, edit bytes)
    :real_time(byte) => {
      bytes.push(byte)
      if byte == midi.system_reset { @running = none }
    }
    :sysex_start => {
      bytes.push(midi.start_of_sysex)
      self = Encoder { is_in_sysex: true }
    }
    :sysex_data(value) => bytes.push(value)
    :sysex_end => {
      bytes.push(midi.end_of_sysex)
      self = Encoder {}
    }
  }
}

fn Encoder.write_message(edit self, message: Message, edit bytes: List<u8>) {
  if @running != message.status { bytes.push(message.status) }
  @running = if midi.can_run(message.status) { message.status } else { none }
  size = midi.data_size(message.status)
  if size >= 1 { bytes.push(message.first) }
  if size == 2 { bytes.push(message.second) }
}

// Whether a receiver is between messages, and has any status that the encoder would leave out.
fn Encoder.is_in_step_with(self, receiver: Decoder) -> Bool {
  match receiver {
    :idle => not @is_in_sysex and @running is none
    :running(status) => not @is_in_sysex and (@running is none or @running == status)
    :in_sysex => @is_in_sysex
    :begun(_) | :half_read(_, _) => false
  }
}

// A receiver that is in step with the encoder reads exactly the event that was written, and is in
// step again. Both start in step, so this covers whole streams. Only the prover runs it.
pub fn reads_back(edit encoder: Encoder, edit receiver: Decoder, event: Event) -> Bool {
  require encoder.is_in_step_with(receiver), encoder.accepts(event)
  claim result

  var bytes = List<u8>()
  encoder.write(event, edit bytes)
  if not 1 <= bytes.size <= 3 { return false }
  if bytes.size == 3 and receiver.read(bytes[0]) != Step {} { return false }
  if bytes.size >= 2 and receiver.read(bytes[bytes.size - 2]) != Step {} { return false }
  receiver.read(bytes[bytes.size - 1]) == Step { event } and encoder.is_in_step_with(receiver)
}
