part of file_writer

// A player that is in step with the writer, and has what was written for an event ahead of it,
// reads just that message at the writer's tick, and is in step again. Both start in step, so this
// covers whole tracks. Only the prover runs it.
pub fn plays_back(
  edit writer: FileWriter,
  edit player: Track,
  time: Milliseconds,
  event: Event,
) -> Bool {
  require is_in_step(writer, player), event is not :sysex_start | :sysex_data(_)
  proved require framing_after(framing_when(writer.is_in_sysex), event) is not :broken
  claim result

  message = whole_message(event, writer.sysex)
  start = writer.events.size
  writer.add(time, event) catch _ { return true }
  written = writer.events[start..]
  if not player.input.rest.starts_with(written) { return true }

  left = player.input.remaining() - written.size
  played = player.next() catch _ { return false }
  some(TrackEvent { tick, content: :midi(first, rest), .. }) = played else return false
  is_same = if first is some(byte) {
    message[0] == byte and message[1..] == rest
  } else {
    message == rest
  }

  is_same
    and tick == writer.tick
    and player.input.remaining() == left
    and is_in_step(writer, player)
}

fn is_in_step(writer: FileWriter, player: Track) -> Bool {
  writer.tick == player.tick and (writer.running is none or writer.running == player.running)
}

// The message that the event ends, in the size that the MIDI standard gives it.
fn whole_message(event: Event, sysex_data: [u8]) -> List<u8> {
  match event {
    :message(Message { status, first, second }) => match status {
      0xF6 => [status]
      0xC0..=0xDF | 0xF1 | 0xF3 => [status, first]
      else => [status, first, second]
    }
    :real_time(byte) => [byte]
    :sysex_end => concat([[0xF0], sysex_data, [0xF7]])
    :sysex_start | :sysex_data(_) => []
  }
}
