import ./helpers { sources_of }
import ./host { Played }
import ./midi { Channel }
import ./model
import ./players
import ./stream_text { Milliseconds }
import ./timed_lines

// The same source, with each of its milliseconds lasting so many microseconds.
fn stretched(source: Str, microseconds: Int) -> Text {
  timed_lines.parse(source)
    .map(line => {
      bytes = line.bytes.map(byte => byte.hex(2)).join(" ")
      "{Milliseconds.units(line.time * microseconds).text()}: {bytes}\n"
    })
    .join("")
}

// Each whole message of a text stream and its time, in the order that they end.
fn messages_in(stream: Str) -> List<(Int, List<Int>)> {
  var messages = List<(Int, List<Int>)>(), sysex = List<Int>()
  for heard in model.hear(stream) {
    match heard.bytes[0] {
      0xF0 | 0..=0x7F => sysex.extend(heard.bytes)
      0xF7 => messages.push((heard.time, replace(edit sysex, []) + [0xF7]))
      else => messages.push((heard.time, heard.bytes))
    }
  }

  messages
}

test "a MIDI file plays each message of the stream once, in order and on time, and has its list" (
  seed: u64,
  is_noise: Bool,
  channel: Channel,
) {
  onto = each(none, some(channel))
  sources = if is_noise { players.noise(seed) } else { players.performance(seed, true) }
  microseconds = [1, 7, 20, 1013, 10_000_019][Int(seed % 5)]
  due = messages_in(helpers.merged(sources.map(text => text[..]), onto))

  texts = sources.map(text => stretched(text, microseconds))
  retimed = sources_of(texts.map(text => text[..]))
  merged = merge(retimed, :midi_file, onto)
  played = host.play(merged.stream)
  expect played.map(each => each.bytes) == due.map(each => each.1)
  for at, (time, _) in due { expect 0 <= played[at].tick * 20 - time * microseconds < 20 }
  expect merged.list == merge(retimed, :timed, onto).list
}
