// Random performances, as the text of one to four sources.
import random { Rng }
import ./helpers { pick }

type Kind =
  | selection
  | value
  | reset_controllers
  | bank
  | program
  | voice
  | cue
  | common
  | system_reset
  | sysex

// A performance draws on only a few of each, so that its sources keep colliding, and so that what
// is rare in one performance is common in another.
data Style { kinds: List<Kind>, channels: List<Int>, values: List<Int> }

fn random_style(edit rng: Rng, has_sysex: Bool) -> Style {
  var kinds: List<Kind> = [:voice]
  for kind in Kind.all {
    weight = if kind is :sysex {
      if has_sysex { 1 + rng.below(2) } else { 0 }
    } else {
      pick(edit rng, [0, 1, 1, 6])
    }

    kinds.grow_by(weight, kind)
  }

  Style {
    kinds,
    channels: List.filled_by(pick(edit rng, [1, 2, 2, 3, 16]), _ => rng.below(16)),
    values: [0] + List.filled_by(pick(edit rng, [1, 2, 20]), _ => rng.below(128)),
  }
}

fn random_message(edit rng: Rng, style: Style) -> List<Int> {
  channel = pick(edit rng, style.channels)
  first = pick(edit rng, style.values)
  value = pick(edit rng, style.values)
  match style.kinds[rng.below(style.kinds.size)] {
    :selection => [0xB0 + channel, 98 + rng.below(4), pick(edit rng, [0, 1, 127])]
    :value => [0xB0 + channel, pick(edit rng, [6, 6, 38, 38, 96, 97]), value]
    :reset_controllers => [0xB0 + channel, 121, value]
    :bank => [0xB0 + channel, pick(edit rng, [0, 32]), value]
    :program => [0xC0 + channel, value]
    :voice => match pick(edit rng, [0x80, 0x90, 0x90, 0xA0, 0xB0, 0xD0, 0xE0]) {
      0xB0 => [0xB0 + channel, rng.below(128), value]
      0xD0 => [0xD0 + channel, value]
      status => [status + channel, first, value]
    }
    :cue => if rng.below(2) == 0 { [0xF2, first, value] } else { [0xF3, value] }
    :common => if rng.below(2) == 0 { [0xF1, value] } else { [0xF6] }
    :system_reset => [0xFF]
    :sysex => {
      unended: List<Int> = [0xF0] + List.filled_by(rng.below(21), _ => rng.below(128))
      if rng.below(4) == 0 { unended } else { unended + [0xF7] }
    }
  }
}

// Half of the values come with a whole selection of one of two parameters, and some of those with a
// deselection, so that the sources keep coming back to each other's parameters.
fn random_phrase(edit rng: Rng, style: Style) -> List<List<Int>> {
  message = random_message(edit rng, style)
  if message is not [0xB0..=0xBF, 6 | 38 | 96 | 97, _] or rng.below(2) == 0 { return [message] }
  status = message[0]
  change: List<List<Int>> = [[status, 99, 1], [status, 98, rng.below(2)], message]
  if rng.below(2) == 0 { change } else { change + [[status, 101, 127], [status, 100, 127]] }
}

// Makes a stream with omitted statuses, and with pauses and real-time bytes between any two bytes.
fn play(edit rng: Rng, style: Style) -> Text {
  var text = "", time = 0, running = 0
  phrases = List.filled_by(80, _ => random_phrase(edit rng, style))
  for message in phrases.flat_map(phrase => phrase) {
    omitted = if message[0] == running and rng.below(4) > 0 { 1 } else { 0 }
    running = if message[0] < 0xF0 { message[0] } else { 0 }
    for at, byte in message[omitted..] {
      time += rng.below(3)
      if rng.below(8) == 0 { text.add("{time}: {(0xF8 + rng.below(7)).hex(2)}\n") }
      if at > 0 and style.kinds.has(:system_reset) and rng.below(60) == 0 {
        text.add("{time}: FF\n")
      }

      text.add("{time}: {byte.hex(2)}\n")
    }
  }

  text
}

pub fn performance(seed: u64, has_sysex: Bool) -> List<Text> {
  var rng = random.new(seed)
  style = random_style(edit rng, has_sysex)
  List.filled_by(pick(edit rng, [1, 2, 3, 3, 3, 4]), _ => play(edit rng, style))
}

// Bytes of every kind in no sensible order, several to a line, with many pieces of SysEx.
pub fn noise(seed: u64) -> List<Text> {
  bytes = [0xF0, 0xF0, 0xF7, 0x00, 0x01, 0x7F, 0xF8, 0xFA, 0xFE, 0xFF, 0x80, 0xC0, 0xF3, 0xF4, 0xF6]
  var rng = random.new(seed)
  List.filled_by(1 + rng.below(3), _ => {
    var text = "", time = 0
    for _ in 0..rng.below(20) {
      time += rng.below(3)
      line = List.filled_by(rng.below(5), _ => pick(edit rng, bytes).hex(2))
      text.add("{time}: {line.join(" ")}\n")
    }

    text
  })
}
