// The readable list of what the merged stream does, with a row for each note and change.
import printf
import ./merger { Turn }
import ./midi { Control, Data, Event, Message, RealTime }
import ./parameters { Parameter }
import ./source { Source }
import ./stream_text { Milliseconds, time_text }

// Only one SysEx goes out at a time, so one start and one size are enough.
pub type Listing {
  pub readonly text: Text = "",
  names: List<Text>,
  name_width: Size,
  sysex_start: Milliseconds = 0,
  sysex_data_size: Size = 0,
}

pub fn Listing.new(sources: [Source]) -> Listing {
  names = sources.map(each => printf.replace_control_chars(each.name))
  heading = "source"
  var name_width = heading.size
  for name in names { name_width = max(name_width, name.char_count()) }
  var listing = Listing { names, name_width }
  listing.add_row("time (ms)", heading, "ch", "event")
  listing
}

pub fn Listing.add(edit self, turn: Turn) {
  description = match turn.arrival.event {
    :message(message) => describe_message(message, turn)
    :real_time(byte) => describe_real_time(byte)
    :sysex_start => {
      @sysex_start = turn.time
      @sysex_data_size = 0
      none
    }
    :sysex_data(_) => {
      @sysex_data_size += 1
      none
    }
    :sysex_end => "SysEx of {@sysex_data_size + 2} bytes, begun at {time_text(@sysex_start)} ms"
  }

  event = description else return
  name = @names[turn.arrival.source]
  @add_row(turn.time.text(), name, channel_text(turn), event + remarks(turn))
}

fn Listing.add_row(edit self, time: Str, source: Str, channel: Str, event: Str) {
  @text.add(
    "{time.pad_start(12)}  {source.pad_end(@name_width)}  {channel.pad_start(2)}  {event}\n"
  )
}

fn channel_text(turn: Turn) -> Text {
  if turn.arrival.event is :message(message) and midi.can_run(message.status) {
    "{message.moved_to(turn.onto).channel() + 1}"
  } else {
    ""
  }
}

// Says what the merger did for the event, beyond passing it on.
fn remarks(turn: Turn) -> Text {
  var said = List<Text>()
  if turn.time > turn.arrival.time {
    said.push("waited {time_text(turn.time - turn.arrival.time)} ms")
  }

  if turn.added.selection { said.push("selection sent") }
  if turn.added.coarse is not none { said.push("coarse value resent") }
  if turn.added.bank { said.push("bank resent") }
  if said.is_empty() { "" } else { "  [{said.join(", ")}]" }
}

// Clocks and active sensing are left out, since they would bury everything else.
table describe_real_time(byte: RealTime) -> Text? {
  0xFA => "start"
  0xFB => "continue"
  0xFC => "stop"
  0xFF => "system reset"
  else => none
}

fn describe_message(message: Message, turn: Turn) -> Text? {
  first = message.first
  second = message.second
  match message.status {
    0x80..=0x8F => "note off {key_text(first)}, velocity {second}"
    0x90..=0x9F if second == 0 => "note off {key_text(first)}"
    0x90..=0x9F => "note on {key_text(first)}, velocity {second}"
    0xA0..=0xAF => "key pressure {key_text(first)} = {second}"
    0xB0..=0xBF => describe_control(Control { number: first, value: second }, turn)
    0xC0..=0xCF => "program {first}"
    0xD0..=0xDF => "channel pressure {first}"
    0xE0..=0xEF => "pitch bend {fourteen_bits(second, first) - 8192}"
    0xF2 => "song position {fourteen_bits(second, first)}"
    0xF3 => "song select {first}"
    0xF6 => "tune request"
    else => none  // Time code is as frequent as the clock.
  }
}

// A selection has no row of its own, since each value's row names its parameter.
fn describe_control(control: Control, turn: Turn) -> Text? {
  setting = turn.setting else panic("a control change's turn has a setting")
  plain = "controller {control.number} = {control.value}"
  match parameters.role(control.number) {
    :select_msb(_) | :select_lsb(_) => none
    :reset => "reset all controllers"
    :unrelated => plain
    :change(_) if setting.parameter == parameters.no_parameter =>
      "{plain}, with no parameter selected"
    :change(change) => parameter_text(setting.parameter) + match change {
      :coarse => " coarse {control.value}"
      :fine => if (setting.coarse else turn.added.coarse) is some(coarse) {
        " fine {control.value}, making {fourteen_bits(coarse, control.value)}"
      } else {
        " fine {control.value}"
      }
      :increment => " increment"
      :decrement => " decrement"
    }
  }
}

const rpn_names: List<Text> = [
  "pitch bend range",
  "fine tuning",
  "coarse tuning",
  "tuning program",
  "tuning bank",
  "modulation depth range",
  "MPE configuration",
]

fn parameter_text(parameter: Parameter) -> Text {
  number = parameter.number
  if parameter.kind is :nrpn { return "NRPN {number.msb}/{number.lsb}" }
  if number.msb == 0 and rpn_names.get(number.lsb) is some(name) {
    return "RPN 0/{number.lsb} ({name})"
  }

  "RPN {number.msb}/{number.lsb}"
}

const pitch_names: List<Text> = ["C", "C#", "D", "D#", "E", "F", "F#", "G", "G#", "A", "A#", "B"]

// Middle C, key 60, is C4.
fn key_text(key: Data) -> Text { "{pitch_names[key % 12]}{Int(key) / 12 - 1} ({key})" }

fn fourteen_bits(msb: Data, lsb: Data) -> Int { Int(msb) * 128 + lsb }
