// A strict receiver, written from the MIDI standard with none of the program's code.
import ./timed_lines

// Where receivers differ. `obeys_resets` is about Reset All Controllers and System Reset.
// `keeps_coarse` is about a selection of the parameter that was selected already.
pub data Habits {
  clears_lsb: Bool,
  obeys_resets: Bool = true,
  deselects_at_sysex: Bool = false,
  keeps_coarse: Bool = true,
}

pub fn Habits.all() -> List<Habits> {
  List.filled_by(16, n => Habits {
    clears_lsb: n % 2 == 1,
    obeys_resets: n / 2 % 2 == 1,
    deselects_at_sysex: n / 4 % 2 == 1,
    keeps_coarse: n / 8 == 1,
  })
}

pub data Parameter { is_nrpn: Bool = false, msb: Int = 127, lsb: Int = 127 }

// What a channel holds that gives a message its meaning. A fine value would complete `coarse`, or
// else `kept`, on a receiver that keeps each parameter's last coarse value until it's stepped.
pub data Context {
  parameter: Parameter = Parameter {},
  coarse: Int? = none,
  kept: Int? = none,
  bank: (Int, Int) = (0, 0),
}

// A message with its status, a real-time byte, or one byte of a SysEx, and what it found in force.
// `repeats_status` says that its status byte was given though it was already running.
pub data Heard {
  time: Int,
  bytes: List<Int>,
  context: Context = Context {},
  repeats_status: Bool = false,
  deselects: Bool = false,
}

pub fn Heard.controller(self) -> Int? {
  if @bytes[0] is 0xB0..=0xBF { @bytes[1] } else { none }
}

pub fn Heard.is_selection(self) -> Bool { @controller() is some(98..=101) }
pub fn Heard.is_value(self) -> Bool { @controller() is some(6 | 38 | 96 | 97) }
pub fn Heard.is_program(self) -> Bool { @bytes[0] is 0xC0..=0xCF }

type Channel {
  context: Context = Context {},
  rpn: Parameter = Parameter {},
  nrpn: Parameter = Parameter { is_nrpn: true },
  kept: Map<Parameter, Int> = Map(),
}

fn Channel.deselect(edit self) {
  self = Channel { context: Context { bank: @context.bank }, kept: @kept }
}

fn Channel.control(edit self, habits: Habits, number: Int, value: Int) {
  match number {
    0 => @context.bank = (value, if habits.clears_lsb { 0 } else { @context.bank.1 })
    32 => @context.bank = (@context.bank.0, value)
    6 => @context.coarse = value
    96 | 97 => @context.coarse = none
    98..=101 => {
      edit selected = if number < 100 { @nrpn } else { @rpn }
      if number % 2 == 1 { selected.msb = value } else { selected.lsb = value }
      if habits.keeps_coarse and selected == @context.parameter { return }
      @context = Context { parameter: selected, bank: @context.bank }
    }
    121 => if habits.obeys_resets { @deselect() }
    else => {}
  }

  if number == 6 and @context.parameter != Parameter {} { @kept[@context.parameter] = value }
  if number is 96 | 97 { _ = @kept.swap_remove(@context.parameter) }
  @context.kept = @kept.get(@context.parameter)
}

type Receiver {
  habits: Habits,
  bank_resets: Deque<Bool>,
  channels: List<Channel> = List.filled(16, Channel {}),
  status: Int? = none,
  pending: List<Int> = [],
  is_mid_message: Bool = false,
  repeats_status: Bool = false,
  heard: List<Heard> = [],
}

// Panics unless the stream is well formed. `bank_resets` says, for each SysEx in turn, whether it
// returns every channel to bank 0.
pub fn hear(
  stream: Str,
  habits: Habits = Habits { clears_lsb: false },
  bank_resets: [Bool] = [],
) -> List<Heard> {
  var receiver = Receiver { habits, bank_resets: Deque.of(bank_resets) }, previous = 0
  for line in timed_lines.parse(stream) {
    if line.time < previous { panic("time went back") }
    previous = line.time
    for byte in line.bytes { receiver.read(line.time, byte) }
  }

  if receiver.is_mid_message { panic("the stream ends inside a message") }
  receiver.heard
}

fn Receiver.read(edit self, time: Int, byte: Int) {
  if byte >= 0xF8 {
    @heard.push(Heard { time, bytes: [byte] })
    if byte == 0xFF and @habits.obeys_resets { @channels = List.filled(16, Channel {}) }
    if byte == 0xFF and not @is_mid_message { @status = none }
  } else if byte == 0xF7 and @status == 0xF0 {
    @complete(time, byte)
    if @habits.deselects_at_sysex {
      for edit channel in @channels { channel.deselect() }
    }

    if @bank_resets.pop_front() == true {
      for edit channel in @channels { channel.context.bank = (0, 0) }
    }
  } else if byte >= 0x80 {
    if @is_mid_message { panic("a status broke into a message") }
    if byte is 0xF4 | 0xF5 | 0xF7 { panic("a status has no meaning") }
    @repeats_status = @status == byte
    @status = byte
    @is_mid_message = true
    if byte == 0xF0 { @heard.push(Heard { time, bytes: [byte] }) }
    if byte == 0xF6 { @complete(time, byte) }
  } else if @status == 0xF0 {
    @heard.push(Heard { time, bytes: [byte] })
  } else {
    status = @status else panic("data has no status")
    @pending.push(byte)
    @is_mid_message = true
    size = if status is 0xC0..=0xDF | 0xF1 | 0xF3 { 1 } else { 2 }
    if @pending.size == size { @complete(time, status) }
  }
}

fn Receiver.complete(edit self, time: Int, status: Int) {
  var heard = Heard { time, bytes: [status] + replace(edit @pending, []) }
  heard.repeats_status = replace(edit @repeats_status, false)
  @is_mid_message = false
  if status >= 0xF0 {
    @status = none
  } else {
    edit channel = @channels[status % 16]
    heard.context = channel.context
    if heard.controller() is some(number) { channel.control(@habits, number, heard.bytes[2]) }
    heard.deselects = heard.is_selection() and channel.context.parameter == Parameter {}
  }

  @heard.push(heard)
}
