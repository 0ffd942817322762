// A model of a MIDI receiver, for claims. It's written from the MIDI standard, and
// shares nothing with the code that it judges.
import ./midi { Control, Event }

// `coarse` is the data entry MSB that an LSB would complete. MIDI recommends that Reset All
// Controllers deselects the parameter, but not every receiver does that.
//
// A receiver may also keep a coarse value for each parameter. `kept` is the last that reached the
// parameter `watched`, unless that was stepped since. Claims hold whichever parameter is watched.
pub spec data Receiver {
  obeys_reset: Bool,
  is_nrpn: Bool = false,
  rpn_msb: Int = 127,
  rpn_lsb: Int = 127,
  nrpn_msb: Int = 127,
  nrpn_lsb: Int = 127,
  coarse: Int? = none,
  watched: Target = Target {},
  kept: Int? = none,
}

// The default is RPN null, which is no parameter.
pub spec data Target { is_nrpn: Bool = false, msb: Int = 127, lsb: Int = 127 }

// The parameter that a value would reach.
pub spec fn target(receiver: Receiver) -> Target {
  if receiver.is_nrpn {
    Target { is_nrpn: true, msb: receiver.nrpn_msb, lsb: receiver.nrpn_lsb }
  } else {
    Target { is_nrpn: false, msb: receiver.rpn_msb, lsb: receiver.rpn_lsb }
  }
}

pub spec fn is_value(control: Control) -> Bool { control.number is 6 | 38 | 96 | 97 }
pub spec fn is_selection(control: Control) -> Bool { 98 <= control.number <= 101 }

pub spec fn deselected(before: Receiver) -> Receiver {
  Receiver { obeys_reset: before.obeys_reset, watched: before.watched, kept: before.kept }
}

pub spec fn hear(before: Receiver, control: Control) -> Receiver {
  value = Int(control.value)
  is_watched = target(before) == before.watched and before.watched != Target {}
  match control.number {
    6 if is_watched => Receiver { ..before, coarse: value, kept: value }
    6 => Receiver { ..before, coarse: value }
    96 | 97 if is_watched => Receiver { ..before, coarse: none, kept: none }
    96 | 97 => Receiver { ..before, coarse: none }
    98 => Receiver { ..before, is_nrpn: true, nrpn_lsb: value, coarse: none }
    99 => Receiver { ..before, is_nrpn: true, nrpn_msb: value, coarse: none }
    100 => Receiver { ..before, is_nrpn: false, rpn_lsb: value, coarse: none }
    101 => Receiver { ..before, is_nrpn: false, rpn_msb: value, coarse: none }
    121 if before.obeys_reset => deselected(before)
    else => before
  }
}

// A receiver may forget its coarse value at any selection. But a source that repeats its selection
// still means its fine value to complete the coarse one that it gave.
pub spec fn hear_as_meant(before: Receiver, control: Control) -> Receiver {
  after = hear(before, control)
  if is_selection(control) and target(after) == target(before) { before } else { after }
}

pub spec fn hear_all(before: Receiver, controls: [Control]) -> Receiver {
  last = controls.last() else return before
  hear(hear_all(before, controls[..controls.size - 1]), last)
}

// The bank that a program change would choose from. MIDI lets an MSB clear the LSB, but not every
// receiver does that.
pub spec data BankSelect { clears_lsb: Bool, msb: Int = 0, lsb: Int = 0 }

pub spec fn is_bank_select(control: Control) -> Bool { control.number is 0 | 32 }

pub spec fn hear_bank(before: BankSelect, control: Control) -> BankSelect {
  value = Int(control.value)
  match control.number {
    0 if before.clears_lsb => BankSelect { ..before, msb: value, lsb: 0 }
    0 => BankSelect { ..before, msb: value }
    32 => BankSelect { ..before, lsb: value }
    else => before
  }
}

pub spec fn hear_banks(before: BankSelect, controls: [Control]) -> BankSelect {
  claim result == before or any each in controls { is_bank_select(each) }

  last = controls.last() else return before
  hear_bank(hear_banks(before, controls[..controls.size - 1]), last)
}

// Where receivers differ. `heeds` says, for each System Reset or SysEx in turn, whether the
// receiver takes it as a reset. A SysEx resets the bank if its turn is one of `bank_resets`.
pub spec data Habits {
  obeys_reset: Bool,
  clears_lsb: Bool,
  heeds: List<Bool>,
  bank_resets: List<Int> = [],
  watched: Target,
}

// As much of a receiver's habits as it takes to say what a source means.
pub spec data View { clears_lsb: Bool = false, watched: Target = Target {} }

pub spec fn Habits.view(self) -> View { View { clears_lsb: @clears_lsb, watched: @watched } }

// One channel of a receiver that hears whole streams, with the resets that it has yet to heed.
pub spec data State { parameters: Receiver, bank: BankSelect, heeds: List<Bool> = [] }

pub spec fn State.view(self) -> View {
  View { clears_lsb: @bank.clears_lsb, watched: @parameters.watched }
}

pub spec fn power_up(habits: Habits) -> State {
  State {
    parameters: Receiver { obeys_reset: habits.obeys_reset, watched: habits.watched },
    bank: BankSelect { clears_lsb: habits.clears_lsb },
    heeds: habits.heeds,
  }
}

pub spec fn control_on(channel: Int, event: Event) -> Control? {
  if event is :message(message) and message.status == 0xB0 + channel {
    Control { number: message.first, value: message.second }
  } else {
    none
  }
}

pub spec fn is_program_on(channel: Int, event: Event) -> Bool {
  event is :message(message) and message.status == 0xC0 + channel
}

pub spec fn hear_event(before: State, channel: Int, event: Event) -> State {
  if control_on(channel, event) is some(control) {
    return State {
      ..before,
      parameters: hear(before.parameters, control),
      bank: hear_bank(before.bank, control),
    }
  }

  if event is not :real_time(0xFF) | :sysex_end or before.heeds.size == 0 { return before }
  heeds = before.heeds[1..]
  if not before.heeds[0] { return State { ..before, heeds } }
  State {
    parameters: deselected(before.parameters),
    bank: if event is :sysex_end {
      before.bank
    } else {
      BankSelect { clears_lsb: before.bank.clears_lsb }
    },
    heeds,
  }
}

pub spec fn hear_events(before: State, channel: Int, events: [Event]) -> State {
  claim result.view() == before.view()

  last = events.last() else return before
  hear_event(hear_events(before, channel, events[..events.size - 1]), channel, last)
}

pub spec fn with_bank_reset(state: State) -> State {
  State { ..state, bank: BankSelect { clears_lsb: state.bank.clears_lsb } }
}

// What went out in one source's turn.
pub spec data Sent { source: Int, events: List<Event> }

// What a channel holds after the merged stream, if no SysEx of `player`'s own has reset the bank.
pub spec fn real(habits: Habits, channel: Int, player: Int, stream: [Sent]) -> State {
  claim result.view() == habits.view()

  last = stream.last() else return power_up(habits)
  turn = stream.size - 1
  after = hear_events(real(habits, channel, player, stream[..turn]), channel, last.events)
  may_reset = last.source != player and last.events.last() is some(:sysex_end)
  if may_reset and habits.bank_resets.has(turn) { with_bank_reset(after) } else { after }
}

// What a source means a channel to hold: it has the receiver to itself, its resets are obeyed, and
// its SysExes change nothing.
pub spec fn meant(view: View, channel: Int, played: [Event]) -> State {
  last = played.last() else return at_rest(view)
  hear_meant(meant(view, channel, played[..played.size - 1]), channel, last)
}

pub spec fn hear_meant(before: State, channel: Int, event: Event) -> State {
  if event is :real_time(0xFF) {
    at_rest(before.view())
  } else if control_on(channel, event) is some(control) {
    State {
      parameters: hear_as_meant(before.parameters, control),
      bank: hear_bank(before.bank, control),
    }
  } else {
    before
  }
}

pub spec fn at_rest(view: View) -> State {
  power_up(Habits {
    obeys_reset: true,
    clears_lsb: view.clears_lsb,
    heeds: [],
    watched: view.watched,
  })
}
