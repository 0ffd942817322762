// A model of one channel of a MIDI receiver, for claims. It's written from the MIDI standard, and
// shares nothing with the code that it judges.
import ./midi { Control }

// `coarse` is the data entry MSB that an LSB would complete. MIDI recommends that Reset All
// Controllers deselects the parameter, but not every receiver does that.
pub spec data Receiver {
  obeys_reset: Bool,
  is_nrpn: Bool = false,
  rpn_msb: Int = 127,
  rpn_lsb: Int = 127,
  nrpn_msb: Int = 127,
  nrpn_lsb: Int = 127,
  coarse: Int? = none,
}

pub spec data Target { is_nrpn: Bool, msb: Int, lsb: Int }

// The parameter that a value would reach.
pub spec fn target(receiver: Receiver) -> Target {
  if receiver.is_nrpn {
    Target { is_nrpn: true, msb: receiver.nrpn_msb, lsb: receiver.nrpn_lsb }
  } else {
    Target { is_nrpn: false, msb: receiver.rpn_msb, lsb: receiver.rpn_lsb }
  }
}

pub spec fn is_value(control: Control) -> Bool { control.number is 6 | 38 | 96 | 97 }
pub spec fn is_selection(control: Control) -> Bool { 98 <= control.number <= 101 }

pub spec fn hear(before: Receiver, control: Control) -> Receiver {
  value = Int(control.value)
  match control.number {
    6 => Receiver { ..before, coarse: value }
    96 | 97 => Receiver { ..before, coarse: none }
    98 => Receiver { ..before, is_nrpn: true, nrpn_lsb: value, coarse: none }
    99 => Receiver { ..before, is_nrpn: true, nrpn_msb: value, coarse: none }
    100 => Receiver { ..before, is_nrpn: false, rpn_lsb: value, coarse: none }
    101 => Receiver { ..before, is_nrpn: false, rpn_msb: value, coarse: none }
    121 if before.obeys_reset => Receiver { obeys_reset: true }
    else => before
  }
}

pub spec fn hear_all(before: Receiver, controls: [Control]) -> Receiver {
  last = controls.last() else return before
  hear(hear_all(before, controls[..controls.size - 1]), last)
}

// The bank that a program change would choose from. MIDI lets an MSB clear the LSB, but not every
// receiver does that.
pub spec data BankSelect { clears_lsb: Bool, msb: Int = 0, lsb: Int = 0 }

pub spec fn is_bank_select(control: Control) -> Bool { control.number is 0 | 32 }

pub spec fn hear_bank(before: BankSelect, control: Control) -> BankSelect {
  value = Int(control.value)
  match control.number {
    0 if before.clears_lsb => BankSelect { ..before, msb: value, lsb: 0 }
    0 => BankSelect { ..before, msb: value }
    32 => BankSelect { ..before, lsb: value }
    else => before
  }
}

pub spec fn hear_banks(before: BankSelect, controls: [Control]) -> BankSelect {
  last = controls.last() else return before
  hear_bank(hear_banks(before, controls[..controls.size - 1]), last)
}
