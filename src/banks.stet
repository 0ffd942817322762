// Keeps a program change in the bank that its own source selected, on one channel.
//
// Bank selects are passed on as they arrive, because many controllers use their numbers for plain
// sliders and buttons.
import ./midi { Control, Data }
import ./receiver { BankSelect, hear_bank, hear_banks, is_bank_select }

const select_msb: Data = 0
const select_lsb: Data = 32

// What one source has selected.
pub type Bank { msb: Data = 0, lsb: Data = 0, is_msb_last: Bool = false }

pub fn Bank.new() -> Bank {
  claim every clears_lsb: Bool { alone(result, clears_lsb) == BankSelect { clears_lsb } }

  Bank {}
}

pub fn selects_bank(control: Control) -> Bool {
  control.number == select_msb or control.number == select_lsb
}

pub fn Bank.follow(edit self, control: Control) {
  claim every clears_lsb: Bool {
    alone(self, clears_lsb) == hear_bank(alone(old self, clears_lsb), control)
  }

  if control.number == select_msb {
    self = Bank { ..self, msb: control.value, is_msb_last: true }
  } else if control.number == select_lsb {
    self = Bank { ..self, lsb: control.value, is_msb_last: false }
  }
}

// Some receivers clear the LSB at each MSB, and others keep it. This is what the first kind holds.
fn Bank.cleared_lsb(self) -> Data {
  if @is_msb_last { 0 } else { @lsb }
}

// What is known of half of the receiver's bank. It holds `after_sysex`'s value unless a SysEx from
// `sender` has reset it.
type Half = known(Data) | after_sysex(value: Data, sender: Size) | unknown

// A source trusts its own SysEx, since sending its bank again would undo a reset that it meant.
fn Half.value_for(self, source: Size) -> Data? {
  match self {
    :known(value) => value
    :after_sysex(value, sender) if sender == source => value
    :after_sysex(_, _) | :unknown => none
  }
}

fn Half.doubt(edit self) {
  if self is not :known(0) { self = :unknown }
}

fn Half.follow_sysex(edit self, sender: Size) {
  if self is :known(0) { return }
  self = if @value_for(sender) is some(value) { :after_sysex(value, sender) } else { :unknown }
}

// What the merged stream's receiver is known to hold.
pub type Output { msb: Half = :known(0), lsb: Half = :known(0), cleared_lsb: Half = :known(0) }

pub fn Output.new() -> Output {
  claim every player: Size {
    every clears_lsb: Bool { is_true_of(result, player, BankSelect { clears_lsb }) }
  }

  Output {}
}

// Call this after sending a System Reset, which some receivers ignore.
pub fn Output.doubt(edit self) {
  claim every player: Size {
    every real: BankSelect {
      if is_true_of(old self, player, real) {
        is_true_of(self, player, real)
          and is_true_of(self, player, BankSelect { clears_lsb: real.clears_lsb })
      }
    }
  }

  @msb.doubt()
  @lsb.doubt()
  @cleared_lsb.doubt()
}

// Call this after sending a SysEx, which may reset the bank.
pub fn Output.follow_sysex(edit self, sender: Size) {
  claim every player: Size {
    every real: BankSelect {
      if is_true_of(old self, player, real) {
        is_true_of(self, player, real)
          and (player == sender
            or is_true_of(self, player, BankSelect { clears_lsb: real.clears_lsb }))
      }
    }
  }

  @msb.follow_sysex(sender)
  @lsb.follow_sysex(sender)
  @cleared_lsb.follow_sysex(sender)
}

// Notes a control change that is going out.
pub fn Output.follow(edit self, control: Control) {
  claim every player: Size {
    every real: BankSelect {
      if is_true_of(old self, player, real) { is_true_of(self, player, hear_bank(real, control)) }
    }
  }

  if control.number == select_msb {
    self = Output { ..self, msb: :known(control.value), cleared_lsb: :known(0) }
  } else if control.number == select_lsb {
    self = Output { ..self, lsb: :known(control.value), cleared_lsb: :known(control.value) }
  }
}

// Returns what to send ahead of a program change from `source`, whose bank is `own`.
pub fn Output.restore(edit self, source: Size, own: Bank) -> List<Control> {
  // Either kind of receiver then has the bank that it would have if it heard only this source.
  claim every real: BankSelect {
    if is_true_of(old self, source, real) {
      hear_banks(real, result) == alone(own, real.clears_lsb)
        and is_true_of(self, source, hear_banks(real, result))
    }
  }

  claim every sent in result { is_bank_select(sent) }

  // A bank that both kinds are known to have isn't sent again.
  claim if (old @msb).value_for(source) == own.msb
      and (old @lsb).value_for(source) == own.lsb
      and (old @cleared_lsb).value_for(source) is some(cleared)
      and cleared == alone(own, true).lsb {
    result.is_empty()
  }

  is_in_force = @msb.value_for(source) == own.msb
    and @lsb.value_for(source) == own.lsb
    and @cleared_lsb.value_for(source) == own.cleared_lsb()
  if is_in_force { return [] }

  self = Output {
    msb: :known(own.msb),
    lsb: :known(own.lsb),
    cleared_lsb: :known(own.cleared_lsb()),
  }

  msb = Control { number: select_msb, value: own.msb }
  lsb = Control { number: select_lsb, value: own.lsb }

  // The usual order would bring back an LSB that the source's own MSB has cleared.
  if own.cleared_lsb() == own.lsb { [msb, lsb] } else { [lsb, msb] }
}

// The bank that this source would have, if it had a receiver to itself.
pub spec fn alone(own: Bank, clears_lsb: Bool) -> BankSelect {
  BankSelect {
    clears_lsb,
    msb: own.msb,
    lsb: if clears_lsb and own.is_msb_last { 0 } else { own.lsb },
  }
}

// Whether the receiver holds all that the source `player` would rely on.
pub spec fn is_true_of(output: Output, player: Size, real: BankSelect) -> Bool {
  lsb = if real.clears_lsb { output.cleared_lsb } else { output.lsb }
  (if output.msb.value_for(player) is some(known) { real.msb == known } else { true })
    and (if lsb.value_for(player) is some(known) { real.lsb == known } else { true })
}
