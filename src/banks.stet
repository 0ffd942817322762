// Keeps a program change in the bank that its own source selected, on one channel.
//
// Bank selects are passed on as they arrive, because many controllers use their numbers for plain
// sliders and buttons.
import ./midi { Control, Data }
import ./receiver { BankSelect, hear_bank, hear_banks, is_bank_select }

const select_msb: Data = 0
const select_lsb: Data = 32

// What one source has selected.
pub type Bank { msb: Data = 0, lsb: Data = 0, is_msb_last: Bool = false }

pub fn Bank.new() -> Bank {
  claim every clears_lsb: Bool { alone(result, clears_lsb) == BankSelect { clears_lsb } }

  Bank {}
}

// Some receivers clear the LSB at each MSB, and others keep it. This is what the first kind holds.
fn Bank.cleared_lsb(self) -> Data {
  if @is_msb_last { 0 } else { @lsb }
}

// What the merged stream's receiver is known to hold. A field is none if that isn't known.
pub type Output { msb: Data? = 0, lsb: Data? = 0, cleared_lsb: Data? = 0 }

pub fn Output.new() -> Output {
  claim every clears_lsb: Bool { is_true_of(result, BankSelect { clears_lsb }) }

  Output {}
}

// Call this after sending a System Reset, which some receivers ignore.
pub fn Output.doubt(edit self) {
  claim every real: BankSelect {
    if is_true_of(old self, real) {
      is_true_of(self, real) and is_true_of(self, BankSelect { clears_lsb: real.clears_lsb })
    }
  }

  if @msb != 0 { @msb = none }
  if @lsb != 0 { @lsb = none }
  if @cleared_lsb != 0 { @cleared_lsb = none }
}

// Notes a control change that is going out, from the source whose bank is `own`.
pub fn Output.follow(edit self, edit own: Bank, control: Control) {
  // `own` follows a receiver that hears only this source, and `self` stays true of the real one.
  claim every clears_lsb: Bool {
    alone(own, clears_lsb) == hear_bank(alone(old own, clears_lsb), control)
  }

  claim every real: BankSelect {
    if is_true_of(old self, real) { is_true_of(self, hear_bank(real, control)) }
  }

  if control.number == select_msb {
    own = Bank { ..own, msb: control.value, is_msb_last: true }
    self = Output { ..self, msb: control.value, cleared_lsb: 0 }
  } else if control.number == select_lsb {
    own = Bank { ..own, lsb: control.value, is_msb_last: false }
    self = Output { ..self, lsb: control.value, cleared_lsb: control.value }
  }
}

// Returns what to send ahead of a program change from the source whose bank is `own`.
pub fn Output.restore(edit self, own: Bank) -> List<Control> {
  // Either kind of receiver then has the bank that it would have if it heard only this source.
  claim every real: BankSelect {
    if is_true_of(old self, real) {
      hear_banks(real, result) == alone(own, real.clears_lsb)
        and is_true_of(self, hear_banks(real, result))
    }
  }

  claim every sent in result { is_bank_select(sent) }

  // A bank that both kinds are known to have isn't sent again.
  claim if old @msb == own.msb
      and old @lsb == own.lsb
      and old @cleared_lsb is some(cleared)
      and cleared == alone(own, true).lsb {
    result.is_empty()
  }

  wanted = Output { msb: own.msb, lsb: own.lsb, cleared_lsb: own.cleared_lsb() }
  if self == wanted { return [] }
  self = wanted
  msb = Control { number: select_msb, value: own.msb }
  lsb = Control { number: select_lsb, value: own.lsb }

  // The usual order would bring back an LSB that the source's own MSB has cleared.
  if own.cleared_lsb() == own.lsb { [msb, lsb] } else { [lsb, msb] }
}

// The bank that this source would have, if it had a receiver to itself.
pub spec fn alone(own: Bank, clears_lsb: Bool) -> BankSelect {
  BankSelect {
    clears_lsb,
    msb: own.msb,
    lsb: if clears_lsb and own.is_msb_last { 0 } else { own.lsb },
  }
}

pub spec fn is_true_of(output: Output, real: BankSelect) -> Bool {
  lsb = if real.clears_lsb { output.cleared_lsb } else { output.lsb }
  (if output.msb is some(known) { real.msb == known } else { true })
    and (if lsb is some(known) { real.lsb == known } else { true })
}
