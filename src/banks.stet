// Keeps a program change in the bank that its own source selected, on one channel.
//
// Bank selects are passed on as they arrive, because many controllers use their numbers for plain
// sliders and buttons.
import ./midi { Control, Data }

const select_msb: Data = 0
const select_lsb: Data = 32

// What one source has selected.
pub type Bank { msb: Data = 0, lsb: Data = 0, is_msb_last: Bool = false }

pub fn Bank.new() -> Bank { Bank {} }

// Some receivers clear the LSB at each MSB, and others keep it. This is what the first kind holds.
fn Bank.cleared_lsb(self) -> Data {
  if @is_msb_last { 0 } else { @lsb }
}

// What the merged stream's receiver is known to hold. A field is none if that isn't known.
pub type Output { msb: Data? = 0, lsb: Data? = 0, cleared_lsb: Data? = 0 }

pub fn Output.new() -> Output { Output {} }

// Call this after sending a System Reset, which some receivers ignore.
pub fn Output.doubt(edit self) {
  if @msb != 0 { @msb = none }
  if @lsb != 0 { @lsb = none }
  if @cleared_lsb != 0 { @cleared_lsb = none }
}

// Notes a control change that is going out, from the source whose bank is `own`.
pub fn Output.follow(edit self, edit own: Bank, control: Control) {
  if control.number == select_msb {
    own = Bank { ..own, msb: control.value, is_msb_last: true }
    self = Output { ..self, msb: control.value, cleared_lsb: 0 }
  } else if control.number == select_lsb {
    own = Bank { ..own, lsb: control.value, is_msb_last: false }
    self = Output { ..self, lsb: control.value, cleared_lsb: control.value }
  }
}

// Returns what to send ahead of a program change from the source whose bank is `own`.
pub fn Output.restore(edit self, own: Bank) -> List<Control> {
  wanted = Output { msb: own.msb, lsb: own.lsb, cleared_lsb: own.cleared_lsb() }
  if self == wanted { return [] }
  self = wanted
  msb = Control { number: select_msb, value: own.msb }
  lsb = Control { number: select_lsb, value: own.lsb }

  // The usual order would bring back an LSB that the source's own MSB has cleared.
  if own.cleared_lsb() == own.lsb { [msb, lsb] } else { [lsb, msb] }
}
