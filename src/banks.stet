// Keeps a program change in the bank that its own source selected, on one channel.
//
// Bank selects are passed on as they arrive, because many controllers use their numbers for plain
// sliders and buttons.
import ./midi { Control, Data }

const select_msb: Data = 0
const select_lsb: Data = 32

// What one source has selected.
pub data Bank { msb: Data = 0, lsb: Data = 0 }

// What the merged stream's receiver is known to hold. A field is none if that isn't known.
pub type Output { msb: Data? = 0, lsb: Data? = 0 }

pub fn Output.new() -> Output { Output {} }

// Call this after sending a System Reset, which some receivers ignore.
pub fn Output.doubt(edit self) {
  if @msb != 0 or @lsb != 0 { self = Output { msb: none, lsb: none } }
}

// Notes a control change that is going out, from the source whose bank is `own`.
pub fn Output.follow(edit self, edit own: Bank, control: Control) {
  if control.number == select_msb {
    own.msb = control.value
    @msb = control.value

    // Some receivers clear the LSB now, so another source can't count on the one that it left.
    if @lsb != own.lsb { @lsb = none }
  } else if control.number == select_lsb {
    own.lsb = control.value
    @lsb = control.value
  }
}

// Returns what to send ahead of a program change from the source whose bank is `own`.
pub fn Output.restore(edit self, own: Bank) -> List<Control> {
  if @msb == own.msb and @lsb == own.lsb { return [] }
  self = Output { msb: own.msb, lsb: own.lsb }
  [Control { number: select_msb, value: own.msb }, Control { number: select_lsb, value: own.lsb }]
}
