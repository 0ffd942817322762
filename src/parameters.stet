// Keeps RPN and NRPN values with the parameter that their own source selected, on one channel.
//
// A source's selection isn't passed on as it arrives. It's remembered, and sent whole just ahead of
// a value that needs it. So halves of two selections never mix, and a repeated one costs nothing.
import ./midi { Control, Data }

pub type Kind = rpn | nrpn
pub data Number { msb: Data = 127, lsb: Data = 127 }
pub data Parameter { kind: Kind, number: Number }

// MIDI's "RPN null", which a receiver has at power-up.
pub const no_parameter = Parameter { kind: :rpn, number: Number {} }

pub type Change = coarse | fine | increment | decrement

pub type Role = select_msb(Kind) | select_lsb(Kind) | change(Change) | reset | unrelated

pub table role(controller: Data) -> Role {
  6    => :change(:coarse)
  38   => :change(:fine)
  96   => :change(:increment)
  97   => :change(:decrement)
  98   => :select_lsb(:nrpn)
  99   => :select_msb(:nrpn)
  100  => :select_lsb(:rpn)
  101  => :select_msb(:rpn)
  121  => :reset
  else => :unrelated
}

// What one source has selected. `coarse` is the value that its next fine value would complete.
pub type Selection {
  kind: Kind = :rpn,
  rpn: Number = Number {},
  nrpn: Number = Number {},
  coarse: Data? = none,
}

pub fn Selection.new() -> Selection { Selection {} }

pub fn Selection.parameter(self) -> Parameter {
  Parameter { kind: @kind, number: if @kind is :rpn { @rpn } else { @nrpn } }
}

fn Selection.follow(edit self, control: Control) {
  match role(control.number) {
    :select_msb(kind) => @select(kind).msb = control.value
    :select_lsb(kind) => @select(kind).lsb = control.value
    :change(change) => @coarse = coarse_after(@coarse, change, control.value)
    :reset => self = Selection {}
    :unrelated => {}
  }
}

fn Selection.select(edit self, kind: Kind) -> edit Number {
  @kind = kind
  @coarse = none
  if kind is :rpn { @rpn } else { @nrpn }
}

// After a step up or down, sending the coarse value again would undo the step.
fn coarse_after(coarse: Data?, change: Change, value: Data) -> Data? {
  match change {
    :coarse => value
    :fine => coarse
    :increment | :decrement => none
  }
}

// What the merged stream's receiver is known to hold. A field is none if that isn't known.
pub type Output { parameter: Parameter? = no_parameter, coarse: Data? = none }

pub fn Output.new() -> Output { Output {} }

// Call this after sending anything that some receivers take as a reset, and others ignore.
pub fn Output.doubt(edit self) {
  if @parameter != no_parameter { @parameter = none }
  @coarse = none
}

// Returns what to send for a control change from the source whose selection is `own`.
pub fn Output.forward(edit self, edit own: Selection, control: Control) -> List<Control> {
  own.follow(control)
  var sent = List<Control>()
  match role(control.number) {
    :select_msb(_) | :select_lsb(_) => {
      // No value follows a deselection, so it can't wait for one.
      if own.parameter() == no_parameter { @select(no_parameter, edit sent) }
      return sent
    }
    :change(change) => {
      @select(own.parameter(), edit sent)
      if change is :fine and own.coarse is some(value) and @coarse != value {
        sent.push(Control { number: 6, value })
        @coarse = value
      }

      @coarse = coarse_after(@coarse, change, control.value)
    }
    :reset => @doubt()
    :unrelated => {}
  }

  sent.push(control)
  sent
}

// Both halves are sent even if one is unchanged, since some receivers need the pair.
fn Output.select(edit self, parameter: Parameter, edit sent: List<Control>) {
  if @parameter == parameter { return }
  sent.push(Control {
    number: if parameter.kind is :rpn { 101 } else { 99 },
    value: parameter.number.msb,
  })

  sent.push(Control {
    number: if parameter.kind is :rpn { 100 } else { 98 },
    value: parameter.number.lsb,
  })

  self = Output { parameter }
}
