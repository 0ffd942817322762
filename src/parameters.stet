// Keeps RPN and NRPN values with the parameter that their own source selected, on one channel.
//
// A source's selection isn't passed on as it arrives. It's remembered, and sent whole just ahead of
// a value that needs it. So halves of two selections never mix, and a repeated one costs nothing.
import ./midi { Control, Data }
import ./receiver { Receiver, Target, hear_all, hear_as_meant, is_selection, is_value, target }

pub type Kind = rpn | nrpn
pub data Number { msb: Data = 127, lsb: Data = 127 }
pub data Parameter { kind: Kind, number: Number }

// MIDI's "RPN null", which a receiver has at power-up.
pub const no_parameter = Parameter { kind: :rpn, number: Number {} }

pub type Change = coarse | fine | increment | decrement

pub type Role = select_msb(Kind) | select_lsb(Kind) | change(Change) | reset | unrelated

pub table role(controller: Data) -> Role {
  6    => :change(:coarse)
  38   => :change(:fine)
  96   => :change(:increment)
  97   => :change(:decrement)
  98   => :select_lsb(:nrpn)
  99   => :select_msb(:nrpn)
  100  => :select_lsb(:rpn)
  101  => :select_msb(:rpn)
  121  => :reset
  else => :unrelated
}

// What one source has selected. `coarse` is the value that its next fine value would complete.
pub type Selection {
  kind: Kind = :rpn,
  rpn: Number = Number {},
  nrpn: Number = Number {},
  pub readonly coarse: Data? = none,
}

pub fn Selection.new() -> Selection {
  claim alone(result) == Receiver { obeys_reset: true }

  Selection {}
}

pub fn Selection.parameter(self) -> Parameter {
  Parameter { kind: @kind, number: if @kind is :rpn { @rpn } else { @nrpn } }
}

fn Selection.follow(edit self, control: Control) {
  before = @parameter()
  match role(control.number) {
    :select_msb(kind) => @select(kind).msb = control.value
    :select_lsb(kind) => @select(kind).lsb = control.value
    :change(change) => @coarse = coarse_after(@coarse, change, control.value)
    :reset => self = Selection {}
    :unrelated => {}
  }

  if @parameter() != before { @coarse = none }
}

fn Selection.select(edit self, kind: Kind) -> edit Number {
  @kind = kind
  if kind is :rpn { @rpn } else { @nrpn }
}

// After a step up or down, sending the coarse value again would undo the step.
fn coarse_after(coarse: Data?, change: Change, value: Data) -> Data? {
  match change {
    :coarse => value
    :fine => coarse
    :increment | :decrement => none
  }
}

// What the merged stream's receiver is known to hold. A field is none if that isn't known.
pub type Output { parameter: Parameter? = no_parameter, coarse: Data? = none }

pub fn Output.new() -> Output {
  claim every obeys_reset: Bool { is_true_of(result, Receiver { obeys_reset }) }

  Output {}
}

// Call this after sending anything that some receivers take as a reset, and others ignore.
pub fn Output.doubt(edit self) {
  claim every real: Receiver {
    if is_true_of(old self, real) {
      is_true_of(self, real) and is_true_of(self, Receiver { obeys_reset: real.obeys_reset })
    }
  }

  if @parameter != no_parameter { @parameter = none }
  @coarse = none
}

// Returns what to send for a control change from the source whose selection is `own`.
pub fn Output.forward(edit self, edit own: Selection, control: Control) -> List<Control> {
  // `own` follows a receiver that hears only this source, and `self` stays true of the real one.
  claim alone(own) == hear_as_meant(alone(old own), control)
  claim every real: Receiver {
    if is_true_of(old self, real) { is_true_of(self, hear_all(real, result)) }
  }

  // Anything but a selection is passed on, and a value goes last.
  claim if is_value(control) { result.last() == control }
  claim if not is_value(control) and not is_selection(control) { result == [control] }
  claim if is_selection(control) {
    every sent in result { is_selection(sent) }
  }

  claim if is_value(control) {
    every sent in result { is_selection(sent) or is_value(sent) }
  }

  // Every value that is sent reaches the parameter that this source selected.
  claim every real: Receiver {
    if is_true_of(old self, real) {
      every at, sent in result {
        if is_value(sent) {
          target(hear_all(real, result[..at])) == target(alone(old own))
        }
      }
    }
  }

  // A fine value completes this source's coarse value.
  claim every real: Receiver {
    if is_true_of(old self, real) and control.number == 38 and alone(old own).coarse is not none {
      hear_all(real, result).coarse == alone(old own).coarse
    }
  }

  // No value is made up or doubled, apart from that coarse one.
  claim every at, sent in result {
    if is_value(sent) and (at < result.size - 1 or sent != control) {
      control.number == 38 and sent.number == 6 and (old own).coarse == sent.value
    }
  }

  // A selection that is known to be in force isn't sent again.
  claim if old @parameter == own.parameter() {
    every sent in result { not is_selection(sent) }
  }

  own.follow(control)
  var sent = List<Control>()
  match role(control.number) {
    :select_msb(_) | :select_lsb(_) => {
      // No value follows a deselection, so it can't wait for one.
      if own.parameter() == no_parameter { @select(no_parameter, edit sent) }
      return sent
    }
    :change(change) => {
      @select(own.parameter(), edit sent)
      if change is :fine and own.coarse is some(value) and @coarse != value {
        sent.push(Control { number: 6, value })
        @coarse = value
      }

      @coarse = coarse_after(@coarse, change, control.value)
    }
    :reset => @doubt()
    :unrelated => {}
  }

  sent.push(control)
  sent
}

// Both halves are sent even if one is unchanged, since some receivers need the pair.
fn Output.select(edit self, parameter: Parameter, edit sent: List<Control>) {
  if @parameter == parameter { return }
  sent.push(Control {
    number: if parameter.kind is :rpn { 101 } else { 99 },
    value: parameter.number.msb,
  })

  sent.push(Control {
    number: if parameter.kind is :rpn { 100 } else { 98 },
    value: parameter.number.lsb,
  })

  self = Output { parameter }
}

// The receiver that this source would have, if it had one to itself.
pub spec fn alone(own: Selection) -> Receiver {
  Receiver {
    obeys_reset: true,
    is_nrpn: own.kind is :nrpn,
    rpn_msb: own.rpn.msb,
    rpn_lsb: own.rpn.lsb,
    nrpn_msb: own.nrpn.msb,
    nrpn_lsb: own.nrpn.lsb,
    coarse: if own.coarse is some(value) { Int(value) } else { none },
  }
}

pub spec fn is_true_of(output: Output, real: Receiver) -> Bool {
  has_parameter = if output.parameter is some(known) {
    target(real)
      == Target { is_nrpn: known.kind is :nrpn, msb: known.number.msb, lsb: known.number.lsb }
  } else {
    true
  }

  has_parameter and (if output.coarse is some(value) { real.coarse == Int(value) } else { true })
}
