// Keeps RPN and NRPN values with the parameter that their own source selected, on one channel.
//
// A source's selection isn't passed on as it arrives. It's remembered, and sent whole just ahead of
// a value that needs it. So halves of two selections never mix, and a repeated one costs nothing.
import ./midi { Control, Data }
import ./receiver {
  Receiver, Target, deselected, hear_all, hear_as_meant, is_selection, is_value, target,
}

pub type Kind = rpn | nrpn
pub data Number { msb: Data = 127, lsb: Data = 127 }
pub data Parameter { kind: Kind, number: Number }

// MIDI's "RPN null", which a receiver has at power-up.
pub const no_parameter = Parameter { kind: :rpn, number: Number {} }

pub type Change = coarse | fine | increment | decrement

pub type Role = select_msb(Kind) | select_lsb(Kind) | change(Change) | reset | unrelated

pub table role(controller: Data) -> Role {
  6    => :change(:coarse)
  38   => :change(:fine)
  96   => :change(:increment)
  97   => :change(:decrement)
  98   => :select_lsb(:nrpn)
  99   => :select_msb(:nrpn)
  100  => :select_lsb(:rpn)
  101  => :select_msb(:rpn)
  121  => :reset
  else => :unrelated
}

// What one source has selected.
type Selection { kind: Kind = :rpn, rpn: Number = Number {}, nrpn: Number = Number {} }

fn Selection.parameter(self) -> Parameter {
  Parameter { kind: @kind, number: if @kind is :rpn { @rpn } else { @nrpn } }
}

fn Selection.follow(edit self, control: Control) {
  match role(control.number) {
    :select_msb(kind) => @select(kind).msb = control.value
    :select_lsb(kind) => @select(kind).lsb = control.value
    :reset => self = Selection {}
    :change(_) | :unrelated => {}
  }
}

fn Selection.select(edit self, kind: Kind) -> edit Number {
  @kind = kind
  if kind is :rpn { @rpn } else { @nrpn }
}

// The coarse values of one source, or of the merged stream. A fine value would now complete
// `since_selection`, which a new selection ends. `by_parameter` has each parameter's last one,
// whatever has been selected since.
type CoarseValues { since_selection: Data? = none, by_parameter: Map<Parameter, Data> = Map() }
  claim not @by_parameter.has(no_parameter)

fn CoarseValues.last_for(self, parameter: Parameter) -> Data? {
  claim @last_for_target(parameter.target()) == widened(result)

  @by_parameter.get(parameter)
}

fn CoarseValues.follow(edit self, parameter: Parameter, control: Control) {
  claim every watched: Target {
    is_reached = watched == parameter.target() and watched != Target {}
    @last_for_target(watched) == match control.number {
      6 if is_reached => some(Int(control.value))
      96 | 97 if is_reached => none
      else => (old self).last_for_target(watched)
    }
  }

  match role(control.number) {
    :change(:coarse) => {
      @since_selection = control.value
      if parameter != no_parameter { @by_parameter[parameter] = control.value }
    }

    // After a step up or down, sending the coarse value again would undo the step.
    :change(:increment | :decrement) => {
      @since_selection = none
      _ = @by_parameter.swap_remove(parameter)
    }
    else => {}
  }
}

// What one source has selected and set.
pub type Input { selection: Selection = Selection {}, coarse: CoarseValues = CoarseValues {} }
  claim if @coarse.since_selection is not none and @selection.parameter() != no_parameter {
    @coarse.last_for(@selection.parameter()) == @coarse.since_selection
  }

pub fn Input.new() -> Input {
  claim every watched: Target {
    alone(result, watched) == Receiver { obeys_reset: true, watched }
  }

  Input {}
}

pub fn Input.follow(edit self, control: Control) {
  claim every watched: Target {
    alone(self, watched) == hear_as_meant(alone(old self, watched), control)
  }

  before = @selection.parameter()
  @selection.follow(control)
  parameter = @selection.parameter()
  if parameter != before or role(control.number) is :reset { @coarse.since_selection = none }
  @coarse.follow(parameter, control)
}

// The parameter that a source has selected, and any coarse value that it has given since.
pub data Setting { parameter: Parameter, coarse: Data? }

pub fn Input.setting(self) -> Setting {
  Setting { parameter: @selection.parameter(), coarse: @coarse.since_selection }
}

// What the merged stream's receiver is known to hold. What isn't known is none.
pub type Output { parameter: Parameter? = no_parameter, coarse: CoarseValues = CoarseValues {} }

pub fn Output.new() -> Output {
  claim every obeys_reset: Bool {
    every watched: Target { is_true_of(result, Receiver { obeys_reset, watched }) }
  }

  Output {}
}

// Call this after sending anything that some receivers take as a reset, and others ignore.
pub fn Output.doubt(edit self) {
  claim every real: Receiver {
    if is_true_of(old self, real) {
      is_true_of(self, real) and is_true_of(self, deselected(real))
    }
  }

  if @parameter != no_parameter { @parameter = none }
  @coarse.since_selection = none
}

// What to send for a control change, and what of that goes ahead of a value.
pub data Forwarded {
  controls: List<Control> = [],
  adds_selection: Bool = false,
  resent_coarse: Data? = none,
}

// Returns what to send for a control change from the source whose input, `own`, has followed it.
pub fn Output.forward(edit self, own: Input, control: Control) -> Forwarded {
  spec chosen = selected(own)
  spec kept = alone(own, target(chosen)).kept

  // `self` stays true of the real receiver.
  claim every real: Receiver {
    if is_true_of(old self, real) { is_true_of(self, hear_all(real, result.controls)) }
  }

  // Anything but a selection is passed on, and a value goes last.
  claim if is_value(control) { result.controls.last() == control }
  claim if not is_value(control) and not is_selection(control) { result.controls == [control] }
  claim if is_selection(control) {
    every sent in result.controls { is_selection(sent) }
  }

  claim if is_value(control) {
    every sent in result.controls { is_selection(sent) or is_value(sent) }
  }

  // Every value that is sent reaches the parameter that this source selected.
  claim every real: Receiver {
    if is_true_of(old self, real) {
      every at, sent in result.controls {
        if is_value(sent) {
          target(hear_all(real, result.controls[..at])) == target(chosen)
        }
      }
    }
  }

  // A fine value completes this source's coarse value.
  claim every real: Receiver {
    if is_true_of(old self, real) and control.number == 38 and chosen.coarse is not none {
      hear_all(real, result.controls).coarse == chosen.coarse
    }
  }

  // Its parameter also has this source's last coarse value, whatever was selected since.
  claim every real: Receiver {
    if is_true_of(old self, real) and control.number == 38 and real.watched == target(chosen) {
      kept is none or hear_all(real, result.controls).kept == kept
    }
  }

  // No value is made up or doubled, apart from that coarse one.
  claim every at, sent in result.controls {
    if is_value(sent) and (at < result.controls.size - 1 or sent != control) {
      control.number == 38 and sent.number == 6 and (chosen.coarse else kept) == Int(sent.value)
    }
  }

  // A selection that is known to be in force isn't sent again.
  claim if old @parameter == own.selection.parameter() {
    every sent in result.controls { not is_selection(sent) }
  }

  parameter = own.selection.parameter()
  var forwarded = Forwarded {}
  match role(control.number) {
    :select_msb(_) | :select_lsb(_) => {
      // No value follows a deselection, so it can't wait for one.
      if parameter == no_parameter { _ = @select(no_parameter, edit forwarded.controls) }
      return forwarded
    }
    :change(change) => {
      forwarded.adds_selection = @select(parameter, edit forwarded.controls)
      if change is :fine and @lost_coarse(own) is some(value) {
        resent = Control { number: 6, value }
        forwarded.controls.push(resent)
        forwarded.resent_coarse = value
        @coarse.follow(parameter, resent)
      }

      @coarse.follow(parameter, control)
    }
    :reset => @doubt()
    :unrelated => {}
  }

  forwarded.controls.push(control)
  forwarded
}

// The source's coarse value, if its fine value needs that sent again.
fn Output.lost_coarse(self, own: Input) -> Data? {
  spec chosen = selected(own)
  spec kept = own.coarse.last_for_target(target(chosen))
  claim if result is some(value) {
    (chosen.coarse else kept) == Int(value) and (kept else chosen.coarse) == Int(value)
  } else {
    (chosen.coarse is none or chosen.coarse == widened(@coarse.since_selection))
      and (kept is none or kept == @coarse.last_for_target(target(chosen)))
  }

  // Another source has changed or stepped the parameter.
  parameter = own.selection.parameter()
  if own.coarse.last_for(parameter) is some(last) and @coarse.last_for(parameter) != last {
    return last
  }

  // The source is still in the middle of a value, and the receiver may no longer be.
  begun = try own.coarse.since_selection
  if @coarse.since_selection != begun { begun } else { none }
}

// Returns false if the parameter was selected already. Otherwise both halves are sent, even if one
// is unchanged, since some receivers need the pair.
fn Output.select(edit self, parameter: Parameter, edit sent: List<Control>) -> Bool {
  if @parameter == parameter { return false }
  sent.push(Control {
    number: if parameter.kind is :rpn { 101 } else { 99 },
    value: parameter.number.msb,
  })

  sent.push(Control {
    number: if parameter.kind is :rpn { 100 } else { 98 },
    value: parameter.number.lsb,
  })

  @parameter = parameter
  @coarse.since_selection = none
  true
}

// The receiver that this source would have, if it had one to itself.
pub spec fn alone(own: Input, watched: Target) -> Receiver {
  Receiver { ..selected(own), watched, kept: own.coarse.last_for_target(watched) }
}

// The same, with no parameter watched.
spec fn selected(own: Input) -> Receiver {
  Receiver {
    obeys_reset: true,
    is_nrpn: own.selection.kind is :nrpn,
    rpn_msb: own.selection.rpn.msb,
    rpn_lsb: own.selection.rpn.lsb,
    nrpn_msb: own.selection.nrpn.msb,
    nrpn_lsb: own.selection.nrpn.lsb,
    coarse: widened(own.coarse.since_selection),
  }
}

pub spec fn Setting.is_held_by(self, holder: Receiver) -> Bool {
  @parameter.target() == target(holder) and widened(@coarse) == holder.coarse
}

pub spec fn is_true_of(output: Output, real: Receiver) -> Bool {
  has_parameter = if output.parameter is some(known) {
    target(real) == known.target()
  } else {
    true
  }

  has_parameter
    and real.kept == output.coarse.last_for_target(real.watched)
    and (if output.coarse.since_selection is some(value) {
      real.coarse == Int(value)
    } else {
      true
    })
}

spec fn CoarseValues.last_for_target(self, watched: Target) -> Int? {
  opaque

  claim if watched == Target {} { result is none }

  number = Number { msb: try Data.of(watched.msb), lsb: try Data.of(watched.lsb) }
  Int(try @by_parameter.get(Parameter { kind: if watched.is_nrpn { :nrpn } else { :rpn }, number }))
}

spec fn Parameter.target(self) -> Target {
  Target { is_nrpn: @kind is :nrpn, msb: @number.msb, lsb: @number.lsb }
}

spec fn widened(coarse: Data?) -> Int? {
  if coarse is some(value) { Int(value) } else { none }
}
