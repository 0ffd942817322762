// What one source has selected and set, by the channel that it came on.
import ./banks { Bank }
import ./midi { Event }
import ./parameters
import ./receiver { State, View, hear_meant, meant }

pub data SourceChannel {
  parameters: parameters.Input = parameters.Input.new(),
  bank: Bank = Bank.new(),
}

// `counted` is the events that count as the source's own.
pub type SourceState {
  pub readonly channels: [SourceChannel; 16] = [SourceChannel {}; 16],
  pub readonly counted: ProofOnly<List<Event>> = proof_only([]),
}
  // Each channel holds what a receiver would, if it had heard only those events.
  claim every channel in 0..16 {
    every view: View {
      @channels[channel].alone(view) == meant(view, channel, @counted)
    }
  }

pub fn SourceState.new() -> SourceState { SourceState {} }

// It's inline since most events change nothing here, and a call for each would slow the merge.
pub inline fn SourceState.follow(edit self, event: Event) {
  claim @counted == old @counted + [event]
  claim every channel in 0..16 {
    every view: View {
      @channels[channel].alone(view)
        == hear_meant((old @channels)[channel].alone(view), channel, event)
    }
  }

  if event is :message(message) and message.control() is some(control) {
    edit channel = @channels[message.channel()]
    channel.bank.follow(control)
    channel.parameters.follow(control)
  } else if event is :real_time(midi.system_reset) {
    for edit channel in @channels { channel = SourceChannel {} }
  }

  @counted = proof_only(@counted + [event])
}

pub spec fn SourceChannel.alone(self, view: View) -> State {
  State {
    parameters: parameters.alone(@parameters, view.watched),
    bank: banks.alone(@bank, view.clears_lsb),
  }
}
