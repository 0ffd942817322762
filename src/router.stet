// Keeps what each source has selected on each channel, and what the merged stream has.
import ./banks { Bank }
import ./midi { Event, Message }
import ./parameters { Selection }

type SourceChannel { selection: Selection = Selection.new(), bank: Bank = Bank.new() }
type Source { channels: [SourceChannel; 16] = [SourceChannel {}; 16] }

type OutputChannel {
  parameters: parameters.Output = parameters.Output.new(),
  banks: banks.Output = banks.Output.new(),
}

pub type Router { sources: List<Source>, outputs: [OutputChannel; 16] = [OutputChannel {}; 16] }

pub fn Router.new(source_count: Size) -> Router {
  Router { sources: List.filled(source_count, Source {}) }
}

// Returns the events that give a source's event its own meaning in the merged stream. Call it in
// the order that events go out, which isn't always the order that they arrive in.
pub fn Router.route(edit self, source: Size, event: Event) -> List<Event> {
  match event {
    :message(message) => if midi.can_run(message.status) {
      edit own = @sources[source].channels[message.channel()]
      return @outputs[message.channel()].forward(edit own, message).map(sent => Event.message(sent))
    }
    :real_time(byte) => if byte == midi.system_reset {
      @sources[source] = Source {}
      for edit output in @outputs {
        output.parameters.doubt()
        output.banks.doubt()
      }
    }

    // A SysEx may be a reset, as General MIDI System On is. Banks are left alone, since sending one
    // again would undo a reset that its own source meant.
    :sysex_end => for edit output in @outputs { output.parameters.doubt() }
    :sysex_start | :sysex_data(_) => {}
  }

  [event]
}

// Returns the source's selection on the event's channel, if the event is a control change.
pub fn Router.selection_for(self, source: Size, event: Event) -> Selection? {
  :message(message) = event else return none
  if message.control() is none { return none }
  @sources[source].channels[message.channel()].selection
}

fn OutputChannel.forward(edit self, edit own: SourceChannel, message: Message) -> List<Message> {
  channel = message.channel()
  if message.is_program_change() {
    return @banks.restore(own.bank).map(sent => sent.on(channel)) + [message]
  }

  control = message.control() else return [message]
  @banks.follow(edit own.bank, control)
  @parameters.forward(edit own.selection, control).map(sent => sent.on(channel))
}
