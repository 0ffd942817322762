// Keeps what each source has selected on each channel, and what the merged stream has.
import ./midi { Event, Message }
import ./parameters { Output, Selection }

// One source's selections, by channel.
type Source { selections: [Selection; 16] = [Selection.new(); 16] }

pub type Router { sources: List<Source>, outputs: [Output; 16] = [Output.new(); 16] }

pub fn Router.new(source_count: Size) -> Router {
  Router { sources: List.filled(source_count, Source {}) }
}

// Returns the events that give a source's event its own meaning in the merged stream. Call it in
// the order that events go out, which isn't always the order that they arrive in.
pub fn Router.route(edit self, source: Size, event: Event) -> List<Event> {
  match event {
    :message(message) => return @route_message(source, message).map(each => Event.message(each))
    :real_time(byte) => if byte == midi.system_reset {
      @sources[source] = Source {}
      @doubt_selections()
    }
    // A SysEx may be a reset, as General MIDI System On is.
    :sysex_end => @doubt_selections()
    :sysex_start | :sysex_data(_) => {}
  }

  [event]
}

fn Router.route_message(edit self, source: Size, message: Message) -> List<Message> {
  control = message.control() else return [message]
  channel = message.channel()
  @outputs[channel].forward(edit @sources[source].selections[channel], control)
    .map(each => each.on(channel))
}

fn Router.doubt_selections(edit self) {
  for edit output in @outputs { output.doubt() }
}
