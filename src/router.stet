// Keeps what the merged stream has selected, and adds what each event needs to keep its meaning.
//
// A source's selections are kept by the channel that they came on, and the merged stream's by the
// channel that they went out on. So channels that are moved onto one take turns, as sources do.
part proofs/router

import ./banks
import ./midi { Channel, Control, Data, Event, Message }
import ./parameters { Setting }
import ./receiver {
  Habits, Sent, State, View, control_on, hear_events, meant, real, with_bank_reset,
}
import ./routing_spec { came_on, keeps_meaning, moved, passes_on }
import ./sharing { Sharing }
import ./sharing_spec { takes_up }
import ./source_state { SourceChannel, SourceState }

type OutputChannel {
  parameters: parameters.Output = parameters.Output.new(),
  banks: banks.Output = banks.Output.new(),
}

// What was put ahead of a value or a program change, to keep its meaning.
pub data Added { selection: Bool = false, coarse: Data? = none, bank: Bool = false }

// All that goes out for one event.
pub data Routed { events: List<Event>, added: Added = Added {} }

// Every channel message goes out on `onto`, if that is given. `stream` is all that `route` has
// returned.
pub type Router {
  pub readonly onto: Channel?,
  pub readonly sharing: Sharing,
  sources: List<SourceState>,
  outputs: [OutputChannel; 16] = [OutputChannel {}; 16],
  pub readonly stream: ProofOnly<List<Sent>> = proof_only([]),
}
  claim @sharing.file_numbers.size == @sources.size
  claim every channel in 0..16 {
    every habits: Habits {
      every player: Size {
        @outputs[channel].is_true_of(player, real(habits, channel, player, @stream))
      }
    }
  }

pub spec fn Router.source_count(self) -> Int { @sources.size }

// All that `route` has been given from the source.
pub spec fn Router.played(self, source: Int) -> [Event] { @sharing.played(source) }

// The same, with the events of other tracks that count as the source's own.
pub spec fn Router.counted(self, source: Int) -> [Event] {
  if @sources.get(source) is some(own) { own.counted } else { [] }
}

pub fn Router.new(file_numbers: [Size], onto: Channel?) -> Router {
  claim result.source_count() == file_numbers.size
    and result.onto == onto
    and result.stream.size == 0
  claim every source in 0..file_numbers.size {
    result.played(source).size == 0 and result.counted(source).size == 0
  }

  claim result.sharing.file_numbers == file_numbers

  Router {
    onto,
    sharing: Sharing.new(file_numbers),
    sources: List.filled(file_numbers.size, SourceState.new()),
  }
}

// Returns the events that give a source's event its own meaning in the merged stream. Call it in
// the order that events go out, which isn't always the order that they arrive in.
pub fn Router.route(edit self, source: Size, event: Event) -> Routed {
  claim passes_on(moved(event, @onto), result.events)

  // On every channel of every receiver, whatever was sent before and by whichever source, the event
  // means what it would if the receiver had heard only what counts as this source's, on the channel
  // that it came on.
  claim every channel in 0..16 {
    every habits: Habits {
      keeps_meaning(
        channel,
        moved(event, @onto),
        result.events,
        real(habits, channel, source, old @stream),
        meant(habits.view(), came_on(event), (old self).counted(source)),
      )
    }
  }

  claim @stream == old @stream + [Sent { source, events: result.events }]
  claim @source_count() == (old self).source_count()
    and @onto == old @onto
    and @sharing.file_numbers == old @sharing.file_numbers
  claim every each in 0..@source_count() {
    @played(each) == (old self).played(each) + if each == source { [event] } else { [] }
  }

  claim every each in 0..@source_count() {
    counts = each == source
      or (@sharing.file_numbers[each] == @sharing.file_numbers[source]
        and takes_up((old self).played(each), event))
    @counted(each) == (old self).counted(each) + if counts { [event] } else { [] }
  }

  @sources[source].follow(event)
  routed = forward(edit @outputs, source, @sources[source].channels, event, @onto)
  @stream = proof_only(@stream + [Sent { source, events: routed.events }])
  @sharing.share(source, event, edit @sources)
  routed
}

// Returns the source's setting on the event's channel, if the event is a control change.
pub fn Router.setting_for(self, source: Size, event: Event) -> Setting? {
  claim every channel in 0..16 {
    if control_on(channel, event) is not none {
      result is some(setting)
        and setting.is_held_by(meant(View {}, channel, @counted(source)).parameters)
    }
  }

  :message(message) = event else return none
  if message.control() is none { return none }
  @sources[source].channels[message.channel()].parameters.setting()
}

// `own` is the source's state, which has followed the event already.
fn forward(
  edit outputs: [OutputChannel; 16],
  source: Size,
  own: [SourceChannel; 16],
  event: Event,
  onto: Channel?,
) -> Routed {
  claim passes_on(moved(event, onto), result.events)
  claim every channel in 0..16 {
    every before: State {
      every player: Size {
        if (old outputs)[channel].is_true_of(player, before) {
          after = hear_events(before, channel, result.events)
          outputs[channel].is_true_of(player, after)
            and (event is not :sysex_end
              or player == source
              or outputs[channel].is_true_of(player, with_bank_reset(after)))
        }
      }
    }
  }

  claim every channel in 0..16 {
    every before: State {
      if (old outputs)[channel].is_true_of(source, before) {
        keeps_meaning(
          channel,
          moved(event, onto),
          result.events,
          before,
          own[came_on(event)].alone(before.view()),
        )
      }
    }
  }

  match event {
    :message(message) => if midi.can_run(message.status) {
      outgoing = message.moved_to(onto)
      return outputs[outgoing.channel()].forward(source, own[message.channel()], outgoing)
    }
    :real_time(byte) => if byte == midi.system_reset {
      for edit output in outputs {
        output.parameters.doubt()
        output.banks.doubt()
      }
    }

    // A SysEx may be a reset, as General MIDI System On is.
    :sysex_end => for edit output in outputs {
      output.parameters.doubt()
      output.banks.follow_sysex(source)
    }
    :sysex_start | :sysex_data(_) => {}
  }

  Routed { events: [event] }
}

fn OutputChannel.forward(edit self, source: Size, own: SourceChannel, message: Message) -> Routed {
  require midi.can_run(message.status)
  spec on = Int(message.status) % 16
  claim passes_on(:message(message), result.events)
  claim every before: State {
    every player: Size {
      if (old self).is_true_of(player, before) {
        @is_true_of(player, hear_events(before, on, result.events))
      }
    }
  }

  claim every before: State {
    if (old self).is_true_of(source, before) {
      keeps_meaning(on, :message(message), result.events, before, own.alone(before.view()))
    }
  }

  claim every other in 0..16 {
    every before: State {
      if other != on { hear_events(before, other, result.events) == before }
    }
  }

  channel = message.channel()
  if message.is_program_change() {
    bank = events_on(channel, @banks.restore(source, own.bank))
    added = Added { bank: not bank.is_empty() }
    return Routed { events: bank + [Event.message(message)], added }
  }

  control = message.control() else return Routed { events: [Event.message(message)] }
  @banks.follow(control)
  forwarded = @parameters.forward(own.parameters, control)
  Routed {
    events: events_on(channel, forwarded.controls),
    added: Added { selection: forwarded.adds_selection, coarse: forwarded.resent_coarse },
  }
}

fn events_on(channel: Channel, controls: [Control]) -> List<Event> {
  claim are_controls(channel, result, controls)
  claim every before: State { is_heard_as(before, channel, result, controls) } by {
    hears_controls(before, channel, result, controls)
  }

  claim every before: State {
    every at in 0..result.size { is_heard_as(before, channel, result[..at], controls[..at]) }
  }

  claim every before: State {
    every other in 0..16 {
      other == channel or hear_events(before, other, result) == before
    }
  } by {
    spares_channel(before, channel, other, result)
  }

  controls.map(control => Event.message(control.on(channel)))
}

spec fn OutputChannel.is_true_of(self, player: Size, state: State) -> Bool {
  parameters.is_true_of(@parameters, state.parameters)
    and banks.is_true_of(@banks, player, state.bank)
}
