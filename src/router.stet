// Keeps what each source has selected on each channel, and what the merged stream has.
//
// A source's selections are kept by the channel that they came on, and the merged stream's by the
// channel that they went out on. So channels that are moved onto one take turns, as sources do.
//
// A MIDI file may select a bank or a parameter on one track, and use it on another. So until a
// track has made such a choice on a channel itself, it follows its file's other tracks.
part proofs/router

import ./banks
import ./midi { Channel, Control, Data, Event, Message }
import ./parameters { Setting }
import ./receiver {
  Habits, Sent, State, View, control_on, hear_events, hear_meant, is_bank_select, is_program_on,
  is_selection, is_value, meant, real, target, with_bank_reset,
}
import ./routing_spec { came_on, keeps_meaning, moved, passes_on }
import ./sharing_spec { has_own_bank, has_own_parameter, selects_bank, selects_parameter, takes_up }
import ./source_state { SourceChannel, SourceState }

// Half of a bank select or of a selection.
data Choice { channel: Channel, control: Control, is_bank: Bool }

fn choice_in(event: Event) -> Choice? {
  claim if result is some(choice) {
    choice.is_valid() and choice.event() == event
  } else {
    every channel in 0..16 {
      not selects_bank(channel, event) and not selects_parameter(channel, event)
    }
  }

  :message(message) = event else return none
  control = try message.control()
  is_bank = banks.selects_bank(control)
  if is_bank or parameters.role(control.number) is :select_msb(_) | :select_lsb(_) {
    Choice { channel: message.channel(), control, is_bank }
  } else {
    none
  }
}

// The channels on which a source has ever chosen for itself. No reset undoes that.
type Chosen { banks: [Bool; 16] = [false; 16], parameters: [Bool; 16] = [false; 16] }

fn Chosen.follow(edit self, event: Event) {
  claim every channel in 0..16 {
    @banks[channel] == ((old @banks)[channel] or selects_bank(channel, event))
      and @parameters[channel] == ((old @parameters)[channel] or selects_parameter(channel, event))
  }

  choice = choice_in(event) else return
  if choice.is_bank { @banks[choice.channel] = true } else { @parameters[choice.channel] = true }
}

fn Chosen.has(self, choice: Choice) -> Bool {
  if choice.is_bank { @banks[choice.channel] } else { @parameters[choice.channel] }
}

type Source {
  state: SourceState = SourceState.new(),
  chosen: Chosen = Chosen {},
  played: ProofOnly<List<Event>> = proof_only([]),
}
  claim every channel in 0..16 {
    @chosen.banks[channel] == has_own_bank(channel, @played)
      and @chosen.parameters[channel] == has_own_parameter(channel, @played)
  }

type OutputChannel {
  parameters: parameters.Output = parameters.Output.new(),
  banks: banks.Output = banks.Output.new(),
}

// What was put ahead of a value or a program change, to keep its meaning.
pub data Added { selection: Bool = false, coarse: Data? = none, bank: Bool = false }

// All that goes out for one event.
pub data Routed { events: List<Event>, added: Added = Added {} }

// Every channel message goes out on `onto`, if that is given. Sources with the same number in
// `files` are tracks of one file. `stream` is all that `route` has returned.
pub type Router {
  pub readonly onto: Channel?,
  pub readonly files: List<Size>,
  sources: List<Source>,
  outputs: [OutputChannel; 16] = [OutputChannel {}; 16],
  pub readonly stream: ProofOnly<List<Sent>> = proof_only([]),
}
  claim @files.size == @sources.size
  claim every channel in 0..16 {
    every habits: Habits {
      every player: Size {
        @outputs[channel].is_true_of(player, real(habits, channel, player, @stream))
      }
    }
  }

pub spec fn Router.source_count(self) -> Int { @sources.size }

// All that `route` has been given from the source.
pub spec fn Router.played(self, source: Int) -> [Event] {
  if @sources.get(source) is some(own) { own.played } else { [] }
}

// The same, with the events of other tracks that count as the source's own.
pub spec fn Router.counted(self, source: Int) -> [Event] {
  if @sources.get(source) is some(own) { own.state.counted } else { [] }
}

pub fn Router.new(files: [Size], onto: Channel?) -> Router {
  claim result.source_count() == files.size and result.onto == onto and result.stream.size == 0
  claim every source in 0..files.size {
    result.played(source).size == 0 and result.counted(source).size == 0
  }

  claim result.files == files

  Router { onto, files, sources: List.filled(files.size, Source {}) }
}

// Returns the events that give a source's event its own meaning in the merged stream. Call it in
// the order that events go out, which isn't always the order that they arrive in.
pub fn Router.route(edit self, source: Size, event: Event) -> Routed {
  claim passes_on(moved(event, @onto), result.events)

  // On every channel of every receiver, whatever was sent before and by whichever source, the event
  // means what it would if the receiver had heard only what counts as this source's, on the channel
  // that it came on.
  claim every channel in 0..16 {
    every habits: Habits {
      keeps_meaning(
        channel,
        moved(event, @onto),
        result.events,
        real(habits, channel, source, old @stream),
        meant(habits.view(), came_on(event), (old self).counted(source)),
      )
    }
  }

  claim @stream == old @stream + [Sent { source, events: result.events }]
  claim @source_count() == (old self).source_count() and @onto == old @onto and @files == old @files
  claim every each in 0..@source_count() {
    @played(each) == (old self).played(each) + if each == source { [event] } else { [] }
  }

  claim every each in 0..@source_count() {
    counts = each == source
      or (@files[each] == @files[source] and takes_up((old self).played(each), event))
    @counted(each) == (old self).counted(each) + if counts { [event] } else { [] }
  }

  edit own = @sources[source]
  own.state.follow(event)
  routed = forward(edit @outputs, source, own.state.channels, event, @onto)
  own.chosen.follow(event)
  own.played = proof_only(own.played + [event])
  @stream = proof_only(@stream + [Sent { source, events: routed.events }])
  if choice_in(event) is some(choice) { share(edit @sources, @files, @files[source], choice) }
  routed
}

// Offers a choice to each track of the file that it was made in.
fn share(edit sources: [Source], files: [Size], file: Size, choice: Choice) {
  proved require files.size == sources.size, choice.is_valid()
  claim every at, track in sources {
    track.was_offered((old sources)[at], files[at] == file, choice)
  }

  for at in 0..sources.size {
    invariant every each, track in sources {
      track.was_offered((old sources)[each], each < at and files[each] == file, choice)
    }

    if files[at] == file { sources[at].offer(choice) }
  }
}

fn Source.offer(edit self, choice: Choice) {
  proved require choice.is_valid()
  claim @was_offered(old self, true, choice)

  if not @chosen.has(choice) { @state.follow(:message(choice.control.on(choice.channel))) }
}

// Returns the source's setting on the event's channel, if the event is a control change.
pub fn Router.setting_for(self, source: Size, event: Event) -> Setting? {
  claim every channel in 0..16 {
    if control_on(channel, event) is not none {
      result is some(setting)
        and setting.is_held_by(meant(View {}, channel, @counted(source)).parameters)
    }
  }

  :message(message) = event else return none
  if message.control() is none { return none }
  @sources[source].state.channels[message.channel()].parameters.setting()
}

// `own` is the source's state, which has followed the event already.
fn forward(
  edit outputs: [OutputChannel; 16],
  source: Size,
  own: [SourceChannel; 16],
  event: Event,
  onto: Channel?,
) -> Routed {
  claim passes_on(moved(event, onto), result.events)
  claim every channel in 0..16 {
    every before: State {
      every player: Size {
        if (old outputs)[channel].is_true_of(player, before) {
          after = hear_events(before, channel, result.events)
          outputs[channel].is_true_of(player, after)
            and (event is not :sysex_end
              or player == source
              or outputs[channel].is_true_of(player, with_bank_reset(after)))
        }
      }
    }
  }

  claim every channel in 0..16 {
    every before: State {
      if (old outputs)[channel].is_true_of(source, before) {
        keeps_meaning(
          channel,
          moved(event, onto),
          result.events,
          before,
          own[came_on(event)].alone(before.view()),
        )
      }
    }
  }

  match event {
    :message(message) => if midi.can_run(message.status) {
      outgoing = message.moved_to(onto)
      return outputs[outgoing.channel()].forward(source, own[message.channel()], outgoing)
    }
    :real_time(byte) => if byte == midi.system_reset {
      for edit output in outputs {
        output.parameters.doubt()
        output.banks.doubt()
      }
    }

    // A SysEx may be a reset, as General MIDI System On is.
    :sysex_end => for edit output in outputs {
      output.parameters.doubt()
      output.banks.follow_sysex(source)
    }
    :sysex_start | :sysex_data(_) => {}
  }

  Routed { events: [event] }
}

fn OutputChannel.forward(edit self, source: Size, own: SourceChannel, message: Message) -> Routed {
  require midi.can_run(message.status)
  spec on = Int(message.status) % 16
  claim passes_on(:message(message), result.events)
  claim every before: State {
    every player: Size {
      if (old self).is_true_of(player, before) {
        @is_true_of(player, hear_events(before, on, result.events))
      }
    }
  }

  claim every before: State {
    if (old self).is_true_of(source, before) {
      keeps_meaning(on, :message(message), result.events, before, own.alone(before.view()))
    }
  }

  claim every other in 0..16 {
    every before: State {
      if other != on { hear_events(before, other, result.events) == before }
    }
  }

  channel = message.channel()
  if message.is_program_change() {
    bank = events_on(channel, @banks.restore(source, own.bank))
    added = Added { bank: not bank.is_empty() }
    return Routed { events: bank + [Event.message(message)], added }
  }

  control = message.control() else return Routed { events: [Event.message(message)] }
  @banks.follow(control)
  forwarded = @parameters.forward(own.parameters, control)
  Routed {
    events: events_on(channel, forwarded.controls),
    added: Added { selection: forwarded.adds_selection, coarse: forwarded.resent_coarse },
  }
}

fn events_on(channel: Channel, controls: [Control]) -> List<Event> {
  claim are_controls(channel, result, controls)
  claim every before: State { is_heard_as(before, channel, result, controls) } by {
    hears_controls(before, channel, result, controls)
  }

  claim every before: State {
    every at in 0..result.size { is_heard_as(before, channel, result[..at], controls[..at]) }
  }

  claim every before: State {
    every other in 0..16 {
      other == channel or hear_events(before, other, result) == before
    }
  } by {
    spares_channel(before, channel, other, result)
  }

  controls.map(control => Event.message(control.on(channel)))
}

spec fn OutputChannel.is_true_of(self, player: Size, state: State) -> Bool {
  parameters.is_true_of(@parameters, state.parameters)
    and banks.is_true_of(@banks, player, state.bank)
}
