// Shares bank selects and selections between the tracks of a file.
//
// A MIDI file may select a bank or a parameter on one track, and use it on another. So until a
// track has made such a choice on a channel itself, it follows its file's other tracks. A text
// source is its file's only track.
import ./banks
import ./midi { Channel, Event }
import ./parameters
import ./sharing_spec { has_own_bank, has_own_parameter, selects_bank, selects_parameter, takes_up }
import ./source_state { SourceState }

// What half of a bank select or of a selection chooses.
data Choice { channel: Channel, is_bank: Bool }

fn choice_in(event: Event) -> Choice? {
  claim every channel: Channel {
    selects_bank(channel, event) == (result == Choice { channel, is_bank: true })
      and selects_parameter(channel, event) == (result == Choice { channel, is_bank: false })
  }

  :message(message) = event else return none
  control = try message.control()
  is_bank = banks.selects_bank(control)
  if is_bank or parameters.role(control.number) is :select_msb(_) | :select_lsb(_) {
    Choice { channel: message.channel(), is_bank }
  } else {
    none
  }
}

// The channels on which a track has chosen for itself, in all that it has `played`. No reset undoes
// that.
type Chosen {
  banks: [Bool; 16] = [false; 16],
  parameters: [Bool; 16] = [false; 16],
  played: ProofOnly<List<Event>> = proof_only([]),
}
  claim every channel in 0..16 {
    @banks[channel] == has_own_bank(channel, @played)
      and @parameters[channel] == has_own_parameter(channel, @played)
  }

// Returns the choice that the event makes, if any.
fn Chosen.follow(edit self, event: Event) -> Choice? {
  claim result == choice_in(event)
  claim @played == old @played + [event]
  claim every channel in 0..16 {
    @banks[channel] == ((old @banks)[channel] or selects_bank(channel, event))
      and @parameters[channel] == ((old @parameters)[channel] or selects_parameter(channel, event))
  }

  @played = proof_only(@played + [event])
  choice = try choice_in(event)
  if choice.is_bank { @banks[choice.channel] = true } else { @parameters[choice.channel] = true }
  choice
}

fn Chosen.has(self, choice: Choice) -> Bool {
  if choice.is_bank { @banks[choice.channel] } else { @parameters[choice.channel] }
}

// For each source, the number of its file and what it has chosen.
pub type Sharing { pub readonly file_numbers: List<Size>, chosen: List<Chosen> }
  claim @file_numbers.size == @chosen.size

// All that `share` has been given from the source.
pub spec fn Sharing.played(self, source: Int) -> [Event] {
  if @chosen.get(source) is some(own) { own.played } else { [] }
}

pub fn Sharing.new(file_numbers: [Size]) -> Sharing {
  Sharing { file_numbers, chosen: List.filled(file_numbers.size, Chosen {}) }
}

// If the event is a choice, passes it to each other track of the sender's file that hasn't made
// that choice itself.
pub fn Sharing.share(edit self, sender: Size, event: Event, edit states: [SourceState]) {
  proved require states.size == @file_numbers.size
  claim @file_numbers == old @file_numbers
  claim every track in 0..@file_numbers.size {
    @played(track) == (old self).played(track) + if track == sender { [event] } else { [] }
  }

  claim every track, state in states {
    state.counted
      == (old states)[track].counted
        + if (old self).reaches(track, sender, event) { [event] } else { [] }
  }

  choice = @chosen[sender].follow(event) else return
  for track in 0..states.size {
    invariant every each, state in states {
      is_taken = each < track and (old self).reaches(each, sender, event)
      state.counted == (old states)[each].counted + if is_taken { [event] } else { [] }
    }

    if track != sender
        and @file_numbers[track] == @file_numbers[sender]
        and not @chosen[track].has(choice) {
      states[track].follow(event)
    }
  }
}

spec fn Sharing.reaches(self, track: Int, sender: Int, event: Event) -> Bool {
  track != sender
    and @file_numbers.get(track) == @file_numbers.get(sender)
    and takes_up(@played(track), event)
}
