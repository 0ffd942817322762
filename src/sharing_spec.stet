// Which events of a file's other tracks count as a track's own, for claims. It's written from
// README.md, and shares nothing with the code that it judges.
import ./midi { Event }
import ./receiver { control_on, is_bank_select, is_selection }

pub spec fn selects_bank(channel: Int, event: Event) -> Bool {
  control_on(channel, event) is some(control) and is_bank_select(control)
}

pub spec fn selects_parameter(channel: Int, event: Event) -> Bool {
  control_on(channel, event) is some(control) and is_selection(control)
}

pub spec fn has_own_bank(channel: Int, played: [Event]) -> Bool {
  played.any(event => selects_bank(channel, event))
}

pub spec fn has_own_parameter(channel: Int, played: [Event]) -> Bool {
  played.any(event => selects_parameter(channel, event))
}

// Whether a track that has `played` these takes up the event from another track of its file.
pub spec fn takes_up(played: [Event], event: Event) -> Bool {
  :message(message) = event else return false
  channel = Int(message.status) % 16
  (selects_bank(channel, event) and not has_own_bank(channel, played))
    or (selects_parameter(channel, event) and not has_own_parameter(channel, played))
}

// Whether no other source is in this one's file.
pub spec fn is_alone(source: Int, file_numbers: [Size]) -> Bool {
  every other, file in file_numbers { other == source or file_numbers.get(source) != file }
}
