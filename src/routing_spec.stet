// What it means to pass an event on and to keep its meaning, for claims. It shares nothing with the
// code that it judges.
import ./midi { Channel, Event, Message }
import ./receiver {
  State, control_on, hear_events, is_bank_select, is_program_on, is_selection, is_value, target,
}

// The event as it goes out. Only the low four bits of a channel message's status are changed.
pub spec fn moved(event: Event, onto: Channel?) -> Event {
  if onto is some(channel) and event is :message(message) and message.status <= 0xEF {
    :message(Message { ..message, status: message.status / 16 * 16 + channel })
  } else {
    event
  }
}

// An event with no channel means the same on any, so it doesn't matter which this returns for one.
pub spec fn came_on(event: Event) -> Int {
  if event is :message(message) { Int(message.status) % 16 } else { 0 }
}

// The event goes last, unless it's a selection. Only selections and, on the event's own channel,
// a fine value's coarse value or a program's bank go ahead of it.
pub spec fn passes_on(event: Event, sent: [Event]) -> Bool {
  :message(message) = event else return sent == [event]
  channel = Int(message.status) % 16
  if control_on(channel, event) is some(given) and is_selection(given) {
    return every each in sent {
      control_on(channel, each) is some(added) and is_selection(added)
    }
  }

  sent.last() == event and every each in sent[..sent.size - 1] {
    control_on(channel, each) is some(added)
      and if control_on(channel, event) is some(given) {
        is_value(given) and (is_selection(added) or (given.number == 38 and added.number == 6))
      } else {
        is_program_on(channel, event) and is_bank_select(added)
      }
  }
}

// What is `sent` for the event does to a channel that holds `before` what the event would do to one
// that holds `own`. A value that goes ahead of the event can only be `own`'s coarse value.
pub spec fn keeps_meaning(
  channel: Int,
  event: Event,
  sent: [Event],
  before: State,
  own: State,
) -> Bool {
  after = hear_events(before, channel, sent)
  is_watched = target(own.parameters) == own.parameters.watched
  own_coarse = own.parameters.coarse else own.parameters.kept
  reaches_parameter = every at, each in sent {
    if control_on(channel, each) is some(control) and is_value(control) {
      target(hear_events(before, channel, sent[..at]).parameters) == target(own.parameters)
        and (at == sent.size - 1 or not is_watched or own_coarse == Int(control.value))
    }
  }

  completes_coarse = if control_on(channel, event) is some(given) and given.number == 38 {
    (own.parameters.coarse is none or after.parameters.coarse == own.parameters.coarse)
      and (not is_watched
        or own.parameters.kept is none
        or after.parameters.kept == own.parameters.kept)
  } else {
    true
  }

  reaches_parameter
    and completes_coarse
    and (not is_program_on(channel, event) or after.bank == own.bank)
}
