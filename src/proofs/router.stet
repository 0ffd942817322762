part of router

spec fn are_controls(channel: Int, events: [Event], controls: [Control]) -> Bool {
  events.size == controls.size
    and every at, each in events { control_on(channel, each) == controls[at] }
}

// The events do to the channel just what the control changes would.
spec fn is_heard_as(before: State, channel: Int, events: [Event], controls: [Control]) -> Bool {
  hear_events(before, channel, events) == State {
    ..before,
    parameters: receiver.hear_all(before.parameters, controls),
    bank: receiver.hear_banks(before.bank, controls),
  }
}

proof fn hears_controls(before: State, channel: Int, events: [Event], controls: [Control]) {
  require are_controls(channel, events, controls)
  claim is_heard_as(before, channel, events, controls)

  if events.size > 0 {
    hears_controls(before, channel, events[..events.size - 1], controls[..controls.size - 1])
  }
}

proof fn spares_channel(before: State, channel: Int, other: Int, events: [Event]) {
  require every each in events { control_on(channel, each) is not none }
  claim other == channel or hear_events(before, other, events) == before

  if events.size > 0 {
    spares_channel(before, channel, other, events[..events.size - 1])
  }
}
