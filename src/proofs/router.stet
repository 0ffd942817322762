part of router

proof fn hears_in_parts(first: [Event], second: [Event]) {
  claim every channel in 0..16 {
    every before: State {
      hear_events(before, channel, first + second)
        == hear_events(hear_events(before, channel, first), channel, second)
    }
  }
}
