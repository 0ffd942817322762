// The order that a source's events have to keep, for claims. It's written from NOTES.md, and shares
// nothing with the code that it judges.
import ./midi { Event }
import ./recording { Timed }

// Any real-time byte but System Reset counts as a clock.
pub spec fn is_clock(event: Event) -> Bool { event is :real_time(0xF8..=0xFE) }

// The real-time bytes, Song Position and Song Select.
pub spec fn is_timing(event: Event) -> Bool {
  event is :real_time(_) or (event is :message(message) and message.status is 0xF2 | 0xF3)
}

pub spec fn without_clocks(events: [Timed]) -> [Timed] {
  events.filter(each => not is_clock(each.event))
}

pub spec fn timing(events: [Timed]) -> [Timed] { events.filter(each => is_timing(each.event)) }

// Both have the same events, each as often, and in the same order, except that a clock may have
// changed places with an event that isn't about timing.
pub spec fn same_order(first: [Timed], second: [Timed]) -> Bool {
  without_clocks(first) == without_clocks(second) and timing(first) == timing(second)
}

// The clock among these waiting events that no other timing event is ahead of.
pub spec fn unblocked_clock(waiting: [Timed]) -> Timed? {
  if timing(waiting).first() is some(first) and is_clock(first.event) { first } else { none }
}

pub proof fn clock_may_pass(ahead: [Timed], behind: [Timed]) {
  require timing(ahead).size == 0, behind.size > 0, is_clock(behind[0].event)
  claim same_order([behind[0]] + (ahead + behind[1..]), ahead + behind)

  prove behind == [behind[0]] + behind[1..]
  prove without_clocks(behind) == without_clocks(behind[1..])
  prove timing(behind) == [behind[0]] + timing(behind[1..])
}
