// The order that a source's events have to keep, for claims. It's written from NOTES.md, and shares
// nothing with the code that it judges.
import ./midi { Event }
import ./recording { Timed }

// Start, Continue and Stop.
pub spec fn is_transport(event: Event) -> Bool { event is :real_time(0xFA..=0xFC) }

// Any other real-time byte but System Reset counts as a clock.
pub spec fn is_clock(event: Event) -> Bool { event is :real_time(0xF8 | 0xF9 | 0xFD | 0xFE) }

// The real-time bytes, Song Position and Song Select.
pub spec fn is_timing(event: Event) -> Bool {
  event is :real_time(_) or (event is :message(message) and message.status is 0xF2 | 0xF3)
}

pub spec fn without_clocks(events: [Timed]) -> [Timed] {
  events.filter(each => not is_clock(each.event))
}

pub spec fn timing(events: [Timed]) -> [Timed] { events.filter(each => is_timing(each.event)) }

// Both have the same events, each as often, and in the same order, except that a clock may have
// changed places with an event that isn't about timing.
pub spec fn same_order(first: [Timed], second: [Timed]) -> Bool {
  without_clocks(first) == without_clocks(second) and timing(first) == timing(second)
}

// Whether the event may go into another source's SysEx, while these of its own source wait.
pub spec fn may_interrupt(event: Event, waiting: [Timed]) -> Bool {
  (is_clock(event) and timing(waiting).size == 0) or (is_transport(event) and waiting.size == 0)
}

// The one among these waiting events that may go into another source's SysEx.
pub spec fn unblocked(waiting: [Timed]) -> Timed? {
  if waiting.first() is some(oldest) and is_transport(oldest.event) { return oldest }
  if timing(waiting).first() is some(first) and is_clock(first.event) { first } else { none }
}

pub spec fn is_in_time_order(events: [Timed]) -> Bool {
  every at in 1..events.size { events[at - 1].time <= events[at].time }
}

// Where a stream stands with respect to SysEx. It's `broken` for good once anything but a real-time
// byte has got inside one, or a piece of one has turned up outside.
pub spec type Framing = outside | inside | broken

pub spec fn framing_after(before: Framing, event: Event) -> Framing {
  match event {
    :real_time(_) => before
    :message(_) => if before is :outside { :outside } else { :broken }
    :sysex_start => if before is :outside { :inside } else { :broken }
    :sysex_data(_) => if before is :inside { :inside } else { :broken }
    :sysex_end => if before is :inside { :outside } else { :broken }
  }
}

pub spec fn framing(events: [Timed]) -> Framing {
  last = events.last() else return :outside
  framing_after(framing(events[..events.size - 1]), last.event)
}

pub spec fn framing_when(is_in_sysex: Bool) -> Framing {
  if is_in_sysex { :inside } else { :outside }
}

pub proof fn may_pass(ahead: [Timed], behind: [Timed]) {
  require behind.size > 0, may_interrupt(behind[0].event, ahead)
  claim same_order([behind[0]] + (ahead + behind[1..]), ahead + behind)
}

pub proof fn real_time_keeps_framing(events: [Timed], more: [Timed]) {
  require every each in more { each.event is :real_time(_) }
  claim framing(events + more) == framing(events)
}
